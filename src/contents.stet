// Reads one file or link, for a run or an undo.
import io
import system
import ./search { Phrase, Scan, Search, stands_in }
import ./tree { Node }
import ./utf16

pub data Contents {
  link_names: List<Text> = [],  // the names that a link's target goes through
  phrases: List<Phrase> = [],   // those of a search that a file has
  file: io.File? = none,        // which is still open
  start: List<u8> = [],         // its first two bytes, which say how it's to be read
}

// Any other kind of entry has nothing in it.
pub fn of(top: io.Folder, node: Node, search: Search) -> Contents {
  claim if succeeds and node.target is some(target) { result.link_names == tree.names_in(target) }

  // This supposes that the file stayed the same while it was read.
  claim every text: List<u8> {
    if succeeds and node.stat.kind is :file and io.holds(top.name_of(node.path), text) {
      every phrase in search.phrases {
        if stands_in(text, phrase) { result.phrases.has(phrase) }
      }
    }
  }

  link_names: List<Text> = if node.target is some(target) { tree.names_in(target) } else { [] }
  if node.stat.kind is not :file { return Contents { link_names } }
  file = top.open(node.path)
  start = file.read_exact(0, 2) else []
  phrases = phrases_in(file, search) + phrases_in_utf16(file, start, search)
  Contents { link_names, phrases, file, start }
}

fn phrases_in(file: io.File, search: Search) -> List<Phrase> {
  claim every text: List<u8> {
    if succeeds and io.holds(file.name, text) {
      every phrase in search.phrases {
        if stands_in(text, phrase) { result.has(phrase) }
      }
    }
  }

  var input = file.reader(), scan = Scan.new(search)
  while input.fill(1) > 0 {
    invariant input.name == file.name and input.end == system.no_limit
    invariant identical(scan.search, search)
    invariant every text: List<u8> {
      if io.holds(file.name, text) {
        input.position() <= text.size and scan.text == text[..input.position()]
      }
    }

    scan.add(input.buffered())
    input.skip(input.buffered().size)
  }

  scan.finish().keys()
}

fn phrases_in_utf16(file: io.File, start: [u8], search: Search) -> List<Phrase> {
  var scan = Scan.new(search)
  utf16.decode(file, start, piece => scan.add(piece))
  scan.finish().keys()
}

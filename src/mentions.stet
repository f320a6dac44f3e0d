// What counts as a mention of an entry that's there. A mention counts for every entry of that name,
// wherever it is, since a build or a script may search any folder for it.
import system
import ./contents { Contents }
import ./conventions
import ./escapes
import ./search { Phrase, stands_in }
import ./tree { Node }
import ./words

// Two files are kept for each, since one of them may be the entry that's asked about.
pub type Mentions {
  files_by_phrase: Map<Phrase, Paths> = Map(),
  links_by_name: Map<Text, Paths> = Map(),
}

pub fn Mentions.new() -> Mentions { Mentions {} }

// Whether the text of a file has the name, in any of its spellings.
pub spec fn is_mentioned_in(text: [u8], name: Str) -> Bool {
  opaque

  any phrase in spellings(name) { stands_in(text, phrase) }
}

// Whether a mention of the name by the file or link at `path` has been noted.
pub spec fn Mentions.has(self, name: Str, path: Text) -> Bool {
  opaque

  is_noted(@links_by_name.get(name), path)
    or any phrase in spellings(name) { is_noted(@files_by_phrase.get(phrase), path) }
}

spec fn is_noted(noted: List<Text>?, path: Text) -> Bool {
  noted is some(paths) and (paths.has(path) or (paths.size >= 2 and paths[0] != paths[1]))
}

type Paths = List<Text> where it.size < 2 or it[0] != it[1]

fn note<K: Key + Copy + Owned>(edit noted: Map<K, Paths>, keys: [K], path: Text) {
  claim every key in keys { is_noted(noted.get(key), path) }
  claim every key: K {
    every other: Text {
      if is_noted((old noted).get(key), other) { is_noted(noted.get(key), other) }
    }
  }

  for key in keys {
    edit paths = noted.get_or_insert(key, [])
    if paths.size < 2 and not paths.has(path) { paths.push(path) }
  }
}

// The ways that a file may write a name.
pub fn spellings(name: Str) -> List<Phrase> {
  claim result.has(
    system.raw_name_bytes(if name.ends_with(".go") { name } else { words.cut_extension(name).0 })
  )

  escapes.of(conventions.mentioned_part(name))
    + conventions.short_forms(name).map(form => system.raw_name_bytes(form))
}

// Notes what the file or link at `path` mentions.
pub fn Mentions.add(edit self, path: Text, found: Contents) {
  claim every name: Text {
    every other: Text {
      if (old self).has(name, other) { @has(name, other) }
    }
  }

  claim every name in found.link_names { @has(name, path) }
  claim every name: Text {
    if spellings(name).any(phrase => found.phrases.has(phrase)) { @has(name, path) }
  }

  note(edit @links_by_name, found.link_names, path)
  note(edit @files_by_phrase, found.phrases, path)
}

// Returns the path of another file, or of a link, that mentions this entry.
pub fn Mentions.of(self, node: Node) -> Text? {
  claim every path: Text {
    if path != node.path and @has(node.name, path) { result is not none }
  }

  for phrase in spellings(node.name) {
    if other_than(node.path, @files_by_phrase.get(phrase)) is some(path) { return path }
  }

  other_than(node.path, @links_by_name.get(node.name))
}

fn other_than(path: Str, noted: read Paths?) -> Text? {
  claim every other: Text {
    if other != path and is_noted(noted, other) { result is not none }
  }

  (try noted).first_where(other => other != path)
}

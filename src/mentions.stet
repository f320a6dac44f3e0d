// Finds the names that other files depend on. A mention counts for every entry of that name,
// wherever it is, since a build or a script may search any folder for it.
import io
import system
import ./conventions
import ./search { Phrase, Scan, Search }
import ./tree { Listing, Node }
import ./words

// Two files are kept for each, since one of them may be the entry that's asked about.
pub type Mentions { files_by_phrase: Map<Phrase, List<Text>>, links_by_name: Map<Text, List<Text>> }

fn note(edit paths: List<Text>, path: Str) {
  if paths.size < 2 { paths.push_unique(path) }
}

const shell_specials = ascii_set(" !\"#$&'()*,;<=>?[\\]^`\{|}~")

const never_escaped =
  ascii_set_where(byte => byte.is_letter() or byte.is_digit() or byte is '-' | '.' | '_')

// The punctuation that's left in a URL by most tools, by JavaScript's encodeURIComponent, by Go's
// url.PathEscape, and by those that escape only what they have to.
const left_in_urls: [Str] = ["~", "~!'()*", "~$&+:=@", "~!$&'()*+,:;=@"]

fn escaped_for_shell(text: [u8]) -> Phrase {
  var written = List<u8>()
  for byte in text {
    if shell_specials.has(byte) { written.push('\\') }
    written.push(byte)
  }

  written
}

fn escaped_for_url(text: [u8], left: [u8], digits: [u8]) -> Phrase {
  var written = List<u8>()
  for byte in text {
    if never_escaped.has(byte) or left.has(byte) {
      written.push(byte)
    } else {
      written.extend(['%', digits[byte / 16], digits[byte % 16]])
    }
  }

  written
}

// The text as it is, and as it may be escaped for a shell or a URL.
fn escapes(text: Str) -> List<Phrase> {
  plain = system.raw_name_bytes(text)
  var all: List<Phrase> = [plain]
  if plain.all(byte => never_escaped.has(byte)) { return all }

  all.push_unique(escaped_for_shell(plain))
  all.push_unique(plain.replace(" ", "\\ "))
  all.push_unique(plain.replace("'", `'\''`))
  all.push_unique(plain.replace("'", `'"'"'`))
  all.push_unique(plain.replace(" ", "%20"))
  for left in left_in_urls {
    all.push_unique(escaped_for_url(plain, left, "0123456789ABCDEF"))
    all.push_unique(escaped_for_url(plain, left, "0123456789abcdef"))
  }

  all
}

// The ways that a file may write a name.
fn spellings(name: Str) -> List<Phrase> {
  stem = conventions.mentioned_part(name)
  library = stem.strip_prefix("lib") else return escapes(stem)
  escapes(stem) + [system.raw_name_bytes("-l{library}")]
}

// The ways that a file may ask for a name that no entry has yet. These are stricter, since a new
// name is made of everyday words.
fn requests(name: Str) -> List<Phrase> {
  (stem, extension) = words.cut_extension(name)
  var all = escapes(name).map(written => concat([written, if extension == "" { "/" } else { "" }]))
  if extension is "" | ".py" {
    all.push(system.raw_name_bytes("import {stem}"))
    all.push(system.raw_name_bytes("from {stem} import"))
  }

  all
}

// Reads each file and link that `counts`. It fails if one can't be read, since that one might
// mention anything. `new_names` are those that `asks_for` will be asked about.
pub fn gather(
  top: io.Folder,
  listings: [Listing],
  new_names: [Text],
  counts: fn(Node) -> Bool,
) -> Mentions {
  var search = Search.new()
  for listing in listings {
    for node in listing.nodes {
      for phrase in spellings(node.name) { search.add(phrase) }
    }
  }

  for name in new_names {
    for phrase in requests(name) { search.add(phrase) }
  }

  var mentions = Mentions { files_by_phrase: Map(), links_by_name: Map() }
  for listing in listings {
    for node in listing.nodes {
      if counts(node) { mentions.add(top, node, search) }
    }
  }

  mentions
}

fn Mentions.add(edit self, top: io.Folder, node: Node, search: Search) {
  if node.target is some(target) {
    for name in tree.names_in(target) {
      note(edit @links_by_name.get_or_insert(name, []), node.path)
    }
  }

  if node.stat.kind is not :file { return }
  var scan = Scan.new(search)
  top.open(node.path).read_with(piece => scan.add(piece))
  for phrase in scan.finish() {
    note(edit @files_by_phrase.get_or_insert(phrase, []), node.path)
  }
}

// Returns the path of another file, or of a link, that mentions this entry.
pub fn Mentions.of(self, node: Node) -> Text? {
  files = spellings(node.name).flat_map(phrase => @files_by_phrase.get(phrase) else [])
  links: List<Text> = @links_by_name.get(node.name) else []
  (files + links).first_where(path => path != node.path)
}

// Whether some file or link means something else by this name. If str.py became string.py, it
// would be what `import string` found.
pub fn Mentions.asks_for(self, new_name: Str) -> Bool {
  @links_by_name.has(new_name) or requests(new_name).any(phrase => @files_by_phrase.has(phrase))
}

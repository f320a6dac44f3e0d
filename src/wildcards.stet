// A script's `cc *.c` would compile a link as well as its file. So such a link is marked by an
// underscore at its end, which she doesn't say and the wildcard doesn't match.
import io
import ./utf16

const extensions: List<Text> = [".c", ".cc", ".cpp", ".cxx"]
const longest_bytes = "*.cpp".size

// Returns the name's extension, if it's one whose wildcard counts.
pub fn extension_of(name: Str) -> Text? {
  extensions.first_where(extension => name.ends_with(extension))
}

pub fn marked(name: Str) -> Text { "{name}_" }

// Returns the "config.c" of "config.c_". Any other underscore stays.
pub fn unmarked(name: Str) -> Str {
  claim result == name or result.bytes + ['_'] == name.bytes

  if name.strip_suffix("_") is some(bare) and extension_of(bare) is not none { bare } else { name }
}

// Returns the extensions that a script has a wildcard for. `start` is its first bytes.
pub fn extensions_in(script: io.File, start: [u8]) -> Set<Text> {
  var scan = Scan.new()
  script.read_with(piece => scan.add(piece))
  utf16.decode(script, start, piece => scan.add(piece))
  scan.finish()
}

// A search of one script, which comes in pieces.
type Scan { held: List<u8> = [], found: Set<Text> = Set() }

fn Scan.new() -> Scan { Scan {} }

fn Scan.add(edit self, piece: [u8]) {
  text = @held + piece
  var rest = text[..]
  while rest.cut('*') is (_, some(after)) {
    for extension in extensions {
      next = after.strip_prefix(extension)?.first() else continue
      if not next.is_letter() and not next.is_digit() { @found.add(extension) }
    }

    rest = after
  }

  @held = copy text.last_items(longest_bytes)
}

// Returns each extension that came after a star, with no letter or digit after it.
fn Scan.finish(take self) -> Set<Text> {
  @add("\n")
  @found
}

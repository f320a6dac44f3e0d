// What Go makes of a name. It builds every .go file in a package's folder, though nothing mentions
// them, and goes by their names to tell when.
import ./words

part proofs/go

// These are all that Go 1.26 knows, in its package internal/syslist.
const systems: List<Text> = [
  "aix", "android", "darwin", "dragonfly", "freebsd", "hurd", "illumos", "ios", "js", "linux",
  "nacl", "netbsd", "openbsd", "plan9", "solaris", "wasip1", "windows", "zos",
]

const processors: List<Text> = [
  "386", "amd64", "amd64p32", "arm", "armbe", "arm64", "arm64be", "loong64", "mips", "mipsle",
  "mips64", "mips64le", "mips64p32", "mips64p32le", "ppc", "ppc64", "ppc64le", "riscv", "riscv64",
  "s390", "s390x", "sparc", "sparc64", "wasm",
]

// Go's ./... passes over these, and takes other modules from vendor if there is one.
pub const special_folders: List<Text> = ["testdata", "vendor"]

// The spec functions here are the rules of Go's package go/build, and use none of the code below.
pub spec fn is_in_package(name: Str) -> Bool {
  name.ends_with(".go") and name[0] != '_' and name[0] != '.'
}

spec fn has_last(text: [u8], word: [u8]) -> Bool { text.ends_with(['_'] + word) }

spec fn names_system(text: [u8], system: [u8]) -> Bool {
  has_last(text, system)
    or any processor in processors { has_last(text, system + ['_'] + processor.bytes) }
}

// The part of a name at whose end Go looks for a platform.
spec fn head(name: Str) -> [u8] { name.cut('.').0.trim_suffix("_test") }

// Whether Go passes over both files, or else builds or tests both on just the same platforms.
pub spec fn are_built_alike(first: Str, second: Str) -> Bool {
  if not is_in_package(first) or not is_in_package(second) {
    return is_in_package(first) == is_in_package(second)
  }

  first.ends_with("_test.go") == second.ends_with("_test.go")
    and (every system in systems {
      names_system(head(first), system) == names_system(head(second), system)
    })
    and every processor in processors {
      has_last(head(first), processor) == has_last(head(second), processor)
    }
}

pub fn is_source(name: Str) -> Bool { name.ends_with(".go") }

// Whether Go takes an entry of this name, even a link, for part of its folder's package.
pub fn is_read(name: Str) -> Bool {
  claim result == is_in_package(name)

  is_source(name) and not name.starts_with("_") and not name.starts_with(".")
}

fn is_test(name: Str) -> Bool { name.ends_with("_test.go") }

// Returns a name that Go passes over, and that's said the same way.
pub fn with_underscore(name: Str) -> Text { "_" + name.trim_prefix("_") }

fn without_last(stem: Str, choices: [Text]) -> Str {
  from stem
  claim result.bytes.is_prefix_of(stem.bytes)
  claim if not stem.starts_with("_") { loses_last(stem, choices, result) }

  (before, some(last)) = stem.cut_last('_') else return stem
  is_first_word = before.trim_chars("_").is_empty()
  if choices.has(last) and not is_first_word { before } else { stem }
}

// Returns the "_linux_amd64_test" of "cfg_linux_amd64_test". Each of the three is optional.
fn ending(stem: Str) -> Str {
  claim if not stem.starts_with("_") {
    has_platform_of(result.trim_suffix("_test"), stem.trim_suffix("_test"))
  }

  rest = without_last(without_last(without_last(stem, ["test"]), processors), systems)
  proof if not stem.starts_with("_") {
    untested = without_last(stem, ["test"])
    prove untested.bytes == stem.trim_suffix("_test")
    cuts_the_platform(untested, without_last(untested, processors), rest)
  }

  stem[rest.size..]
}

// Returns the system and the processor that a name is built for. Go looks for them before the first
// dot, which needn't be the extension's: a_linux.v2_test.go is a test for Linux.
pub fn platform(name: Str) -> Str {
  claim if is_in_package(name) { has_platform_of(result, head(name)) }

  ending(name.cut('.').0).trim_suffix("_test")
}

// Returns the part of a name that may change, and the suffix that may not. That's the extension,
// and in a Go file's name also the ending, or all that's from its platform on.
pub fn cut_suffix(name: Str) -> (Str, Str) {
  claim result.0.bytes + result.1.bytes == name.bytes
  claim name.ends_with(".go") or result.0 == words.cut_extension(name).0

  (stem, extension) = words.cut_extension(name)
  if not is_source(name) { return (stem, extension) }
  part = if platform(name).is_empty() { stem } else { name.cut('.').0 }
  at = part.size - ending(part).size
  (name[..at], name[at..])
}

// Returns a suffix that tells Go as much as the name does, and always leaves room for a number.
pub fn short_suffix(name: Str) -> Text {
  (stem, extension) = words.cut_extension(name)
  if not is_source(name) { return extension }
  needs_dot = stem.contains(".") and platform(name) + ending(stem) != ""
  (if needs_dot { "{platform(name)}." } else { "" }) + ending(stem) + extension
}

// Whether two names have the same ending and platform, or neither is a Go file's.
pub fn ends_alike(first: Str, second: Str) -> Bool {
  claim if result and is_in_package(first) == is_in_package(second) {
    are_built_alike(first, second)
  }

  if not is_source(first) or not is_source(second) { return is_source(first) == is_source(second) }
  platform(first) == platform(second)
    and (not is_read(first) or not is_read(second) or is_test(first) == is_test(second))
    and ending(words.cut_extension(first).0) == ending(words.cut_extension(second).0)
}

// What Go makes of a name. It builds every .go file in a package's folder, and the assembly and C
// files beside them, though nothing mentions them. It goes by their names to tell when.
//
// `beside_go` says whether a name's folder has a .go file directly in it.
import ./wildcards
import ./words

part proofs/go

// These are all that Go 1.26 knows, in its package internal/syslist.
const systems: List<Text> = [
  "aix", "android", "darwin", "dragonfly", "freebsd", "hurd", "illumos", "ios", "js", "linux",
  "nacl", "netbsd", "openbsd", "plan9", "solaris", "wasip1", "windows", "zos",
]

const processors: List<Text> = [
  "386", "amd64", "amd64p32", "arm", "armbe", "arm64", "arm64be", "loong64", "mips", "mipsle",
  "mips64", "mips64le", "mips64p32", "mips64p32le", "ppc", "ppc64", "ppc64le", "riscv", "riscv64",
  "s390", "s390x", "sparc", "sparc64", "wasm",
]

// Go 1.26 takes these into a package too, as its package go/build lists them.
const other_extensions: List<Text> = [
  ".c", ".cc", ".cpp", ".cxx", ".m", ".h", ".hh", ".hpp", ".hxx", ".f", ".F", ".for", ".f90",
  ".s", ".S", ".sx", ".swig", ".swigcxx", ".syso",
]

// Go's ./... passes over these, and takes other modules from vendor if there is one.
pub const special_folders: List<Text> = ["testdata", "vendor"]

// The spec functions here are the rules of Go's package go/build, and use none of the code below.
pub spec fn is_in_package(name: Str, beside_go: Bool) -> Bool {
  is_other = any extension in other_extensions { name.ends_with(extension) }
  (name.ends_with(".go") or (beside_go and is_other)) and name.get(0) is not some('_' | '.')
}

spec fn has_last(text: [u8], word: [u8]) -> Bool { text.ends_with(['_'] + word) }

spec fn names_system(text: [u8], system: [u8]) -> Bool {
  has_last(text, system)
    or any processor in processors { has_last(text, system + ['_'] + processor.bytes) }
}

// The part of a name at whose end Go looks for a platform.
spec fn head(name: Str) -> [u8] { name.cut('.').0.trim_suffix("_test") }

// Whether Go passes over both files, or else builds or tests both in the same way, on just the same
// platforms.
pub spec fn are_built_alike(first: Str, second: Str, beside_go: Bool) -> Bool {
  if not is_in_package(first, beside_go) or not is_in_package(second, beside_go) {
    return is_in_package(first, beside_go) == is_in_package(second, beside_go)
  }

  first.ends_with("_test.go") == second.ends_with("_test.go")
    and (every extension in other_extensions {
      first.ends_with(extension) == second.ends_with(extension)
    })
    and (every system in systems {
      names_system(head(first), system) == names_system(head(second), system)
    })
    and every processor in processors {
      has_last(head(first), processor) == has_last(head(second), processor)
    }
}

pub fn is_source(name: Str) -> Bool { name.ends_with(".go") }

fn has_known_extension(name: Str, beside_go: Bool) -> Bool {
  is_source(name) or (beside_go and other_extensions.any(extension => name.ends_with(extension)))
}

// Whether Go's rules for names apply to this one. A marked link keeps the ending that it was given,
// or the next run would expand the js of _config_js.c_.
pub fn applies_to(name: Str, beside_go: Bool) -> Bool {
  claim if is_in_package(name, beside_go) or name.ends_with(".go") { result }

  has_known_extension(wildcards.unmarked(name), beside_go)
}

// Whether Go takes an entry of this name, even a link, for part of its folder's package.
pub fn is_read(name: Str, beside_go: Bool) -> Bool {
  claim result == is_in_package(name, beside_go)

  has_known_extension(name, beside_go) and not name.starts_with("_") and not name.starts_with(".")
}

// Whether both are tests or neither is, and they're in the same language.
fn are_same_kind(first: Str, second: Str) -> Bool {
  first.ends_with("_test.go") == second.ends_with("_test.go")
    and other_extensions.all(extension => first.ends_with(extension) == second.ends_with(extension))
}

// Returns a name that Go passes over, and that's said the same way.
pub fn with_underscore(name: Str) -> Text { "_" + name.trim_prefix("_") }

fn without_last(stem: Str, choices: [Text]) -> Str {
  from stem
  claim result.bytes.is_prefix_of(stem.bytes)
  claim if not stem.starts_with("_") { loses_last(stem, choices, result) }

  (before, some(last)) = stem.cut_last('_') else return stem
  is_first_word = before.trim_chars("_").is_empty()
  if choices.has(last) and not is_first_word { before } else { stem }
}

// Returns the "_linux_amd64_test" of "cfg_linux_amd64_test". Each of the three is optional.
fn ending(stem: Str) -> Str {
  claim if not stem.starts_with("_") {
    has_platform_of(result.trim_suffix("_test"), stem.trim_suffix("_test"))
  }

  rest = without_last(without_last(without_last(stem, ["test"]), processors), systems)
  proof if not stem.starts_with("_") {
    untested = without_last(stem, ["test"])
    prove untested.bytes == stem.trim_suffix("_test")
    cuts_the_platform(untested, without_last(untested, processors), rest)
  }

  stem[rest.size..]
}

// Returns the system and the processor that a name is built for. Go looks for them before the first
// dot, which needn't be the extension's: a_linux.v2_test.go is a test for Linux.
pub fn platform(name: Str) -> Str {
  claim if not name.starts_with("_") { has_platform_of(result, head(name)) }

  ending(name.cut('.').0).trim_suffix("_test")
}

// Returns the part of a name that may change, and the suffix that may not. That's the extension,
// and where Go's rules apply also the ending, or all that's from its platform on.
pub fn cut_suffix(name: Str, beside_go: Bool) -> (Str, Str) {
  claim result.0.bytes + result.1.bytes == name.bytes
  claim applies_to(name, beside_go) or result.0 == words.cut_extension(name).0

  (stem, extension) = words.cut_extension(name)
  if not applies_to(name, beside_go) { return (stem, extension) }
  part = if platform(name).is_empty() { stem } else { name.cut('.').0 }
  at = part.size - ending(part).size
  (name[..at], name[at..])
}

// Returns a suffix that tells Go as much as the name does, and always leaves room for a number.
pub fn short_suffix(name: Str, beside_go: Bool) -> Text {
  (stem, extension) = words.cut_extension(name)
  if not applies_to(name, beside_go) { return extension }
  needs_dot = stem.contains(".") and platform(name) + ending(stem) != ""
  (if needs_dot { "{platform(name)}." } else { "" }) + ending(stem) + extension
}

// Whether two names have the same ending and platform, or Go's rules apply to neither.
pub fn ends_alike(first: Str, second: Str, beside_go: Bool) -> Bool {
  claim if result { is_source(first) == is_source(second) }
  claim if result and is_in_package(first, beside_go) == is_in_package(second, beside_go) {
    are_built_alike(first, second, beside_go)
  }

  if not applies_to(first, beside_go) or not applies_to(second, beside_go) {
    return applies_to(first, beside_go) == applies_to(second, beside_go)
  }

  are_both_read = is_read(first, beside_go) and is_read(second, beside_go)
  is_source(first) == is_source(second)
    and platform(first) == platform(second)
    and (not are_both_read or are_same_kind(first, second))
    and ending(words.cut_extension(first).0) == ending(words.cut_extension(second).0)
}

// Whether Go treats a file in the same way under either name.
pub fn builds_alike(first: Str, second: Str, beside_go: Bool) -> Bool {
  claim if result { are_built_alike(first, second, beside_go) }

  if not is_read(first, beside_go) or not is_read(second, beside_go) {
    return is_read(first, beside_go) == is_read(second, beside_go)
  }

  are_same_kind(first, second) and platform(first) == platform(second)
}

// Whether Go's ./... passes over a folder of this name.
pub fn passes_over(folder: Str) -> Bool { folder.starts_with("_") or special_folders.has(folder) }

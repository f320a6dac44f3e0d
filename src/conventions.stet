// Names that tools depend on, though no file mentions them.
import ./go
import ./tree
import ./words

pub const looked_for = Set<Text>.of([
  "src", "lib", "bin", "README", "README.md",
  "Makefile", "makefile", "GNUmakefile", "Dockerfile", "CMakeLists.txt",
  "Cargo.toml", "Cargo.lock", "build.rs", "lib.rs", "main.rs", "mod.rs",
  "go.mod", "go.sum", "go.work", "go.work.sum", "modules.txt",
  "package.json", "tsconfig.json", "index.html", "index.js", "index.ts", "pom.xml",
  "pyproject.toml", "setup.py", "setup.cfg", "conf.py", "conftest.py",
])

// Whether tools look for this very name, as Python does for __init__.py.
pub fn is_looked_for(name: Str) -> Bool {
  stem = words.cut_extension(name).0
  looked_for.has(name) or (stem.starts_with("__") and stem.ends_with("__"))
}

pub fn is_hexadecimal(text: Str) -> Bool { text.bytes.all(byte => byte.to_digit(16) is not none) }

// A hash or a UUID may have "db" in it, which stands for nothing.
pub fn is_identifier(name: Str) -> Bool {
  digits = words.cut_extension(name).0.replace("-", "")
  digits.size >= 16 and is_hexadecimal(digits) and digits.bytes.any(byte => byte.is_letter())
}

// Whether this entry, and all that's in it, is named by a tool and not by her. Java's compiler
// refuses a class under any other file name, even a link's.
pub fn belongs_to_tools(name: Str) -> Bool {
  name.starts_with(".")
    or name is "node_modules" | "__pycache__" | "lost+found"
    or name.ends_with(".java")
    or name.ends_with(".class")
    or is_identifier(name)
}

const git_records: List<Text> = ["objects", "refs", "logs", "lfs", "index", "COMMIT_EDITMSG"]

// Version control's records name every file, and don't break when one is renamed. Its hooks and
// settings may.
pub fn is_never_read(path: Str) -> Bool {
  names = tree.names_in(path)
  if names == ["lost+found"] { return true }
  at = names.find_where(name => name is ".git" | ".hg" | ".svn") else return false
  inside = names[at + 1..]
  if path.ends_with(".sample") { return true }
  match (inside.first() else return false) {
    "hooks" | "config" | "config.worktree" | "info" | "hgrc" => false
    // These have a folder like .git for each submodule or worktree, under a name of any depth.
    "modules" | "worktrees" => inside.any(name => git_records.has(name))
    else => true
  }
}

// Whether a folder with these names in it holds Git's records. A bare repository may have any name.
pub fn is_repository(names: [Text]) -> Bool {
  ["HEAD", "objects", "refs"].all(name => names.has(name))
}

// Whether a file with this name and these first bytes has commands, where any word may be a path.
pub fn is_script(name: Str, start: [u8]) -> Bool {
  start.starts_with("#!")
    or name.ends_with(".sh")
    or name.ends_with(".mk")
    or name is "Makefile" | "makefile" | "GNUmakefile" | "CMakeLists.txt"
}

// The part of a name that another file needs to write. `import usr_cfg` leaves off the extension,
// but Go imports only folders.
pub fn mentioned_part(name: Str) -> Str {
  if go.is_source(name) { name } else { words.cut_extension(name).0 }
}

// The other ways that a tool is told of this file: the linker's -ldb for libdb.a, Python's db for
// db.cpython-311-x86_64-linux-gnu.so, and Sass's db for _db.scss.
pub fn short_forms(name: Str) -> List<Text> {
  stem = mentioned_part(name)
  var forms = List<Text>()
  if stem.strip_prefix("lib") is some(library) { forms.push("-l{library}") }
  if name.ends_with(".so") { forms.push(name.cut('.').0) }
  if name.ends_with(".scss") or name.ends_with(".sass") { forms.push(stem.trim_prefix("_")) }
  forms
}

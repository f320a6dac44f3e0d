// Drawn trees, whose files mention each other, for tests that run the real main.
import file_details
import io
import server/scenarios { main_host }
import ./drawn { Family }
import ./model

type Kind = file | folder | link

// What a file or a link has in it: an entry's path, its name or its stem, or a name that no entry
// has yet.
type Form = nothing | path | name | import_line | request

// Each keeps these characters as they are, besides letters and digits.
table Escape     | keeps: Str {
  plain          | " &'()+,-._"
  url            | "-._"
  url_lower_case | "-._"
  url_spaces     | "&'()+,-._"
  url_component  | "'()-._"  // as JavaScript's encodeURIComponent does
  url_segment    | "&+-._"   // as Go's url.PathEscape does
  shell          | "+-._"
  shell_spaces   | "&'()+,-._"
  shell_quoted   | " &()+,-._"
}

// `parent` and `other` choose among the folders and the entries.
pub data Details { kind: Kind, parent: u8, other: u8, form: Form, escape: Escape }
pub type Tree = List<Family<Details>> where it.size <= 4

fn Escape.written(self, name: Str) -> Text {
  pieces = name.bytes.map(byte => {
    if byte.is_letter() or byte.is_digit() or @keeps.bytes.has(byte) { return "{Char(byte)}" }
    match self {
      :plain => "{Char(byte)}"
      :url_lower_case => "%{Int(byte).hex(2).lower_ascii()}"
      :url | :url_spaces | :url_component | :url_segment => "%{Int(byte).hex(2).upper_ascii()}"
      :shell_quoted => `'\''`
      :shell | :shell_spaces => "\\{Char(byte)}"
    }
  })

  pieces.join("")
}

pub fn joined(folder: Str, name: Str) -> Text {
  if folder == "" { name } else { "{folder}/{name}" }
}

data Planted { folder: Text, name: Text, details: Details }

fn Planted.path(self) -> Text { joined(@folder, @name) }

fn arranged(tree: Tree) -> List<Planted> {
  var entries = List<Planted>(), folders: List<Text> = [""]
  for (name, details) in drawn.members(tree) {
    entry = Planted { folder: folders[Int(details.parent) % folders.size], name, details }
    if entries.any(other => other.path() == entry.path()) { continue }
    if details.kind is :folder { folders.push(entry.path()) }
    entries.push(entry)
  }

  entries
}

// The name that a run would most likely give an entry, unless it could be taken for a numbered one.
fn likely_name(name: Str) -> Text? {
  var long = Text(name)
  for (short, word) in [("cfg", "config"), ("Cfg", "Config"), ("db", "database"), ("&", "and")] {
    long = long.replace(short, word)
  }

  if long.bytes.any(byte => byte.is_digit()) { none } else { long }
}

// What the tree's files and links depend on.
pub data Needs {
  paths: List<Text> = [],     // Each has to lead to the same entry.
  names: List<Text> = [],     // The entry at each of these paths has to keep its name.
  requests: List<Text> = [],  // No entry may get one of these names.
}

// Returns the text of a file, or the target of a link.
fn content(entry: Planted, other: Planted, edit needs: Needs) -> Text {
  is_link = entry.details.kind is :link
  escape: Escape = if is_link { :plain } else { entry.details.escape }
  if other.path() == entry.path() { return "nothing" }
  match entry.details.form {
    :nothing => "nothing"
    :path => {
      needs.paths.push(other.path())
      up = "../".repeat(entry.path().count("/"))
      up + other.path().split('/').map(name => escape.written(name)).join("/")
    }
    :name => {
      needs.names.push(other.path())
      escape.written(other.name)
    }
    :import_line => {
      if is_link or other.name.ends_with(".go") { return "nothing" }
      needs.names.push(other.path())
      "import {model.stem(other.name)}\n"
    }
    :request => {
      name = likely_name(other.name) else return "nothing"
      needs.requests.push(name)
      escape.written(name) + if model.stem(name) == name { "/index" } else { "" }
    }
  }
}

// Makes the tree in the folder top.
pub fn plant(tree: Tree) -> Needs {
  main_host().run_function(() => {
    top = io.Folder.open_or_create("top")
    entries = arranged(tree)
    var needs = Needs {}
    for entry in entries {
      other = entries[Int(entry.details.other) % entries.size]
      match entry.details.kind {
        :folder => top.make_folders(entry.path())
        :file => top.save(entry.path(), content(entry, other, edit needs))
        :link =>
          file_details.make_symlink_below(top, entry.path(), content(entry, other, edit needs))
      }
    }

    needs
  })
}

// Each way to ask for a name: a file, and what's around the name in it.
pub table Request | file: Str        | text: Str {
  link            | "link"           | "NAME"
  path            | "notes"          | "NAME/"
  shebang         | "run"            | "#!/bin/sh\necho x >NAME"
  comment         | "run.sh"         | "# NAME, at last"
  included        | "rules.mk"       | "NAME: all"
  makefile        | "Makefile"       | "clean:\n\trm -r NAME"
  lower_makefile  | "makefile"       | "OUT=NAME\n"
  gnu_makefile    | "GNUmakefile"    | "FLAGS = -oNAME"
  cmake           | "CMakeLists.txt" | "file(REMOVE NAME)"
  double_quotes   | "clean.py"       | `rmtree("NAME")`
  single_quotes   | "notes"          | "'NAME'"
  raw_string      | "clean.py"       | "rmtree(r'NAME')"
  wide_string     | "main.c"         | `DeleteFileW(L"NAME");`
}

// Adds hidden folders that ask for these names, which needn't be in the tree.
pub fn ask_for(names: [Text], request: Request) {
  main_host().run_function(() => {
    top = io.Folder.open_to_edit("top")
    for at, name in names {
      top.make_folders(".asks{at}")
      path = ".asks{at}/{request.file}"
      text = request.text.replace("NAME", name)
      if request is :link {
        file_details.make_symlink_below(top, path, text)
      } else {
        top.save(path, text)
      }
    }
  })
}

// `content` is the text of a file, or the target of a link.
pub data Seen { folder: Text, name: Text, inode: Int, is_link: Bool, content: Text }

pub fn Seen.path(self) -> Text { joined(@folder, @name) }

// Returns every entry but the record.
pub fn look() -> List<Seen> {
  main_host().run_function(() => {
    top = io.Folder.open_to_read("top")
    top.walk(enter: _ => true).filter(node => node.name != ".sayable").map(node => {
      (folder, name) = match node.name.cut_last('/') {
        (above, some(last)) => (above, last)
        (whole, none) => ("", whole)
      }

      content: Text = match node.stat.kind {
        :link => file_details.link_target_in(top, node.name).utf8_lossy()
        :file => top.read(node.name).utf8_lossy()
        else => ""
      }

      Seen { folder, name, inode: node.stat.inode, is_link: node.stat.kind is :link, content }
    })
  })
}

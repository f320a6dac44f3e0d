import file_details
import io
import system { FakeDisk }
import ./references

with Fs, Disk, FileInfo, FileControl = FakeDisk.new()

fn write(path: Str, text: [u8] = []) { Fs.files["top/{path}"] = text }

fn link(path: Str, target: Str) {
  file_details.make_symlink_below(io.Folder.open_or_create("top"), path, target)
}

fn mentioned() -> List<Text> {
  top = io.Folder.open_to_read("top")
  listings = tree.list(top, _ => false)
  mentions = references.gather(top, listings, [], _ => true).mentions
  nodes = listings.flat_map(listing => listing.nodes)
  nodes.filter_map(node => mentions.of(node).map(other => "{node.path} in {other}"))
}

test "a name is mentioned with its extension or without, from any folder" {
  write("a/usr_cfg.py")
  write("a/cfg.py")
  write("b/.run", each("import usr_cfg", "python ../x/usr_cfg.py", "\0usr_cfg.pyc\0"))
  expect mentioned() == ["a/usr_cfg.py in b/.run"]
}

test "a file's mention of itself doesn't count, and doesn't hide another's" {
  write("cfg.sh", "# cfg.sh")
  expect mentioned().is_empty()
  write("run", "sh cfg.sh")
  expect mentioned() == ["cfg.sh in run"]
}

test "a folder is mentioned by a file inside it" {
  write("img/list", "img/cat.png")
  expect mentioned() == ["img in img/list"]
}

test "a name may be escaped for a URL or a shell" {
  write("my cfg (1).txt")
  write("run", each("my%20cfg%20(1).txt", "my%20cfg%20%281%29", `my\ cfg\ \(1\)`, `my\ cfg\ (1)`))
  expect mentioned() == ["my cfg (1).txt in run"]
}

test "each tool that writes a URL escapes its own choice of characters" {
  write("é (a&b).txt")
  write("page", each("%C3%A9%20(a&b)", "%C3%A9%20(a%26b)", "%C3%A9%20%28a&b%29", "%c3%a9%20(a&b)"))
  expect mentioned() == ["é (a&b).txt in page"]
}

test "an apostrophe may be escaped between a shell's quotes" {
  write("ann's cfg")
  write("run", each(`cat 'ann'\''s cfg'`, `cat 'ann'"'"'s cfg'`))
  expect mentioned() == ["ann's cfg in run"]
}

test "a name may be escaped for HTML, even once it's escaped for a URL" {
  write("Ann's R&D")
  write("page", each("Ann's R&amp;D", "Ann&#39;s R&amp;D", "Ann&#x27;s%20R&amp;D"))
  expect mentioned() == ["Ann's R&D in page"]
}

test "a name may be escaped for JSON" {
  write(`café "R&D" 🙂`)
  write("list", each(`caf\u00e9 \"R&D\" \ud83d\ude42`, `café \"R\u0026D\" 🙂`))
  expect mentioned() == [`café "R&D" 🙂 in list`]
}

test "a file may be in UTF-16" {
  write("cfg.h")
  write("app.rc", [0xff, 0xfe, '"', 0, 'c', 0, 'f', 0, 'g', 0, '.', 0, 'h', 0, '"', 0])
  expect mentioned() == ["cfg.h in app.rc"]
}

test "a character of UTF-16 may be cut in two by a read" {
  write("🙂.txt")
  var units = List<u16>()
  units.extend_utf16("\u{feff}" + " ".repeat(each(2044..2050)) + "🙂")
  write("list", units.flat_map(unit => unit.be_bytes()) + [0])
  expect mentioned() == ["🙂.txt in list"]
}

test "a library is mentioned by the linker's option" {
  write("libdb.a")
  write("run", "cc -ldb")
  expect mentioned() == ["libdb.a in run"]
}

test "a compiled Python module is mentioned without its tag" {
  write("usr_cfg.cpython-311-x86_64-linux-gnu.so")
  write("main.py", "import usr_cfg")
  expect mentioned() == ["usr_cfg.cpython-311-x86_64-linux-gnu.so in main.py"]
}

// What a tool adds to a name that it's given, to find the file.
table Lookup | file: Str                                 | mention: Str {
  cpython    | "NAME.cpython-313t-aarch64-linux-musl.so" | "from NAME import part"
  pypy       | "NAME.pypy310-pp73-x86_64-linux-gnu.so"   | "import NAME"
  stable_abi | "NAME.abi3.so"                            | "import NAME"
  linker     | "libNAME.so.1.2"                          | "cc -lNAME"
  sass       | "_NAME.scss"                              | "@use 'parts/NAME';"
  indented   | "_NAME.sass"                              | "@import NAME"
  typescript | "NAME.d.ts"                               | "import './NAME'"
}

test "a file is mentioned by the name that its tool is given" {
  lookup = each(Lookup.all)
  name = each("cfg", "usr_cfg2")
  write(lookup.file.replace("NAME", name))
  write("run", lookup.mention.replace("NAME", name))
  expect mentioned().size == 1
}

test "a link mentions each name on its way" {
  write("img/tmp/cat")
  link("pet", "img/tmp/cat")
  expect mentioned() == ["img/tmp/cat in pet", "img/tmp in pet", "img in pet"]
}

test "a file that can't be read isn't taken to mention nothing" {
  write("secret")
  file_details.chmod("top/secret", 0)
  expect mentioned() fails io.Error { reason: :denied, .. }
}

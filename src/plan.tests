import system { FileTime }
import ./drawn as drawing { Family }
import ./model
import ./samples { her_vocabulary }

fn named(name: Str, uses: Int = 0, modified: Int = 0) -> Entry {
  Entry { name, uses, modified: FileTime.from_seconds(modified) }
}

fn needed(name: Str) -> Entry { Entry { name, standing: :needed("mentioned") } }

// "a > b" is a rename, and "a + b" adds the link b.
fn planned(entries: [Entry]) -> List<Text> {
  for_folder(entries, her_vocabulary(), Set()).map(change => {
    sign = if change.entry.standing is :free { ">" } else { "+" }
    "{change.entry.name} {sign} {change.new_name}"
  })
}

test "abbreviations are expanded, and good names are left" {
  expect planned([named("usr_cfg.txt"), named("notes.txt")]) == ["usr_cfg.txt > user_config.txt"]
}

test "the file that's used most gets the shortest name" {
  expect planned([named("right", uses: 1), named("write", uses: 5), named("Right", uses: 3)])
    == ["Right > Right_2", "right > right_3"]
  expect planned([named("right_config"), named("write_cfg", uses: 1)])
    == ["right_config > right_config_2", "write_cfg > write_config"]
}

test "among equals, a good name stays, and then the newest file's" {
  expect planned([named("right_config"), named("write_cfg", modified: 9)])
    == ["write_cfg > write_config_2"]
  expect planned([named("right"), named("write", modified: 9)]) == ["right > right_2"]
}

test "no entry takes over another's name" {
  expect planned([named("cfg", uses: 9), named("config")]) == ["cfg > config_2"]
}

test "a number is skipped if it would sound like another name" {
  expect planned([named("right", uses: 9), named("write", uses: 5), named("right_too")])
    == ["write > write_3"]
}

test "a thousand names may sound the same" {
  entries = List.filled_by(
    1000,
    n => named("write" + n.to_radix(2, 10).replace("0", "-").replace("1", ",")),
  )
  expect planned(entries).size == 999
}

test "hundreds of spellings may sound the same" {
  entries =
    List.filled_by(256, n => named(n.to_radix(2, 8).replace("0", "right_").replace("1", "write_")))
  expect planned(entries).size == 255
}

test "a command gets a number" {
  expect planned([named("save.txt")]) == ["save.txt > save_2.txt"]
}

test "a name that's needed gets a link, unless it has one" {
  expect planned([needed("cfg.h")]) == ["cfg.h + config.h"]
  expect planned([needed("cfg.h"), Entry { name: "settings.h", leads_to: "cfg.h" }]).is_empty()
  expect planned([needed("cfg"), Entry { name: "tmp", leads_to: "cfg" }]) == ["tmp > temporary"]
  expect planned([needed("cfg"), Entry { name: ".hidden", leads_to: "cfg", standing: :off_limits }])
    == ["cfg + config"]
}

test "a free name gives way to one that has to stay, however much it's used" {
  expect planned([named("right", uses: 9), needed("write")]) == ["right > right_2"]
  expect planned([named("right"), Entry { name: "write", standing: :off_limits }])
    == ["right > right_2"]
}

test "two needed names that sound alike both get links" {
  expect planned([needed("right"), needed("write")]) == ["right + right_2", "write + write_3"]
}

test "a link beside a Go file has the name that it would otherwise get, after an underscore" {
  expect planned([needed("cfg.pb.go")]) == ["cfg.pb.go + _config.pb.go"]
  expect planned([needed("_cfg.go")]) == ["_cfg.go + _config.go"]
  expect planned([needed("save.go")]) == ["save.go + _save_2.go"]
  expect planned([Entry { ..needed("cfg.go"), uses: 9 }, named(each("config.go", "_config.go"))])
    == ["cfg.go + _config_2.go"]
}

test "a link's underscore counts toward the limit on a name" {
  long = "x".repeat(244)
  expect planned([needed("{long}_cfg.go")]) == ["{long}_cfg.go + _{long}_config.go"]
  expect planned([needed("x{long}_cfg.go")]) == ["x{long}_cfg.go + _x{long}_2.go"]
  expect planned([needed("cfg_{long}xxxx.go")]) == ["cfg_{long}xxxx.go + _config_2.go"]
  expect planned([needed("{long}xxxxxx&.go")]) == ["{long}xxxxxx&.go + _2.go"]
}

test "a link that's already beside a Go file gets no underscore" {
  expect planned([needed("cfg.go"), Entry { name: "config.go", leads_to: "cfg.go" }]).is_empty()
  expect planned([needed("cfg.go"), Entry { name: "tmp.go", leads_to: "cfg.go" }])
    == ["tmp.go > temporary.go"]
}

fn in_wildcard(name: Str) -> Entry { Entry { ..needed(name), is_in_wildcard: true } }

test "a link that a wildcard would match has the name that it would otherwise get, and a mark" {
  expect planned([in_wildcard("cfg.pb.cc")]) == ["cfg.pb.cc + config.pb.cc_"]
  expect planned([in_wildcard("save.c")]) == ["save.c + save_2.c_"]
  expect planned([Entry { ..in_wildcard("cfg.c"), uses: 9 }, named(each("config.c", "config.c_"))])
    == ["cfg.c + config_2.c_"]
}

test "a link's mark counts toward the limit on a name" {
  long = "x".repeat(245)
  expect planned([in_wildcard("{long}_cfg.c")]) == ["{long}_cfg.c + {long}_config.c_"]
  expect planned([in_wildcard("x{long}_cfg.c")]) == ["x{long}_cfg.c + x{long}_2.c_"]
}

test "a link that's already there gets no mark, and keeps one that it has" {
  link = Entry { name: "tmp.c", leads_to: "cfg.c", is_in_wildcard: true }
  expect planned([in_wildcard("cfg.c"), link]) == ["tmp.c > temporary.c"]
  expect planned([needed("cfg.c"), Entry { name: "save.c_", leads_to: "cfg.c" }])
    == ["save.c_ > save_2.c_"]
}

// The model knows how these few words are said, and uses none of the program's code to say them.
table Piece | text: Str | readings: Str {
  right     | "right"   | "rait"
  write     | "write"   | "rait"
  reads     | "read"    | "riid red"
  red       | "red"     | "red"
  reed      | "reed"    | "riid"
  too       | "too"     | "<2>"
  two       | "2"       | "<2>"
  save      | "save"    | "seiv"
  cfg       | "cfg"     | "cfg"
  config    | "config"  | "config"
}

fn ways_to_say(name: Str) -> List<Text> {
  var ways: List<Text> = [""]
  for word in name.split('_') {
    readings: Text = Piece.all.first_where(piece => piece.text == word)?.readings else "<{word}>"
    ways = ways.flat_map(way => readings.words().map(reading => way + reading))
  }

  ways
}

fn can_be_said(name: Str, folder: [Entry]) -> Bool {
  ways = ways_to_say(name)
  alike = folder.count(other => ways_to_say(other.name).any(way => ways.has(way)))
  alike == 1 and not ways.has("seiv") and not name.split('_').has("cfg")
}

fn can_be_reached(name: Str, folder: [Entry]) -> Bool {
  can_be_said(name, folder)
    or folder.any(link => link.leads_to == name and can_be_reached(link.name, folder))
}

data Drawn { first: Piece, second: Piece?, uses: u8, is_needed: Bool, links_to_previous: Bool }
type DrawnFolder = List<Drawn> where it.size <= 9

fn folder_of(drawn: DrawnFolder) -> List<Entry> {
  var folder = List<Entry>()
  for item in drawn {
    name = item.first.text + (item.second.map(piece => "_{piece.text}") else "")
    if folder.any(entry => entry.name == name) { continue }
    var entry = named(name, item.uses)
    if item.is_needed { entry.standing = :needed("mentioned") }
    if item.links_to_previous and not folder.is_empty() {
      folder[folder.size - 1].standing = :needed("linked")
      entry.leads_to = folder[folder.size - 1].name
    }

    folder.push(entry)
  }

  folder
}

fn after(folder: [Entry], changes: [Change]) -> List<Entry> {
  var entries = copy folder
  for change in changes {
    expect not entries.any(entry => entry.name == change.new_name)
    if change.entry.standing is :free {
      entries.retain(entry => entry.name != change.entry.name)
      entries.push(Entry { name: change.new_name, leads_to: change.entry.leads_to })
    } else {
      entries.push(Entry { name: change.new_name, leads_to: change.entry.name })
    }
  }

  entries
}

test "every entry ends up with a name that can be said, for good" (drawn: DrawnFolder) {
  folder = folder_of(drawn)
  changes = for_folder(folder, her_vocabulary(), Set())
  finished = after(folder, changes)
  for change in changes { expect can_be_said(change.new_name, finished) }
  for entry in finished { expect can_be_reached(entry.name, finished) }
  expect planned(finished).is_empty()
}

test "a run that's cut short is finished with the same names" (drawn: DrawnFolder) {
  folder = folder_of(drawn)
  changes = for_folder(folder, her_vocabulary(), Set())
  for done in 0..changes.size {
    expect planned(after(folder, changes[..done])) == planned(folder)[done..]
  }
}

data Details { uses: u8, is_needed: Bool, links_to_previous: Bool }
type Families = List<Family<Details>> where it.size <= 4

fn varied_folder(families: Families) -> List<Entry> {
  var folder = List<Entry>()
  for (name, details) in drawing.members(families) {
    if folder.any(entry => entry.name == name) { continue }
    if details.links_to_previous and edit folder.last() is some(target) {
      if target.standing is :free { target.standing = :needed("linked") }
    }

    var entry = if details.is_needed { needed(name) } else { named(name, details.uses) }
    if details.links_to_previous { entry.leads_to = folder.last()?.name }
    if name.starts_with(".") { entry.standing = :off_limits }
    folder.push(entry)
  }

  folder
}

fn has_a_sayable_name(name: Str, folder: [Entry]) -> Bool {
  model.can_be_said(name, folder.map(entry => entry.name))
    or folder.any(link => link.leads_to == name and has_a_sayable_name(link.name, folder))
}

test "names of every style end up distinct by sound, for good" (families: Families) {
  vocabulary = her_vocabulary(sounds: model.sound_list)
  folder = varied_folder(families)
  changes = for_folder(folder, vocabulary, Set())
  finished = after(folder, changes)
  names = finished.map(entry => entry.name)
  for change in changes {
    expect model.can_be_said(change.new_name, names)
    expect change.new_name.ends_with(change.entry.name.trim_prefix(model.stem(change.entry.name)))
    if change.problem is :command(_) { expect model.is_command(change.entry.name) }
    if change.problem is :sounds_like(other) { expect model.sound_alike(change.entry.name, other) }
  }

  for name in names {
    expect name.starts_with(".") or has_a_sayable_name(name, finished)
  }

  expect for_folder(finished, vocabulary, Set()).is_empty()
}

table GoWord | text: Str {
  short      | "cfg"
  right      | "right"
  write      | "write"
  js         | "js"   // a system, and an abbreviation
  win        | "win"  // expands to a system
  linux      | "linux"
  amd64      | "amd64"
  x64        | "x64"  // expands to a processor
  i386       | "386"
  section    | "1"  // which starts an extension after a dot
  tests      | "test"
  dbtest     | "dbtest"
  long       | "long"  // expands until the name has to be shortened
  empty      | ""
}

table GoGap  | text: Str {
  underscore | "_"
  another    | "_"  // since most gaps are
  dot        | "."
  dash       | "-"
}

table GoExtension | text: Str {
  source          | ".go"
  another         | ".go"  // since most files have it
  assembly        | ".s"
  c               | ".c"
  header          | ".pb.h"
  unread          | ".txt"
}

data GoFile { first: GoWord, rest: GoWords, extension: GoExtension, is_needed: Bool }
type GoWords = List<(GoGap, GoWord)> where it.size <= 4
type GoFolder = List<GoFile> where it.size <= 5

fn go_vocabulary() -> Vocabulary {
  her_vocabulary(
    "js javascript\nwin windows\nx64 amd 64\ndbtest database test\nlong " + "y".repeat(238)
  )
}

// When Go builds a file, as its package go/build decides, or none if it never does.
fn go_constraints(name: Str, folder: [Entry]) -> List<Text>? {
  if not folder.any(entry => entry.name.ends_with(".go")) { return none }
  if name.cut_last('.').1 is not some("go" | "s" | "c" | "h") or name[0] is '_' | '.' {
    return none
  }

  var parts = name.cut('.').0.split('_').map(part => Text(part)).split_off(1)
  if parts.last() == "test" { _ = parts.pop() }
  platform: List<Text> = match parts.last_items(2) {
    ["js" | "linux" | "windows", "amd64" | "386"] => copy parts.last_items(2)
    [.., "js" | "linux" | "windows" | "amd64" | "386"] => copy parts.last_items(1)
    else => []
  }

  if name.ends_with("_test.go") { platform + ["test"] } else { platform }
}

// Returns the new names, once it has checked them against Go's rules.
fn check_go_folder(folder: [Entry]) -> List<Text> {
  vocabulary = go_vocabulary()
  changes = for_folder(folder, vocabulary, Set())
  for change in changes {
    is_renamed = change.entry.standing is :free
    before = if is_renamed { go_constraints(change.entry.name, folder) } else { none }
    expect go_constraints(change.new_name, folder) == before
    expect change.new_name.size <= 255
  }

  expect for_folder(after(folder, changes), vocabulary, Set()).is_empty()
  changes.map(change => change.new_name)
}

test "Go builds and tests the same files after a run, on every system" (
  drawn: GoFolder,
  has_wildcard: Bool,
) {
  var folder = List<Entry>()
  for file in drawn {
    rest = file.rest.map(((gap, word)) => gap.text + word.text).join("")
    name = file.first.text + rest + file.extension.text
    if name.starts_with(".") or folder.any(entry => entry.name == name) { continue }
    entry = if file.is_needed { needed(name) } else { named(name) }
    folder.push(Entry { ..entry, is_in_wildcard: has_wildcard and file.extension is :c })
  }

  _ = check_go_folder(folder)
}

fn renamed(name: Str) -> Text? { check_go_folder([named(name)]).first() }

test "an ending isn't lost, gained or lengthened" {
  expect renamed("cfg_js_wasm_test.pb.go") == "config_js_wasm_test.pb.go"
  expect renamed("my-cfg_js_js.go") == "my-config_javascript_js.go"
  expect renamed("js_test.go") == "javascript_test.go"
  expect renamed("cfg_win_amd64.go") == "config_windows_2_amd64.go"
  expect renamed("a_linux_x64.go") == "a_linux_amd64_2.go"
  expect renamed("_cfg_win.go") == "_config_windows_2.go"
  expect check_go_folder([needed("dbtest.go")]) == ["_database_test_2.go"]
  expect check_go_folder([needed("win.go")]) == ["_windows.go"]
}

test "a name's first word isn't an ending, even after an underscore" {
  expect check_go_folder([named("_test.go"), named("test.go", uses: 1)]) == ["_test_2.go"]
}

test "an ending is said" {
  expect check_go_folder([named("a_js.go"), named("a.go"), named("a-j-s.go", uses: 1)])
    == ["a_2_js.go"]
}

test "a Go name that's shortened keeps its ending, and its underscore" {
  expect renamed("cfg_long_linux_test.go") == "config_2_linux_test.go"
  expect renamed("long_linux_amd64_test.go") == "2_linux_amd64_test.go"
  expect renamed("_long_linux_amd64_test.go") == "_2_linux_amd64_test.go"
}

test "Go reads a platform before the first dot, and nowhere else" {
  expect renamed("cfg_js.v2_test.go") == "config_js.v2_test.go"
  expect renamed("a.cfg_win.go") == "a.config_windows_2.go"
  expect renamed("cfg_win.v2_test.go") == "config_windows_2.v2_test.go"
  expect renamed("cfg.long_long_js.go") == "config.{"y".repeat(238)}_2_js.go"
  expect renamed("cfg_cfg.long_js.go") == "2._js.go"
  expect renamed("&_js.{"x".repeat(242)}_test.go") == "2_js._test.go"
}

test "the number 386 is skipped where it would be a processor" {
  gaps = List.filled_by(386, n => n.to_radix(2, 9).replace("0", "_").replace("1", ","))
  new_names = check_go_folder(gaps.map(gap => named("a_{gap}b_test.go")))
  expect new_names[383].ends_with("b_385_test.go") and new_names[384].ends_with("b_387_test.go")
}

test "a name doesn't become a Go file's by expanding" {
  expect for_folder([named("main.é")], her_vocabulary("é go"), Set())[0].new_name == "main.go_2"
}

fn beside_go(entry: Entry) -> Text? { check_go_folder([entry, named("main.go")]).first() }

test "beside a Go file, assembly and C follow the rules of its name" {
  expect beside_go(named("cfg_js_test.c")) == "config_js_test.c"
  expect beside_go(named("cfg_win.s")) == "config_windows_2.s"
  expect beside_go(named("_long_linux_amd64_test.syso")) == "_2_linux_amd64_test.syso"
  expect beside_go(needed("cfg_js.h")) == "_config_js.h"
  expect beside_go(in_wildcard("cfg_js.c")) == "_config_js.c_"
  expect beside_go(needed("cfg_js.C")) == "config_javascript.C"
  expect check_go_folder([needed("cfg_js.h")]) == ["config_javascript.h"]
}

test "a name doesn't become one of a Go package's other files by expanding" {
  folder = [named("main.é"), named("main.go")]
  expect for_folder(folder, her_vocabulary("é s"), Set())[0].new_name == "main.s_2"
}

// Pieces that change how their neighbors are split, change with their case, or can't be in a name.
table Odd    | text: Str {
  letter     | "i"
  capital    | "K"
  digit      | "8"
  doubled    | "ss"
  sharp      | "ß"  // whose capital is SS
  dotless    | "ı"  // whose capital is I
  accented   | "É"
  accent     | "\u{301}"
  symbol     | "&"
  listed     | "file"
  clipped    | "em"  // Her list has 'em.
  apostrophe | "'"
  underscore | "_"
  dot        | "."
  go         | "go"
  c          | ".c"
  section    | ".1"
  tilde      | "~"
  system     | "js"
  slash      | "/"
  null       | "\0"
}

type OddText = List<Odd> where 1 <= it.size <= 4
type OddList = List<(Odd, Odd?, OddText)> where it.size <= 4
type OddFolder = List<(OddText, OddText, Bool)> where it.size <= 6

fn odd_text(pieces: [Odd]) -> Text { pieces.map(piece => piece.text).join("") }

test "any list that's accepted gives names that last" (lines: OddList, drawn: OddFolder) {
  var list = ""
  for (first, second, long) in lines {
    longer = "{list}{first.text}{second?.text else ""} {odd_text(long)}\n"
    if samples.is_accepted(longer) { list = longer }
  }

  var folder = List<Entry>()
  for (start, end, is_needed) in drawn {
    name = odd_text((start + end).filter(piece => piece is not :slash | :null))
    if name == "" or name.starts_with(".") or folder.any(entry => entry.name == name) { continue }
    folder.push(if is_needed { needed(name) } else { named(name) })
  }

  vocabulary = her_vocabulary(list, sounds: samples.sound_list + "'em AH0 M\n")
  changes = for_folder(folder, vocabulary, Set())
  for change in changes {
    name = change.new_name
    expect name != "" and not name.starts_with(".") and not name.has('/') and not name.has('\0')
  }

  expect for_folder(after(folder, changes), vocabulary, Set()).is_empty()
}

fn new_name_by(list: Str, name: Str, sounds: Str = "") -> Text? {
  for_folder([named(name)], her_vocabulary(list, sounds), Set()).first()?.new_name
}

test "an expansion with a slash doesn't move an entry to another folder" {
  expect new_name_by("io input/output", "io.c") == "input_output.c"
  expect new_name_by("io input\0output", "io.c") == "input_output.c"
}

test "expanding never makes an abbreviation that no number would get rid of" {
  expect new_name_by("kir country\nkr kır", "KR") == "kır"
  expect new_name_by("em email", "cfg'em", sounds: "'em AH0 M") is none
}

test "a number doesn't turn the end of an extension into an abbreviation" {
  expect new_name_by("", "save.1~") == "save_2.1~"
  expect new_name_by("~ backup", "save.1~") == "save_2_.1~"
  expect new_name_by("+ plus", "save.1++") == "save_2_.1++"
  expect new_name_by("+ plus", "save.c++") == "save_2.c++"
}

test "a header's name isn't free with Go's underscore either" {
  expect planned([needed("str.h"), named("main.go")]) == ["str.h + _string_2.h"]
}

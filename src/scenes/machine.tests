// Sets up a simulated machine, and runs the real main on it. The tests of each rule are beside this
// file, and share these helpers.
import codec
import file_details
import io
import server/scenarios { CommandResult, main_host, run_command, write_file }
import ../main
import ../model
import ../samples
import ../trees { Seen, Tree }

pub const command = "top --sounds sounds --abbreviations short --commands commands"

// Runs `scene` on a machine that has her lists, and these files in the folder top.
pub fn with_tree(files: [(Str, Str)], scene: fn()) {
  scenarios.run(main.main, autostart: false, () => {
    write_file("sounds", samples.sound_list)
    write_file("short", samples.abbreviation_list)
    write_file("commands", samples.command_list)
    for (path, text) in files { write_file("top/{path}", text) }
    scene()
  })
}

// Runs `scene` once a run has been made on these files.
pub fn after_run(files: [(Str, Str)], scene: fn()) {
  with_tree(files, () => {
    expect run_command(command).exit_code == 0
    scene()
  })
}

// Runs `scene` on a machine that has a drawn tree, and passes it what the tree's files depend on.
pub fn with_drawn_tree(tree: Tree, scene: fn(trees.Needs)) {
  with_tree([], () => {
    write_file("sounds", model.sound_list)
    scene(trees.plant(tree))
  })
}

pub table Wish | options: Str {
  nothing      | ""
  keep         | "--keep cfg --keep right --keep save.txt"
  ignore       | "--ignore config --ignore read --ignore right --ignore save_2"
  skip         | "--skip config --skip read --skip right --skip save_2"
}

// These change many of the names that a first run gives out.
const second_thoughts = "config settings\ndatabase store\nprogress motion\nread scan\nwrite pen\n"

// Makes two runs, and returns the tree as it was between them.
pub fn run_twice(first: Wish, second: Wish) -> List<Seen> {
  expect run_command("{command} {first.options}").exit_code == 0
  between = trees.look()
  write_file("short", second_thoughts)
  expect run_command("{command} {second.options}").exit_code == 0
  between
}

pub const more_abbreviations = """
  cc carbon copy
  err error
  fs file system
  idx index
  jrnl journal
  js javascript
  mem memory
  rand random
  win windows
  """

// The same, with only a few words in her sounds, more abbreviations, and these counts of her uses.
pub fn with_project(files: [(Str, Str)], usage: Str, scene: fn()) {
  with_tree(files, () => {
    write_file("sounds", "right R AY1 T\nwrite R AY1 T\ntest T EH1 S T\ntwo T UW1\n")
    write_file("short", samples.abbreviation_list + more_abbreviations)
    write_file("usage", usage)
    scene()
  })
}

pub fn run_project(options: Str = "") -> CommandResult {
  run_command("{command} --usage usage {options}")
}

// Expects a run on these files to print `report`, and a second to print nothing.
pub fn check_project(files: [(Str, Str)], usage: Str = "", report: Str, options: Str = "") {
  with_project(files, usage, () => {
    expect run_project(options) == CommandResult { stdout: report }
    expect run_project(options) == CommandResult {}
  })
}

pub fn empty_files(paths: Str) -> List<(Str, Str)> { paths.words().map(path => (path, "")) }

pub fn link(at: Path, to: Path) {
  main_host().run_function(() => file_details.make_symlink(to, at))
}

pub fn set_mode(path: Path, mode: Int) {
  main_host().run_function(() => file_details.chmod(path, mode))
}

pub fn remove(path: Path) { main_host().run_function(() => io.remove(path)) }
pub fn move(from: Path, to: Path) { main_host().run_function(() => io.rename(from, to)) }

// The files are written in this order, so write.txt is the newest.
pub const project: [(Str, Str)] = [
  ("img/save.png", "picture"),
  ("main.py", "import usr_cfg"),
  ("right.txt", "first"),
  ("usr_cfg.py", "settings"),
  ("write.txt", "second"),
]

pub const project_report = """
  rename img/save.png to save_2.png (sounds like the command save)
  rename right.txt to right_2.txt (sounds like write.txt)
  link usr_cfg.py as user_config.py (abbreviated; mentioned in main.py)
  rename img to images (abbreviated)

  """

pub const finished_project: List<Text> = [
  "images/save_2.png: picture",
  "main.py: import usr_cfg",
  "right_2.txt: first",
  "user_config.py -> usr_cfg.py",
  "usr_cfg.py: settings",
  "write.txt: second",
]

// An earlier version wrote this, when it renamed cfg.sqlite with its two side files, and app.db-wal
// without its database.
const older_record = """
  c2F5YWJsZSdzIHJlY29yZCBvZiBpdHMgY2hhbmdlcwpCE5ks6FAPqoJj7KvtpAX8AVAdB2TMy676WDRyZW5hbWUgYXBwLmRi
  LXdhbCB0byBhcHAuZGF0YWJhc2Utd2FsIChhYmJyZXZpYXRlZCkKAQEASmFwcC5kYi13YWxYMXJlbmFtZSBjZmcuc3FsaXRl
  IHRvIGNvbmZpZy5zcWxpdGUgKGFiYnJldmlhdGVkKQoCAQBKY2ZnLnNxbGl0ZVg5cmVuYW1lIGNmZy5zcWxpdGUtc2htIHRv
  IGNvbmZpZy5zcWxpdGUtc2htIChhYmJyZXZpYXRlZCkKAwEATmNmZy5zcWxpdGUtc2htWDlyZW5hbWUgY2ZnLnNxbGl0ZS13
  YWwgdG8gY29uZmlnLnNxbGl0ZS13YWwgKGFiYnJldmlhdGVkKQoEAQBOY2ZnLnNxbGl0ZS13YWylBQUHkBqSZxqY3p0aDUOY
  YAChAgdk+awBH1bRPe/RwyrThN8wUDuzbCi6RmFwcC5kYsCp/eDgGg5DmGAAoQIHZPmsAR9W0T3v0cMq04TfMFA7s2woulBh
  cHAuZGF0YWJhc2Utd2FswKn94OAaCkOYYAChAgdk+awBH1bRPe/RwyrThN8wUDuzbCi6TWNvbmZpZy5zcWxpdGXAqf3g4BoM
  Q5hgAKECB2T5rAEfVtE979HDKtOE3zBQO7NsKLpRY29uZmlnLnNxbGl0ZS1zaG3Aqf3g4BoLQ5hgAKECB2T5rAEfVtE979HD
  KtOE3zBQO7NsKLpRY29uZmlnLnNxbGl0ZS13YWzAqf3g4A==
  """

pub fn with_older_record(scene: fn()) {
  names = "app.db app.database-wal config.sqlite config.sqlite-shm config.sqlite-wal"
  with_tree(names.words().map(name => (name, "rows")), () => {
    write_file("top/.sayable", codec.from_base64(older_record) else panic("it's base64"))
    scene()
  })
}

// Runs the command, and kills it once it has printed this many lines.
pub fn kill_after(lines: Int, arguments: Str) -> Text {
  killed =
    simulate(replay: "crash(FileControl.rename_new_in, {lines + 1})", () => run_command(arguments))
  expect killed.exit_code == 137 and killed.stdout.lines().size == lines
  killed.stdout
}

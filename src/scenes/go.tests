// Go builds and tests the same files after a run, and after an undo.
import server/scenarios { CommandResult, run_command, write_file }
import ./machine { check_project, command, move, with_tree }
import ./outcome { check_undo, contents }

test "a Go file is mentioned only by its whole name" with scenarios {
  with_tree([("db.go", ""), ("main.go", "var db")], () => {
    expect run_command(command).stdout == "rename db.go to database.go (abbreviated)\n"
  })
}

test "a link beside a Go file is one that Go passes over" with scenarios {
  package = [
    ("go.mod", "module demo\n"),
    ("cfg.go", "package demo\nfunc A() int \{ return 1 }\n"),
    ("README.md", "See cfg.go for settings.\n"),
  ]

  with_tree(package, () => {
    expect run_command(command) == CommandResult {
      stdout: "link cfg.go as _config.go (abbreviated; mentioned in README.md)\n",
    }

    expect contents().has("_config.go -> cfg.go")
    expect run_command(command) == CommandResult {}
  })
}

test "a Go file's link doesn't capture a mention, with its underscore or without" with scenarios {
  with_tree([("cfg.go", ""), ("run", "cp cfg.go " + each("config.go", "_config.go"))], () => {
    expect run_command(command).stdout
      == "link cfg.go as _config_2.go (abbreviated; mentioned in run)\n"
  })
}

fn go_module(sources: Str) -> List<(Str, Str)> {
  [("go.mod", "module demo\n")] + sources.words().map(name => (name, "package demo\n"))
}

test "a number goes before a Go file's ending" with scenarios {
  check_project(
    go_module("right_test.go write_test.go"),
    usage: "5 right_test.go\n",
    report: "rename write_test.go to write_2_test.go (sounds like right_test.go)\n",
  )
}

test "a Go file's ending isn't expanded" with scenarios {
  check_project(
    go_module("cfg_js.go js.go main_js.go usr_cfg.go"),
    usage: "3 cfg_js.go\n2 js.go\n1 usr_cfg.go\n",
    report: """
      rename cfg_js.go to config_js.go (abbreviated)
      rename js.go to javascript.go (abbreviated)
      rename usr_cfg.go to user_config.go (abbreviated)

      """,
  )
}

test "a Go file that would gain an ending gets a number" with scenarios {
  check_project(
    go_module("cfg_win.go dbtest.go"),
    usage: "2 cfg_win.go\n1 dbtest.go\n",
    report: """
      rename cfg_win.go to config_windows_2.go (abbreviated)
      rename dbtest.go to database_test_2.go (abbreviated)

      """,
  )
}

test "a link keeps a Go file's ending, as a rename does" with scenarios {
  check_project(
    go_module("cfg_linux_amd64_test.go config_linux_amd64_test.go cfg_windows.go config_windows.go")
      + [("README.md", "See cfg_linux_amd64_test.go.\n")],
    usage: "1 cfg_windows.go\n",
    report: """
      rename cfg_windows.go to config_2_windows.go (abbreviated)
      link cfg_linux_amd64_test.go as _config_2_linux_amd64_test.go (abbreviated; mentioned in README.md)

      """,
  )
}

test "a name with another extension has no ending, and its link no underscore" with scenarios {
  check_project(
    [
      ("go.mod", "module demo\n"),
      ("right_test.txt", ""),
      ("write_test.txt", ""),
      ("usr_js.py", ""),
      ("main.py", "import usr_js\n"),
    ],
    usage: "5 right_test.txt\n",
    report: """
      rename write_test.txt to write_test_2.txt (sounds like right_test.txt)
      link usr_js.py as user_javascript.py (abbreviated; mentioned in main.py)

      """,
  )
}

test "assembly beside a Go file follows the rules of Go's names" with scenarios {
  check_project(
    [
      ("go.mod", "module demo\n"),
      ("main.go", "package demo\n"),
      ("cfg_amd64.s", ""),
      ("right_arm64.s", ""),
      ("write_arm64.s", ""),
      ("README.md", "See cfg_amd64.\n"),
      ("other/right_arm64.s", ""),
      ("other/write_arm64.s", ""),
    ],
    usage: "3 cfg_amd64.s\n2 right_arm64.s\n2 other/right_arm64.s\n",
    report: """
      rename other/write_arm64.s to write_arm64_2.s (sounds like right_arm64.s)
      rename write_arm64.s to write_2_arm64.s (sounds like right_arm64.s)
      link cfg_amd64.s as _config_amd64.s (abbreviated; mentioned in README.md)

      """,
  )
}

test "a link to a Go package's header doesn't capture a mention" with scenarios {
  asked = each("", "_") + "config.h " + each("", "_") + "config_2.h"
  check_project(
    [("main.go", ""), ("cfg.h", ""), ("run", "cfg {asked}")],
    report: "link cfg.h as _config_3.h (abbreviated; mentioned in run)\n",
  )
}

test "a folder of Go files that Go passes over keeps its name" with scenarios {
  name = each("testdata", "vendor")
  with_tree([("{name}/a/broken.go", "")], () => {
    write_file("commands", name)
    expect run_command(command).stdout
      == "link {name} as {name}_2 (sounds like the command {name}; tools look for it)\n"
  })
}

test "in a tree with Go files, no new name is one that Go passes over" with scenarios {
  name = each("testdata", "vendor")
  with_tree([("ext/a.txt", "")], () => {
    write_file("short", "ext {name}")
    expect run_command("{command} -n").stdout == "rename ext to {name} (abbreviated)\n"
    write_file("top/ext/a.go", "")
    expect run_command(command).stdout == "rename ext to {name}_2 (abbreviated)\n"
  })
}

test "in a tree with Go files, no new name starts a module or a workspace" with scenarios {
  extension = each("mod", "work")
  with_tree([("a/g.{extension}", ""), ("a/a.go", "")], () => {
    write_file("short", "g go")
    expect run_command(command).stdout
      == "rename a/g.{extension} to go_2.{extension} (abbreviated)\n"
  })
}

test "the files that say which modules Go builds keep their names" with scenarios {
  path = each("go.work", "go.work.sum", "vendor/modules.txt")
  with_tree([(path, ""), ("vendor/a/a.go", "")], () => {
    write_file("commands", "go\nmodules")
    expect run_command(command).stdout.starts_with("link {path} as ")
  })
}

test "a folder of Go files keeps its underscore, even if it's shortened" with scenarios {
  with_tree([("_cfg/a.txt", "")], () => {
    write_file("short", "cfg " + "y".repeat(255))
    expect run_command("{command} -n").stdout == "rename _cfg to 2 (abbreviated)\n"
    write_file("top/_cfg/a.go", "")
    expect run_command(command).stdout == "rename _cfg to _2 (abbreviated)\n"
  })
}

// A file that's there for the run, a Go file that comes later, and what an undo then prints.
table LaterGo | file: Str       | go_file: Str         | line: Str {
  platform    | "save_arm64.s"  | "main.go"            | "leave save_arm64_2.s (Go would"
  same_files  | "save_test.c"   | "main.go"            | "rename save_test_2.c back"
  unread      | "_save_arm64.s" | "main.go"            | "rename _save_arm64_2.s back"
  below       | "save_arm64.s"  | "a/main.go"          | "rename save_arm64_2.s back"
  vendor      | "vendor/a"      | "vendor_2/b/main.go" | "leave vendor_2 (Go would"
  testdata    | "td/a"          | "testdata/main.go"   | "leave testdata (Go would"
  beside      | "vendor/a"      | "main.go"            | "rename vendor_2 back"
  plain       | "img/a"         | "images/main.go"     | "rename images back"
}

test "an undo leaves a name if Go would build other files without it" with scenarios {
  case = each(LaterGo.all)
  with_tree([(case.file, "")], () => {
    write_file("short", "td testdata\nimg images")
    write_file("commands", "save arm64\nsave test\nvendor")
    expect run_command(command).exit_code == 0
    write_file("top/{case.go_file}", "")
    expect check_undo(each("1", "1 --skip main.go")).stdout.starts_with(case.line)
  })
}

test "a folder gets its name back if its only Go files were skipped by the run" with scenarios {
  with_tree([("vendor/a/main.go", "")], () => {
    write_file("commands", "vendor")
    expect run_command("{command} --skip a").exit_code == 0
    expect check_undo("1") == CommandResult { stdout: "rename vendor_2 back to vendor\n" }
  })
}

test "a Go file that she has only moved keeps its new folder from becoming vendor" with scenarios {
  with_tree([("vendor/a", ""), ("main.go", "")], () => {
    write_file("commands", "vendor")
    expect run_command(command).exit_code == 0
    move("top/main.go", "top/vendor_2/main.go")
    expect check_undo("1").stdout == "leave vendor_2 (Go would build other files)\n"
  })
}

// A script's *.c matches the same files after a run.
import server/scenarios { CommandResult, run_command, write_file }
import ../model
import ../trees { Seen, Tree }
import ./machine { check_project, command, with_drawn_tree, with_tree }
import ./outcome { differences }

test "a link isn't one that a script's wildcard for C files would match" with scenarios {
  check_project(
    [
      ("Makefile", "all:\n\tc++ *.c *.cc\n"),
      ("main.c", "#include \"cfg.h\"\n"),
      ("cfg.c", ""),
      ("cfg.h", ""),
      ("db.cc", ""),
      ("usr.cpp", ""),
      ("tmp.c", ""),
      ("README.md", "See db.cc and usr.cpp. Not built: *.cpp\n"),
    ],
    usage: "5 cfg.c\n4 cfg.h\n3 db.cc\n2 usr.cpp\n1 tmp.c\n",
    report: """
      link cfg.c as config.c_ (abbreviated; mentioned in main.c)
      link cfg.h as config.h (abbreviated; mentioned in main.c)
      link db.cc as database.cc_ (abbreviated; mentioned in README.md)
      link usr.cpp as user.cpp (abbreviated; mentioned in README.md)
      rename tmp.c to temporary.c (abbreviated)

      """,
  )
}

test "a marked link's name has to be free with each underscore and without" with scenarios {
  (front, back) = (each("", "_"), each("", "_"))
  script = "cc *.c # cfg {front}config.c{back} {front}config_2.c{back}"
  check_project(
    [("main.go", ""), ("cfg.c", ""), ("run.sh", script)],
    report: "link cfg.c as _config_3.c_ (abbreviated; mentioned in run.sh)\n",
  )
}

test "a wildcard counts in a script that's ignored, or in UTF-16" with scenarios {
  with_tree([("cfg.c", "")], () => {
    var units = List<u16>()
    units.extend_utf16("\u{feff}cfg *.c")
    write_file("top/native/CMakeLists.txt", units.flat_map(unit => unit.le_bytes()))
    expect run_command("{command} --ignore native").stdout.starts_with("link cfg.c as config.c_ (")
  })
}

fn inodes_ending(extension: Str, tree: [Seen]) -> Set<Int> {
  Set.of(tree.filter(entry => entry.name.ends_with(extension)).map(entry => entry.inode))
}

test "a script's wildcards match the same files after a run" (tree: Tree, beside_go: Bool)
    with scenarios {
  with_drawn_tree(tree, _ => {
    write_file("top/.all", trees.look().map(entry => entry.name).join("\n"))
    write_file("top/.build.sh", "cc *.c */*.cc")
    if beside_go { write_file("top/main.go", "") }
    before = trees.look()
    expect run_command(command).exit_code == 0
    after = trees.look()
    for extension in [".c", ".cc"] {
      expect inodes_ending(extension, after) == inodes_ending(extension, before)
    }

    for change in differences(before, after) {
      beside = after.filter(other => other.folder == change.entry.folder)
      expect model.can_be_said(change.entry.name, beside.map(other => other.name))
    }

    expect run_command(command) == CommandResult {}
  })
}

// No new name differs from a mentioned entry's beside it only in its extension.
import shlex
import server/scenarios { run_command, write_file }
import ../model
import ../trees { Seen, Tree }
import ./machine { check_project, command, empty_files, with_drawn_tree, with_tree }
import ./outcome { Made, differences, inode_at, meaning_of }

test "a new name isn't a mentioned entry's, but for the extension" with scenarios {
  check_project(
    empty_files("app/db/__init__.py app/cfg.c app/usr.md app/util.c app/util.h")
      + empty_files("app/database.py app/config.cpp app/user.txt")
      + [
        ("app/Makefile", "all: config.o\n"),
        ("main.py", "from app.db import X as a\nfrom app.database import X as b\n"),
      ],
    usage: "5 app/db/__init__.py\n4 app/cfg.c\n3 app/usr.md\n2 app/util.c\n1 app/util.h\n",
    report: """
      link app/db as database_2 (abbreviated; mentioned in main.py)
      rename app/cfg.c to config_2.c (abbreviated)
      rename app/usr.md to user.md (abbreviated)
      rename app/util.c to utility.c (abbreviated)
      rename app/util.h to utility.h (abbreviated)

      """,
    options: "--ignore config.cpp",
  )
}

test "a namesake takes a name only if it's mentioned, in that folder and in that case"
    with scenarios {
  (namesake, mention) = each(("config.py", ""), ("a/config.py", "config"), ("Config.py", "Config"))
  check_project(
    [("cfg.txt", ""), (namesake, ""), ("notes", mention)],
    report: "rename cfg.txt to config.txt (abbreviated)\n",
    options: "--keep config.py",
  )
}

test "a numbered name isn't a mentioned entry's either, and a pair gets its names together"
    with scenarios {
  check_project(
    empty_files("cfg.c cfg.h config.py config_2 config_2-wal db.c db.h")
      + [("notes", "the config of the db, which is a database")],
    usage: "4 cfg.c\n3 cfg.h\n2 db.c\n1 db.h\n",
    report: """
      rename cfg.c to config_3.c (abbreviated)
      rename cfg.h to config_3.h (abbreviated)
      link db.c as database.c (abbreviated; mentioned in notes)
      link db.h as database.h (abbreviated; mentioned in notes)

      """,
  )
}

test "a name that tools look for has no namesake given out beside it" with scenarios {
  with_tree(empty_files("idx.tsx index.js"), () => {
    write_file("short", "idx index")
    expect run_command(command).stdout == "rename idx.tsx to index_2.tsx (abbreviated)\n"
  })
}

// Returns the entries beside this one that a tool could find by its name without the extension.
fn namesakes(inode: Int, tree: [Seen]) -> Set<Int> {
  entry = tree.first_where(entry => entry.inode == inode) else panic("no entry is lost")
  beside = tree.filter(other => other.folder == entry.folder)
  Set.of(
    beside
      .filter(other => model.stem(other.name) == model.stem(entry.name))
      .map(other => other.inode)
  )
}

table Holder | options: Str {
  chosen     | ""
  ignored    | "--ignore NAME"
  skipped    | "--skip NAME"
  outside    | "--only OTHER"
}

test "no new name can be found in place of a mentioned entry" (
  tree: Tree,
  choice: u8,
  holder: Holder,
  is_folder: Bool,
) with scenarios {
  // A first run shows a name that would be given out, and a namesake is put there on a fresh tree.
  var given = List<Made>()
  with_drawn_tree(tree, _ => {
    before = trees.look()
    expect run_command(command).exit_code == 0
    given = differences(before, trees.look())
  })

  change = given.get(Int(choice) % max(given.size, 1)) else return
  stem = model.stem(change.entry.name)
  name: Text = if is_folder and stem != change.entry.name { stem } else { "{stem}.rs" }
  folder = if change.old_path.cut_last('/') is (above, some(_)) { above } else { "" }
  path = trees.joined(folder, name)
  with_drawn_tree(tree, _ => {
    if inode_at("", path, trees.look()) is none {
      write_file(if is_folder { "top/{path}/mod" } else { "top/{path}" }, "")
    }

    write_file("top/.uses", "mod {stem}; {name}")
    before = trees.look()
    inode = inode_at("", path, before) else panic("it was planted")
    options = holder.options
      .replace("NAME", shlex.join([name]))
      .replace("OTHER", shlex.join(["./{change.old_path}"]))
    is_refused = holder is :outside and meaning_of(change.old_path).1 is none
    expect run_command("{command} {options}").exit_code == if is_refused { 2 } else { 0 }
    expect namesakes(inode, before).has_all(namesakes(inode, trees.look()))
  })
}

// A name that a file mentions, that tools look for or that leads to her lists keeps working.
import shlex
import server/scenarios { CommandResult, run_command, write_file }
import ../samples
import ../trees { Tree }
import ./machine { check_project, command, empty_files, link, set_mode, with_drawn_tree, with_tree }
import ./outcome { differences, inode_at }

test "an import, a URL or a hook keeps a name, even if two such names clash" with scenarios {
  check_project(
    empty_files("right.py write.py _usr.scss cfg db.txt node_modules/idx.js") + [
      ("my img.png", ""),
      ("main.py", "import right, write\n"),
      ("page.html", "<a href=\"my%20img.png\">\n"),
      ("main.scss", "@use 'usr';\n"),
      (".git/hooks/pre-push", "#!/bin/sh\ncat cfg\n"),
      (".git/index", "db.txt\n"),
    ],
    usage: "6 right.py\n5 write.py\n4 my img.png\n3 _usr.scss\n2 cfg\n1 db.txt\n",
    report: """
      link right.py as right_2.py (sounds like write.py; mentioned in main.py)
      link write.py as write_3.py (sounds like right.py; mentioned in main.py)
      link my img.png as my images.png (abbreviated; mentioned in page.html)
      link _usr.scss as _user.scss (abbreviated; mentioned in main.scss)
      link cfg as config (abbreviated; mentioned in .git/hooks/pre-push)
      rename db.txt to database.txt (abbreviated)

      """,
  )
}

test "what a drawn tree's files mention leads to the same thing, whichever she ignores" (
  tree: Tree,
  choices: List<u8>,
) with scenarios {
  with_drawn_tree(tree, needs => {
    before = trees.look()
    ignored = choices.filter_map(at => before.get(at % 16)?.name)
    options = ignored.map(name => shlex.join(["--ignore", name])).join(" ")
    expect run_command("{command} {options}").exit_code == 0
    after = trees.look()
    for path in needs.paths {
      expect inode_at("", path, after) == inode_at("", path, before)
    }

    for was in before.filter(entry => needs.names.has(entry.path())) {
      expect after.any(now => now.inode == was.inode and now.name == was.name)
    }

    for change in differences(before, after) {
      expect not needs.requests.has(change.entry.name)
      expect not change.old_path.split('/').any(name => ignored.has(name))
    }
  })
}

const native: [(Str, Str)] = [
  ("cfg.h", ""),
  ("native/main.c", "#include \"../cfg.h\"\n"),
  ("native/usr.txt", ""),
]

test "what an ignored file mentions keeps its name" with scenarios {
  check_project(
    native,
    report: "link cfg.h as config.h (abbreviated; mentioned in native/main.c)\n",
    options: "--ignore native",
  )
}

test "what she skips mentions nothing, even if she also ignores it" with scenarios {
  check_project(
    native,
    report: "rename cfg.h to config.h (abbreviated)\n",
    options: each(
      "--skip native",
      "--skip native --ignore native",
      "--ignore native --skip main.c",
    ),
  )
}

test "version control's hooks count as mentions, and its records don't" with scenarios {
  git = [(".git/index", "db tmp"), (".git/hooks/a.sample", "db"), (".git/hooks/pre-push", "tmp")]
  with_tree(git + [("db", ""), ("tmp", "")], () => {
    expect run_command(command).stdout == """
      link tmp as temporary (abbreviated; mentioned in .git/hooks/pre-push)
      rename db to database (abbreviated)

      """
  })
}

test "a file that Git is told to exclude keeps its name" with scenarios {
  with_tree([(".git/info/exclude", "db.key"), ("db.key", "")], () => {
    expect run_command(command).stdout
      == "link db.key as database.key (abbreviated; mentioned in .git/info/exclude)\n"
  })
}

test "a name that tools look for, or that she keeps, gets a link" with scenarios {
  with_tree([("src/__db__.py", ""), ("tmp", "")], () => {
    expect run_command("{command} --keep tmp").stdout == """
      link src/__db__.py as __database__.py (abbreviated; tools look for it)
      link tmp as temporary (abbreviated; kept by --keep)
      link src as source (abbreviated; tools look for it)

      """
    expect run_command("{command} --keep top/tmp").exit_code == 2
  })
}

test "each name that make looks for stays" with scenarios {
  name = each("Makefile", "makefile", "GNUmakefile")
  with_tree([(name, "")], () => {
    write_file("commands", name)
    expect run_command(command).stdout
      == "link {name} as {name}_2 (sounds like the command {name}; tools look for it)\n"
  })
}

test "her lists may be in the tree, where they keep their names and mention nothing"
    with scenarios {
  with_tree([("cfg/db.txt", samples.abbreviation_list), ("img", "")], () => {
    scenarios.wait(1s)  // The link is the newest, and not tied with img.
    link("top/tmp", to: "../sounds")
    inside = "top --sounds top/tmp --abbreviations top/cfg/db.txt"
    expect run_command(inside).stdout == """
      link cfg/db.txt as database.txt (abbreviated; leads to one of the lists)
      link tmp as temporary (abbreviated; leads to one of the lists)
      rename img to images (abbreviated)
      link cfg as config (abbreviated; leads to one of the lists)

      """
    expect run_command(inside) == CommandResult {}
  })
}

test "nothing changes if a file can't be read" with scenarios {
  with_tree([("db", ""), ("secret", "db")], () => {
    set_mode("top/secret", 0)
    expect run_command(command)
      == CommandResult { exit_code: 2, stderr: "sayable: \"top/secret\": access is denied\n" }
    expect scenarios.read_file("top/db") == ""
  })
}

test "what can't be read stops the run if she ignores it, and not if she skips it" with scenarios {
  with_tree(native, () => {
    path: Path = each("top/native", "top/native/main.c")
    set_mode(path, 0)
    expect run_command("{command} --ignore native")
      == CommandResult { exit_code: 2, stderr: "sayable: \"{path}\": access is denied\n" }
    expect run_command("{command} --skip native")
      == CommandResult { stdout: "rename cfg.h to config.h (abbreviated)\n" }
  })
}

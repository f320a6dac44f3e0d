// A name that a file or a link asks for isn't given out.
import server/scenarios { run_command, write_file }
import ../trees { Tree }
import ./machine { check_project, command, link, with_drawn_tree, with_tree }
import ./outcome { differences }

test "a new name doesn't capture a mention of something else" with scenarios {
  script = "import string\nremove('temporary.txt')\nopen('/srv/images/a')\n# the user's notes"
  with_tree(
    [("main.py", script), ("str.py", ""), ("tmp.txt", ""), ("img", ""), ("usr", "")],
    () => {
      expect run_command(command).stdout == """
        rename img to images_2 (abbreviated)
        rename tmp.txt to temporary_2.txt (abbreviated)
        rename str.py to string_2.py (abbreviated)
        rename usr to user (abbreviated)

        """
    },
  )
}

test "a name with no extension isn't free if a script has it, or if a file has it in quotes"
    with scenarios {
  check_project(
    [
      ("cfg", "precious\n"),
      ("tmp/a.txt", ""),
      ("img/a.png", ""),
      ("run.sh", "echo x > config\n"),
      ("clean.py", "import shutil\nshutil.rmtree(\"temporary\")\n"),
      ("README.md", "The images are small.\n"),
    ],
    usage: "3 img/a.png\n2 cfg\n1 tmp/a.txt\n",
    report: """
      rename cfg to config_2 (abbreviated)
      rename tmp to temporary_2 (abbreviated)
      rename img to images (abbreviated)

      """,
  )
}

test "a word in prose, in a longer string or in a longer word leaves a name free" with scenarios {
  file = each(
    ("notes.shtml", " #! the config"),
    ("Makefile.txt", "config"),
    ("main.py", `"the config" 'config" "config.h"`),
    ("run.sh", "configure my_config Config"),
  )
  check_project([("cfg", ""), file], report: "rename cfg to config (abbreviated)\n")
}

test "a link with no extension doesn't take a script's word either" with scenarios {
  check_project(
    [("cfg", ""), ("run.sh", "cp cfg config; cp cfg config_2")],
    report: "link cfg as config_3 (abbreviated; mentioned in run.sh)\n",
  )
}

test "a script's word leaves that name free with an extension" with scenarios {
  check_project(
    [("cfg.txt", ""), ("run.sh", "echo x > 'config'")],
    report: "rename cfg.txt to config.txt (abbreviated)\n",
  )
}

test "a new name doesn't capture a mention that's escaped" with scenarios {
  with_tree([("my img.png", ""), ("page", each("my%20images.png", `my\ images.png`))], () => {
    expect run_command(command).stdout == "rename my img.png to my images 2.png (abbreviated)\n"
  })
}

test "a broken link doesn't come to lead to another file, or to itself" with scenarios {
  with_tree([("cfg", "")], () => {
    link("top/output", to: "config")
    link("top/db", to: "database")

    expect run_command(command).stdout.lines().sorted()
      == ["rename cfg to config_2 (abbreviated)", "rename db to database_2 (abbreviated)"]
  })
}

test "a new name doesn't capture one of several imports on a line" with scenarios {
  with_tree([("str.py", ""), ("main.py", "import os, string")], () => {
    expect run_command(command).stdout == "rename str.py to string_2.py (abbreviated)\n"
  })
}

test "a new name doesn't capture a JavaScript import that has no extension" with scenarios {
  with_tree([("cfg.js", ""), ("config.json", ""), ("main.js", "require('./config')")], () => {
    expect run_command(command).stdout == "rename cfg.js to config_2.js (abbreviated)\n"
  })
}

// Each way to import a module, by the name of the file that has it and those that it would load.
table Import   | file: Str | text: Str                                | endings: Str {
  plain        | "main.py" | "import NAME"                            | ".py /"
  submodule    | "main.py" | "import NAME.part as part"               | ".py /"
  later        | "main.py" | "if 1:\n\timport os as o,NAME.part, re"  | ".py /"
  continued    | "main.py" | "x = 1; import os, \\\r\n  NAME  # a, b" | ".py /"
  member       | "main.py" | "from NAME import part"                  | ".py /"
  inner_member | "main.py" | "from NAME.part import piece"            | ".py /"
  required     | "main.js" | "require('./NAME')"                      | ".js .json /"
  imported     | "main.ts" | "import x from \"../own/NAME\""          | ".js .jsx .ts .tsx .mjs /"
}

test "no import comes to load an entry that it didn't" with scenarios {
  style = each(Import.all)
  ending = each(style.endings.words().list()).replace("/", "/file")
  with_tree([("own/cfg{ending}", ""), (style.file, style.text.replace("NAME", "config"))], () => {
    expect run_command(command).exit_code == 0
    expect scenarios.read_file("top/own/config_2{ending}") == ""
  })
}

test "a numbered name doesn't capture a mention of something else" with scenarios {
  with_tree([("save.txt", "her work")], () => {
    if each(true, false) {
      write_file("top/run", "echo log > save_2.txt")
    } else {
      link("top/output", to: "save_2.txt")
    }

    expect run_command(command).stdout
      == "rename save.txt to save_3.txt (sounds like the command save)\n"
  })
}

test "a file may ask for thousands of numbered names" with scenarios {
  frames = List.filled_by(3000, at => "frames/save_{at}.go").join("\n")
  with_tree([("save.go", ""), ("list", "save.go {frames}")], () => {
    expect run_command(command).stdout.starts_with("link save.go as _save_3000.go (")
  })
}

test "no name is given out once a file or a link asks for it" (tree: Tree, request: trees.Request)
    with scenarios {
  // Each run is on a fresh tree, which asks for every name that the runs before it gave out.
  var asked = List<Text>()
  for _ in 0..3 {
    with_drawn_tree(tree, _ => {
      trees.ask_for(asked, request)
      before = trees.look()
      expect run_command(command).exit_code == 0
      given = differences(before, trees.look()).map(change => change.entry.name)
      expect not given.any(name => asked.has(name))
      asked.extend(given)
    })
  }
}

// An undo puts every name back, and says why it leaves any.
import server/scenarios { CommandResult, check_concurrent, run_command, write_file }
import ../trees { Seen, Tree }
import ./machine {
  Wish, after_run, command, empty_files, finished_project, kill_after, link, move, project,
  project_report, remove, run_twice, set_mode, with_drawn_tree, with_project, with_tree,
}
import ./outcome { check_undo, contents, differences, history, numbered, saved_record }

const project_undone = """
  rename images back to img
  unlink user_config.py
  rename right_2.txt back to right.txt
  rename img/save_2.png back to save.png

  """

test "an undo puts every name back, and removes the record" with scenarios {
  with_tree(project, () => {
    before = trees.look()
    expect run_command(command).exit_code == 0
    expect check_undo("2") == CommandResult {}
    expect check_undo("9".repeat(30)) == CommandResult {}
    expect check_undo("1") == CommandResult { stdout: project_undone }
    scenarios.power_loss()
    expect trees.look() == before and saved_record() is none
    expect check_undo("1") == CommandResult {}
    expect run_command(command).exit_code == 0 and history() == numbered(1, project_report)
  })
}

test "an undo needs a whole number from 1, and doesn't go with --history" with scenarios {
  after_run(project, () => {
    options = each("", "0", "00", "-1", "1.5", "1x", "one", "''", "1 --history")
    refusal = run_command("top --undo {options}")
    expect refusal.exit_code == 2 and refusal.stdout == "" and contents() == finished_project
  })
}

test "what's gone or replaced is forgotten, and what she saved anew isn't" with scenarios {
  after_run(project, () => {
    remove("top/right_2.txt")
    remove("top/user_config.py")
    if each(true, false) { write_file("top/right_2.txt/a", "") }
    match each(0..3) {
      0 => write_file("top/user_config.py", "her own")
      1 => link("top/user_config.py", to: "main.py")
      else => {}
    }

    write_file("top/draft", "edited")
    move("top/draft", "top/images/save_2.png")
    before = trees.look()
    expect check_undo("1") == CommandResult {
      stdout: """
        rename images back to img
        forget user_config.py (gone or replaced)
        forget right_2.txt (gone or replaced)
        rename img/save_2.png back to save.png

        """,
    }

    expect differences(before, trees.look()).size == 2 and saved_record() is none
  })
}

test "a change that's left holds back its entry's earlier ones, and no others" with scenarios {
  after_run([("img/db", "")], () => {
    write_file("short", "images pictures")
    expect run_command(command).stdout == "rename images to pictures (abbreviated)\n"
    link("top/images", to: "gone")
    expect check_undo("1") == CommandResult {
      exit_code: 1,
      stdout: "leave pictures (images is taken)\nrename pictures/database back to db\n",
    }

    expect history() == """
      1: rename img to images (abbreviated)
      2: rename images to pictures (abbreviated)

      """
    remove("top/images")
    expect check_undo("1")
      == CommandResult { stdout: "rename pictures back to images\nrename images back to img\n" }
  })
}

test "an entry that took the name of one that's gone isn't mistaken for it" with scenarios {
  after_run([("db", "first")], () => {
    remove("top/database")
    write_file("short", "dbase database")
    write_file("top/dbase", "second")
    expect run_command(command).stdout == "rename dbase to database (abbreviated)\n"
    write_file("top/dbase", "third")
    expect check_undo("1") == CommandResult {
      exit_code: 1,
      stdout: "leave database (dbase is taken)\nforget database (gone or replaced)\n",
    }
  })
}

test "an undo reports a folder that can't be changed, and does the others" with scenarios {
  after_run([("a/db", ""), ("img/cfg", ""), ("img/db", "")], () => {
    set_mode("top/images", 0o555)
    undone = check_undo("1")
    expect undone.exit_code == 1 and undone.stderr.lines().size == 1
    expect undone.stderr.ends_with(
      "access is denied, so the rest of that folder was left as it is\n"
    )
    expect undone.stdout == "rename images back to img\nrename a/database back to db\n"
    set_mode("top/img", 0o755)
    expect check_undo("1").exit_code == 0 and contents() == ["a/db: ", "img/cfg: ", "img/db: "]
  })
}

test "an undo changes nothing if it needs the record and can't write it" with scenarios {
  after_run([("a/db", ""), ("a/cfg", "")], () => {
    set_mode("top", 0o555)
    write_file("top/a/db", "")
    expect check_undo("1")
      == CommandResult { exit_code: 2, stderr: "sayable: \"top/.sayable\": access is denied\n" }
    write_file("top/a/cfg", "")
    expect check_undo("1").exit_code == 1
  })
}

test "an undo leaves what she ignores or skips, even if it's gone" with scenarios {
  after_run([("img/db", ""), ("img/cfg", ""), ("tmp", "")], () => {
    remove("top/images/config")
    undone = check_undo("1 {each("--ignore", "--skip")} images --keep database")
    expect undone.exit_code == 1
      and Set.of(undone.stdout.lines()) == Set.of([
        "leave images (ignored)",
        "leave images/config (ignored)",
        "leave images/database (ignored)",
        "rename temporary back to tmp",
      ])

    expect check_undo("1").exit_code == 0 and contents() == ["img/db: ", "tmp: "]
  })
}

test "an undo's options go by the names that entries have when it starts" with scenarios {
  after_run([("img/db", "")], () => {
    write_file("short", "images pictures")
    expect run_command(command).exit_code == 0
    expect check_undo("1 --keep images --ignore img --skip images --keep database").stdout == """
      rename pictures back to images
      rename images back to img
      leave img/database (kept by --keep)

      """
  })
}

test "an undo keeps the path to a list that it's given" with scenarios {
  after_run([("cfg/db.txt", "not a list"), ("run", "cfg"), ("cfg/img/a", "")], () => {
    expect check_undo("1 --sounds top/config/database.txt").stdout.lines().sorted() == [
      "leave cfg/database.txt (leads to one of the lists)",
      "leave config (leads to one of the lists)",
      "rename cfg/images back to img",
    ]
  })
}

test "an undo remembers neither her lists nor her options, but Go still counts" with scenarios {
  files = empty_files("img/db.txt save_arm64.s usr.txt")
    + [("cfg/words", "cfg config\ndb database\nidx index\nimg images\nusr user\n")]
  with_project(files, "3 img/db.txt\n2 save_arm64.s\n1 usr.txt\n", () => {
    write_file("commands", "save arm64\n")
    expect run_command("{command} --usage usage".replace("short", "top/cfg/words"))
      == CommandResult {
        stdout: """
          rename img/db.txt to database.txt (abbreviated)
          rename save_arm64.s to save_arm64_2.s (sounds like the command save arm64)
          rename img to images (abbreviated)
          rename usr.txt to user.txt (abbreviated)
          link cfg as config (abbreviated; leads to one of the lists)

          """,
      }

    write_file("top/main.go", "package demo\n")
    expect check_undo("1 --ignore images --abbreviations top/config/words") == CommandResult {
      exit_code: 1,
      stdout: """
        leave config (leads to one of the lists)
        rename user.txt back to usr.txt
        leave images (ignored)
        leave save_arm64_2.s (Go would build other files)
        leave images/database.txt (ignored)

        """,
    }

    expect check_undo("1 --skip main.go") == CommandResult {
      exit_code: 1,
      stdout: """
        unlink config
        rename images back to img
        leave save_arm64_2.s (Go would build other files)
        rename img/database.txt back to db.txt

        """,
    }
  })
}

test "what an undo leaves stays on record, and a later undo takes back what it can" with scenarios {
  files = [
    ("img/usr.png", ""),
    ("cfg.py", ""),
    ("main.py", "import cfg\n"),
    ("db.txt", ""),
    ("makefile", ""),
    ("README.md", "The database is small.\n"),
  ]

  with_tree(files, () => {
    write_file("sounds", "right R AY1 T\nwrite R AY1 T\ntwo T UW1\n")
    write_file("short", "cfg config\ndb database\nimg images\nusr user\n")
    write_file("commands", "make file\n")
    write_file("usage", "4 img/usr.png\n3 cfg.py\n2 db.txt\n1 makefile\n")
    expect run_command("{command} --usage usage") == CommandResult {
      stdout: """
        rename img/usr.png to user.png (abbreviated)
        link makefile as makefile_2 (sounds like the command make file; tools look for it)
        rename img to images (abbreviated)
        link cfg.py as config.py (abbreviated; mentioned in main.py)
        rename db.txt to database.txt (abbreviated)

        """,
    }

    write_file("top/images/db.png", "first\n")
    expect run_command("{command} --usage usage")
      == CommandResult { stdout: "rename images/db.png to database.png (abbreviated)\n" }
    expect run_command("top --undo 1 -n") == CommandResult {
      stdout: """
        rename images/database.png back to db.png
        rename database.txt back to db.txt
        unlink config.py
        rename images back to img
        unlink makefile_2
        rename img/user.png back to usr.png

        """,
    }

    write_file("top/images/db.png", "second\n")
    write_file("top/database.txt", "edited\n")
    write_file("top/new.py", "from .config import *\nshow('images')\n")
    expect check_undo("1") == CommandResult {
      exit_code: 1,
      stdout: """
        leave images/database.png (db.png is taken)
        rename database.txt back to db.txt
        leave config.py (mentioned in new.py)
        leave images (mentioned in new.py)
        unlink makefile_2
        rename images/user.png back to usr.png

        """,
    }

    write_file("top/new.py", "from .cfg import *\nshow('img')\n")
    expect check_undo("1 --keep config.py") == CommandResult {
      exit_code: 1,
      stdout: """
        leave images/database.png (db.png is taken)
        leave config.py (kept by --keep)
        rename images back to img

        """,
    }

    expect check_undo("2")
      == CommandResult { exit_code: 1, stdout: "leave img/database.png (db.png is taken)\n" }
    expect history() == """
      1: link cfg.py as config.py (abbreviated; mentioned in main.py)
      2: rename images/db.png to database.png (abbreviated)

      """
  })
}

test "an undo puts a drawn tree back as it was before that run" (
  tree: Tree,
  wishes: (Wish, Wish),
  is_stepwise: Bool,
) with scenarios {
  with_drawn_tree(tree, _ => {
    before = trees.look()
    between = run_twice(wishes.0, wishes.1)
    if is_stepwise and between != before {
      expect check_undo("2").exit_code == 0 and trees.look() == between
    }

    on_record = history().lines().size
    undone = check_undo("1")
    expect undone.exit_code == 0 and undone.stdout.lines().size == on_record
    expect trees.look() == before and saved_record() is none
  })
}

test "whatever fails in a run, an undo puts every name back" with scenarios {
  set_time_limit(120s)
  with_tree(project, () => {
    before = trees.look()
    simulate(() => { _ = run_command(command) })
    expect run_command("top --undo 1").exit_code == 0
    scenarios.power_loss()
    expect trees.look() == before and saved_record() is none
  })
}

// Passes `scene` the tree as it was before three runs. They rename a folder twice, and give the
// name database to one entry and then to another.
fn after_three_runs(scene: fn([Seen])) {
  with_tree([("img/db", "first"), ("img/dbase", "second"), ("cfg", ""), ("run", "cfg")], () => {
    before = trees.look()
    for list in [
      "db database\nimg images\ncfg config",
      "database store\nimages pictures",
      "dbase database",
    ] {
      write_file("short", list)
      expect run_command(command).stdout != ""
    }

    scene(before)
  })
}

test "whatever fails in an undo, the record is true, and the same command finishes it"
    with scenarios {
  set_time_limit(120s)
  after_three_runs(before => {
    simulate(() => { _ = run_command("top --undo 1") })
    names = trees.look().map(entry => entry.name)
    on_record = history()
    expect on_record.contains("link cfg as config") == names.has("config")
    expect on_record.contains("img to images") == not names.has("img")
    expect on_record.contains("images to pictures") == names.has("pictures")
    expect on_record.contains("db to database") == not names.has("db")
    expect on_record.contains("database to store") == names.has("store")
    expect on_record.contains("dbase to database") == not names.has("dbase")

    expect run_command("top --undo 1").exit_code == 0
    scenarios.power_loss()
    expect trees.look() == before and saved_record() is none
  })
}

test "a run after an undo that was killed can be taken back too" with scenarios {
  after_three_runs(before => {
    _ = kill_after(each(0, 1, 2), "top --undo 1")
    write_file("short", "dbase database\nimages photos\npictures photos")
    expect run_command(command).exit_code == 0
    expect check_undo("1").exit_code == 0
    expect trees.look() == before and saved_record() is none
  })
}

test "an undo and another command at once act as if one ran after the other" with scenarios {
  set_time_limit(120s)
  after_run([("img/db", ""), ("cfg", ""), ("run", "cfg")], () => {
    other = each("top --undo 1", "top --history", command)
    check_concurrent("top --undo 1", other, reads: ["top --history", "{command} -n"])
  })
}

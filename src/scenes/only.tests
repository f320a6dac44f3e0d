// With --only, just her part of the tree changes.
import shlex
import server/scenarios { CommandResult, check_concurrent, run_command, write_file }
import ../model
import ../trees { Seen, Tree }
import ./machine {
  Wish, after_run, command, finished_project, link, project, run_project, set_mode, with_drawn_tree,
  with_project, with_tree,
}
import ./outcome {
  check_undo, contents, differences, expect_history_shows, hers, inode_at, meaning_of, saved_record,
}

test "she changes her own parts of a project, and takes them back from its top" with scenarios {
  files = [
    ("main.py", "import cfg\n"),
    ("db.txt", ""),
    ("app/cfg.py", ""),
    ("app/db.txt", ""),
    ("app/img/usr.png", ""),
    ("apple/db.txt", ""),
    ("apple/img/usr.png", ""),
  ]

  usage = """
    6 app/cfg.py
    5 app/db.txt
    4 app/img/usr.png
    3 apple/db.txt
    2 apple/img/usr.png
    1 db.txt
    """
  with_project(files, usage, () => {
    expect run_project("--only app/") == CommandResult {
      stdout: """
        rename app/img/usr.png to user.png (abbreviated)
        link app/cfg.py as config.py (abbreviated; mentioned in main.py)
        rename app/db.txt to database.txt (abbreviated)
        rename app/img to images (abbreviated)

        """,
    }

    expect run_project("--only db.txt --only ./apple/img/usr.png") == CommandResult {
      stdout: """
        rename apple/img/usr.png to user.png (abbreviated)
        rename db.txt to database.txt (abbreviated)

        """,
    }

    expect run_project("--only apple --only app/img")
      == CommandResult { exit_code: 2, stderr: "sayable: --only app/img: no such file or folder\n" }
    refusal = run_command("top --undo 1 --only app")
    expect refusal.exit_code == 2 and refusal.stdout == "" and refusal.stderr.contains("--only")
    expect run_project("--only apple --only . -n") == CommandResult {
      stdout: """
        rename apple/db.txt to database.txt (abbreviated)
        rename apple/img to images (abbreviated)

        """,
    }

    expect run_command("top --undo 1") == CommandResult {
      stdout: """
        rename database.txt back to db.txt
        rename apple/img/user.png back to usr.png
        rename app/images back to img
        rename app/database.txt back to db.txt
        unlink app/config.py
        rename app/img/user.png back to usr.png

        """,
    }
  })
}

test "she chooses a folder by its link, and what she ignores or keeps there still holds"
    with scenarios {
  files = [
    ("main.py", "import util\n"),
    ("db.txt", ""),
    ("util/right.txt", ""),
    ("util/write.txt", ""),
    ("util/img/usr.png", ""),
  ]

  with_project(files, "3 util/write.txt\n2 util/right.txt\n1 util/img/usr.png\n", () => {
    expect run_project("--only util --ignore img") == CommandResult {
      stdout: """
        rename util/right.txt to right_2.txt (sounds like write.txt)
        link util as utility (abbreviated; mentioned in main.py)

        """,
    }

    expect run_project("--only utility --keep img") == CommandResult {
      stdout: """
        rename util/img/usr.png to user.png (abbreviated)
        link util/img as images (abbreviated; kept by --keep)

        """,
    }
  })
}

// Runs `scene` on a tree with links that lead within it, into it, out of it and nowhere.
fn with_links(scene: fn()) {
  with_tree([("img/db", ""), ("img/inner/notes", ""), ("img/db2", ""), ("cfg", "")], () => {
    write_file("topmost/db", "")
    link("shortcut", to: "top")
    link("db_file", to: "top/img/db")
    link("top/tmp", to: "img")
    link("top/deep", to: "img/inner")
    link("top/usr", to: "../db_file")
    link("top/out", to: "../topmost")
    link("top/broken", to: "gone")
    link("top/loop", to: "loop")

    scene()
  })
}

test "every path to a file chooses just that file" with scenarios {
  path = each("", "./", "../shortcut/", "/here/top/", "/here/shortcut//")
    + each("img/db", "img/./db/", "tmp/db", "deep/../db", "usr", "usr/")
  with_links(() => {
    expect run_command("{command} --only {path}")
      == CommandResult { stdout: "rename img/db to database (abbreviated)\n" }
  })
}

test "every path to the top chooses the whole tree, whichever way the tree is named"
    with scenarios {
  arguments = command.replace("top", each("top", "shortcut", "/here/top/"))
  path = each(".", "./", "img/..", "/here/top", "../shortcut/")
  with_links(() => {
    whole = run_command("{command} -n")
    expect run_command("{arguments} --only cfg --only {path}") == whole and whole.stdout != ""
  })
}

table Misled | path: Str       | message: Str {
  empty      | "''"            | `"": the path is empty`
  missing    | "gone"          | "gone: no such file or folder"
  by_missing | "gone/../cfg"   | "gone/../cfg: no such file or folder"
  by_file    | "cfg/db"        | "cfg/db: it isn't a folder"
  broken     | "broken"        | "broken: no such file or folder"
  circular   | "loop"          | "loop: the path or the operation is invalid"
  from_here  | "top/cfg"       | "top/cfg: no such file or folder"
  above      | ".."            | "..: it leads out of the tree"
  root       | "/"             | "/: it leads out of the tree"
  beside     | "/here/topmost" | "/here/topmost: it leads out of the tree"
  linked_out | "out"           | "out: it leads out of the tree"
  by_link    | "out/db"        | "out/db: it leads out of the tree"
}

test "nothing changes if a path is empty, leads nowhere or leads out of the tree" with scenarios {
  case = each(Misled.all)
  with_links(() => {
    before = trees.look()
    expect run_command("{command} --only img --only {case.path}" + each("", " -n"))
      == CommandResult { exit_code: 2, stderr: "sayable: --only {case.message}\n" }
    expect trees.look() == before and saved_record() is none
  })
}

test "each path that's refused is named, even one that she may not follow" with scenarios {
  with_tree([("secret/db", "")], () => {
    set_mode("top/secret", 0)
    expect run_command("{command} --skip secret --only gone --only secret/db") == CommandResult {
      exit_code: 2,
      stderr: """
        sayable: --only gone: no such file or folder
        sayable: --only secret/db: access is denied

        """,
    }
  })
}

test "--only doesn't go with --undo or --history" with scenarios {
  after_run(project, () => {
    before = saved_record()
    refusal = run_command("top {each("--undo 1", "--undo 1 -n", "--history")} --only .")
    expect refusal.exit_code == 2 and refusal.stdout == "" and refusal.stderr.contains("--only")
    expect contents() == finished_project and saved_record() == before
  })
}

test "a chosen entry gives way to one that isn't, however much it's used" with scenarios {
  with_project([("right", ""), ("write", ""), ("cfg", ""), ("config", "")], "9 write", () => {
    expect run_project("--only write --only cfg").stdout == """
      rename write to write_2 (sounds like right)
      rename cfg to config_2 (abbreviated)

      """
  })
}

test "what's outside her part still asks for names, and stops a run if it can't be read"
    with scenarios {
  with_tree([("mine/cfg.txt", ""), ("theirs/run", "cp a config.txt")], () => {
    expect run_command("{command} --only mine -n").stdout
      == "rename mine/cfg.txt to config_2.txt (abbreviated)\n"
    set_mode("top/theirs/run", 0)
    expect run_command("{command} --only mine")
      == CommandResult { exit_code: 2, stderr: "sayable: \"top/theirs/run\": access is denied\n" }
  })
}

test "choosing an entry doesn't change it if a folder above it is left alone" with scenarios {
  (folder, options) =
    each((".hidden", ""), ("node_modules", ""), ("a", "--ignore a"), ("a", "--skip a"))
  with_tree([("{folder}/img/db", ""), ("cfg", "")], () => {
    expect run_command("{command} {options} --only {folder}/{each("img", "img/db")}")
      == CommandResult {}
  })
}

test "a link is chosen only with its folder" with scenarios {
  with_tree([("a/cfg", ""), ("b/db", "")], () => {
    link("top/a/tmp", to: "cfg")
    link("top/a/usr", to: "../b")

    expect run_command("{command} -n --only a").stdout.lines().sorted()
      == ["rename a/tmp to temporary (abbreviated)", "rename a/usr to user (abbreviated)"]
    expect run_command("{command} --only a/tmp").stdout
      == "link a/cfg as config (abbreviated; mentioned in a/tmp)\n"
    expect run_command("{command} --only a/tmp") == CommandResult {}
  })
}

test "a path that another run renames meanwhile is refused" with scenarios {
  set_time_limit(120s)
  with_tree([("img/db", ""), ("cfg", "")], () => {
    check_concurrent("{command} --only img --only cfg" + each("", " -n"), "{command} --only img")
  })
}

test "whatever fails, nothing outside her part changes" with scenarios {
  set_time_limit(120s)
  with_tree(project, () => {
    before = trees.look()
    simulate(() => {
      _ = run_command("{command} --only img/save.png --only usr_cfg.py")
    })

    made = differences(before, hers(trees.look()))
    expect made.all(change => change.old_path is "img/save.png" | "usr_cfg.py")
    expect_history_shows(made)
  })
}

// Returns the entries of a drawn tree that she picks, leaving out links that lead nowhere.
fn picked(choices: [u8], tree: [Seen]) -> List<Text> {
  paths = choices.first_items(3).filter_map(at => tree.get(at % 12)?.path())
  paths.filter(path => meaning_of(path).1 is not none)
}

fn only(paths: [Text]) -> Text {
  paths.map(path => shlex.join(["--only", "./{path}"])).join(" ")
}

// Returns the paths of what these lead to and of all that's inside, going by inodes.
fn chosen_by(paths: [Text], tree: [Seen]) -> List<Text> {
  inodes = paths.filter_map(path => meaning_of(path).1)
  tops = tree.filter(entry => inodes.has(entry.inode)).map(entry => entry.path())
  tree.map(entry => entry.path()).filter(path => tops.any(top => "{path}/".starts_with("{top}/")))
}

test "just the chosen part of a drawn tree changes, and can be taken back" (
  tree: Tree,
  wish: Wish,
  choices: List<u8>,
) with scenarios {
  with_drawn_tree(tree, needs => {
    before = trees.look()
    paths = picked(choices, before)
    if paths.is_empty() { return }
    chosen = chosen_by(paths, before)
    preview = run_command("{command} {wish.options} -n {only(paths.reversed() + paths)}")
    expect run_command("{command} {wish.options} {only(paths)}") == preview
    expect preview.exit_code == 0
    after = trees.look()
    made = differences(before, after)
    expect_history_shows(made)
    for change in made {
      expect chosen.has(change.old_path)
      beside = after.filter(other => other.folder == change.entry.folder)
      expect model.can_be_said(change.entry.name, beside.map(other => other.name))
    }

    if wish is not :skip {
      for path in needs.paths {
        expect inode_at("", path, after) == inode_at("", path, before)
      }
    }

    expect check_undo("1").exit_code == 0 and trees.look() == before
  })
}

test "a chosen folder of a drawn tree gets what a whole run gives it, and a second run nothing" (
  tree: Tree,
  choices: List<u8>,
) with scenarios {
  with_drawn_tree(tree, _ => {
    before = trees.look()
    paths = picked(choices, before)
    if paths.is_empty() { return }
    chosen = chosen_by(paths, before)
    whole = run_command("{command} -n").stdout
    part = run_command("{command} {only(paths)}").stdout
    for line in whole.lines() {
      if chosen.any(path => line.cut(' ').1?.starts_with("{path}/") else false) {
        expect part.lines().has(line)
      }
    }

    inodes = chosen.filter_map(path => inode_at("", path, before))
    renamed = trees.look().filter(entry => inodes.has(entry.inode) and not entry.is_link)
    expect run_command("{command} {only(renamed.map(entry => entry.path()))}") == CommandResult {}
  })
}

// Runs `scene` once a run has finished a tree where temporary leads to cfg by way of tmp and db.
fn with_chain_of_links(scene: fn()) {
  with_tree([("cfg", ""), ("run", "tmp")], () => {
    link("top/db", to: "cfg")
    link("top/tmp", to: "db")

    expect run_command(command).stdout == "link tmp as temporary (abbreviated; mentioned in run)\n"
    scene()
  })
}

test "a chosen entry needs no link if she can say one that leads to it through others"
    with scenarios {
  with_chain_of_links(() => {
    expect run_command("{command} --only {each("cfg", "temporary")}") == CommandResult {}
  })
}

test "a link that she ignores ends such a chain, as it does in a whole run" with scenarios {
  with_chain_of_links(() => {
    expect run_command("{command} --ignore db" + each("", " --only cfg")).stdout
      == "link cfg as config (abbreviated; mentioned in db)\n"
  })
}

test "once a drawn tree is finished, a run on any part of it changes nothing" (
  tree: Tree,
  wish: Wish,
) with scenarios {
  with_drawn_tree(tree, _ => {
    expect run_command("{command} {wish.options}").exit_code == 0
    paths = trees.look().map(entry => entry.path()).filter(path => meaning_of(path).1 is not none)
    for path in paths {
      expect run_command("{command} {wish.options} -n {only([path])}") == CommandResult {}
    }
  })
}

// Which names clash, which of them goes without a number, and how a new name is written.
import server/scenarios { CommandResult, run_command, write_file }
import ../model
import ../samples
import ../trees { Tree }
import ./machine {
  Wish, check_project, command, empty_files, link, run_project, with_drawn_tree, with_project,
  with_tree,
}
import ./outcome { differences }

test "names clash by any of their readings, wherever their words divide" with scenarios {
  usage = """
    8 right.txt
    7 write.txt
    6 right_too.txt
    5 read.md
    4 red.md
    3 reed.md
    2 ice_cream
    1 i_scream
    """
  files = empty_files("right.txt write.txt right_too.txt read.md red.md reed.md ice_cream i_scream")
  with_project(files, usage, () => {
    write_file("sounds", samples.sound_list)
    expect run_project() == CommandResult {
      stdout: """
        rename write.txt to write_3.txt (sounds like right.txt)
        rename red.md to red_2.md (sounds like read.md)
        rename reed.md to reed_2.md (sounds like read.md)
        rename i_scream to i_scream_2 (sounds like ice_cream)

        """,
    }
  })
}

test "a drawn tree's new names can be said, and a second run does nothing" (tree: Tree, wish: Wish)
    with scenarios {
  with_drawn_tree(tree, _ => {
    before = trees.look()
    expect run_command("{command} {wish.options}").exit_code == 0
    after = trees.look()
    for change in differences(before, after) {
      beside = after.filter(other => other.folder == change.entry.folder)
      expect model.can_be_said(change.entry.name, beside.map(other => other.name))
    }

    expect run_command("{command} {wish.options}") == CommandResult {}
    expect trees.look() == after
  })
}

test "a listed word that has a digit is heard" with scenarios {
  with_tree(empty_files("cfg_2nd.txt cfg_second.txt tmp"), () => {
    write_file("sounds", "2nd S EH1 K AH0 N D\nsecond S EH1 K AH0 N D\n")
    write_file("short", "cfg config\ntmp 2nd\n")
    write_file("commands", "second\n")
    write_file("usage", "3 cfg_2nd.txt\n2 cfg_second.txt\n1 tmp\n")
    expect run_command("{command} --usage usage").stdout == """
      rename cfg_second.txt to config_second_2.txt (abbreviated)
      rename tmp to 2nd_2 (abbreviated)
      rename cfg_2nd.txt to config_2nd.txt (abbreviated)

      """
    expect run_command(command) == CommandResult {}
  })
}

test "a listed word is heard across a hyphen or a capital, and in a command" with scenarios {
  with_tree(empty_files("Wi-Fi.txt McCain.md why_fie.txt McKane.md first.png"), () => {
    write_file(
      "sounds",
      """
        wi-fi W AY1 F AY2
        why W AY1
        fie F AY1
        mccain M AH0 K EY1 N
        mckane M AH0 K EY1 N
        1st F ER1 S T
        first F ER1 S T
        """,
    )
    write_file("commands", "1st\n")
    write_file("usage", "5 Wi-Fi.txt\n4 McCain.md\n3 why_fie.txt\n2 McKane.md\n1 first.png\n")
    expect run_command("{command} --usage usage").stdout == """
      rename why_fie.txt to why_fie_2.txt (sounds like Wi-Fi.txt)
      rename McKane.md to McKane_2.md (sounds like McCain.md)
      rename first.png to first_2.png (sounds like the command 1st)

      """
    expect run_command(command) == CommandResult {}
  })
}

test "the folder that she uses most keeps its name, or else the one with the newest file"
    with scenarios {
  with_tree([("right/a", ""), ("write/a", "")], () => {
    write_file("usage", "3 write/a\n2 right/a\n2 /here/top/right/a")
    expect run_command("{command} -n --usage usage").stdout.starts_with("rename write to write_2")
    expect run_command("{command} -n").stdout.starts_with("rename right to right_2")
    write_file("top/right/a", "edited")
    expect run_command("{command} -n").stdout.starts_with("rename write to write_2")
  })
}

test "a file's uses count if she reached it by a link that a run made" with scenarios {
  with_tree([("src/notes", "")], () => {
    expect run_command(command).stdout.starts_with("link src as source")
    write_file("top/src/right", "")
    write_file("top/src/write", "")
    write_file("usage", "9 source/right")
    expect run_command("{command} --usage usage").stdout.starts_with("rename src/write to write_2")
  })
}

test "a use counts once, by whichever path leads to the file" with scenarios {
  path = each("", "./", "../shortcut/", "/here/top/", "/here/shortcut/")
    + each("a/right/notes", "to_a/right/notes", "to_a/../a/right/notes", "deep/../right/notes")
  other_uses = each(2, 4)
  with_tree([("a/right/notes", ""), ("a/write/notes", ""), ("a/b/notes", "")], () => {
    link("shortcut", to: "top")
    link("top/to_a", to: "a")
    link("top/deep", to: "a/b")

    write_file("usage", "3 {path}\n{other_uses} a/write/notes\n9 gone/a\n9 a/b/notes/a")
    loser = if other_uses < 3 { "write" } else { "right" }
    expect run_command("{command} --usage usage").stdout.starts_with("rename a/{loser} to")
  })
}

test "a new name keeps the old one's case, separators and extension" with scenarios {
  check_project(
    empty_files("usrCfg.json USR_WIP.md strutil-i18n.c PDFs a.cfg") + [("my cfg (old).txt", "")],
    usage: "6 usrCfg.json\n5 USR_WIP.md\n4 my cfg (old).txt\n3 strutil-i18n.c\n2 PDFs\n1 a.cfg\n",
    report: """
      rename usrCfg.json to userConfig.json (abbreviated)
      rename USR_WIP.md to USER_WORK_IN_PROGRESS.md (abbreviated)
      rename my cfg (old).txt to my config (old).txt (abbreviated)
      rename strutil-i18n.c to string-utility-internationalization.c (abbreviated)

      """,
  )
}

test "an extension may end in ++ or ~, or start with a lone digit" with scenarios {
  check_project(
    empty_files("right.c++ right.1 right.8.gz right-1.2 write.c++ write.1 write.8.gz write-1.2")
      + empty_files("cfg.5 usr.txt~ a.cfg~")
      + [("notes", "see cfg(5)\n")],
    usage: """
      10 right.c++
      9 right.1
      8 right.8.gz
      7 right-1.2
      6 write.c++
      5 write.1
      4 write.8.gz
      3 write-1.2
      2 cfg.5
      1 usr.txt~
      """,
    report: """
      rename write.c++ to write_2.c++ (sounds like right.c++)
      rename write.1 to write_2.1 (sounds like right.1)
      rename write.8.gz to write_2.8.gz (sounds like right.8.gz)
      rename write-1.2 to write-1.2-2 (sounds like right-1.2)
      link cfg.5 as config.5 (abbreviated; mentioned in notes)
      rename usr.txt~ to user.txt~ (abbreviated)

      """,
  )
}

// The record has just the changes that were made, and no command goes on without it.
import io
import server/scenarios { CommandResult, main_host, run_command, write_file }
import ../trees
import ./machine {
  after_run, check_project, command, kill_after, link, move, project, project_report, remove,
  set_mode, with_tree,
}
import ./outcome {
  check_undo, contents, differences, expect_history_shows, hers, history, numbered, saved_record,
}

test "each run that changes something goes on record under the next number" with scenarios {
  with_tree(project, () => {
    expect history() == ""
    expect run_command(command).stdout == project_report
    first = saved_record()
    expect run_command(command) == CommandResult {} and saved_record() == first

    // The record has every name in the tree, and mentions none of them.
    write_file("short", "main principal")
    second = run_command(command).stdout
    expect second == "rename main.py to principal.py (abbreviated)\n"
    expect history() == numbered(1, project_report) + numbered(2, second)
  })
}

test "a change that failed isn't on record, and there's no record of nothing" with scenarios {
  with_tree([("a/db", "")], () => {
    set_mode("top/a", 0o555)
    expect run_command(command).exit_code == 1 and saved_record() is none
    write_file("top/b/db", "")
    expect run_command(command).exit_code == 1
    expect history() == "1: rename b/db to database (abbreviated)\n"
  })
}

test "nothing changes if the record is needed and can't be written" with scenarios {
  with_tree([("a/db", "")], () => {
    expect run_command(command).exit_code == 0
    path: Path = each("top", "top/.sayable")
    set_mode(path, 0o555)
    expect run_command(command) == CommandResult {}
    write_file("top/a/cfg", "")
    before = contents()
    expect run_command(command + each("", " -n"))
      == CommandResult { exit_code: 2, stderr: "sayable: \"top/.sayable\": access is denied\n" }
    expect contents() == before
  })
}

test "nothing changes if the disk has no room for the record" with scenarios {
  with_tree(project, () => {
    before = trees.look()
    main_host().edit_disk(disk => { disk.free_bytes = 0 })
    refusal = run_command(command)
    expect refusal.exit_code == 2 and refusal.stdout == "" and refusal.stderr.contains(".sayable")
    expect trees.look() == before and saved_record() is none
  })
}

const not_a_record = CommandResult {
  exit_code: 2,
  stderr: "sayable: \"top/.sayable\" is damaged, or isn't a record of this program's changes\n",
}

fn expect_not_a_record() {
  before = (trees.look(), saved_record())
  for arguments in [command, "{command} -n", "top --history", "top --undo 1", "top --undo 9 -n"] {
    expect run_command(arguments) == not_a_record
  }

  expect (trees.look(), saved_record()) == before
}

test "nothing changes if something else has the record's name" with scenarios {
  with_tree([(each("db.txt", "notes.txt"), "")], () => {
    match each(0..4) {
      0 => write_file("top/.sayable", each("my own notes\n", ""))
      1 => write_file("top/.sayable/notes", "")
      2 => main_host().run_function(() => io.make_folders("top/.sayable"))
      else => link("top/.sayable", to: "gone")
    }

    expect_not_a_record()
  })
}

type Damage = cut | changed | grown

test "nothing changes if the record is damaged" (damage: Damage, place: u16) with scenarios {
  with_tree(project, () => {
    expect run_command(command).exit_code == 0
    var saved = saved_record() else panic("the run made changes")
    at = Int(place) % saved.size
    match damage {
      :cut => saved.truncate(at)
      :changed => saved[at] ^= 1
      :grown => saved.push(saved[at])
    }

    write_file("top/.sayable", saved)
    write_file("top/db", "")
    expect_not_a_record()
  })
}

test "whatever fails, just the changes that were made are on record" with scenarios {
  set_time_limit(120s)
  with_tree(project, () => {
    before = trees.look()
    simulate(() => { _ = run_command(command) })
    expect_history_shows(differences(before, hers(trees.look())))

    // The next run settles the record, though it has nothing to change.
    write_file("nothing", "")
    expect run_command("top --sounds nothing") == CommandResult {}
    scenarios.power_loss()
    made = differences(before, trees.look())
    expect_history_shows(made)
    expect (saved_record() is none) == made.is_empty()
  })
}

test "what she does after a kill doesn't change what's on record" with scenarios {
  with_tree([("a/cfg", ""), ("b/db", ""), ("c/tmp", ""), ("d/usr", "")], () => {
    printed = kill_after(2, command)
    match each(0..5) {
      0 => write_file("top/b/db", "an old name")
      1 => write_file("top/c/temporary", "a new name")
      2 => remove("top/a/config")
      3 => remove("top/c/tmp")
      else => {
        move("top/d", "top/moved")
        link("top/d", to: "moved")
      }
    }

    expect history() == numbered(1, printed)
  })
}

test "the record of a run on a folder inside mentions nothing, and isn't a new file"
    with scenarios {
  with_tree([("right/db", ""), ("write/a", ""), ("db", "")], () => {
    expect run_command("top/right --sounds sounds --abbreviations short").exit_code == 0
    expect run_command(command).stdout == """
      rename right to right_2 (sounds like write)
      rename db to database (abbreviated)

      """
    expect run_command("top/right_2 --history").stdout == "1: rename db to database (abbreviated)\n"
  })
}

test "below the top, a file of hers that has the record's name is read" with scenarios {
  check_project(
    [("a/.sayable", "db"), ("db", "")],
    report: "link db as database (abbreviated; mentioned in a/.sayable)\n",
  )
}

test "no new name sounds like the record's, and an old one that does stays" with scenarios {
  with_tree([("dt_sayable", ""), ("a/dot_sayable", "")], () => {
    write_file("short", "dt dot")
    expect run_command(command).stdout == "rename dt_sayable to dot_sayable_2 (abbreviated)\n"
    write_file("top/dot_sayable", "")
    expect run_command(command) == CommandResult {}
  })
}

test "the record doesn't keep the names of files that have come and gone" with scenarios {
  after_run([("a/passing/notes", ""), ("b/db", "")], () => {
    main_host().run_function(() => io.remove_tree("top/a"))
    for name in ["cfg", "tmp"] {
      write_file("top/b/{name}", "")
      expect run_command(command).exit_code == 0
    }

    expect saved_record() is some(saved) and not saved.contains("passing")
    expect check_undo("1").exit_code == 0 and contents() == ["b/cfg: ", "b/db: ", "b/tmp: "]
  })
}

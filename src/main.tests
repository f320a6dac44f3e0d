// A run as a whole, on a simulated machine. The tests of each other rule are in scenes/.
import server/scenarios { CommandResult, check_concurrent, run_command, write_file }
import ./scenes/machine {
  Wish, command, finished_project, project, project_report, set_mode, with_drawn_tree, with_tree,
}
import ./scenes/outcome { contents, differences, saved_record }
import ./trees { Tree }

test "it renames what's safe and links the rest, and a second run changes nothing" with scenarios {
  with_tree(project, () => {
    expect run_command(command) == CommandResult { stdout: project_report }
    expect contents() == finished_project
    expect run_command(command) == CommandResult {}
    expect contents() == finished_project
  })
}

test "a dry run prints the same, and changes nothing" with scenarios {
  with_tree(project, () => {
    before = contents()
    expect run_command("{command} --dry-run") == CommandResult { stdout: project_report }
    expect contents() == before and saved_record() is none
  })
}

test "a dry run shows just what a real run does to a drawn tree" (tree: Tree, wish: Wish)
    with scenarios {
  with_drawn_tree(tree, _ => {
    before = trees.look()
    preview = run_command("{command} {wish.options} --dry-run")
    expect trees.look() == before and saved_record() is none
    expect run_command("{command} {wish.options}") == preview and preview.exit_code == 0

    made = differences(before, trees.look())
    lines = preview.stdout.lines()
    expect lines.size == made.size
    for change in made { expect lines.any(line => line.starts_with(change.line)) }
  })
}

test "a dry run foresees a folder that can't be changed" with scenarios {
  with_tree([("a/db", ""), ("b/db", ""), ("tmp", ""), ("run", each("", "db tmp"))], () => {
    folder: Path = each("top", "top/a")
    set_mode(folder, 0o555)
    preview = run_command("{command} --dry-run")
    expect preview == run_command(command)

    // The record is at the top.
    expect preview.exit_code == if "{folder}" == "top" { 2 } else { 1 }
  })
}

test "a name can't put control characters in the report" with scenarios {
  with_tree([("db\n\u{1b}", "")], () => {
    expect run_command(command).stdout == "rename db�� to database�� (abbreviated)\n"
  })
}

test "a mistake in the arguments or a list is reported" with scenarios {
  with_tree(project, () => {
    expect run_command("top").exit_code == 2
    expect run_command("gone --sounds sounds")
      == CommandResult { exit_code: 2, stderr: "sayable: \"gone\": no such file or folder\n" }
    write_file("short", "db database\ncfg")
    expect run_command(command) == CommandResult {
      exit_code: 2,
      stderr: "sayable: short:2: expected an abbreviation and then its words\n",
    }
  })
}

test "nothing changes if an abbreviation has two meanings" with scenarios {
  with_tree([("cfg.txt", "")], () => {
    write_file("short", "cfg config\ndb database\ncfg configuration\n")
    refusal = run_command(command)
    expect refusal.exit_code == 2 and refusal.stdout == "" and refusal.stderr.contains("short:3")
    expect contents() == ["cfg.txt: "]
  })
}

test "a folder that can't be changed is reported, and the others are done" with scenarios {
  with_tree([("a/db", ""), ("b/db", "")], () => {
    set_mode("top/a", 0o555)
    expect run_command(command) == CommandResult {
      exit_code: 1,
      stdout: "rename b/db to database (abbreviated)\n",
      stderr: "sayable: \"top/a/db\": access is denied, so the rest of that folder was left as it is\n",
    }
  })
}

test "two runs at once act as if one ran after the other" with scenarios {
  set_time_limit(120s)
  with_tree(project, () => check_concurrent(command, command + each("", " --dry-run")))
}

test "whatever fails, nothing is lost, and the next run finishes the job" with scenarios {
  with_tree(project, () => {
    simulate(() => { _ = run_command(command) })
    expect contents().has("usr_cfg.py: settings")
    expect run_command(command).exit_code == 0
    expect contents() == finished_project
  })
}

test "a finished run survives a power cut" with scenarios {
  with_tree(project, () => {
    expect run_command(command).exit_code == 0
    scenarios.power_loss()
    expect contents() == finished_project
  })
}

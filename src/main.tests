// These tests run the real main on a simulated machine.
import server/scenarios { CommandResult, run_command, write_file }
import ./samples

const command = "top --sounds sounds --abbreviations short --commands commands"

// Runs `scene` on a machine that has her lists, and these files in the folder top.
fn with_tree(files: [(Str, Str)], scene: fn()) {
  scenarios.run(main, autostart: false, () => {
    write_file("sounds", samples.sound_list)
    write_file("short", samples.abbreviation_list)
    write_file("commands", samples.command_list)
    for (path, text) in files { write_file("top/{path}", text) }
    scene()
  })
}

// The files are written in this order, so write.txt is the newest.
const project: [(Str, Str)] = [
  ("img/save.png", "picture"),
  ("main.py", "import usr_cfg"),
  ("right.txt", "first"),
  ("usr_cfg.py", "settings"),
  ("write.txt", "second"),
]

const project_report = """
  rename img/save.png to save_2.png (sounds like the command save)
  rename right.txt to right_2.txt (sounds like write.txt)
  link usr_cfg.py as user_config.py (abbreviated; mentioned in main.py)
  rename img to images (abbreviated)

  """

test "it says what each change is, and why" with scenarios {
  with_tree(project, () => {
    expect run_command(command) == CommandResult { stdout: project_report }
  })
}

test "hidden entries are read but left alone" with scenarios {
  with_tree([(".cfg/tmp", "db"), ("db", "")], () => {
    expect run_command(command).stdout
      == "link db as database (abbreviated; mentioned in .cfg/tmp)\n"
  })
}

test "a name can't put control characters in the report" with scenarios {
  with_tree([("db\n\u{1b}", "")], () => {
    expect run_command(command).stdout == "rename db�� to database�� (abbreviated)\n"
  })
}

test "a mistake in the arguments or a list is reported" with scenarios {
  with_tree(project, () => {
    expect run_command("top").exit_code == 2
    expect run_command("gone --sounds sounds")
      == CommandResult { exit_code: 2, stderr: "sayable: \"gone\": no such file or folder\n" }
    write_file("short", "db database\ncfg")
    expect run_command(command) == CommandResult {
      exit_code: 2,
      stderr: "sayable: short:2: expected an abbreviation and then its words\n",
    }
  })
}

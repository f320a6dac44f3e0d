// An undo leaves a name that a file has come to mention.
import file_details
import io
import system
import server/scenarios { CommandResult, main_host, run_command, write_file }
import ../trees { Tree }
import ./machine {
  Wish, after_run, command, link, remove, run_twice, set_mode, with_drawn_tree, with_tree,
}
import ./outcome { check_undo, meaning_of }

const database_back = CommandResult { stdout: "rename database back to db\n" }

fn database_left(file: Str) -> CommandResult {
  CommandResult { exit_code: 1, stdout: "leave database (mentioned in {file})\n" }
}

test "a file counts by its bytes and not its date, and a copy of an old one is new" with scenarios {
  after_run([("db", ""), ("notes", "a database")], () => {
    write_file("top/database", "the database's mention of itself")
    main_host().run_function(() => {
      was = io.stat("top/notes")?.modified else panic("it was planted")
      io.save("top/notes", "A database")
      file_details.set_times("top/notes", was, was)
    })

    expect check_undo("1") == database_left("notes")
    write_file("top/notes", "a database")
    write_file("top/.copy", "a database")
    expect check_undo("1") == database_left(".copy")
    expect check_undo("1 --ignore .copy") == database_left(".copy")
    expect check_undo("1 {each("--skip ", "--commands top/")}.copy") == database_back
  })
}

test "a file that changed between two runs counts only for the first" with scenarios {
  after_run([("db", "")], () => {
    write_file("top/img/notes", "the database of images")
    expect run_command(command).stdout == "rename img to images (abbreviated)\n"
    expect check_undo("1").stdout
      == "rename images back to img\nleave database (mentioned in img/notes)\n"

    // The number 2 is used again, for a run that the file's new text is older than.
    write_file("top/img/notes", "the images")
    expect run_command(command).exit_code == 0
    expect check_undo("1").stdout == "rename images back to img\nrename database back to db\n"
  })
}

test "a later run's link counts until it's removed" with scenarios {
  after_run([("db", "")], () => {
    write_file("commands", "database")
    expect run_command("{command} --keep database").stdout.starts_with("link database as ")
    expect run_command("top --undo 1 -n").stdout == "unlink database_2\n{database_back.stdout}"
    link("top/hers", to: "database_2")
    expect check_undo("1").stdout
      == "leave database_2 (mentioned in hers)\nleave database (mentioned in database_2)\n"
  })
}

test "a list in the tree that hasn't changed doesn't hold up an undo" with scenarios {
  with_tree([("db", ""), ("words", "db database")], () => {
    expect run_command("top --sounds sounds --abbreviations top/words").exit_code == 0
    expect check_undo("1") == database_back
  })
}

test "an undo changes nothing if a file can't be read, unless she skips it" with scenarios {
  after_run([("db", ""), ("secret", "")], () => {
    set_mode("top/secret", 0)
    expect run_command("top --undo 1" + each("", " -n"))
      == CommandResult { exit_code: 2, stderr: "sayable: \"top/secret\": access is denied\n" }
    expect run_command("top --undo 1 --skip secret") == database_back
  })
}

test "what a run skipped holds up an undo only if it has changed since" with scenarios {
  with_tree([("db", ""), ("old/notes", "a database")], () => {
    expect run_command("{command} --skip {each("old", "notes")}").exit_code == 0
    expect run_command("top --undo 1 -n") == database_back
    file = each("old/notes", "old/more")
    write_file("top/{file}", "the database")
    main_host().run_function(() => {
      long_ago = system.FileTime.from_seconds(0)
      file_details.set_metadata(io.Folder.open_to_edit("top"), file, modified: long_ago)
    })

    expect run_command("top --undo 1 -n").stdout.starts_with("leave database (mentioned in old/")
  })
}

test "a later run's rename of what was skipped doesn't make it count" with scenarios {
  with_tree([("db", ""), ("img/cfg", "a database")], () => {
    expect run_command("{command} --skip img").exit_code == 0
    expect run_command(command).stdout.lines().size == 2
    expect check_undo("2").exit_code == 0
    expect check_undo("1") == database_back
  })
}

test "a file that a run on a folder inside has renamed isn't new" with scenarios {
  after_run([("db", ""), ("a/old/notes", "a database")], () => {
    write_file("short", "old earlier\nnotes jottings")
    expect run_command("top/a --sounds sounds --abbreviations short").stdout.lines().size == 2
    expect check_undo("1") == database_back
  })
}

test "what a new file mentions in a drawn tree leads to the same thing after an undo" (
  tree: Tree,
  wishes: (Wish, Wish),
  choices: List<u8>,
) with scenarios {
  with_drawn_tree(tree, _ => {
    before = trees.look()
    _ = run_twice(wishes.0, wishes.1)
    after = trees.look()
    paths = choices.first_items(3).filter_map(at => after.get(at % 16)?.path())
    write_file("top/.new", paths.join("\n"))
    working = paths.map(path => (path, meaning_of(path))).filter(((_, was)) => was.1 is not none)
    undone = check_undo("1")
    expect undone.exit_code == if undone.stdout.contains("leave ") { 1 } else { 0 }
    for (path, was) in working { expect meaning_of(path) == was }

    // What was left comes back once nothing mentions it.
    remove("top/.new")
    expect check_undo("1").exit_code == 0 and trees.look() == before
  })
}

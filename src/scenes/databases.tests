// Neither a run nor an undo parts a database from its side files.
import file_details
import io
import server/scenarios { CommandResult, main_host, run_command, write_file }
import ../samples
import ../trees { Seen }
import ./machine {
  check_project, command, empty_files, link, more_abbreviations, run_project, with_older_record,
  with_project, with_tree,
}
import ./outcome { check_undo, differences, inode_at, meaning_of }

test "a database and its side files keep their names, and nothing takes theirs" with scenarios {
  check_project(
    empty_files("save.db cfg.db notes-jrnl usr.sqlite db-wal.txt app.db app.db-wal app.db-shm")
      + empty_files("save.db-wal config.db-wal usr.sqlite-journal"),
    usage: "5 save.db\n4 cfg.db\n3 notes-jrnl\n2 usr.sqlite\n1 db-wal.txt\n",
    report: """
      link save.db as save_2.db (sounds like the command save; mentioned in save.db-wal)
      rename cfg.db to config_2.db (abbreviated)
      rename notes-jrnl to notes-journal-2 (abbreviated)
      link usr.sqlite as user.sqlite (abbreviated; mentioned in usr.sqlite-journal)
      rename db-wal.txt to database-wal.txt (abbreviated)

      """,
  )
}

test "a side file mentions and asks for a name only in its own folder" with scenarios {
  check_project(
    empty_files("cfg.db a/cfg.db-wal a/config.db-wal"),
    report: "rename cfg.db to config.db (abbreviated)\n",
  )
}

test "a folder or a link to one may have a side file's name, and doesn't count as one"
    with scenarios {
  with_tree(empty_files("a/trip-jrnl/notes b/cfg b/cfg-wal/notes"), () => {
    write_file("short", "cfg config\njrnl journal")
    link("top/a/up-jrnl", to: "../..")
    link("top/a/out-jrnl", to: "../../sounds")

    expect run_command(command).stdout.lines().sorted() == [
      "rename a/out-jrnl to out-journal-2 (abbreviated)",
      "rename a/trip-jrnl to trip-journal (abbreviated)",
      "rename a/up-jrnl to up-journal (abbreviated)",
      "rename b/cfg to config (abbreviated)",
      "rename b/cfg-wal to config-wal (abbreviated)",
    ]
  })
}

test "an undo leaves a database that has gained a side file" with scenarios {
  with_project(empty_files("cfg.db usr.db"), "2 cfg.db\n1 usr.db\n", () => {
    expect run_project().stdout
      == "rename cfg.db to config.db (abbreviated)\nrename usr.db to user.db (abbreviated)\n"
    write_file("top/config.db-wal", "")
    expect check_undo("1") == CommandResult {
      exit_code: 1,
      stdout: "rename user.db back to usr.db\nleave config.db (mentioned in config.db-wal)\n",
    }
  })
}

// A run would give each of these the next one's name, or a number.
table Database | text: Str {
  short        | "cfg.db"
  long         | "config.db"
  bare         | "db"
  expanded     | "database"
  spoken       | "save"
  numbered     | "save_2"
}

table Ending | text: Str {
  bare       | ""
  another    | ""  // since most names have none
  log        | "-wal"
  memory     | "-shm"
  journal    | "-journal"
  short      | "-jrnl"
}

// A moved file is one that has been in the tree all along, under a hidden name.
type Sort = file | moved_file | folder | link_to_file | link_to_folder

table Exempt | option: Str {
  kept       | "--keep"
  ignored    | "--ignore"
  skipped    | "--skip"
}

data Stored { database: Database, ending: Ending, sort: Sort, exempt: Exempt? }
type Store = List<Stored> where it.size <= 8

fn with_store(scene: fn()) {
  with_tree([(".file", "rows"), (".folder/a", "rows")], () => {
    write_file("short", samples.abbreviation_list + more_abbreviations)
    for at in 0..16 { write_file("top/.spare/{at}", "rows") }
    scene()
  })
}

// Adds the entries whose names are free, and returns the options that name them.
fn plant_store(store: Store) -> Text {
  main_host().run_function(() => {
    top = io.Folder.open_to_edit("top")
    var options = ""
    for stored in store {
      name = stored.database.text + stored.ending.text
      if top.exists(name) { continue }
      match stored.sort {
        :file => top.save(name, "rows")
        :moved_file => top.rename(".spare/{top.list_names(".spare")[0]}", name)
        :folder => top.make_folders(name)
        :link_to_file => file_details.make_symlink_below(top, name, ".folder/a")
        :link_to_folder => file_details.make_symlink_below(top, name, ".folder")
      }

      if stored.exempt is some(exempt) { options.add(" {exempt.option} {name}") }
    }

    options
  })
}

// Returns the name that SQLite would open this one along with.
fn opened_with(name: Str) -> Text? {
  (rest, some("wal" | "shm" | "journal")) = name.cut_last('-') else return none
  rest
}

// Returns the inode of each side file, with that of the entry that it's opened along with.
fn side_files_in(tree: [Seen]) -> List<(Int, Int?)> {
  files = tree.filter(entry => entry.content == "rows")
  files.filter_map(file => (file.inode, inode_at(file.folder, try opened_with(file.name), tree)))
}

test "a run leaves each side file with the database that it had, and makes no other" (store: Store)
    with scenarios {
  with_store(() => {
    options = plant_store(store)
    before = trees.look()
    expect run_command(command + options).exit_code == 0
    after = trees.look()
    expect Set.of(side_files_in(after)) == Set.of(side_files_in(before))
    for change in differences(before, after) {
      target = meaning_of(change.entry.path()).1
      expect not side_files_in(before).any(((inode, _)) => inode == target)
      is_file = before.any(entry => entry.inode == target and entry.content == "rows")
      expect not is_file or opened_with(change.entry.name) is none
    }

    expect run_command(command + options) == CommandResult {}
    expect check_undo("1").exit_code == 0 and trees.look() == before
  })
}

test "an undo leaves each database with its side files" (first: Store, later: Store)
    with scenarios {
  with_store(() => {
    _ = plant_store(first)
    expect run_command(command).exit_code == 0
    options = plant_store(later)
    together = side_files_in(trees.look()).filter(((_, database)) => database is not none)

    // The first undo may save the record, and the second has to know as much.
    for _ in 0..2 {
      _ = check_undo("1{options}")
      expect Set.of(side_files_in(trees.look())).has_all(Set.of(together))
    }
  })
}

test "an undo of an older record gives side files their names back" with scenarios {
  with_older_record(() => {
    expect check_undo("1").exit_code == 0
    expect trees.look().map(entry => entry.name)
      == ["app.db", "app.db-wal", "cfg.sqlite", "cfg.sqlite-shm", "cfg.sqlite-wal"]
  })
}

test "a database and side files that were renamed together stay if any of them has to"
    with scenarios {
  ending = each("", "-shm", "-wal")
  with_older_record(() => {
    var options = ""
    match each(0..4) {
      0 => options = "{each("--keep", "--ignore", "--skip")} config.sqlite{ending}"
      1 => write_file("top/notes", "config.sqlite{ending}")
      2 => write_file("top/cfg.sqlite{ending}/notes", "")
      else => write_file("top/config.sqlite{each("-wal", "-journal")}", "more rows")
    }

    undone = check_undo("1 {options}")
    expect undone.exit_code == 1
    expect undone.stdout.lines().filter(line => not line.starts_with("leave config.sqlite"))
      == ["rename app.database-wal back to app.db-wal"]
  })
}

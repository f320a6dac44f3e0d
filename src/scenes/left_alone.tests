// What's hidden, ignored, skipped or named by a tool gets neither a new name nor a link.
import io
import server/scenarios { CommandResult, main_host, run_command, write_file }
import ../trees { Seen }
import ./machine { check_project, command, with_tree }
import ./outcome { differences }

test "hidden entries are read but left alone" with scenarios {
  with_tree([(".cfg/tmp", "db"), ("db", "")], () => {
    expect run_command(command).stdout
      == "link db as database (abbreviated; mentioned in .cfg/tmp)\n"
  })
}

test "what tools name is left alone" with scenarios {
  path = each("node_modules/db", "Db.java", "0123-4567-89ab-01db.bin", "__pycache__/db.pyc")
  with_tree([(path, "")], () => { expect run_command(command) == CommandResult {} })
}

test "a bare Git repository is left alone, even if it's the top" with scenarios {
  at = each("backup.git/", "")
  records = ["HEAD", "refs/heads/wip", "objects/db/" + "a".repeat(38)]
  with_tree([], () => {
    for path in records { write_file("top/{at}{path}", "") }
    expect run_command(command) == CommandResult {}
  })
}

test "what she ignores isn't changed, but its sound is taken" with scenarios {
  with_tree([("write/a/cfg", ""), ("right", "")], () => {
    expect run_command("{command} --ignore write").stdout
      == "rename right to right_2 (sounds like write)\n"
  })
}

test "what she skips isn't read or changed, but its sound is taken" with scenarios {
  with_tree([("write/cfg", "right"), ("right", "")], () => {
    expect run_command("{command} --skip write").stdout
      == "rename right to right_2 (sounds like write)\n"
  })
}

test "a tool's store of hashes is left alone" with scenarios {
  check_project(
    [
      ("cache/db/0123456789abcdef0123", ""),
      ("store/db/3a/0123456789abcdef0123", ""),
      ("db/0123456789abcdef0123", ""),
      ("db/notes.txt", ""),
      ("img/123e4567-e89b-12d3-a456-426614174000.png", ""),
    ],
    usage: "2 db/notes.txt\n",
    report: "rename db to database (abbreviated)\nrename img to images (abbreviated)\n",
  )
}

test "a link whose name happens to look like a hash isn't made again" with scenarios {
  with_tree([("facade-decade-bad", ""), ("run", "facade-decade-bad")], () => {
    write_file("commands", "facade decade bad")
    expect run_command(command).stdout.starts_with("link facade-decade-bad as facade-decade-bad-2")
    expect run_command(command) == CommandResult {}
  })
}

// Every name here but the hashes would be changed, if nothing kept it.
table Part | text: Str                                  | is_hex: Bool | is_hash: Bool {
  shard    | "db"                                       | true         | false
  capitals | "3DB"                                      | true         | false
  dashed   | "db-1"                                     | false        | false
  photos   | "img"                                      | false        | false
  hash     | "0123456789abcdef01db"                     | true         | true
  uuid     | "123e4567-e89b-12d3-a456-4266141740db.png" | false        | true
}

type Route = List<Part> where 1 <= it.size <= 4
type Routes = List<(Route, Bool)> where it.size <= 5  // each to a folder, or else to a file

fn part_named(name: Str) -> Part {
  Part.all.first_where(part => part.text == name) else panic("only parts are planted")
}

fn is_hash_or_store(entry: Seen, tree: [Seen]) -> Bool {
  inside = tree.filter(other => other.folder == entry.path())
  is_store = not inside.is_empty() and inside.all(other => is_hash_or_store(other, tree))
  part_named(entry.name).is_hash or (part_named(entry.name).is_hex and is_store)
}

test "just the hashes, the stores of them and what's in those keep their names" (routes: Routes)
    with scenarios {
  with_tree([], () => {
    main_host().run_function(() => {
      top = io.Folder.open_or_create("top")
      for (route, is_folder) in routes.sorted_by(((route, _)) => -route.size) {
        names = route.map(part => part.text)
        if top.exists(names.join("/")) { continue }
        folders = if is_folder { names[..] } else { names[..names.size - 1] }
        if not folders.is_empty() { top.make_folders(folders.join("/")) }
        if not is_folder { top.save(names.join("/"), "") }
      }
    })

    before = trees.look()
    expect run_command(command).exit_code == 0
    changed = differences(before, trees.look()).map(change => change.old_path)
    kept = before.filter(entry => is_hash_or_store(entry, before))
    for entry in before {
      is_kept = kept.any(above => "{entry.path()}/".starts_with("{above.path()}/"))
      expect changed.has(entry.path()) != is_kept
    }

    expect run_command(command) == CommandResult {}
  })
}

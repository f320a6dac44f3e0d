// Finds out what a command did, from the simulated disk and from --history.
import file_details
import io
import system
import server/scenarios { CommandResult, main_host, run_command }
import ../trees { Seen }

// Each file but the record with what it holds, and each link with its target.
pub fn contents() -> List<Text> {
  main_host().run_function(() => {
    top = io.Folder.open_to_read("top")
    nodes = top
      .walk(enter: _ => true)
      .filter(node => node.stat.kind is not :folder and node.name != ".sayable")
    nodes.map(node => if node.stat.kind is :link {
      "{node.name} -> {file_details.link_target_in(top, node.name).utf8_lossy()}"
    } else {
      "{node.name}: {top.read(node.name).utf8_lossy()}"
    })
  })
}

pub fn saved_record() -> List<u8>? { scenarios.read_file_bytes("top/.sayable") }

pub fn hers(tree: [Seen]) -> List<Seen> {
  tree.filter(entry => not entry.name.contains(".sayable"))
}

// An entry that a run renamed or made, what it's for, and how the line that reports it begins.
pub data Made { entry: Seen, old_path: Text, line: Text }

// Works out what a run did from the disk alone, and expects that it lost and edited nothing.
pub fn differences(before: [Seen], after: [Seen]) -> List<Made> {
  expect before.all(was => after.any(now => now.inode == was.inode and now.content == was.content))
  var made = List<Made>()
  for entry in after {
    if before.first_where(was => was.inode == entry.inode) is some(was) {
      if was.name == entry.name { continue }
      old_path = was.path()
      made.push(Made { entry, old_path, line: "rename {old_path} to {entry.name} (" })
    } else {
      expect entry.is_link
      was = before.first_where(was => was.inode == inode_at(entry.folder, entry.content, after))
      old_path = was?.path() else "nothing"
      made.push(Made { entry, old_path, line: "link {old_path} as {entry.name} (" })
    }
  }

  made
}

pub fn inode_at(folder: Str, name: Str, tree: [Seen]) -> Int? {
  tree.first_where(entry => entry.path() == trees.joined(folder, name))?.inode
}

// Returns what the entry at `path` is, and what it leads to.
pub fn meaning_of(path: Str) -> (Int?, Int?) {
  main_host().run_function(() => {
    whole = system.any_path("top/{path}")
    target: Int? = io.stat(whole)?.inode catch io.Error { reason: :invalid, .. } { none }
    (io.stat_no_follow(whole)?.inode, target)
  })
}

pub fn history() -> Text {
  printed = run_command("top --history")
  expect printed.exit_code == 0 and printed.stderr == ""
  printed.stdout
}

pub fn numbered(run: Int, report: Str) -> Text {
  report.lines().map(line => "{run}: {line}\n").join("")
}

// Expects that run 1 is on record with just the changes that the disk shows.
pub fn expect_history_shows(made: [Made]) {
  lines = history().lines().map(line => Text(line))
  expect lines.size == made.size
  for change in made {
    expect lines.any(line => line.starts_with("1: {change.line}"))
  }
}

// Expects a dry run to change nothing and to show what the undo then does, and returns that.
pub fn check_undo(options: Str) -> CommandResult {
  before = (trees.look(), saved_record())
  preview = run_command("top --undo {options} -n")
  expect (trees.look(), saved_record()) == before
  expect run_command("top --undo {options}") == preview
  preview
}

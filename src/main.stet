// sayable TREE --sounds FILE [--abbreviations FILE] [--commands FILE] [--dry-run]
import cli
import io
import system
import ./abbreviations
import ./changes
import ./lists
import ./pronunciations
import ./report
import ./survey
import ./vocabulary { Vocabulary }

// Gives every entry of a tree a name that can be dictated.
data Options {
  tree: cli.File,
  sounds: cli.File,          // the pronunciation list, with lines such as "write R AY1 T"
  abbreviations: cli.File?,  // lines such as "cfg config"
  commands: cli.File?,       // the reserved command words, with a word or a phrase on each line
  dry_run: Bool,             // print the changes, and don't make them
}

Options is cli.Cli { tree as "TREE", dry_run as "-n --dry-run" }

type BadList { message: Text }

// A list that isn't given is empty. Its bytes are decoded as names are, so none is refused.
fn read_list<T: Owned>(file: cli.File?, parse: fn(Str) -> T fails lists.BadLine) -> T {
  text: Text = if file is some(named) { system.decode_file_name(io.read(named.path())) } else { "" }
  parse(text) catch line {
    fail BadList { message: "{file?.text() else ""}:{line.number}: {line.problem}" }
  }
}

fn read_vocabulary(options: Options) -> Vocabulary {
  Vocabulary.new(
    read_list(options.sounds, pronunciations.parse),
    read_list(options.abbreviations, abbreviations.parse),
    read_list(options.commands, text => Text(text)),
  )
}

fn preview(options: Options, vocabulary: Vocabulary) {
  top = io.Folder.open_to_read(options.tree.path())
  _lock = top.lock(shared: true)
  for folder in survey.plan_tree(top, vocabulary) {
    for change in folder.changes { io.write_stdout(report.line(folder.path, change)) }
  }
}

// Returns 1 if it couldn't make every change. If it fails, it has made none.
fn change_tree(options: Options, vocabulary: Vocabulary) -> u8 {
  top = io.Folder.open_to_edit(options.tree.path())
  _lock = top.lock()
  plans = survey.plan_tree(top, vocabulary)
  is_complete = changes.make_all(top, plans) catch e {
    return io.report(1, "sayable: stopped partway: {e}")
  }

  if is_complete { 0 } else { 1 }
}

fn run(options: Options) -> u8 {
  vocabulary = read_vocabulary(options)
  if not options.dry_run { return change_tree(options, vocabulary) }
  preview(options, vocabulary)
  0
}

fn main() -> u8 {
  options = cli.read<Options>("sayable") catch e { return cli.report(e) }
  run(options) catch e {
    match e {
      BadList(list) => io.report(2, "sayable: {system.unquoted_line(list.message)}")
      io.Error(error) => io.report(2, "sayable: {error}")
    }
  }
}

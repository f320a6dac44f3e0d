// sayable TREE --sounds FILE [--abbreviations FILE] [--commands FILE]
import cli
import io
import system
import ./abbreviations
import ./lists
import ./pronunciations
import ./report
import ./survey
import ./vocabulary { Vocabulary }

// Gives every entry of a tree a name that can be dictated.
data Options {
  tree: cli.File,
  sounds: cli.File,          // the pronunciation list, with lines such as "write R AY1 T"
  abbreviations: cli.File?,  // lines such as "cfg config"
  commands: cli.File?,       // the reserved command words, with a word or a phrase on each line
}

Options is cli.Cli { tree as "TREE" }

type BadList { message: Text }

// A list that isn't given is empty. Its bytes are decoded as names are, so none is refused.
fn read_list<T: Owned>(file: cli.File?, parse: fn(Str) -> T fails lists.BadLine) -> T {
  text: Text = if file is some(named) { system.decode_file_name(io.read(named.path())) } else { "" }
  parse(text) catch line {
    fail BadList { message: "{file?.text() else ""}:{line.number}: {line.problem}" }
  }
}

fn read_vocabulary(options: Options) -> Vocabulary {
  Vocabulary.new(
    read_list(options.sounds, pronunciations.parse),
    read_list(options.abbreviations, abbreviations.parse),
    read_list(options.commands, text => Text(text)),
  )
}

fn run(options: Options) {
  vocabulary = read_vocabulary(options)
  top = io.Folder.open_to_read(options.tree.path())
  for folder in survey.plan_tree(top, vocabulary) {
    for change in folder.changes { io.write_stdout(report.line(folder.path, change)) }
  }
}

fn main() -> u8 {
  options = cli.read<Options>("sayable") catch e { return cli.report(e) }
  run(options) catch e {
    return match e {
      BadList(list) => io.report(2, "sayable: {system.unquoted_line(list.message)}")
      io.Error(error) => io.report(2, "sayable: {error}")
    }
  }

  0
}

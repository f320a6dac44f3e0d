// sayable TREE --sounds FILE [OPTIONS]
// sayable TREE --history
// sayable TREE --undo N [OPTIONS]
import cli
import file_details
import io
import system
import ./abbreviations
import ./changes
import ./choice
import ./exemptions { Exemptions }
import ./journal { Journal }
import ./list_files
import ./lists
import ./pronunciations
import ./record_file
import ./report
import ./survey
import ./tree
import ./undo { Undo }
import ./usage
import ./vocabulary { Vocabulary }
import ./wishes { Wishes }

// Nothing but the record is replaced or written to, and only that and a run's links are removed.
// The renames and links here refuse a name that's taken.
claim never uses files except [
  files.read,
  io.Folder.open_to_edit,
  io.Folder.lock,
  io.Folder.sync,
  io.Folder.sync_all,
  io.Folder.sync_tree,
  io.Folder.rename_new,
  file_details.make_symlink_below,
  record_file.write,
  io.Folder.remove,
]

// The claims on these functions say what they may write and remove.
claim never uses record_file.write except [record_file.save]
claim never uses io.Folder.remove except [record_file.save, undo.remove_link]
claim never uses undo.remove_link except [undo.reverse_change]

// Every change goes through the function that checks the entry's standing, or takes one back.
claim never uses io.Folder.rename_new except [changes.make, undo.reverse_change]
claim never uses file_details.make_symlink_below except [changes.make]

// Each of a run's links is in the plan, and `run` claims the same of its renames.
claim never uses changes.make except [run]

claim before file_details.make_symlink_below(_, at, target) {
  last survey.plan_tree returned found and changes.has_link(found.plans, at, target)
}

// Gives every entry of a tree a name that can be dictated.
data Options {
  tree: cli.File,
  sounds: cli.File?,  // the pronunciation list, with lines such as "write R AY1 T"
  abbreviations: cli.File?,  // lines such as "cfg config"
  commands: cli.File?,  // the reserved command words, with a word or a phrase on each line
  usage: cli.File?,  // how often each file is used, with lines such as "41 src/main.py"
  only: List<Text>,  // change just this file or folder, whose path is absolute or relative to TREE
  keep: List<Name>,  // never rename an entry of this name, and give it a link if it needs one
  ignore: List<Name>,  // don't rename or link an entry of this name, or anything in it
  skip: List<Name>,  // the same, and don't read it either, so what it mentions may be renamed
  dry_run: Bool,  // print the changes, and don't make them
  history: Bool,  // print the changes that are on record
  undo: RunNumber?,  // take back the changes of run N and later ones, newest first
}
  where sounds is not none or history or undo is not none, "--sounds is needed",
    not history or undo is none, "--history and --undo can't be used together",
    only.is_empty() or (not history and undo is none),
    "--only can't be used with --history or --undo"

type RunNumber = Text
  where it.bytes.all(byte => byte.is_digit()) and not it.trim_chars("0").is_empty(),
    "takes a whole number from 1"

type Name = Text where not it.contains("/"), "takes a name, with no slash"

Options is cli.Cli {
  tree as "TREE"
  only as "--only PATH"
  keep as "--keep NAME"
  ignore as "--ignore NAME"
  skip as "--skip NAME"
  dry_run as "-n --dry-run"
  undo as "--undo N"
}

type BadList { message: Text }

// A list that isn't given is empty. Its bytes are decoded as names are, so none is refused.
fn read_list<T: Owned>(file: cli.File?, parse: fn(Str) -> T fails lists.BadLine) -> T {
  text: Text = if file is some(named) { system.decode_file_name(io.read(named.path())) } else { "" }
  parse(text) catch line {
    fail BadList { message: "{file?.text() else ""}:{line.number}: {line.problem}" }
  }
}

fn read_exemptions(options: Options) -> Exemptions {
  Exemptions {
    kept: Set.of(options.keep),
    ignored: Set.of(options.ignore),
    skipped: Set.of(options.skip),
    list_files: list_files.identify([
      options.sounds,
      options.abbreviations,
      options.commands,
      options.usage,
    ]),
  }
}

fn read_wishes(options: Options) -> Wishes {
  vocabulary = Vocabulary.new(
    read_list(options.sounds, pronunciations.parse),
    read_list(options.abbreviations, abbreviations.parse),
    read_list(options.commands, text => Text(text)),
  )
  top = io.real_path(options.tree.path())
  Wishes {
    vocabulary,
    usage: read_list(
      options.usage,
      text => usage.parse(text, top, path => usage.follow_links(path)),
    ),
    exempt: read_exemptions(options),
  }
}

fn preview(options: Options, wishes: Wishes) -> u8 {
  top = io.Folder.open_to_read(options.tree.path())
  _lock = top.lock(shared: true)
  journal = Journal.open(top)
  plans = survey.plan_tree(top, wishes, choice.resolve(options.only, options.tree.path())).plans
  journal.check_access(top, options.tree.path(), has_changes: not plans.is_empty())
  if changes.preview_all(top, options.tree.path(), plans) { 0 } else { 1 }
}

// Returns 1 if it couldn't make every change. If it fails, it has made none.
fn change_tree(options: Options, wishes: Wishes) -> u8 {
  top = io.Folder.open_to_edit(options.tree.path())
  _lock = top.lock()
  var journal = Journal.open(top), made = Set<Text>()
  found = survey.plan_tree(top, wishes, choice.resolve(options.only, options.tree.path()))
  journal.check_access(top, options.tree.path(), has_changes: not found.plans.is_empty())
  journal.begin_run(top, found)
  is_complete = changes.make_all(top, found.plans, edit made) catch e {
    report_stop("{e}")
    false
  }

  journal.end_run(top, found.plans, made) catch e {
    report_stop("{e}")
    return 1
  }

  if is_complete { 0 } else { 1 }
}

fn report_stop(reason: LogLine) { Log.line("sayable: stopped partway: {reason}") }

fn run(options: Options) -> u8 {
  claim if options.dry_run { changes.make never called and record_file.save never called }

  // Each rename is in the plan, whose claims say that nothing mentions what it renames.
  claim before io.Folder.rename_new(_, from, to, _, _) {
    last survey.plan_tree returned found and changes.has_rename(found.plans, from, to)
  }

  // No entry outside what she chose is renamed or gets a link.
  claim before changes.make(_, folder, change) {
    last choice.resolve(typed, _) returned chosen
      and typed == options.only
      and chosen.covers(tree.join(folder, change.entry.name))
  }

  // Dry or not, a run prints the plan for her wishes, and nothing else.
  claim before survey.plan_tree(_, given, _) {
    last read_wishes returned wishes and identical(given, wishes)
  }

  claim if succeeds and result == 0 {
    last survey.plan_tree returned found and io.printed() == report.of_tree(found.plans)
  }

  claim if succeeds and result == 0 and not options.dry_run {
    last survey.plan_tree returned found and changes.were_made(found.plans)
  }

  wishes = read_wishes(options)
  if options.dry_run { preview(options, wishes) } else { change_tree(options, wishes) }
}

fn print_history(options: Options) -> u8 {
  claim never uses files except [files.read, io.Folder.lock]

  top = io.Folder.open_to_read(options.tree.path())
  _lock = top.lock(shared: true)
  io.write_stdout(Journal.open(top).record.history())
  0
}

// Returns 1 if a change was left or failed. If it fails, it has changed nothing.
fn take_back(options: Options, first_run: Int) -> u8 {
  claim if options.dry_run {
    undo.reverse_change never called and record_file.save never called
  }

  top = if options.dry_run {
    io.Folder.open_to_read(options.tree.path())
  } else {
    io.Folder.open_to_edit(options.tree.path())
  }

  _lock = top.lock(shared: options.dry_run)
  request = undo.Request {
    first_run,
    exempt: read_exemptions(options),
    is_dry_run: options.dry_run,
  }

  var undoing = Undo.begin(top, options.tree.path(), request) else return 0
  is_complete = undoing.carry_out(top) catch e {
    report_stop("{e}")
    false
  }

  undoing.end(top) catch e {
    report_stop("{e}")
    return 1
  }

  if is_complete { 0 } else { 1 }
}

fn obey(options: Options) -> u8 {
  if options.history { return print_history(options) }
  number = options.undo else return run(options)

  // A number that's too large to read is also above any run's.
  take_back(options, first_run: number.to_int() else Int.max_value())
}

fn main() -> u8 {
  options = cli.read<Options>("sayable") catch e { return cli.report(e) }
  obey(options) catch e {
    match e {
      BadList(list) => io.report(2, "sayable: {system.unquoted_line(list.message)}")
      choice.BadPaths(refused) => {
        for path in refused.paths { Log.line("sayable: {path}") }
        2
      }
      record_file.NotARecord(other) => io.report(2, "sayable: {other}")
      io.Error(error) => io.report(2, "sayable: {error}")
    }
  }
}

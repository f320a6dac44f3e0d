// Words each change as one line.
import printf
import ./plan { Change, Problem }
import ./survey { FolderPlan }
import ./tree

fn reason(problem: Problem) -> Text {
  match problem {
    :abbreviated => "abbreviated"
    :command(command) => "sounds like the command {command}"
    :sounds_like(other) => "sounds like {other}"
  }
}

pub fn line(folder: Str, change: Change) -> Text {
  path = tree.join(folder, change.entry.name)
  text = if change.entry.standing is :needed(why) {
    "link {path} as {change.new_name} ({reason(change.problem)}; {why})"
  } else {
    "rename {path} to {change.new_name} ({reason(change.problem)})"
  }

  printf.replace_control_chars(text) + "\n"
}

pub spec fn of_folder(folder: Str, changes: [Change]) -> [u8] {
  changes.flat_map(change => line(folder, change).bytes)
}

pub spec fn of_tree(plans: [FolderPlan]) -> [u8] {
  plans.flat_map(folder => of_folder(folder.path, folder.changes))
}

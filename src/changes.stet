// Makes the planned changes. Each is one system call that refuses a name that's taken, so after a
// run that's cut short, the next one just plans what's left.
import file_details
import io
import ./plan { Change }
import ./report
import ./survey { FolderPlan }
import ./tree

spec fn is_rename(folder: Str, change: Change, from: Str, to: Str) -> Bool {
  change.entry.standing is :free
    and from == tree.join(folder, change.entry.name)
    and to == tree.join(folder, change.new_name)
}

pub spec fn has_rename(plans: [FolderPlan], from: Str, to: Str) -> Bool {
  any folder in plans {
    any change in folder.changes { is_rename(folder.path, change, from, to) }
  }
}

spec fn is_link(folder: Str, change: Change, at: Str, target: Str) -> Bool {
  change.entry.standing is :needed(_)
    and at == tree.join(folder, change.new_name)
    and target == change.entry.name
}

pub spec fn has_link(plans: [FolderPlan], at: Str, target: Str) -> Bool {
  any folder in plans {
    any change in folder.changes { is_link(folder.path, change, at, target) }
  }
}

// Whether the call that makes this change has succeeded.
spec fn was_made(folder: Str, change: Change) -> Bool {
  (any io.Folder.rename_new(_, from, to, _, _) returned _ { is_rename(folder, change, from, to) })
    or any file_details.make_symlink_below(_, at, target) returned _ {
      is_link(folder, change, at, target)
    }
}

pub spec fn were_made(plans: [FolderPlan]) -> Bool {
  every folder in plans {
    every change in folder.changes { was_made(folder.path, change) }
  }
}

fn make(top: io.Folder, folder: Str, change: Change) {
  claim before io.Folder.rename_new(_, from, to, _, _) { is_rename(folder, change, from, to) }
  claim if succeeds { was_made(folder, change) }

  new_path = tree.join(folder, change.new_name)
  match change.entry.standing {
    :free => top.rename_new(tree.join(folder, change.entry.name), new_path, durable: false)
    :needed(_) => file_details.make_symlink_below(top, new_path, change.entry.name)
    :off_limits => panic("no change is planned for an entry that's off limits")
  }
}

pub fn report_refusal(error: io.Error) {
  Log.line("sayable: {error}, so the rest of that folder was left as it is")
}

// She's told of each change as it's made, so the line isn't left in a buffer.
pub fn print_made(line: Str) {
  io.write_stdout(line) catch e {
    io.print_error("sayable: made, but not printed: " + line.trim_end())
    fail e
  }
}

// Returns false if a change failed. The rest of that folder is then left, since its new names
// count on the earlier changes.
fn make_in_folder(top: io.Folder, folder: FolderPlan, edit made: Set<Text>) -> Bool {
  // Each change that's made is printed, one way or the other.
  claim after make(_, path, change) returned _ {
    line = report.line(path, change)
    (any io.write_stdout(text) returned _ { text == line.bytes })
      or any io.print_error(text) returned _ { text.ends_with(line.trim_end()) }
  }

  claim if succeeds and result {
    io.printed() == report.of_folder(folder.path, folder.changes)
  }

  claim if succeeds and result {
    every change in folder.changes { was_made(folder.path, change) }
  }

  for at, change in folder.changes {
    invariant io.printed() == report.of_folder(folder.path, folder.changes[..at])

    make(top, folder.path, change) catch e {
      report_refusal(e)
      return false
    }

    made.add(tree.join(folder.path, change.entry.name))
    print_made(report.line(folder.path, change))
  }

  true
}

// Returns whether every change was made. `made` gets the path of each entry whose change was.
pub fn make_all(top: io.Folder, plans: [FolderPlan], edit made: Set<Text>) -> Bool {
  claim before io.Folder.rename_new(_, from, to, _, _) { has_rename(plans, from, to) }
  claim before file_details.make_symlink_below(_, at, target) { has_link(plans, at, target) }
  claim if succeeds and result { io.printed() == report.of_tree(plans) }
  claim if succeeds and result { were_made(plans) }

  var is_complete = true
  for at, folder in plans {
    invariant if is_complete { io.printed() == report.of_tree(plans[..at]) }

    if not make_in_folder(top, folder, edit made) { is_complete = false }
  }

  is_complete
}

// Returns the error that the folder's first change would get, if she may not write there. `place`
// is where the top of the tree is.
fn foreseen_error(top: io.Folder, place: Path, folder: FolderPlan) -> io.Error? {
  first = try folder.changes.first()
  reason = try tree.write_refusal(place, folder.path)
  name = if first.entry.standing is :free { first.entry.name } else { first.new_name }
  top.error(tree.join(folder.path, name), reason)
}

// Prints and returns what `make_all` would.
pub fn preview_all(top: io.Folder, place: Path, plans: [FolderPlan]) -> Bool {
  claim never uses files except [files.read]
  claim if succeeds and result { io.printed() == report.of_tree(plans) }

  var is_complete = true
  for at, folder in plans {
    invariant if is_complete { io.printed() == report.of_tree(plans[..at]) }

    if foreseen_error(top, place, folder) is some(error) {
      report_refusal(error)
      is_complete = false
      continue
    }

    for index, change in folder.changes {
      invariant if is_complete {
        io.printed()
          == report.of_tree(plans[..at]) + report.of_folder(folder.path, folder.changes[..index])
      }

      io.write_stdout(report.line(folder.path, change))
    }
  }

  is_complete
}

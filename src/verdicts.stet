// Decides what an undo does with each change. Nothing here changes anything on the disk.
import io
import printf
import ./conventions
import ./record { Change, Id, Record }
import ./tree

// In the order of the rules. The first that fits is the one that counts.
pub type Verdict =
  | gone
  | taken(old_name: Text)
  | free  // The change is taken back.

pub fn Verdict.leaves(self) -> Bool { self is not :gone | :free }

// What an undo knows of the tree, beside what the record does.
pub type Sight {
  names: Set<(Id?, Text)>,  // each name that's in use by now, with its folder
}

// Looks at the whole tree, and brings the record's entries up to date with it.
pub fn Sight.new(top: io.Folder, edit record: Record) -> Sight {
  claim never uses files except [files.read]

  listings = tree.list(top, path => conventions.is_never_read(path))
  ids = record.take_in(listings)
  var names = Set<(Id?, Text)>()
  for listing in listings {
    for node in listing.nodes { names.add((ids.get(listing.path), node.name)) }
  }

  Sight { names }
}

// Call this for a change that has been taken back, before the record is told.
pub fn Sight.follow(edit self, record: Record, change: Change) {
  identity = record.identity(change)
  _ = @names.swap_remove((identity.folder, identity.name))
  if change.old_name is some(name) { @names.add((identity.folder, name)) }
}

pub fn Sight.verdict(self, record: Record, change: Change) -> Verdict {
  identity = record.identity(change)
  if record.entries[change.entry].is_missing { return :gone }
  if change.old_name is some(name) and @names.has((identity.folder, name)) { return :taken(name) }
  :free
}

// Words the verdict, with the paths that entries have by now.
pub fn line(record: Record, change: Change, verdict: Verdict) -> Text {
  path = record.path(change.entry)
  text = match verdict {
    :gone => "forget {path} (gone or replaced)"
    :taken(name) => "leave {path} ({name} is taken)"
    :free => change.old_name.map(name => "rename {path} back to {name}") else "unlink {path}"
  }

  printf.replace_control_chars(text) + "\n"
}

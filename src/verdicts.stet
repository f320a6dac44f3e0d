// Decides what an undo does with each change. Nothing here changes anything on the disk.
import io
import printf
import ./exemptions { Exemptions }
import ./record { Change, Id, Record }
import ./tree

// In the order of the rules. The first that fits is the one that counts.
pub type Verdict =
  | ignored
  | gone
  | kept
  | leads_to_list
  | taken(old_name: Text)
  | free  // The change is taken back.

pub fn Verdict.leaves(self) -> Bool { self is not :gone | :free }

// What an undo knows of the tree, beside what the record does.
pub type Sight {
  names: Set<(Id?, Text)>,  // each name that's in use by now, with its folder
  // These go by the names that entries had when the undo began.
  ignored: Set<Id>,
  kept: Set<Id>,
  list_paths: Set<Id>,
}

// Looks at the whole tree, and brings the record's entries up to date with it.
pub fn Sight.new(top: io.Folder, edit record: Record, exempt: Exemptions) -> Sight {
  claim never uses files except [files.read]

  listings = tree.list(top, path => exempt.skips(path))
  ids = record.take_in(listings)
  var names = Set<(Id?, Text)>()
  for listing in listings {
    for node in listing.nodes { names.add((ids.get(listing.path), node.name)) }
  }

  var ignored = Set<Id>(), kept = Set<Id>()
  for id, entry in record.entries {
    (folder, name) = (entry.identity.folder, entry.identity.name)
    is_inside = folder is some(above) and ignored.has(above)
    if is_inside or exempt.ignored.has(name) or exempt.skipped.has(name) { ignored.add(id) }
    if exempt.kept.has(name) { kept.add(id) }
  }

  list_paths = Set.of(exempt.list_files.paths_in(listings).filter_map(path => ids.get(path)))
  Sight { names, ignored, kept, list_paths }
}

// Call this for a change that has been taken back, before the record is told.
pub fn Sight.follow(edit self, record: Record, change: Change) {
  identity = record.identity(change)
  _ = @names.swap_remove((identity.folder, identity.name))
  if change.old_name is some(name) { @names.add((identity.folder, name)) }
}

pub fn Sight.verdict(self, record: Record, change: Change) -> Verdict {
  identity = record.identity(change)
  if @ignored.has(change.entry) { return :ignored }
  if record.entries[change.entry].is_missing { return :gone }
  if @kept.has(change.entry) { return :kept }
  if @list_paths.has(change.entry) { return :leads_to_list }
  if change.old_name is some(name) and @names.has((identity.folder, name)) { return :taken(name) }
  :free
}

// Words the verdict, with the paths that entries have by now.
pub fn line(record: Record, change: Change, verdict: Verdict) -> Text {
  path = record.path(change.entry)
  text = match verdict {
    :ignored => "leave {path} (ignored)"
    :gone => "forget {path} (gone or replaced)"
    :kept => "leave {path} (kept by --keep)"
    :leads_to_list => "leave {path} (leads to one of the lists)"
    :taken(name) => "leave {path} ({name} is taken)"
    :free => change.old_name.map(name => "rename {path} back to {name}") else "unlink {path}"
  }

  printf.replace_control_chars(text) + "\n"
}

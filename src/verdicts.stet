// Decides what an undo does with each change. Nothing here changes anything on the disk.
import io
import printf
import ./exemptions { Exemptions }
import ./go
import ./mention_index { MentionIndex }
import ./record { Change, Id, Record }
import ./tree
import ./versions

// In the order of the rules. The first that fits is the one that counts.
pub type Verdict =
  | ignored
  | gone
  | kept
  | leads_to_list
  | taken(old_name: Text)
  | mentioned(file: Id)
  | matters_to_go
  | free  // The change is taken back.

pub fn Verdict.leaves(self) -> Bool { self is not :gone | :free }

// What an undo knows of the tree, beside what the record does.
pub type Sight {
  names: Set<(Id?, Text)> = Set(),  // each name that's in use by now, with its folder
  go_files: List<Id> = [],
  go_packages: Set<Id?> = Set(),  // the folders that have a Go file directly in them
  side_files: Map<(Id?, Text), List<Id>> = Map(),  // by the folder and name that they go with
  digests: Map<Id, u64> = Map(),  // of each entry that's read
  mentions: MentionIndex,  // by those that have changed since a run that's to be undone
  // These go by the names that entries had when the undo began.
  ignored: Set<Id> = Set(),
  kept: Set<Id> = Set(),
  list_paths: Set<Id> = Set(),
}

// Looks at the whole tree, and brings the record's entries up to date with it.
pub fn Sight.new(top: io.Folder, edit record: Record, first_run: Int, exempt: Exemptions) -> Sight {
  claim never uses files except [files.read]

  listings = tree.list(top, path => exempt.skips(path))
  ids = record.take_in(listings)
  var sight = Sight { mentions: MentionIndex.new(names_at_stake(record, first_run)) }
  sight.note_exempt(record, exempt)
  sight.list_paths.extend(exempt.list_files.paths_in(listings).filter_map(path => ids.find(path)))

  runs = record.runs_from(first_run)
  for listing in listings {
    folder = ids.find(listing.path)
    for node in listing.nodes {
      id = ids.of(node.path)
      sight.names.add((folder, node.name))
      if go.is_source(node.name) {
        sight.go_files.push(id)
        sight.go_packages.add(folder)
      }

      if node.side_file_of() is some(name) {
        sight.side_files.get_or_insert((folder, name), []).push(id)
      }

      if not exempt.reads(node) { continue }
      sight.digests[id] = versions.read_entry(top, edit record, node, id)
      if runs.any(run => sight.has_changed(record, id, run)) { sight.mentions.add(top, node, id) }
    }
  }

  sight
}

fn Sight.note_exempt(edit self, record: Record, exempt: Exemptions) {
  for id, entry in record.entries {
    name = entry.identity.name
    is_inside = entry.identity.folder is some(folder) and @ignored.has(folder)
    if is_inside or exempt.ignored.has(name) or exempt.skipped.has(name) { @ignored.add(id) }
    if exempt.kept.has(name) { @kept.add(id) }
  }
}

// Returns each name that an entry has now, or may have by the time that a change is judged.
fn names_at_stake(record: Record, first_run: Int) -> List<Text> {
  changes = record.changes_from(first_run)
  changes.map(change => record.identity(change).name)
    + changes.filter_map(change => change.old_name)
}

// Whether the entry is still there, and isn't known to hold what it did at that run.
fn Sight.has_changed(self, record: Record, id: Id, run: Size) -> Bool {
  entry = record.entries[id]
  is_same = versions.at_run(entry.versions, run) is some(digest) and @digests.get(id) == digest
  not entry.is_missing and not is_same
}

// Call this for a change that has been taken back, before the record is told.
pub fn Sight.follow(edit self, record: Record, change: Change) {
  identity = record.identity(change)
  _ = @names.swap_remove((identity.folder, identity.name))
  if change.old_name is some(name) { @names.add((identity.folder, name)) }
}

// Whether Go would build other files if the change's entry had its old name again. A Go file that
// the run skipped doesn't count until it changes, so that an untouched tree goes back to how it
// was.
fn Sight.matters_to_go(self, record: Record, change: Change, old_name: Str) -> Bool {
  identity = record.identity(change)
  if identity.kind is not :folder {
    return not go.builds_alike(identity.name, old_name, @go_packages.has(identity.folder))
  }

  if go.passes_over(identity.name) == go.passes_over(old_name) { return false }
  @go_files.any(id => {
    if not record.ids_up_from(id).has(change.entry) { return false }
    was_skipped = record.skips_of(id).any(skip => skip.run == change.run)
    not was_skipped or @has_changed(record, id, change.run)
  })
}

// Returns another entry that mentions the change's, and that's new or has changed since its run.
fn Sight.new_mention(self, record: Record, change: Change) -> Id? {
  identity = record.identity(change)
  mention =
    @mentions.find(identity.name, id => id != change.entry and @has_changed(record, id, change.run))
  if mention is not none { return mention }
  beside = try @side_files.get((identity.folder, identity.name))
  beside.first_where(id => @has_changed(record, id, change.run))
}

pub fn Sight.verdict(self, record: Record, change: Change) -> Verdict {
  // No name that another entry has come to mention is taken away.
  claim every id: Id {
    if result is :free and id != change.entry and id < record.entries.size {
      not (@mentions.has(record.identity(change).name, id) and @has_changed(record, id, change.run))
    }
  }

  // Nor is one that a new or changed side file goes with.
  claim if result is :free {
    identity = record.identity(change)
    if @side_files.get((identity.folder, identity.name)) is some(beside) {
      every id in beside {
        id >= record.entries.size or not @has_changed(record, id, change.run)
      }
    }
  }

  // Go treats a file that's renamed back as it did.
  claim if result is :free and change.old_name is some(name) {
    identity = record.identity(change)
    identity.kind is :folder
      or go.are_built_alike(identity.name, name, @go_packages.has(identity.folder))
  }

  identity = record.identity(change)
  if @ignored.has(change.entry) { return :ignored }
  if record.entries[change.entry].is_missing { return :gone }
  if @kept.has(change.entry) { return :kept }
  if @list_paths.has(change.entry) { return :leads_to_list }
  if change.old_name is some(name) and @names.has((identity.folder, name)) { return :taken(name) }
  if @new_mention(record, change) is some(file) { return :mentioned(file) }
  if change.old_name is some(name) and @matters_to_go(record, change, name) {
    return :matters_to_go
  }

  :free
}

// Words the verdict, with the paths that entries have by now.
pub fn line(record: Record, change: Change, verdict: Verdict) -> Text {
  path = record.path(change.entry)
  text = match verdict {
    :ignored => "leave {path} (ignored)"
    :gone => "forget {path} (gone or replaced)"
    :kept => "leave {path} (kept by --keep)"
    :leads_to_list => "leave {path} (leads to one of the lists)"
    :taken(name) => "leave {path} ({name} is taken)"
    :mentioned(file) => "leave {path} (mentioned in {record.path(file)})"
    :matters_to_go => "leave {path} (Go would build other files)"
    :free => change.old_name.map(name => "rename {path} back to {name}") else "unlink {path}"
  }

  printf.replace_control_chars(text) + "\n"
}

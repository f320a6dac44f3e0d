// Keeps the record in step with the tree. Changes are saved as in doubt before they're made, and
// saved again once they're known to last. So a cut needs no sync for each change: the next command
// settles the doubts by looking at the tree.
import io
import ./record { Change, Id, Record }
import ./record_file
import ./survey { FolderPlan, Survey }
import ./tree
import ./versions

pub type Journal {
  pub record: Record,
  was_cut_short: Bool,
  finished: Set<Size> = Set(),  // the changes that come off the record when it's next settled
  unsynced_folders: Set<Id?> = Set(),
  is_undoing: Bool = false,  // whether an undo has changes to take off the record
}

pub fn Journal.open(top: io.Folder) -> Journal {
  saved = record_file.load(top)
  was_cut_short =
    saved.changes.any(change => change.is_in_doubt) or not record_file.drafts(top).is_empty()
  var journal = Journal { record: saved, was_cut_short }
  journal.settle(top)
  journal.record.prune()
  journal
}

// Returns whether the tree shows the change, or none if what she has done since hides that.
fn Journal.is_in_effect(self, top: io.Folder, change: Change) -> Bool? {
  entry = @record.entries[change.entry]
  path = @record.path(change.entry)
  old_name = change.old_name else return tree.link_target(top, path) == entry.identity.target
  old_path = tree.join(@record.path(entry.identity.folder), old_name)
  match (tree.stat(top, old_path), tree.stat(top, path)) {
    (none, some(_)) => true
    (some(_), none) => false
    (some(_), some(renamed)) if renamed.inode == entry.inode => true
    (some(original), some(_)) if original.inode == entry.inode => false
    else => none
  }
}

// Takes off the record each change in doubt that isn't in effect. The newest go first, so a folder
// is settled before what's in it is looked for.
fn Journal.settle(edit self, top: io.Folder) {
  var has_later = false
  for at in reverse 0..@record.changes.size {
    if not @record.changes[at].is_in_doubt { continue }
    @record.set_doubt(at, false)
    if @is_in_effect(top, @record.changes[at]) else has_later {
      has_later = true
    } else {
      @record.revert(at)
      @finished.add(at)
    }
  }

  @record.remove(@finished)
  @finished = Set()
}

// Fails if the record is needed and she may not write it. `place` is where the top of the tree is.
pub fn Journal.check_access(self, top: io.Folder, place: Path, has_changes: Bool) {
  if has_changes or @was_cut_short { record_file.check_access(top, place) }
}

// Makes the tree last, and only then saves the record as certain.
fn Journal.commit(edit self, top: io.Folder) {
  top.sync_tree()
  @settle(top)
  record_file.save(top, @record)
}

// Puts the planned changes on record, before any is made.
pub fn Journal.begin_run(edit self, top: io.Folder, found: Survey) {
  if @was_cut_short { @commit(top) }
  if found.plans.is_empty() { return }
  ids = @record.take_in(found.listings)
  versions.note_all(top, edit @record, found.listings, ids)
  @record.add_run(found.plans, ids)
  record_file.save(top, @record)
}

// `made` has the path of each entry whose change was made.
pub fn Journal.end_run(edit self, top: io.Folder, plans: [FolderPlan], made: Set<Text>) {
  // An earlier command may have been cut short before its last sync.
  if plans.is_empty() { return top.sync_tree() }

  paths =
    plans.flat_map(plan => plan.changes.map(change => tree.join(plan.path, change.entry.name)))
  first = @record.changes.size - paths.size
  for at, path in paths { @record.set_doubt(first + at, not made.has(path)) }
  @commit(top)
}

// Saves the record if it will be needed, so that an undo that can't has printed and changed
// nothing.
pub fn Journal.begin_undo(edit self, top: io.Folder, has_changes: Bool) {
  @is_undoing = has_changes
  if @was_cut_short { return @commit(top) }

  // An earlier undo may have been cut short just after it removed the record.
  if has_changes { record_file.save(top, @record) } else { top.sync() }
}

// Call this before the changes at these positions are taken back. They have to be of one run, and
// an earlier one than any that has come off.
pub fn Journal.put_in_doubt(edit self, top: io.Folder, positions: [Size]) {
  if positions.is_empty() { return }
  top.sync_all(@unsynced_folders.map(folder => @record.path(folder)))
  @unsynced_folders = Set()
  @settle(top)
  for at in positions { @record.set_doubt(at, true) }
  record_file.save(top, @record)
}

pub fn Journal.note_reversed(edit self, at: Size) {
  @unsynced_folders.add(@record.identity(@record.changes[at]).folder)
  @record.revert(at)
  @record.set_doubt(at, false)
  @finished.add(at)
}

pub fn Journal.forget(edit self, at: Size) { @finished.add(at) }

pub fn Journal.end_undo(edit self, top: io.Folder) {
  if @is_undoing { @commit(top) }
}

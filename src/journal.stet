// Keeps the record in step with the tree.
import io
import ./record { Record }
import ./record_file
import ./survey { FolderPlan, Survey }
import ./tree

pub type Journal { pub record: Record, was_cut_short: Bool }

pub fn Journal.open(top: io.Folder) -> Journal {
  Journal { record: record_file.load(top), was_cut_short: not record_file.drafts(top).is_empty() }
}

// Fails if the record is needed and she may not write it. `place` is where the top of the tree is.
pub fn Journal.check_access(self, top: io.Folder, place: Path, has_changes: Bool) {
  if has_changes or @was_cut_short { record_file.check_access(top, place) }
}

// Clears up after a command that was cut short.
fn Journal.recover(self, top: io.Folder) {
  if @was_cut_short { record_file.save(top, @record) }
}

// Puts the planned changes on record, before any is made.
pub fn Journal.begin_run(edit self, top: io.Folder, found: Survey) {
  @recover(top)
  if found.plans.is_empty() { return }
  ids = @record.take_in(found.listings)
  @record.add_run(found.plans, ids)
  record_file.save(top, @record)
}

// `made` has the path of each entry whose change was made.
pub fn Journal.end_run(edit self, top: io.Folder, plans: [FolderPlan], made: Set<Text>) {
  // Even with nothing to do, since an earlier run may have been cut short before it synced.
  top.sync_tree()
  if plans.is_empty() { return }

  paths =
    plans.flat_map(plan => plan.changes.map(change => tree.join(plan.path, change.entry.name)))
  first = @record.changes.size - paths.size
  var unmade = Set<Size>()
  for at, path in paths {
    if made.has(path) { continue }
    @record.revert(first + at)
    unmade.add(first + at)
  }

  @record.remove(unmade)
  record_file.save(top, @record)
}

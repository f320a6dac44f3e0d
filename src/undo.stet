// Takes changes back, a run at a time. Within a run no entry changes twice, and no name is both old
// and new. So its changes can be judged together, and the tree can show which were taken back.
import io
import system { FsError }
import ./changes
import ./exemptions { Exemptions }
import ./journal { Journal }
import ./older_records { JointRenames }
import ./record { Change, Id, Record }
import ./tree
import ./verdicts { Sight, Verdict }

pub data Request { first_run: Int, exempt: Exemptions, is_dry_run: Bool }

pub type Undo {
  journal: Journal,
  sight: Sight,
  joint_renames: JointRenames,
  first_run: Int,
  is_dry_run: Bool,
  refusals: Map<Id?, FsError> = Map(),  // in a dry run, the folders that she may not write in
  left: Set<Id> = Set(),                // the entries that have a change which stays on record
  failed_folders: Set<Id?> = Set(),
}

// Returns none if there's nothing to undo. If it fails, nothing has changed. `place` is where the
// top of the tree is.
pub fn Undo.begin(top: io.Folder, place: Path, request: Request) -> Undo? {
  (first_run, is_dry_run) = (request.first_run, request.is_dry_run)
  var journal = Journal.open(top)
  if journal.record.changes_from(first_run).is_empty() {
    journal.check_access(top, place, has_changes: false)
    if not is_dry_run { journal.begin_undo(top, has_changes: false) }
    return none
  }

  sight = Sight.new(top, edit journal.record, first_run, request.exempt)
  joint_renames = JointRenames.new(journal.record, first_run)
  var undo = Undo { journal, sight, joint_renames, first_run, is_dry_run }
  has_changes = undo.takes_any_off()
  undo.journal.check_access(top, place, has_changes)
  if is_dry_run { undo.foresee_refusals(place) } else { undo.journal.begin_undo(top, has_changes) }
  undo
}

fn Undo.verdict(self, change: Change) -> Verdict {
  @joint_renames.verdict(@sight, @journal.record, change)
}

// Whether a change will come off the record. The first to do so is its entry's newest.
fn Undo.takes_any_off(self) -> Bool {
  newest = Map.of(@journal.record.changes_from(@first_run), change => (change.entry, change))
  newest.any((_, change) => not @verdict(change).leaves())
}

fn Undo.foresee_refusals(edit self, place: Path) {
  record = @journal.record
  folders = record.changes_from(@first_run).map(change => record.identity(change).folder)
  for folder in Set.of(folders) {
    if tree.write_refusal(place, record.path(folder)) is some(reason) { @refusals[folder] = reason }
  }
}

// Returns whether no change was left or failed.
pub fn Undo.carry_out(edit self, top: io.Folder) -> Bool {
  for run in @journal.record.runs_from(@first_run).reversed() { @undo_run(top, run) }
  @left.is_empty()
}

pub fn Undo.end(edit self, top: io.Folder) {
  if not @is_dry_run { @journal.end_undo(top) }
}

fn Undo.undo_run(edit self, top: io.Folder, run: Size) {
  var steps = List<(Size, Verdict)>()
  for at in reverse @journal.record.position_of(run)..@journal.record.position_of(run + 1) {
    change = @journal.record.changes[at]
    if not @left.has(change.entry) { steps.push((at, @verdict(change))) }
  }

  if not @is_dry_run {
    @journal.put_in_doubt(top, steps.filter(step => step.1 is :free).map(step => step.0))
  }

  for (at, verdict) in steps { @take_step(top, at, verdict) }
}

fn Undo.take_step(edit self, top: io.Folder, at: Size, verdict: Verdict) {
  change = @journal.record.changes[at]
  line = verdicts.line(@journal.record, change, verdict)
  if verdict is :free {
    if not @try_reversing(top, change) { return @left.add(change.entry) }
    @sight.follow(@journal.record, change)
    @journal.note_reversed(at)
    if not @is_dry_run { return changes.print_made(line) }
  }

  io.write_stdout(line)
  if verdict is :gone { @journal.forget(at) }
  if verdict.leaves() { @left.add(change.entry) }
}

// As in a run, a failure leaves the rest of its folder.
fn Undo.try_reversing(edit self, top: io.Folder, change: Change) -> Bool {
  folder = @journal.record.identity(change).folder
  if @failed_folders.has(folder) { return false }
  {
    if @refusals.get(folder) is some(reason) {
      fail top.error(@journal.record.path(change.entry), reason)
    }

    if not @is_dry_run { reverse_change(top, @journal.record, change) }
  } catch e {
    changes.report_refusal(e)
    @failed_folders.add(folder)
    return false
  }

  true
}

fn reverse_change(top: io.Folder, record: Record, change: Change) {
  claim before remove_link(_, _, target) {
    change.old_name is none and record.identity(change).target == target
  }

  identity = record.identity(change)
  path = record.path(change.entry)
  if change.old_name is some(name) {
    top.rename_new(path, tree.join(record.path(identity.folder), name), durable: false)
  } else {
    remove_link(top, path, identity.target else panic("only a link has no old name"))
  }
}

// She may have put something else there since the tree was listed.
fn remove_link(top: io.Folder, path: Str, target: Str) {
  claim before io.Folder.remove(_, removed, _) {
    removed == path and last tree.link_target(_, removed) returned found and found == target
  }

  if tree.link_target(top, path) != target { fail top.error(path, :changed) }
  top.remove(path, durable: false)
}

// The changes that are on record, and the entries of the tree as the program last saw them.
//
// A change refers to its entry by an id, and an entry to its folder. So renaming a folder moves all
// that's on record inside it, and nothing depends on where the tree is.
import bytes { Bytes }
import system { FileKind }
import ./report
import ./side_files
import ./survey { FolderPlan }
import ./tree { Listing }
import ./versions { Skip, Version }

pub type Id = Size  // a position in a Record's entries

// What tells an entry from any other, even after she has saved it anew or copied the tree. `folder`
// is none at the top, and `target` is what a link holds.
pub data Identity { folder: Id?, name: Text, kind: FileKind, target: Text? }

// Returns its database's name, if this entry is a side file.
pub fn Identity.side_file_of(self) -> Text? { side_files.database_of(@name, @kind) }

pub data Entry {
  identity: Identity,
  inode: Int? = none,
  is_missing: Bool = false,
  versions: List<Version> = [],
  skips: List<Skip> = [],
}

pub data Change {
  run: Size,
  entry: Id,
  old_name: Text?,  // none for a link that the run made, which is then the entry
  line: Text,       // as the run printed it
  // It was about to be made or taken back, and only the tree can tell whether it's in effect. Until
  // that's settled, its entry is on record as if it were.
  is_in_doubt: Bool = true,
}

// The changes are oldest first, and an entry comes after its folder.
pub type Record { pub readonly entries: List<Entry> = [], pub readonly changes: List<Change> = [] }

pub Record is Bytes { is_saved = true }

pub fn Record.new() -> Record { Record {} }

fn is_name(text: Str) -> Bool { tree.names_in(text) == [text] and text != ".." }

// Whether this program could have written it. A record may arrive with someone else's tree.
pub fn Record.is_sound(self) -> Bool {
  for id, entry in @entries {
    if entry.identity.folder is some(folder) and folder >= id { return false }
    if not is_name(entry.identity.name) { return false }
  }

  @changes.map(change => change.run).is_sorted() and @changes.all(change => {
    identity = @entries.get(change.entry)?.identity else return false
    if change.old_name is some(name) { is_name(name) } else { identity.target is not none }
  })
}

pub fn Record.next_run(self) -> Size { (@changes.last()?.run else 0) + 1 }

// Returns where the changes of this run and later ones start.
pub fn Record.position_of(self, run: Int) -> Size {
  @changes.partition_point(change => change.run < run)
}

pub fn Record.changes_from(self, run: Int) -> [Change] { @changes[@position_of(run)..] }

// Returns the numbers of this run and the later ones that are on record.
pub fn Record.runs_from(self, run: Int) -> List<Size> {
  var runs = @changes_from(run).map(change => change.run)
  runs.dedup()
  runs
}

pub fn Record.identity(self, change: Change) -> read Identity { @entries[change.entry].identity }

// Returns the entry and the folders above it, which is nothing for the top.
pub fn Record.ids_up_from(self, entry: Id?) -> List<Id> {
  var ids = List<Id>(), next = entry
  while next is some(id) {
    ids.push(id)
    next = @entries[id].identity.folder
  }

  ids
}

pub fn Record.path(self, entry: Id?) -> Text {
  @ids_up_from(entry).reversed().map(id => @entries[id].identity.name[..]).join("/")
}

// The entries of the tree, by the paths that they had when it was listed.
pub type Ids { by_path: Map<Text, Id> }

pub fn Ids.of(self, path: Str) -> Id { @by_path.get(path) else panic("the path was listed") }

// Returns none for the top of the tree, which isn't an entry.
pub fn Ids.find(self, path: Str) -> Id? {
  if path == "" { none } else { @of(path) }
}

// Brings the entries up to date with the tree.
pub fn Record.take_in(edit self, listings: [Listing]) -> Ids {
  // If an entry took the name of one that was missing, the name is its own from then on.
  var known = Map<Identity, Id>()
  for id, entry in @entries {
    if not entry.is_missing or not known.has(entry.identity) { known[entry.identity] = id }
  }

  var ids = Map<Text, Id>(), unlisted = Set<Id?>()
  for listing in reverse listings {
    folder = ids.get(listing.path)
    for node in listing.nodes {
      identity = Identity { folder, name: node.name, kind: node.stat.kind, target: node.target }
      id = known.get(identity) else @add_entry(identity)
      if node.is_skipped { unlisted.add(id) }
      @entries[id].inode = node.stat.inode
      ids[node.path] = id
    }
  }

  present = ids.values()
  missing = @note_missing(Set.of(present), unlisted)
  @move_versions(missing, @may_have_moved(present))
  Ids { by_path: ids }
}

// Returns the entries that are missing. Nothing is learned of what's inside an `unlisted` folder.
fn Record.note_missing(edit self, present: Set<Id>, take unlisted: Set<Id?>) -> List<Id> {
  var missing = List<Id>()
  for id, edit entry in @entries {
    if unlisted.has(entry.identity.folder) {
      unlisted.add(id)
      continue
    }

    entry.is_missing = not present.has(id)
    if entry.is_missing { missing.push(id) }
  }

  missing
}

// Returns those of the entries that could be a missing one in a new place. A side file mentions by
// where it is, so one that has moved beside a change counts as new.
fn Record.may_have_moved(self, present: [Id]) -> List<Id> {
  changed_folders = Set.of(@changes.map(change => @identity(change).folder))
  present.filter(id => {
    entry = @entries[id]
    entry.versions.is_empty()
      and (entry.identity.side_file_of() is none or not changed_folders.has(entry.identity.folder))
  })
}

// An entry that has moved takes its versions along, since a run on a folder above or below this
// tree may have renamed it.
fn Record.move_versions(edit self, missing: [Id], arrivals: [Id]) {
  var left_behind = Map<(Int?, Text?), List<Version>>()
  for id in missing {
    edit entry = @entries[id]
    if entry.versions.is_empty() { continue }
    left_behind[(entry.inode, entry.identity.target)] = replace(edit entry.versions, [])
  }

  for id in arrivals {
    edit entry = @entries[id]
    entry.versions = left_behind.swap_remove((entry.inode, entry.identity.target)) else continue
  }
}

pub fn Record.note_version(edit self, entry: Id, version: Version) {
  versions.note(edit @entries[entry].versions, version)
}

// Says which entries a run skips, in place of what was known of that run's number or a higher one.
pub fn Record.note_skipped(edit self, skipped: Set<Id>, skip: Skip) {
  for id, edit entry in @entries {
    entry.skips.retain(earlier => earlier.run < skip.run)
    if skipped.has(id) { entry.skips.push(skip) }
  }
}

// Returns each time that a run skipped the entry, or a folder above it.
pub fn Record.skips_of(self, entry: Id) -> List<Skip> {
  @ids_up_from(entry).flat_map(id => @entries[id].skips)
}

fn Record.add_entry(edit self, take identity: Identity) -> Id {
  @entries.push(Entry { identity })
  @entries.size - 1
}

// Adds every change in the plans as the next run's, and in doubt.
pub fn Record.add_run(edit self, plans: [FolderPlan], ids: Ids) {
  run = @next_run()
  for plan in plans {
    for change in plan.changes {
      (name, line) = (change.entry.name, report.line(plan.path, change))
      if change.entry.standing is :free {
        entry = ids.of(tree.join(plan.path, name))
        @entries[entry].identity.name = change.new_name
        @changes.push(Change { run, entry, old_name: name, line })
      } else {
        folder = ids.find(plan.path)
        entry = @add_entry(Identity { folder, name: change.new_name, kind: :link, target: name })
        @note_version(entry, Version { run, digest: versions.no_bytes })
        @changes.push(Change { run, entry, old_name: none, line })
      }
    }
  }
}

pub fn Record.set_doubt(edit self, at: Size, is_in_doubt: Bool) {
  @changes[at].is_in_doubt = is_in_doubt
}

// Puts the change's entry as it was before the change, which stays on record until it's removed.
pub fn Record.revert(edit self, at: Size) {
  change = @changes[at]
  edit entry = @entries[change.entry]
  if change.old_name is some(name) { entry.identity.name = name } else { entry.is_missing = true }
}

// Takes the changes at these positions off the record.
pub fn Record.remove(edit self, positions: Set<Size>) {
  var kept = List<Change>()
  for at, change in @changes {
    if not positions.has(at) { kept.push(change) }
  }

  @changes = kept
}

// Drops the missing entries that no change needs, so that the record doesn't keep every name that
// the tree has ever had. This changes the ids.
pub fn Record.prune(edit self) {
  needed = Set.of(@changes.flat_map(change => @ids_up_from(change.entry)))
  var kept = List<Entry>(), new_ids = Map<Id, Id>()
  for id, entry in @entries {
    if entry.is_missing and not needed.has(id) { continue }
    var moved = copy entry
    if entry.identity.folder is some(folder) {
      moved.identity.folder = new_ids.get(folder) else continue
    }

    new_ids[id] = kept.size
    kept.push(moved)
  }

  @entries = kept
  for edit change in @changes {
    change.entry = new_ids.get(change.entry) else panic("a change's entry is kept")
  }
}

pub fn Record.history(self) -> Text {
  @changes.map(change => "{change.run}: {change.line}").join("")
}

// What an entry held at each run, to tell whether it has changed since. Its date can't say, since
// she or a tool may set that back.
import file_details
import io
import system { FileTime }
import tasks
import xxh
import ./conventions
import ./record { Id, Ids, Record }
import ./tree { Listing, Node }

// The entry had this digest from this run on.
pub data Version { run: Size, digest: u64 }

// This run didn't read the entry or anything in it.
pub data Skip { run: Size, at: Moment }

// Only a file has a digest of its own. A link with another target is another entry.
pub const no_bytes: u64 = 0

// The system stamps a change with a time that may be up to 10 ms old.
const clock_tick = 20ms

// Returns none if the entry wasn't there, or what it held isn't known.
pub fn at_run(versions: [Version], run: Size) -> u64? {
  versions.last_where(version => version.run <= run)?.digest
}

// A run's number is used again once it's undone, so this replaces what's known of later ones.
pub fn note(edit versions: List<Version>, latest: Version) {
  versions.retain(version => version.run < latest.run)
  if versions.last()?.digest != latest.digest { versions.push(latest) }
}

fn digest_of(top: io.Folder, node: Node) -> u64 {
  if node.stat.kind is not :file { return no_bytes }
  var hash = xxh.Xxh64.new()
  top.open(node.path).read_with(piece => hash.add(piece))
  hash.digest()
}

// Returns the entry's digest. If a run skipped it and its status hasn't changed since, that's also
// what it held then. That's noted at once, since the program's own rename would change its status.
pub fn read_entry(top: io.Folder, edit record: Record, node: Node, id: Id) -> u64 {
  digest = digest_of(top, node)
  skips = record.skips_of(id)
  if skips.is_empty() { return digest }
  changed =
    file_details.metadata_in(top, node.path)?.changed else fail top.error(node.path, :missing)
  if skips.filter(skip => changed <= FileTime.of(skip.at)).min_by(skip => skip.run) is some(skip) {
    record.note_version(id, Version { run: skip.run, digest })
  }

  digest
}

// Notes what the next run finds. Her lists are read too, since an undo needn't be given them.
pub fn note_all(top: io.Folder, edit record: Record, listings: [Listing], ids: Ids) {
  run = record.next_run()
  var skipped = Set<Id>()
  for listing in listings {
    for node in listing.nodes {
      id = ids.of(node.path)
      if not node.is_skipped {
        digest = read_entry(top, edit record, node, id)
        record.note_version(id, Version { run, digest })
      } else if not conventions.is_never_read(node.path) {
        skipped.add(id)
      }
    }
  }

  record.note_skipped(skipped, Skip { run, at: Clock.now() })

  // So that an edit straight after the run can't seem to have come before it.
  if not skipped.is_empty() { _ = tasks.sleep(clock_tick) }
}

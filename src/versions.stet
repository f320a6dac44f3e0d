// What an entry held at each run, to tell whether it has changed since. A date can't say, since
// she or a tool may set it back, and a copy of the tree has new ones.
import io
import xxh
import ./tree { Node }

// The entry had this digest from this run on.
pub data Version { run: Size, digest: u64 }

// Only a file has one of its own. A link with another target is another entry.
pub fn digest(top: io.Folder, node: Node) -> u64 {
  if node.stat.kind is not :file { return no_bytes }
  var hash = xxh.Xxh64.new()
  top.open(node.path).read_with(piece => hash.add(piece))
  hash.digest()
}

pub const no_bytes: u64 = 0

// Returns none if the entry wasn't there, or wasn't read.
pub fn at_run(versions: [Version], run: Size) -> u64? {
  versions.last_where(version => version.run <= run)?.digest
}

// A run's number is used again once it's undone, so this replaces what's known of later ones.
pub fn note(edit versions: List<Version>, latest: Version) {
  versions.retain(version => version.run < latest.run)
  if versions.last()?.digest != latest.digest { versions.push(latest) }
}

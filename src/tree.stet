// Lists a tree, without following its links.
import file_details
import io
import system { FsError }
import ./record_file
import ./side_files

// `path` is relative to the top of the tree, and `target` is what a link holds.
pub data Node { name: Text, path: Text, stat: io.Stat, target: Text?, is_skipped: Bool }

pub type Listing { pub readonly path: Text, pub readonly nodes: List<Node> }
  claim every node in @nodes { node.path == join(@path, node.name) }

pub fn join(folder: Str, name: Str) -> Text {
  if folder == "" { name } else { "{folder}/{name}" }
}

// Returns the names that a path goes through.
pub fn names_in(path: Str) -> List<Text> {
  path.split('/').filter(name => name != "" and name != ".").map(name => Text(name))
}

// Returns the rest of an absolute path's names, or none if they don't start with those of `top`.
pub fn names_below(top: Str, names: [Text]) -> List<Text>? {
  top_names = names_in(top)
  if names.first_items(top_names.size) != top_names { return none }
  copy names[top_names.size..]
}

// Returns where a path that she has given leads, as an absolute one with no link in it.
pub fn real_path(path: Str) -> Text { io.real_path(system.any_path(path)) }

// Returns the name in its own folder that a link leads to, if it leads to one.
pub fn Node.alias_of(self) -> Text? {
  target = try @target
  [name] = names_in(target) else return none
  if target.starts_with("/") { none } else { name }
}

// Returns its database's name, if this entry is a side file.
pub fn Node.side_file_of(self) -> Text? { side_files.database_of(@name, @stat.kind) }

// Each folder comes after the ones inside it, so a path is still good when its turn comes to be
// renamed. A path that `skips` is listed, but isn't entered. The record is left out, and so is
// that of a run on a folder inside.
pub fn list(top: io.Folder, skips: fn(Str) -> Bool) -> List<Listing> {
  var listings = List<Listing>()
  list_below(top, "", skips, edit listings)
  listings
}

fn list_below(top: io.Folder, folder: Str, skips: fn(Str) -> Bool, edit listings: List<Listing>) {
  var nodes = List<Node>()
  for entry in top.list(folder) {
    path = join(folder, entry.name)
    is_skipped = skips(path)
    if record_file.is_draft(entry.name) { continue }
    if entry.name == record_file.name and not is_skipped and record_file.is_record(top, path) {
      continue
    }

    if entry.stat.kind is :folder and not is_skipped { list_below(top, path, skips, edit listings) }
    target: Text? = if entry.stat.kind is :link { read_link(top, path) } else { none }
    nodes.push(Node { name: entry.name, path, stat: entry.stat, target, is_skipped })
  }

  listings.push(Listing { path: folder, nodes })
}

fn read_link(top: io.Folder, path: Str) -> Text {
  system.decode_file_name(file_details.link_target_in(top, path))
}

// Returns none if nothing is at `path`, as when a link has taken the place of a folder above it.
pub fn stat(top: io.Folder, path: Str) -> io.Stat? {
  top.stat(path) catch io.Error { reason: :link, .. } { none }
}

// Returns none unless there's a link at `path`.
pub fn link_target(top: io.Folder, path: Str) -> Text? {
  if stat(top, path)?.kind is some(:link) { read_link(top, path) } else { none }
}

// Whether the link at `path` leads to a regular file, in the tree or out of it. One that can't be
// followed might.
pub fn may_lead_to_file(top: io.Folder, path: Str) -> Bool {
  target = io.stat(system.any_path(top.name_of(path))) catch _ { return true }
  target?.kind is some(:file)
}

// Returns why she may not write to `path`, if that can be foreseen. `place` is where the top is.
pub fn write_refusal(place: Path, path: Str) -> FsError? {
  whole = if path == "" { place } else { try place.inside(path) }
  :failed(reason) = FileInfo.check_access(whole, :write) else return none
  if reason is :denied | :read_only { reason } else { none }
}

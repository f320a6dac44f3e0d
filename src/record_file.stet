// Reads and writes .sayable, which has a header, a checksum and then the record. It's only ever
// replaced whole, so a cut can't damage it, and any damage can be told.
import bytes
import file_changes { SaveOptions }
import file_details
import file_trees
import io
import system { OpenFile, Overwrite }
import xxh
import ./record { Record }
import ./tree

pub const name = ".sayable"
const header = "sayable's record of its changes\n"
const private_mode = 0o600

// What has the record's name is damaged, or is something else.
pub data NotARecord { path: Text }

pub NotARecord is Shown {
  fn text(self) -> LogLine {
    "{@path} is damaged, or isn't a record of this program's changes"
  }
}

// Whether there's a file at `path` that starts as a record does.
pub fn is_record(top: io.Folder, path: Str) -> Bool {
  top.stat(path)?.kind is some(:file)
    and top.open(path).read_exact(0, header.size) is some(start)
    and start == header.bytes
}

// Whether this is the hidden file that a save of the record leaves if it's cut short.
pub fn is_draft(file_name: Str) -> Bool {
  file_name.starts_with("..sayable.") and file_trees.is_unfinished(file_name)
}

pub fn drafts(top: io.Folder) -> List<Text> { top.list_names().filter(found => is_draft(found)) }

fn encode(record: Record) -> List<u8> {
  body = bytes.encode(record)
  concat([header, xxh.xxh64(body).be_bytes(), body])
}

fn decode(contents: [u8]) -> Record? {
  checked = try contents.strip_prefix(header)
  body = try checked.slice(8, checked.size)
  if checked.be64(0) != xxh.xxh64(body) { return none }
  record = try bytes.try_decode<Record>(body)
  if record.is_sound() { record } else { none }
}

// Returns whether the tree has a record, and fails if anything else has its name.
fn exists(top: io.Folder) -> Bool {
  if is_record(top, name) { return true }
  if top.exists(name) { fail NotARecord { path: top.name_of(name) } }
  false
}

pub fn load(top: io.Folder) -> Record {
  if not exists(top) { return Record.new() }
  decode(top.read(name)) else fail NotARecord { path: top.name_of(name) }
}

// Fails if she may not write the record. `place` is where the top of the tree is.
pub fn check_access(top: io.Folder, place: Path) {
  reason = tree.write_refusal(place, "") else tree.write_refusal(place, name) else return
  fail top.error(name, reason)
}

// A umask may take away even her own access. A disk that has no modes may refuse to set one, so it
// isn't asked to otherwise.
fn restore_access(file: OpenFile) {
  if (file_details.metadata_of(file).mode & private_mode) != private_mode {
    file_details.set_metadata(file, mode: private_mode)
  }
}

// The record has the names and checksums of files that only she may read. So it's private from its
// first byte, and takes neither its mode nor its owner from the one that it replaces.
fn write(top: io.Folder, record: Record, overwrite: Overwrite) {
  proved require overwrite is :any_file | :nothing
  claim before file_changes.with_uncommitted_file_in(_, path, options, _) {
    path == ".sayable" and options.mode == 0o600 and options.overwrite == overwrite
  }

  claim before file_details.set_metadata(mode: mode) { mode == 0o600 }
  claim never uses files except [
    files.read,
    file_changes.with_uncommitted_file_in,
    file_details.set_metadata,
    OpenFile.write_at,
    file_changes.PendingFile.commit,
  ]

  options = SaveOptions { mode: private_mode, overwrite }
  file_changes.with_uncommitted_file_in(top, name, options, draft => {
    restore_access(draft.file)
    draft.file.write_at(0, encode(record)) catch reason { fail top.error(name, reason) }
    draft.commit()
  })
}

// Removes the record if nothing is on it.
pub fn save(top: io.Folder, record: Record) {
  claim before write(_, _, overwrite) {
    overwrite is :nothing or last is_record(_, ".sayable") returned true
  }

  claim before io.Folder.remove(_, path, _) {
    (path.starts_with("..sayable.") and file_trees.is_unfinished(path))
      or (path == ".sayable" and last is_record(_, path) returned true)
  }

  for draft in drafts(top) { top.remove(draft) }
  match (exists(top), record.changes.is_empty()) {
    (true, true) => top.remove(name)
    (true, false) => write(top, record, :any_file)
    (false, true) => {}
    (false, false) => write(top, record, :nothing)
  }
}

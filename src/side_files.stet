// SQLite keeps a database's latest changes in side files, such as app.db-wal, and finds them by
// name. Without its own it loses rows, and with another's it may be damaged.
import system { FileKind }

const endings: List<Text> = ["-wal", "-shm", "-journal"]

pub fn has_ending(name: Str) -> Bool { endings.any(ending => name.ends_with(ending)) }

// Returns the rest of a side file's name, or none if this isn't one.
pub fn database_of(name: Str, kind: FileKind) -> Text? {
  if kind is not :file { return none }
  ending = try endings.first_where(ending => name.ends_with(ending))
  Text(name.trim_suffix(ending))
}

// SQLite keeps a database's latest changes in side files, such as app.db-wal, and finds them by
// name. Without its own it loses rows, and with another's it may be damaged.
import system { FileKind }

const endings: List<Text> = ["-wal", "-shm", "-journal"]

pub fn has_ending(name: Str) -> Bool {
  claim result == (name.ends_with("-wal") or name.ends_with("-shm") or name.ends_with("-journal"))

  endings.any(ending => name.ends_with(ending))
}

// Returns the rest of a side file's name, or none if this isn't one.
pub fn database_of(name: Str, kind: FileKind) -> Text? {
  claim every database: Text {
    (result == database) == (kind is :file and goes_with(name, database))
  }

  if kind is not :file { return none }
  ending = try endings.first_where(ending => name.ends_with(ending))
  Text(name.trim_suffix(ending))
}

// Whether this is a name that SQLite would open along with the database.
pub spec fn goes_with(name: Str, database: Str) -> Bool {
  opaque

  name.bytes == database.bytes + "-wal".bytes
    or name.bytes == database.bytes + "-shm".bytes
    or name.bytes == database.bytes + "-journal".bytes
}

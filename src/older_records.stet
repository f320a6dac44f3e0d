// An earlier version renamed side files along with their database, and those only go back together.
// A run no longer renames a side file, so on its record no change has a partner.
import ./record { Change, Id, Record }
import ./side_files
import ./verdicts { Sight, Verdict }

// A database as a run found it.
data Database { run: Size, folder: Id?, name: Text }

// Returns the database that a rename's entry was, or was a side file of. It's none for a link.
fn database_before(record: Record, change: Change) -> Database? {
  (identity, old_name) = (record.identity(change), try change.old_name)
  name = side_files.database_of(old_name, identity.kind) else old_name
  Database { run: change.run, folder: identity.folder, name }
}

fn database_name_now(record: Record, change: Change) -> Text {
  identity = record.identity(change)
  identity.side_file_of() else identity.name
}

pub type JointRenames { by_database: Map<Database, List<Change>> }

pub fn JointRenames.new(record: Record, first_run: Int) -> JointRenames {
  var by_database = Map<Database, List<Change>>()
  for change in record.changes_from(first_run) {
    database = database_before(record, change) else continue
    by_database.get_or_insert(database, []).push(change)
  }

  JointRenames { by_database }
}

// Returns another entry that went with the change's before that run, still does, and has to stay.
fn JointRenames.staying_partner(self, sight: Sight, record: Record, change: Change) -> Id? {
  name = database_name_now(record, change)
  for other in try @by_database.get(try database_before(record, change)) {
    is_partner = other.entry != change.entry and database_name_now(record, other) == name
    if is_partner and sight.verdict(record, other).leaves() { return other.entry }
  }

  none
}

// Returns the usual verdict, except that a change stays if a partner does.
pub fn JointRenames.verdict(self, sight: Sight, record: Record, change: Change) -> Verdict {
  // So what's claimed of the usual verdict holds of this one.
  claim if result is :free { sight.verdict(record, change) is :free }

  usual = sight.verdict(record, change)
  if usual is :free and @staying_partner(sight, record, change) is some(other) {
    return :mentioned(other)
  }

  usual
}

// Whether a name is free for an entry to take. Every reason why it may not be is here, apart from
// how it sounds.
import ./conventions
import ./entries { Entry }
import ./exemptions { Exemptions }
import ./go
import ./headers
import ./plan
import ./python
import ./side_files
import ./words

// Whether a tool, a compiler or Python would find something under this name that isn't meant for
// it.
fn is_well_known(name: Str, entry: Entry) -> Bool {
  conventions.looked_for.has(name)
    or headers.is_standard(name)
    or python.hides_module(name, entry.is_python_package)
}

// Returns the names that aren't free in any folder of this tree. `asked_for` are those that a file
// or a link asks for. An entry that took an ignored or a skipped name would be left out of every
// later run.
pub fn reserved(exempt: Exemptions, has_go_below: Bool, asked_for: [Text]) -> Set<Text> {
  var names = exempt.ignored.union(exempt.skipped)
  names.extend(asked_for)
  if has_go_below { names.extend(go.special_folders) }
  names
}

// What has taken a name in one folder.
pub type Availability {
  pub readonly reserved: read Set<Text>,
  // Every name that the folder has had or will have. An old name is never given to another entry,
  // since she would then open the wrong file out of habit.
  pub readonly used: Set<Text>,
  pub readonly databases: Set<Text>,  // the names that its side files go with
  // A mention may leave off the extension, and would then find a new name with the same stem too.
  pub readonly mentioned_stems: Set<Text>,
}

pub fn Availability.new(entries: [Entry], reserved: Set<Text>) -> Availability {
  claim plan.knows_folder(result, entries, reserved)

  mentioned = entries.filter(entry => entry.is_mentioned)
  Availability {
    reserved,
    used: Set.of(entries.map(entry => entry.name)),
    databases: Set.of(entries.filter_map(entry => entry.side_file_of)),
    mentioned_stems: Set.of(mentioned.map(entry => Text(words.cut_extension(entry.name).0))),
  }
}

pub fn Availability.note_used(edit self, name: Str) { @used.add(name) }

fn Availability.is_taken(self, name: Str) -> Bool {
  @used.has(name)
    or @reserved.has(name)
    or @databases.has(name)
    or @mentioned_stems.has(words.cut_extension(name).0)
}

// Whether Go builds the same files once the entry has this name, or a link of this name. A link
// that Go read would declare everything twice.
fn suits_go(entry: Entry, new_name: Str, beside_go: Bool) -> Bool {
  claim if result { plan.leaves_go_as_it_is(entry, new_name, beside_go) }

  is_renamed = entry.standing is :free
  if is_renamed
      and entry.has_go_below
      and new_name.starts_with("_") != entry.name.starts_with("_") {
    return false
  }

  go.ends_alike(entry.name, new_name, beside_go)
    and go.is_read(new_name, beside_go) == (is_renamed and go.is_read(entry.name, beside_go))
}

// Whether the entry may be renamed to this, or get a link of this name.
pub fn Availability.allows(self, entry: Entry, name: Str, beside_go: Bool) -> Bool {
  claim if result {
    not @used.has(name) and plan.is_free(entry, name, self, beside_go)
  }

  entry.forms_of(name).all(form => not @is_taken(form) and not is_well_known(form, entry))
    and suits_go(entry, name, beside_go)
    and not (entry.could_be_side_file and side_files.has_ending(name))
}

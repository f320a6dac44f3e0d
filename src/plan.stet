// Chooses the new names for one folder.
import system { FileTime }
import ./go
import ./naming
import ./sounds
import ./vocabulary { Vocabulary }

pub type Standing =
  | free               // It may be renamed.
  | needed(why: Text)  // It has to keep its name, but may get a link.
  | off_limits         // It gets neither.

pub data Entry {
  name: Text,
  standing: Standing = :free,
  alias_of: Text? = none,  // the entry of the same folder that this is a link to
  holds_go: Bool = false,  // whether it's a folder with a Go file somewhere inside
  uses: Int = 0,
  modified: FileTime = FileTime.from_seconds(0),
}

// What's wrong with a name.
pub type Problem = abbreviated | command(Text) | sounds_like(Text)

// A free entry is renamed to `new_name`, and one that's needed gets a link of that name.
pub data Change { entry: Entry, new_name: Text, problem: Problem }

const first_number = 2

type Names {
  reserved: read Set<Text>,
  // Every name that the folder has had or will have. An old name is never given to another entry,
  // since she would then open the wrong file out of habit.
  spellings: Set<Text>,
  settled: sounds.Index,  // the names that the finished folder is known to have
  // Names that sound the same carry on from each other's numbers, and don't try them all again.
  next_numbers: Map<sounds.Sound, Int> = Map(),
}

spec fn is_sayable(name: Str, vocabulary: Vocabulary) -> Bool {
  not vocabulary.is_abbreviated(name)
    and not vocabulary.has_short_word(go.cut_suffix(name).0)
    and not vocabulary.is_heard_as_command(name)
}

// No link adds a file to a Go package, and no rename changes whether Go builds a file, or when.
// Go also passes over a folder that starts with an underscore.
spec fn leaves_go_as_it_is(entry: Entry, new_name: Str) -> Bool {
  if entry.standing is not :free { return not go.is_in_package(new_name) }
  go.are_built_alike(entry.name, new_name)
    and (not entry.holds_go or new_name.starts_with("_") == entry.name.starts_with("_"))
}

fn Names.problem(self, name: Str, vocabulary: Vocabulary) -> Problem? {
  claim if result is none { is_sayable(name, vocabulary) }

  if vocabulary.is_abbreviated(name) { return :abbreviated }
  if vocabulary.command_like(name) is some(command) { return :command(command) }
  @settled.find(vocabulary.sound(name), except: name).map(other => Problem.sounds_like(other))
}

// Settles on the name that the entry has, or returns why that won't do.
fn Names.try_own(edit self, entry: Entry, vocabulary: Vocabulary) -> Problem? {
  if @problem(entry.name, vocabulary) is some(problem) { return problem }
  if entry.standing is :free { @settled.add(entry.name, vocabulary.sound(entry.name)) }
  none
}

fn Entry.expanded(self, vocabulary: Vocabulary) -> naming.Expanded {
  is_go_link = go.is_source(@name) and @standing is not :free
  is_passed_over = (go.is_source(@name) or @holds_go) and @name.starts_with("_")
  naming.expand(@name, vocabulary, needs_underscore: is_go_link or is_passed_over)
}

// Whether Go builds the same files once the entry has this name, or a link of this name. A link
// that Go read would declare everything twice.
fn Entry.suits_go(self, new_name: Str) -> Bool {
  claim if result { leaves_go_as_it_is(self, new_name) }

  is_renamed = @standing is :free
  if is_renamed and @holds_go and new_name.starts_with("_") != @name.starts_with("_") {
    return false
  }

  go.ends_alike(@name, new_name) and go.is_read(new_name) == (is_renamed and go.is_read(@name))
}

fn Names.is_spoken_for(self, name: Str) -> Bool { @spellings.has(name) or @reserved.has(name) }

// Settles on `name` for the entry, unless it's spoken for or would be a problem.
fn Names.try_new(edit self, entry: Entry, name: Str, vocabulary: Vocabulary) -> Bool {
  claim if result {
    is_sayable(name, vocabulary)
      and leaves_go_as_it_is(entry, name)
      and not (old @spellings).has(name)
  }

  claim every earlier in old @spellings { @spellings.has(earlier) }

  // She doesn't say an underscore that was added for Go, so it can't make a name available.
  bare = if entry.name.starts_with("_") { name } else { name.trim_prefix("_") }
  if @is_spoken_for(name) or @is_spoken_for(bare) or not entry.suits_go(name) { return false }
  if @problem(name, vocabulary) is not none { return false }
  @spellings.add(name)
  @settled.add(name, vocabulary.sound(name))
  true
}

fn Names.add_numbered(edit self, entry: Entry, vocabulary: Vocabulary) -> Text {
  claim is_sayable(result, vocabulary) and leaves_go_as_it_is(entry, result)
  claim not (old @spellings).has(result)
  claim every earlier in old @spellings { @spellings.has(earlier) }

  expanded = entry.expanded(vocabulary)
  family = vocabulary.sound(expanded.numbered(first_number))
  var number = @next_numbers.get(family) else first_number
  while not @try_new(entry, expanded.numbered(number), vocabulary) { number += 1 }
  @next_numbers[family] = number + 1
  expanded.numbered(number)
}

// Whether this is a link that she can say, or that will be given a name that she can. What it leads
// to then needs no other.
fn Names.is_useful_link(self, entry: Entry, vocabulary: Vocabulary) -> Bool {
  if entry.alias_of is none or entry.name.starts_with(".") { return false }
  entry.standing is not :off_limits or @problem(entry.name, vocabulary) is none
}

// The most used go first. Among equals, a name that needs no expanding goes first, and then the
// file that was changed last.
fn by_priority(entries: [Entry], vocabulary: Vocabulary) -> List<Entry> {
  claim every entry in result { entries.has(entry) }

  entries.sorted_by(
    entry => (
      -entry.uses,
      vocabulary.is_abbreviated(entry.name),
      -i128(entry.modified.seconds),
      -entry.modified.subsecond_nanos,
      entry.name[..],
    )
  )
}

spec fn may_change(entry: Entry, entries: [Entry]) -> Bool {
  entries.has(entry) and entry.standing is not :off_limits
}

spec fn is_allowed(change: Change, entries: [Entry], vocabulary: Vocabulary) -> Bool {
  may_change(change.entry, entries)
    and is_sayable(change.new_name, vocabulary)
    and every entry in entries { change.new_name != entry.name }
}

// Returns the changes in the order to make them. The entries that lost a clash go first, so that a
// run that's cut short has no winner sounding like a loser, and the next run chooses the same
// names. No new name is one of the `reserved`.
pub fn for_folder(entries: [Entry], vocabulary: Vocabulary, reserved: Set<Text>) -> List<Change> {
  claim every change in result { is_allowed(change, entries, vocabulary) }

  claim every change in result { leaves_go_as_it_is(change.entry, change.new_name) }

  var names = Names {
    reserved,
    spellings: Set.of(entries.map(entry => entry.name)),
    settled: sounds.Index.new(),
  }

  for entry in entries {
    if entry.standing is not :free { names.settled.add(entry.name, vocabulary.sound(entry.name)) }
  }

  links = entries.filter(entry => names.is_useful_link(entry, vocabulary))
  linked = Set.of(links.filter_map(link => link.alias_of))

  // Every entry tries for its plain name before any gets a number.
  var winners = List<Change>(), losers = List<(Entry, Problem)>()
  for entry in by_priority(entries, vocabulary) {
    invariant every loser in losers { may_change(loser.0, entries) }

    if entry.standing is :off_limits { continue }
    if entry.standing is :needed(_) and linked.has(entry.name) { continue }
    problem = names.try_own(entry, vocabulary) else continue
    plain = entry.expanded(vocabulary).plain()
    if plain is some(new_name) and names.try_new(entry, new_name, vocabulary) {
      winners.push(Change { entry, new_name, problem })
    } else {
      losers.push((entry, problem))
    }
  }

  var changes = List<Change>()
  for (entry, problem) in losers {
    invariant every other in entries { names.spellings.has(other.name) }

    changes.push(Change { entry, new_name: names.add_numbered(entry, vocabulary), problem })
  }

  changes + winners
}

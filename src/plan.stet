// Chooses the new names for one folder.
import ./availability { Availability }
import ./entries { Entry }
import ./go
import ./headers
import ./pronunciations { Spoken }
import ./side_files
import ./sounds
import ./vocabulary { Vocabulary }
import ./words

part plan_terms, proofs/plan

// What's wrong with a name.
pub type Problem = abbreviated | command(Text) | sounds_like(Text)

// A new name is visible, and leaves its entry in the same folder.
type NewName = Text where not it.starts_with(".") and not it.has('/')

// A free entry is renamed to `new_name`, and one that's needed gets a link of that name.
pub data Change { entry: Entry, new_name: NewName, problem: Problem }

const first_number = 2

// Returns the names that the entry could be given with a number below `end`.
pub fn numbered_names(
  entry: Entry,
  vocabulary: Vocabulary,
  beside_go: Bool,
  end: Int,
) -> List<Text> {
  expanded = entry.expanded(vocabulary, beside_go)
  List.filled_by(max(end - first_number, 0), at => expanded.numbered(first_number + at))
}

type Names {
  vocabulary: read Vocabulary,
  beside_go: Bool,
  availability: Availability,
  settled: sounds.Index,  // the names that the finished folder is known to have
  // Names that sound the same carry on from each other's numbers, and don't try them all again.
  next_numbers: Map<List<Spoken>, Int> = Map(),
}
  claim every item in @settled.added { item.sound == @vocabulary.sound(item.name) }

fn Names.new(entries: [Entry], vocabulary: Vocabulary, reserved: Set<Text>) -> Names {
  claim identical(result.vocabulary, vocabulary)
  claim knows_folder(result.availability, entries, reserved)
  claim result.beside_go == are_beside_go(entries)
  claim every entry in entries { entry.standing is :free or result.has(entry.name) }
  claim every name: Text {
    if result.has(name) {
      any entry in entries { entry.name == name }
    }
  }

  var settled = sounds.Index.new()
  for entry in entries {
    if entry.standing is not :free { settled.add(entry.name, vocabulary.sound(entry.name)) }
  }

  beside_go = entries.any(entry => go.is_source(entry.name))
  Names { vocabulary, beside_go, availability: Availability.new(entries, reserved), settled }
}

fn Names.problem(self, name: Str) -> Problem? {
  claim (result is none) == (is_sayable(name, @vocabulary, @beside_go) and @is_apart(name))

  if @vocabulary.is_abbreviated(name, @beside_go) { return :abbreviated }
  if @vocabulary.command_like(name) is some(command) { return :command(command) }
  @settled.find(@vocabulary.sound(name), except: name).map(other => Problem.sounds_like(other))
}

fn Names.settle(edit self, name: Str) {
  proved require is_sayable(name, @vocabulary, @beside_go) and @is_apart(name)
  claim @follows(old self) and @is_clear(name) and @availability.used.has(name)
  claim @adds_only(name, old self)

  @availability.note_used(name)
  @settled.add(name, @vocabulary.sound(name))
}

// Settles on the name that the entry has, or returns why that won't do.
fn Names.try_own(edit self, entry: Entry) -> Problem? {
  proved require entry.standing is :free or @has(entry.name)
  claim @follows(old self) and @adds_only(entry.name, old self)
  claim (result is none)
    == (is_sayable(entry.name, @vocabulary, @beside_go) and (old self).is_apart(entry.name))
  claim if result is none { @is_clear(entry.name) }

  if @problem(entry.name) is some(problem) { return problem }
  if entry.standing is :free { @settle(entry.name) }
  none
}

// Settles on `name` for the entry, unless it isn't free or would be a problem.
fn Names.try_new(edit self, entry: Entry, name: Str) -> Bool {
  claim @follows(old self)
  claim if result {
    @gave(entry, name) and not (old @availability.used).has(name)
  }

  if not @availability.allows(entry, name, @beside_go) { return false }
  if @problem(name) is not none or @vocabulary.sounds_like_record(name) { return false }
  @settle(name)
  true
}

fn Names.add_numbered(edit self, entry: Entry) -> Text {
  claim @follows(old self) and @gave(entry, result) and not (old @availability.used).has(result)

  expanded = entry.expanded(@vocabulary, @beside_go)
  key = @vocabulary.sound_key(expanded.numbered(first_number))
  var number = @next_numbers.get(key) else first_number
  loop {
    invariant @follows(old self)

    name = expanded.numbered(number)
    number += 1
    if @try_new(entry, name) {
      @next_numbers[key] = number
      return name
    }
  }
}

// Whether this is a link that she can say, or that will be given a name that she can. What it leads
// to then needs no other.
fn Names.is_useful_link(self, entry: Entry) -> Bool {
  if entry.leads_to is none or entry.name.starts_with(".") { return false }
  entry.standing is not :off_limits or @problem(entry.name) is none
}

// Returns the entries that get a new name or a link, if there's a problem with their names.
fn Names.candidates(self, entries: [Entry]) -> List<Entry> {
  claim @has_candidates(entries, result)

  links = entries.filter(entry => @is_useful_link(entry))
  linked = Set.of(links.filter_map(link => link.leads_to))
  entries.filter(
    entry => entry.standing is :free
      or (entry.standing is :needed(_) and not linked.has(entry.name))
  )
}

// The most used go first. Among equals, a name that needs no expanding goes first, and then the
// file that was changed last.
fn Names.by_priority(self, entries: [Entry]) -> List<Entry> {
  claim is_permutation(result, entries)

  entries.sorted_by(
    entry => (
      -entry.uses,
      @vocabulary.is_abbreviated(entry.name, @beside_go),
      -i128(entry.modified.seconds),
      -entry.modified.subsecond_nanos,
      entry.name[..],
    )
  )
}

type Loser = (Entry, Problem)

// Returns the changes to a name with no number, and the entries that need a number.
fn Names.try_plain(edit self, entries: [Entry]) -> (List<Change>, List<Loser>) {
  proved require every entry in entries { entry.standing is :free or @has(entry.name) }
  claim @follows(old self) and @gave_all(result.0, old self)
  claim every change in result.0 { entries.has(change.entry) }
  claim every loser in result.1 { entries.has(loser.0) }
  claim every entry in entries { @has_dealt_with(entry, result.0, result.1) }
  claim if (old self).can_keep(entries) { result.0.is_empty() and result.1.is_empty() }

  var winners = List<Change>(), losers = List<Loser>()
  for at, entry in entries {
    // Each of the claims above holds of the entries so far.
    invariant @follows(old self) and @gave_all(winners, old self)
    invariant every change in winners { entries.has(change.entry) }
    invariant every loser in losers { entries.has(loser.0) }
    invariant every done in entries[..at] { @has_dealt_with(done, winners, losers) }
    invariant if (old self).can_keep(entries) {
      winners.is_empty() and losers.is_empty() and @can_keep(entries)
    }

    spec earlier = self
    own_problem = @try_own(entry)
    proof if earlier.can_keep(entries) { keeps_the_rest(earlier, self, entries, entry) }
    problem = own_problem else continue
    if entry.expanded(@vocabulary, @beside_go).plain() is some(new_name)
        and @try_new(entry, new_name) {
      winners.push(Change { entry, new_name, problem })
    } else {
      losers.push((entry, problem))
    }
  }

  (winners, losers)
}

fn Names.give_numbers(edit self, losers: [Loser]) -> List<Change> {
  claim @follows(old self) and @gave_all(result, old self)
  claim result.size == losers.size and every at, loser in losers { result[at].entry == loser.0 }

  var changes = List<Change>()
  for (entry, problem) in losers {
    changes.push(Change { entry, new_name: @add_numbered(entry), problem })
  }

  changes
}

// Returns the changes in the order to make them. The entries that lost a clash go first, so that a
// run that's cut short has no winner sounding like a loser, and the next run chooses the same
// names.
pub fn for_folder(entries: [Entry], vocabulary: Vocabulary, reserved: Set<Text>) -> List<Change> {
  claim every change in result {
    entries.has(change.entry) and change.entry.standing is not :off_limits
  }

  // No name is given twice, or is one that's taken or reserved.
  claim result.all_distinct(change => change.new_name)
  claim every change in result {
    not reserved.has(change.new_name) and every entry in entries { change.new_name != entry.name }
  }

  // No new name is a side file's or a header's, or one that a side file asks for, or differs from a
  // mentioned entry's only in its extension.
  claim every change in result {
    not (change.entry.could_be_side_file and side_files.has_ending(change.new_name))
      and not headers.is_standard(change.new_name)
  }

  claim every change in result {
    every entry in entries { entry.side_file_of != change.new_name }
  }

  claim every change in result {
    every entry in entries {
      if entry.is_mentioned {
        words.cut_extension(change.new_name).0 != words.cut_extension(entry.name).0
      }
    }
  }

  // No new name sounds like another name of the finished folder.
  claim every change in result {
    every other: Text {
      if other != change.new_name and is_there_after(other, entries, result) {
        not vocabulary.sounds_alike(change.new_name, other)
      }
    }
  }

  claim every change in result {
    is_sayable(change.new_name, vocabulary, are_beside_go(entries))
  }

  claim every change in result {
    leaves_go_as_it_is(change.entry, change.new_name, are_beside_go(entries))
  }

  // The changes finish the folder, and a finished folder gets none. So a second run does nothing.
  claim every later: List<Entry> {
    if is_outcome(later, entries, result) { is_finished(later, vocabulary) }
  }

  claim if is_finished(entries, vocabulary) { result.is_empty() }

  var names = Names.new(entries, vocabulary, reserved)
  candidates = names.by_priority(names.candidates(entries))
  proof if is_finished(entries, vocabulary) { keeps_a_finished_folder(names, entries, candidates) }
  spec at_first = names

  // Every entry tries for its plain name before any gets a number.
  (winners, losers) = names.try_plain(candidates)
  spec halfway = names
  numbered = names.give_numbers(losers)
  proof gives_both(halfway, names, numbered, winners)
  changes = numbered + winners
  prove every change in changes { candidates.has(change.entry) }
  prove every change in changes { names.gave(change.entry, change.new_name) }
  proof gives_no_namesake(at_first, names, entries, reserved, changes)
  prove every entry in candidates { names.is_clear(entry.name) or is_changed(entry, changes) }
  proof settles_the_folder(at_first, names, entries, candidates, changes)
  changes
}

pub proof fn second_run_does_nothing(
  entries: [Entry],
  later: List<Entry>,
  vocabulary: Vocabulary,
  reserved: Set<Text>,
  reserved_later: Set<Text>,
) {
  claim if for_folder(entries, vocabulary, reserved) returns changes
      and is_outcome(later, entries, changes) {
    if for_folder(later, vocabulary, reserved_later) returns more { more.is_empty() }
  }
}

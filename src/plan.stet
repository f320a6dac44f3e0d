// Chooses the new names for one folder.
import system { FileTime }
import ./naming
import ./sounds
import ./vocabulary { Vocabulary }

pub data Entry { name: Text, uses: Int = 0, modified: FileTime = FileTime.from_seconds(0) }

// What's wrong with a name.
pub type Problem = abbreviated | command(Text) | sounds_like(Text)

pub data Change { entry: Entry, new_name: Text, problem: Problem }

type Names {
  // Every name that the folder has had or will have. An old name is never given to another entry,
  // since she would then open the wrong file out of habit.
  spellings: Set<Text>,
  settled: sounds.Index,  // the names that the finished folder is known to have
}

fn Names.problem(self, name: Str, vocabulary: Vocabulary) -> Problem? {
  if vocabulary.is_abbreviated(name) { return :abbreviated }
  if vocabulary.command_like(name) is some(command) { return :command(command) }
  if @settled.find(vocabulary.sound(name)) is some(other) { return :sounds_like(other) }
  none
}

// Settles on `name`, unless it's been used or would be a problem.
fn Names.try_new(edit self, name: Str, vocabulary: Vocabulary) -> Bool {
  if @spellings.has(name) or @problem(name, vocabulary) is not none { return false }
  @spellings.add(name)
  @settled.add(name, vocabulary.sound(name))
  true
}

fn Names.add_numbered(edit self, name: Str, vocabulary: Vocabulary) -> Text {
  expanded = naming.expand(name, vocabulary)
  var number = 2
  while not @try_new(expanded.numbered(number), vocabulary) { number += 1 }
  expanded.numbered(number)
}

// The most used go first. Among equals, a name that needs no expanding goes first, and then the
// file that was changed last.
fn by_priority(entries: [Entry], vocabulary: Vocabulary) -> List<Entry> {
  entries.sorted_by(
    entry => (
      -entry.uses,
      vocabulary.is_abbreviated(entry.name),
      -i128(entry.modified.seconds),
      -entry.modified.subsecond_nanos,
      entry.name[..],
    )
  )
}

// Returns the changes in the order to make them. The entries that lost a clash go first, so that a
// run that's cut short has no winner sounding like a loser, and the next run chooses the same
// names.
pub fn for_folder(entries: [Entry], vocabulary: Vocabulary) -> List<Change> {
  var names = Names {
    spellings: Set.of(entries.map(entry => entry.name)),
    settled: sounds.Index.new(),
  }

  // Every entry tries for its plain name before any gets a number.
  var winners = List<Change>(), losers = List<(Entry, Problem)>()
  for entry in by_priority(entries, vocabulary) {
    problem = names.problem(entry.name, vocabulary) else {
      names.settled.add(entry.name, vocabulary.sound(entry.name))
      continue
    }

    plain = naming.expand(entry.name, vocabulary).plain()
    if plain is some(new_name) and names.try_new(new_name, vocabulary) {
      winners.push(Change { entry, new_name, problem })
    } else {
      losers.push((entry, problem))
    }
  }

  var changes = List<Change>()
  for (entry, problem) in losers {
    changes.push(Change { entry, new_name: names.add_numbered(entry.name, vocabulary), problem })
  }

  changes + winners
}

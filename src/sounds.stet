// Finds names that sound alike. Two do if some way of saying one has the same phonemes as some way
// of saying the other, wherever their words divide, so "ice cream" sounds like "I scream".
import ./pronunciations { Phoneme, Spoken }

pub type Sound = List<Spoken>

type State = Int
const start: State = 0

// The ways to say a name multiply with each word that has two readings, so they're never listed.
// This is an automaton that accepts them all, and in which a word's readings meet again at its end.
pub type Index {
  state_count: Int,
  after_phoneme: Map<(State, Phoneme), State>,
  after_word: Map<(State, Spoken), State>,
  word_ends: Map<State, List<State>>,  // from the last phoneme of a reading to an `after_word`
  names: Map<State, List<Text>>,
}

pub fn Index.new() -> Index {
  Index { state_count: 1, after_phoneme: Map(), after_word: Map(), word_ends: Map(), names: Map() }
}

pub fn Index.add(edit self, name: Str, sound: Sound) {
  var state = start
  for word in sound { state = @add_word(state, word) }
  @names.get_or_insert(state, []).push(name)
}

fn Index.add_word(edit self, from: State, word: Spoken) -> State {
  if @after_word.get((from, word)) is some(known) { return known }
  end = @new_state()
  @after_word[(from, word)] = end
  for reading in word.readings {
    var state = from
    for phoneme in reading { state = @add_phoneme(state, phoneme) }
    @word_ends.get_or_insert(state, []).push(end)
  }

  end
}

fn Index.add_phoneme(edit self, from: State, phoneme: Phoneme) -> State {
  if @after_phoneme.get((from, phoneme)) is some(known) { return known }
  next = @new_state()
  @after_phoneme[(from, phoneme)] = next
  next
}

fn Index.new_state(edit self) -> State {
  @state_count += 1
  @state_count - 1
}

// Returns a name that has this sound, other than `except`.
pub fn Index.find(self, sound: Sound, except: Str? = none) -> Text? {
  var states = Set.of([start])
  for word in sound { states = @hear_word(states, word) }
  for state in states {
    names = @names.get(state) else continue
    if names.first_where(name => name != except) is some(name) { return name }
  }

  none
}

fn Index.hear_word(self, from: Set<State>, word: Spoken) -> Set<State> {
  var reached = Set<State>()
  for reading in word.readings {
    var states = @hear_phoneme(from, reading[0])
    for phoneme in reading[1..] { states = @hear_phoneme(states, phoneme) }
    reached.add_all(states)
  }

  reached
}

fn Index.hear_phoneme(self, from: Set<State>, phoneme: Phoneme) -> Set<State> {
  var reached = Set<State>()
  for state in from {
    next = @after_phoneme.get((state, phoneme)) else continue
    reached.add(next)
    if @word_ends.get(next) is some(ends) { reached.extend(ends) }
  }

  reached
}

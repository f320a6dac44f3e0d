// Finds names that sound alike. Two do if some way of saying one has the same phonemes as some way
// of saying the other, wherever their words divide, so "ice cream" sounds like "I scream".
import ./pronunciations { Phoneme, Reading, Spoken }

part proofs/sounds

pub type Sound = List<Spoken>

pub spec data Said { phonemes: List<Phoneme> }

// Whether `said` is a reading of each of the words in turn, and then `rest`.
pub spec fn can_say(words: [Spoken], rest: [Phoneme], said: [Phoneme]) -> Bool {
  decreases (words.size, rest.size)

  if rest.last() is some(phoneme) {
    return said.last() == phoneme and can_say(words, rest[..rest.size - 1], said[..said.size - 1])
  }

  word = words.last() else return said.is_empty()
  any reading in word.readings { can_say(words[..words.size - 1], reading, said) }
}

pub spec fn are_alike(first: [Spoken], second: [Spoken]) -> Bool {
  any said: Said {
    can_say(first, [], said.phonemes) and can_say(second, [], said.phonemes)
  }
}

// So a name that's spelled as a command is always taken for it, whatever her list has.
pub proof fn is_like_itself(sound: [Spoken]) {
  claim are_alike(sound, sound)

  spec said = Said { phonemes: first_way(sound, []) }
  prove can_say(sound, [], said.phonemes)
}

pub spec data Named { name: Text, sound: List<Spoken> }

type State = Int
const start: State = 0

// The ways to say a name multiply with each word that has two readings, so they're never listed.
// This is an automaton that accepts them all, and in which a word's readings meet again at its end.
pub type Index {
  state_count: Int = 1,
  after_phoneme: Map<(State, Phoneme), State> = Map(),
  after_word: Map<(State, Spoken), State> = Map(),
  // from the last phoneme of a reading to an `after_word`
  word_ends: Map<State, List<State>> = Map(),
  names: Map<State, List<Text>> = Map(),
  pub readonly added: ProofOnly<List<Named>> = proof_only([]),
  places: ProofOnly<List<Place>> = proof_only([Place { words: [], rest: [] }]),  // for each state
}
  claim @places.size == @state_count and is_place(@places, start, [], [])
  claim phonemes_are_right(@after_phoneme, @places)
  claim words_are_right(@after_word, @places)
  claim ends_are_right(@word_ends, @places)
  claim names_are_right(@names, @added, @places)
  claim every state in 0..@places.size { is_led_to(state, @after_phoneme, @word_ends, @places) }

pub fn Index.new() -> Index {
  claim result.added.is_empty()

  Index {}
}

pub fn Index.add(edit self, name: Str, sound: Sound) {
  claim @added == old @added + [Named { name, sound }]

  var state = start
  for at, word in sound {
    invariant is_place(@places, state, sound[..at], []) and @added == old @added

    state = @add_word(state, word)
  }

  @names.get_or_insert(state, []).push(name)
  @added = proof_only(@added + [Named { name, sound }])
}

fn Index.add_word(edit self, from: State, word: Spoken) -> State {
  proved require 0 <= from < @places.size and @places[from].rest.is_empty()
  claim is_place(@places, result, (old @places)[from].words + [word], []) and @added == old @added

  if @after_word.get((from, word)) is some(known) { return known }
  spec words = @places[from].words
  var lasts = List<State>()
  for at, reading in word.readings {
    invariant is_place(@places, from, words, []) and @added == old @added and lasts.size == at
    invariant every i in 0..at { is_place(@places, lasts[i], words, word.readings[i]) }

    lasts.push(@add_reading(from, reading))
  }

  end = @state_count
  add_ends(edit @word_ends, lasts, end)
  @after_word[(from, word)] = end
  @state_count += 1
  @places = proof_only(@places + [Place { words: words + [word], rest: [] }])
  end
}

fn add_ends(edit word_ends: Map<State, List<State>>, lasts: [State], end: State) {
  claim every last: State {
    every state: State {
      ends_at(word_ends, last, state)
        == (ends_at(old word_ends, last, state) or (state == end and lasts.has(last)))
    }
  }

  for last in lasts { word_ends.get_or_insert(last, []).push(end) }
}

fn Index.add_reading(edit self, from: State, reading: [Phoneme]) -> State {
  proved require 0 <= from < @places.size and @places[from].rest.is_empty()
  claim is_place(@places, result, (old @places)[from].words, reading)
  claim (old @places).is_prefix_of(@places) and @added == old @added

  var state = from
  for phoneme in reading { state = @add_phoneme(state, phoneme) }

  state
}

fn Index.add_phoneme(edit self, from: State, phoneme: Phoneme) -> State {
  proved require 0 <= from < @places.size
  claim 0 <= result < @places.size and @places[result] == (old @places)[from].then(phoneme)
  claim (old @places).is_prefix_of(@places) and @added == old @added

  if @after_phoneme.get((from, phoneme)) is some(known) { return known }
  next = @state_count
  @after_phoneme[(from, phoneme)] = next
  @state_count += 1
  @places = proof_only(@places + [@places[from].then(phoneme)])
  next
}

// Returns a name that has this sound, other than `except`.
pub fn Index.find(self, sound: Sound, except: Str? = none) -> Text? {
  claim if result is none {
    every item in @added { item.name == except or not are_alike(sound, item.sound) }
  }

  claim if result is some(name) {
    name != except and any item in @added { item.name == name and are_alike(sound, item.sound) }
  }

  var states = Set.of([start])
  proof starts_in_silence(self, states)
  for at, word in sound {
    invariant @has_heard(states, Place { words: sound[..at], rest: [] })

    states = @hear_word(states, word, proof_only(sound[..at]))
  }

  for state in states {
    names = @names.get(state) else continue
    if names.first_where(name => name != except) is some(name) { return name }
  }

  none
}

fn Index.hear_word(
  self,
  from: Set<State>,
  word: Spoken,
  words: ProofOnly<List<Spoken>>,
) -> Set<State> {
  proved require @has_heard(from, Place { words, rest: [] })
  claim @has_heard(result, Place { words: words + [word], rest: [] })

  var reached = Set<State>()
  for at, reading in word.readings {
    invariant every state: State {
      reached.has(state)
        == any i in 0..at { @is_reached(state, Place { words, rest: word.readings[i] }) }
    }

    reached.add_all(@hear_reading(from, reading, words))
  }

  prove every state in 0..@places.size {
    meet(Place { words: words + [word], rest: [] }, @places[state])
      == any reading in word.readings { meet(Place { words, rest: reading }, @places[state]) }
  }

  reached
}

fn Index.hear_reading(
  self,
  from: Set<State>,
  reading: Reading,
  words: ProofOnly<List<Spoken>>,
) -> Set<State> {
  proved require @has_heard(from, Place { words, rest: [] })
  claim @has_heard(result, Place { words, rest: reading })

  var states = @hear_phoneme(from, reading[0], proof_only(Place { words, rest: [] }))
  for at in 1..reading.size {
    states = @hear_phoneme(states, reading[at], proof_only(Place { words, rest: reading[..at] }))
  }

  states
}

fn Index.hear_phoneme(
  self,
  from: Set<State>,
  phoneme: Phoneme,
  heard: ProofOnly<Place>,
) -> Set<State> {
  proved require @has_heard(from, heard)
  claim @has_heard(result, heard.then(phoneme))

  var reached = Set<State>()
  for state in from {
    invariant every next: State {
      reached.has(next) == any done in from { not _rest.has(done) and @leads(done, phoneme, next) }
    }

    next = @after_phoneme.get((state, phoneme)) else continue
    reached.add(next)
    if @word_ends.get(next) is some(ends) { reached.extend(ends) }
  }

  proof hears_one_more(self, from, reached, heard, phoneme)
  reached
}

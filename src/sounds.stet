// Finds names that sound alike. Two do if some way of saying one has the same phonemes as some way
// of saying the other, wherever their words divide, so "ice cream" sounds like "I scream".
import ./pronunciations { Phoneme, Reading, Spoken }

part proofs/sounds

// One way to get to the end of a step: say the first `from` steps, and then this reading. So a way
// may leave out the steps just before it, as the listed word wi-fi does those for wi and fi.
pub data Way { from: Size, reading: Reading }
pub data Step { ways: List<Way> } where ways.size > 0

// A name is said by any of the ways to the end of its last step.
pub type Sound = List<Step>

// This is required where it's needed. As a `where`, it would slow every proof that names a sound.
pub fn only_goes_forward(sound: Sound) -> Bool {
  every at, step in sound { step.ways.all(way => way.from <= at) }
}

// Returns the step that says this word after any of these numbers of steps.
pub fn Step.new(starts: [Size], word: Spoken) -> Step {
  Step { ways: starts.flat_map(from => word.readings.map(reading => Way { from, reading })) }
}

pub spec data Said { phonemes: List<Phoneme> }

// Whether `said` is a way to the end of the steps, and then `rest`.
pub spec fn can_say(steps: [Step], rest: [Phoneme], said: [Phoneme]) -> Bool {
  decreases (steps.size, rest.size)

  if rest.last() is some(phoneme) {
    return said.last() == phoneme and can_say(steps, rest[..rest.size - 1], said[..said.size - 1])
  }

  step = steps.last() else return said.is_empty()
  any way in step.ways {
    way.from < steps.size and can_say(steps[..way.from], way.reading, said)
  }
}

pub spec fn are_alike(first: [Step], second: [Step]) -> Bool {
  any said: Said {
    can_say(first, [], said.phonemes) and can_say(second, [], said.phonemes)
  }
}

// So a name that's spelled as a command is always taken for it, whatever her list has.
pub proof fn is_like_itself(sound: Sound) {
  require only_goes_forward(sound)
  claim are_alike(sound, sound)

  spec said = Said { phonemes: first_way(sound, []) }
  prove can_say(sound, [], said.phonemes)
}

pub spec data Named { name: Text, sound: List<Step> }

type State = Int
const start: State = 0

// The ways to say a name multiply with each word that has two readings, so they're never listed.
// This is an automaton that accepts them all, and in which a step's ways meet again at its end.
pub type Index {
  state_count: Int = 1,
  after_phoneme: Map<(State, Phoneme), State> = Map(),
  after_step: Map<(State, Step), State> = Map(),
  // from the last phoneme of a reading to an `after_step`
  step_ends: Map<State, List<State>> = Map(),
  names: Map<State, List<Text>> = Map(),
  pub readonly added: ProofOnly<List<Named>> = proof_only([]),
  places: ProofOnly<List<Place>> = proof_only([Place { steps: [], rest: [] }]),  // for each state
}
  claim @places.size == @state_count and is_place(@places, start, [], [])
  claim phonemes_are_right(@after_phoneme, @places)
  claim steps_are_right(@after_step, @places)
  claim ends_are_right(@step_ends, @places)
  claim names_are_right(@names, @added, @places)
  claim every state in 0..@places.size { is_led_to(state, @after_phoneme, @step_ends, @places) }

pub fn Index.new() -> Index {
  claim result.added.is_empty()

  Index {}
}

pub fn Index.add(edit self, name: Str, sound: Sound) {
  require only_goes_forward(sound)
  claim @added == old @added + [Named { name, sound }]

  var states: List<State> = [start]
  for at, step in sound {
    invariant every i in 0..at + 1 { is_place(@places, states[i], sound[..i], []) }

    states.push(@add_step(states, step, proof_only(sound[..at])))
  }

  @names.get_or_insert(states[sound.size], []).push(name)
  @added = proof_only(@added + [Named { name, sound }])
}

// `states` are those at the start, and after each of the earlier steps.
fn Index.add_step(edit self, states: [State], step: Step, steps: ProofOnly<List<Step>>) -> State {
  proved require states.size == steps.size + 1
  proved require every i in 0..states.size { is_place(@places, states[i], steps[..i], []) }
  proved require every way in step.ways { way.from < states.size }
  claim is_place(@places, result, steps + [step], []) and @added == old @added
  claim (old @places).is_prefix_of(@places)

  from = states[states.size - 1]
  if @after_step.get((from, step)) is some(known) { return known }
  var lasts = List<State>()
  for at, way in step.ways {
    invariant (old @places).is_prefix_of(@places) and @added == old @added and lasts.size == at
    invariant every i in 0..at {
      0 <= lasts[i] < @places.size and @places[lasts[i]] == step.ways[i].place(steps)
    }

    lasts.push(@add_reading(states[way.from], way.reading))
  }

  end = @state_count
  add_ends(edit @step_ends, lasts, end)
  @after_step[(from, step)] = end
  @state_count += 1
  @places = proof_only(@places + [Place { steps: steps + [step], rest: [] }])
  end
}

fn add_ends(edit step_ends: Map<State, List<State>>, lasts: [State], end: State) {
  claim every last: State {
    every state: State {
      ends_at(step_ends, last, state)
        == (ends_at(old step_ends, last, state) or (state == end and lasts.has(last)))
    }
  }

  for last in lasts { step_ends.get_or_insert(last, []).push(end) }
}

fn Index.add_reading(edit self, from: State, reading: [Phoneme]) -> State {
  proved require 0 <= from < @places.size and @places[from].rest.is_empty()
  claim is_place(@places, result, (old @places)[from].steps, reading)
  claim (old @places).is_prefix_of(@places) and @added == old @added

  var state = from
  for phoneme in reading { state = @add_phoneme(state, phoneme) }

  state
}

fn Index.add_phoneme(edit self, from: State, phoneme: Phoneme) -> State {
  proved require 0 <= from < @places.size
  claim 0 <= result < @places.size and @places[result] == (old @places)[from].then(phoneme)
  claim (old @places).is_prefix_of(@places) and @added == old @added

  if @after_phoneme.get((from, phoneme)) is some(known) { return known }
  next = @state_count
  @after_phoneme[(from, phoneme)] = next
  @state_count += 1
  @places = proof_only(@places + [@places[from].then(phoneme)])
  next
}

// Returns a name that has this sound, other than `except`.
pub fn Index.find(self, sound: Sound, except: Str? = none) -> Text? {
  require only_goes_forward(sound)
  claim if result is none {
    every item in @added { item.name == except or not are_alike(sound, item.sound) }
  }

  claim if result is some(name) {
    name != except and any item in @added { item.name == name and are_alike(sound, item.sound) }
  }

  var heard: List<Set<State>> = [Set.of([start])]
  proof starts_in_silence(self, heard[0])
  for at, step in sound {
    invariant heard.size == at + 1
    invariant every i in 0..at + 1 { @has_heard(heard[i], Place { steps: sound[..i], rest: [] }) }

    heard.push(@hear_step(heard, step, proof_only(sound[..at])))
  }

  for state in heard[sound.size] {
    names = @names.get(state) else continue
    if names.first_where(name => name != except) is some(name) { return name }
  }

  none
}

// `heard` has the states at the start, and after each of the earlier steps.
fn Index.hear_step(
  self,
  heard: [Set<State>],
  step: Step,
  steps: ProofOnly<List<Step>>,
) -> Set<State> {
  proved require heard.size == steps.size + 1
  proved require every i in 0..heard.size {
    @has_heard(heard[i], Place { steps: steps[..i], rest: [] })
  }

  proved require every way in step.ways { way.from < heard.size }
  claim @has_heard(result, Place { steps: steps + [step], rest: [] })

  var reached = Set<State>()
  for at, way in step.ways {
    invariant every state: State {
      reached.has(state) == any i in 0..at { @is_reached(state, step.ways[i].place(steps)) }
    }

    reached.add_all(@hear_reading(heard[way.from], way.reading, proof_only(steps[..way.from])))
  }

  prove every state in 0..@places.size {
    meet(Place { steps: steps + [step], rest: [] }, @places[state])
      == any way in step.ways { meet(way.place(steps), @places[state]) }
  }

  reached
}

fn Index.hear_reading(
  self,
  from: Set<State>,
  reading: Reading,
  steps: ProofOnly<List<Step>>,
) -> Set<State> {
  proved require @has_heard(from, Place { steps, rest: [] })
  claim @has_heard(result, Place { steps, rest: reading })

  var states = @hear_phoneme(from, reading[0], proof_only(Place { steps, rest: [] }))
  for at in 1..reading.size {
    states = @hear_phoneme(states, reading[at], proof_only(Place { steps, rest: reading[..at] }))
  }

  states
}

fn Index.hear_phoneme(
  self,
  from: Set<State>,
  phoneme: Phoneme,
  heard: ProofOnly<Place>,
) -> Set<State> {
  proved require @has_heard(from, heard)
  claim @has_heard(result, heard.then(phoneme))

  var reached = Set<State>()
  for state in from {
    invariant every next: State {
      reached.has(next) == any done in from { not _rest.has(done) and @leads(done, phoneme, next) }
    }

    next = @after_phoneme.get((state, phoneme)) else continue
    reached.add(next)
    if @step_ends.get(next) is some(ends) { reached.extend(ends) }
  }

  proof hears_one_more(self, from, reached, heard, phoneme)
  reached
}

// Why an Index finds just the names that sound alike. Each state stands for a place in some name,
// and a search is in the states whose places can be said as what it has heard.
part of sounds

// Some whole steps, and the start of a reading that comes after them.
spec data Place { steps: List<Step>, rest: List<Phoneme> }

spec fn Place.then(self, phoneme: Phoneme) -> Place {
  Place { steps: @steps, rest: @rest + [phoneme] }
}

// Where this way of the step after `steps` has been said.
spec fn Way.place(self, steps: [Step]) -> Place {
  Place { steps: steps.first_items(@from), rest: @reading }
}

spec fn Place.is_said(self, said: [Phoneme]) -> Bool { can_say(@steps, @rest, said) }

spec fn first_way(steps: [Step], rest: [Phoneme]) -> [Phoneme] {
  decreases (steps.size, rest.size)
  require every at, step in steps { step.ways[0].from <= at }
  claim can_say(steps, rest, result)

  if rest.last() is some(phoneme) { return first_way(steps, rest[..rest.size - 1]) + [phoneme] }
  step = steps.last() else return []
  first_way(steps[..step.ways[0].from], step.ways[0].reading)
}

spec fn meet(first: Place, second: Place) -> Bool {
  any said: Said {
    first.is_said(said.phonemes) and second.is_said(said.phonemes)
  }
}

spec fn is_place(places: [Place], state: State, steps: [Step], rest: [Phoneme]) -> Bool {
  0 <= state < places.size and places[state].steps == steps and places[state].rest == rest
}

spec fn phonemes_are_right(after_phoneme: Map<(State, Phoneme), State>, places: [Place]) -> Bool {
  every key, next in after_phoneme {
    0 <= key.0 < places.size
      and 0 <= next < places.size
      and places[next] == places[key.0].then(key.1)
  }
}

spec fn steps_are_right(after_step: Map<(State, Step), State>, places: [Place]) -> Bool {
  every key, next in after_step {
    0 <= key.0 < places.size and is_place(places, next, places[key.0].steps + [key.1], [])
  }
}

spec fn ends_at(step_ends: Map<State, List<State>>, last: State, end: State) -> Bool {
  step_ends.get(last) is some(ends) and ends.has(end)
}

// Whether `last` is one of the ways to `end`.
spec fn completes(last: Place, end: Place) -> Bool {
  end.rest.is_empty()
    and end.steps.last() is some(step)
    and any way in step.ways { way.from < end.steps.size and way.place(end.steps) == last }
}

spec fn ends_are_right(step_ends: Map<State, List<State>>, places: [Place]) -> Bool {
  every last: State {
    every end: State {
      if ends_at(step_ends, last, end) {
        0 <= last < places.size and 0 <= end < places.size and completes(places[last], places[end])
      }
    }
  }
}

spec fn names_are_right(names: Map<State, List<Text>>, added: [Named], places: [Place]) -> Bool {
  (every state, here in names {
    every name in here {
      any item in added {
        item.name == name and is_place(places, state, item.sound, [])
      }
    }
  })
    and every item in added {
      any state, here in names {
        here.has(item.name) and is_place(places, state, item.sound, [])
      }
    }
}

// Whether the automaton has every way into this state that its place calls for.
spec fn is_led_to(
  state: State,
  after_phoneme: Map<(State, Phoneme), State>,
  step_ends: Map<State, List<State>>,
  places: [Place],
) -> Bool {
  place = places.get(state) else return false
  if place.rest.last() is some(phoneme) {
    return any from: State { after_phoneme.get((from, phoneme)) == state }
  }

  step = place.steps.last() else return state == start
  every way in step.ways {
    any last: State {
      ends_at(step_ends, last, state)
        and 0 <= last < places.size
        and places[last] == way.place(place.steps)
    }
  }
}

spec fn Index.leads(self, from: State, phoneme: Phoneme, to: State) -> Bool {
  @after_phoneme.get((from, phoneme)) is some(next)
    and (to == next or ends_at(@step_ends, next, to))
}

spec fn Index.is_reached(self, state: State, heard: Place) -> Bool {
  0 <= state < @places.size and meet(heard, @places[state])
}

spec fn Index.has_heard(self, states: Set<State>, heard: Place) -> Bool {
  every state: State { states.has(state) == @is_reached(state, heard) }
}

proof fn starts_in_silence(index: Index, states: Set<State>) {
  require every state: State { states.has(state) == (state == start) }
  claim index.has_heard(states, Place { steps: [], rest: [] })
}

proof fn steps_forward(index: Index, from: State, phoneme: Phoneme, to: State, said: [Phoneme]) {
  require 0 <= from < index.places.size,
    index.places[from].is_said(said),
    index.leads(from, phoneme, to)
  claim 0 <= to < index.places.size and index.places[to].is_said(said + [phoneme])
}

proof fn steps_back(index: Index, phoneme: Phoneme, to: State, said: [Phoneme]) {
  require 0 <= to < index.places.size, index.places[to].is_said(said + [phoneme])
  claim any from: State {
    0 <= from < index.places.size
      and index.places[from].is_said(said)
      and index.leads(from, phoneme, to)
  }
}

proof fn hears_one_more(
  index: Index,
  from: Set<State>,
  reached: Set<State>,
  heard: Place,
  phoneme: Phoneme,
) {
  require index.has_heard(from, heard)
  require every to: State {
    reached.has(to) == any state in from { index.leads(state, phoneme, to) }
  }

  claim index.has_heard(reached, heard.then(phoneme))

  prove every to in reached { index.is_reached(to, heard.then(phoneme)) } by {
    prove every state in from {
      if index.leads(state, phoneme, to) { index.is_reached(to, heard.then(phoneme)) }
    } by {
      prove every said: Said {
        if heard.is_said(said.phonemes) and index.places[state].is_said(said.phonemes) {
          index.is_reached(to, heard.then(phoneme))
        }
      } by {
        steps_forward(index, state, phoneme, to, said.phonemes)
        spec longer = Said { phonemes: said.phonemes + [phoneme] }
        prove heard.then(phoneme).is_said(longer.phonemes)
          and index.places[to].is_said(longer.phonemes)
      }
    }
  }

  prove every to in 0..index.places.size {
    every said: Said {
      if heard.then(phoneme).is_said(said.phonemes) and index.places[to].is_said(said.phonemes) {
        reached.has(to)
      }
    }
  } by {
    spec shorter = Said { phonemes: said.phonemes[..said.phonemes.size - 1] }
    prove shorter.phonemes + [phoneme] == said.phonemes and heard.is_said(shorter.phonemes)
    steps_back(index, phoneme, to, shorter.phonemes)
  }
}

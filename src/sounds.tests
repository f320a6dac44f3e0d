import ./pronunciations

// With two phonemes and short words, different names often sound alike.
table Sample | readings: Str {
  a          | "A"
  b          | "B"
  ab         | "AB"
  ba         | "BA"
  a_or_b     | "A B"
  a_or_aa    | "A AA"
  ab_or_bab  | "AB BAB"
}

// A word may also be said together with the one or two before it, as another sample is.
data Word { alone: Sample, together: (Sample, Bool)? = none }
type Name = List<Word> where it.size <= 4

// Returns each way to say the word at `at`, with how many words come before that.
fn ways_at(name: [Word], at: Size) -> List<(Size, Text)> {
  var ways = name[at].alone.readings.words().map(reading => (at, Text(reading)))
  if name[at].together is some((sample, is_long))
      and Size.of(at - if is_long { 2 } else { 1 }) is some(from) {
    ways.extend(sample.readings.words().map(reading => (from, Text(reading))))
  }

  ways
}

fn sound_of(name: [Word]) -> Sound {
  List.filled_by(name.size, at => Step {
    ways: ways_at(name, at)
      .map(((from, text)) => Way { from, reading: text.bytes.map(byte => Int(byte)) }),
  })
}

fn ways_to_say(name: [Word]) -> List<Text> {
  if name.is_empty() { return [""] }
  ways_at(name, name.size - 1)
    .flat_map(((from, reading)) => ways_to_say(name[..from]).map(start => start + reading))
}

fn in_turn(words: [Spoken]) -> Sound { List.filled_by(words.size, at => Step.new([at], words[at])) }

test "finds what listing every pronunciation finds" (names: List<Name>, said: Name) {
  var index = Index.new(), alike = List<Text>()
  for number, name in names {
    index.add("{number}", sound_of(name))
    if ways_to_say(name).any(way => ways_to_say(said).has(way)) { alike.push("{number}") }
  }

  first = index.find(sound_of(said)) else {
    expect alike.is_empty()
    return
  }

  expect alike.has(first)
  match index.find(sound_of(said), except: first) {
    some(second) => expect second != first and alike.has(second)
    none => expect alike.size == 1
  }
}

test "words may divide differently" {
  list = pronunciations.parse("ice AY S\ncream K R IY M\ni AY\nscream S K R IY M")
  var index = Index.new()
  index.add("ice cream", in_turn(list.say("ice") + list.say("cream")))
  expect index.find(in_turn(list.say("i") + list.say("scream"))) == "ice cream"
  expect index.find(in_turn(list.say("ice"))) is none
}

test "a name that can be said in 2^120 ways is no trouble" {
  long = List.filled(120, Word { alone: :a_or_aa })
  var index = Index.new()
  index.add("long", sound_of(long))
  expect index.find(sound_of(long[1..])) == "long"
  expect index.find(sound_of(long + [Word { alone: :b }])) is none
}

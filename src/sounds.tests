import ./pronunciations

// With two phonemes and short words, different names often sound alike.
table Sample | readings: Str {
  a          | "A"
  b          | "B"
  ab         | "AB"
  ba         | "BA"
  a_or_b     | "A B"
  a_or_aa    | "A AA"
  ab_or_bab  | "AB BAB"
}

type Name = List<Sample> where it.size <= 4

fn sound_of(name: [Sample]) -> Sound {
  name.map(word => Spoken {
    readings: word.readings.words().map(reading => reading.bytes.map(byte => Int(byte))),
  })
}

fn ways_to_say(name: [Sample]) -> List<Text> {
  var ways: List<Text> = [""]
  for word in name {
    ways = ways.flat_map(way => word.readings.words().map(reading => way + reading))
  }

  ways
}

test "finds what listing every pronunciation finds" (names: List<Name>, said: Name) {
  var index = Index.new(), alike = List<Text>()
  for number, name in names {
    index.add("{number}", sound_of(name))
    if ways_to_say(name).any(way => ways_to_say(said).has(way)) { alike.push("{number}") }
  }

  first = index.find(sound_of(said)) else {
    expect alike.is_empty()
    return
  }

  expect alike.has(first)
  match index.find(sound_of(said), except: first) {
    some(second) => expect second != first and alike.has(second)
    none => expect alike.size == 1
  }
}

test "words may divide differently" {
  list = pronunciations.parse("ice AY S\ncream K R IY M\ni AY\nscream S K R IY M")
  var index = Index.new()
  index.add("ice cream", list.say("ice") + list.say("cream"))
  expect index.find(list.say("i") + list.say("scream")) == "ice cream"
  expect index.find(list.say("ice")) is none
}

test "a name that can be said in 2^120 ways is no trouble" {
  long = sound_of(List.filled(120, Sample.a_or_aa))
  var index = Index.new()
  index.add("long", long)
  expect index.find(long[1..]) == "long"
  expect index.find(long + sound_of([:b])) is none
}

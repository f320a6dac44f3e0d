test "a word may have several readings, whatever its case and stress" {
  list = parse("READ  R IY1 D\nread(2) R EH1 D # past\nread(3) R EH0 D\nred R EH2 D")
  expect list.say("read") == [Spoken { readings: [[0, 1, 2], [0, 3, 2]] }]
  expect list.say("red") == [Spoken { readings: [[0, 3, 2]] }]
}

test "a word that isn't listed is spelled out" {
  list = parse("c S IY\nsea S IY")
  expect list.say("cx") == list.say("sea") + list.say("x")
  expect list.say("x") != list.say("y")
}

test "a word's key leaves out its letters, and keeps its first reading if it has no letters" {
  list = parse("read R IY D\nread(2) R EH D\nc S IY\n100 H AH N\n100(2) W AH N\n200 T UW")
  word = each("read", "cx")
  expect list.say_or_spell(word).map(spoken => spoken.key()) == list.say(word)
  expect list.say_number("100")[0].key().readings == list.say("100")[0].readings[..1]
  expect list.say_number("200")[0].key() == list.say("200")[0]
}

test "numbers are said in words" {
  list = parse("two T UW\nto T UW\n100 H AH N")
  expect list.say_number("2") == list.say_or_spell("two")
  expect list.say_number("2")[0].readings.has(list.say("to")[0].readings[0])
  expect list.say_number("12") == list.say_or_spell("twelve")
  expect list.say_number("90") == list.say_or_spell("ninety")
  expect list.say_number("42") == list.say_or_spell("forty") + list.say_or_spell("two")
  expect list.say_number("02") == list.say_or_spell("zero") + list.say_or_spell("two")
  expect list.say_number("2".repeat(30)).size == 30
  expect list.say_number("100") == list.say("100")
}

test "a word without phonemes is refused" {
  expect parse("a AH\n\nb # later") fails lists.BadLine { number: 3, .. }
}

test "no list makes the parser panic" (list: Text) {
  _ = parse(list) catch _ { return }
}

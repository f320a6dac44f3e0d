fn first_in(name: Str) -> (Int, Text)? {
  list = parse("I18N internationalization\ni index\nwip work in Progress\nwip work-in-progress")
  found = try list.at_start(words.split(name))
  (found.word_count, found.expansion.map(word => word.text).join(" "))
}

test "the longest abbreviation is found, in any case" {
  expect first_in("WIP_notes") == (1, "work in progress")
  expect first_in("i18nTable") == (3, "internationalization")
  expect first_in("i_18n") == (1, "index")
  expect first_in("wipe") is none
}

fn problem(list: Str) -> Text {
  _ = parse(list) catch e { return "{e.number}: {e.problem}" }
  "none"
}

test "a list that can't be followed is refused" {
  expect problem("cfg") == "1: expected an abbreviation and then its words"
  expect problem("e.g. for example") == "1: an abbreviation can't have punctuation in it"
  expect problem("2 to") == "1: a number isn't an abbreviation"
  expect problem("res result\nres resource") == "2: res already stands for something else"
  expect problem("std standard lib\nlib library") == "1: lib is itself an abbreviation"
  expect problem("git git hub") == "1: git is itself an abbreviation"
  expect problem("& and") == "none"
}

test "an expansion has an abbreviation if its usual spelling does" {
  // U+2ADC is looked up as U+2ADD and then U+0338.
  expect problem("\u{338} not\nfork \u{2adc}") == "2: \u{338} is itself an abbreviation"
}

test "whatever character an expansion has, its words are the ones that a name would have" {
  for code in u32(0)..0x20000 {
    char = Char.of(code) else continue
    for word in words_of("{char}") {
      expect words.split(word.text).map(found => words.key(found.text)) == [word.text]
    }
  }
}

test "no list makes the parser panic" (list: Text) { _ = problem(list) }

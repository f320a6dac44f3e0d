fn found_in(pieces: [Text], phrases: [Text]) -> List<Text> {
  var search = Search.new()
  for phrase in phrases { search.add(phrase) }
  var scan = Scan.new(search)
  for piece in pieces { scan.add(piece) }
  scan.finish().map(phrase => phrase.utf8_lossy()).sorted()
}

test "a phrase is found between punctuation, and after an escape or an option" {
  text = each("cfg", "a/cfg.h", "\0cfg\0", `"a\ncfg"`, "-Icfg", "a%2Fcfg", "écfg")
  expect found_in([text], ["cfg"]) == ["cfg"]
}

test "it isn't found inside a longer word" {
  expect found_in([each("", "cfgs", "mycfg", "usr_cfg", "cfg2", "CFG")], ["cfg"]).is_empty()
}

test "phrases may overlap" {
  expect found_in(["a b/c"], ["a", "a b", "b/", "b/c", "a c"]) == ["a", "a b", "b/", "b/c"]
}

table Letter | text: Str {
  a          | "a"
  b          | "b"
  space      | " "
  dash       | "-"
  percent    | "%"
}

type Short = List<Letter> where 1 <= it.size <= 3

fn spelled(letters: [Letter]) -> Text { letters.map(letter => letter.text).join("") }

fn plainly_has(text: Str, phrase: Str) -> Bool {
  padded = "   {text} "
  for at in 3..padded.size {
    if not padded[at..padded.size - 1].starts_with(phrase) { continue }
    end = at + phrase.size
    starts = not padded[at - 1].is_letter() or padded[at - 2] == '-' or padded[at - 3] == '%'
    if starts and not (padded[end - 1].is_letter() and padded[end].is_letter()) { return true }
  }

  false
}

test "matches a plain search, however the text is cut" (pieces: List<Short>, sought: List<Short>) {
  texts = pieces.map(piece => spelled(piece))
  phrases = Set.of(sought.map(phrase => spelled(phrase))).keys().sorted()
  expect found_in(texts, phrases) == phrases.filter(phrase => plainly_has(texts.join(""), phrase))
}

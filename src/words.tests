import ./model

fn texts(name: Str) -> Text { split(name).map(word => word.text).join(" ") }

test "punctuation, capitals and digits divide words" {
  expect texts("usr_cfg-old copy") == "usr cfg old copy"
  expect texts("parseHTTPReq2json") == "parse HTTP Req 2 json"
  expect texts("report (12)") == "report 12"
  expect texts("__") == ""
}

test "an s after a word of any case is part of that word" {
  word = each("url", "Url", "URL", "ID", "A", "CAFÉ")
  start = each("", "my_", "2")
  end = each("", ".txt", " old", "2", "List")
  expect split("{start}{word}s{end}").any(found => found.text == "{word}s")
}

test "a symbol is a word of its own" { expect texts("c++&r") == "c + + & r" }

test "accents and apostrophes stay inside a word" {
  expect texts("cafe\u{301}_Éclair") == "cafe\u{301} Éclair"
  expect texts("'they're'") == "they're"
  expect key("CAFE\u{301}") == key("café")
  expect key("They’re") == "they're"
}

test "the extension is the plain parts at the end" {
  expect cut_extension("backup.tar.gz") == ("backup", ".tar.gz")
  expect cut_extension("libm.so.6") == ("libm", ".so.6")
  expect cut_extension("notes 1.2.txt") == ("notes 1.2", ".txt")
  expect cut_extension("Dr. Who.txt") == ("Dr. Who", ".txt")
  expect cut_extension("log.1") == ("log", ".1")
  expect cut_extension("log.12") == ("log.12", "")
  expect cut_extension("main.c++~") == ("main", ".c++~")
  expect cut_extension("c++") == ("c++", "")
  expect cut_extension(".env") == (".env", "")
  expect cut_extension("a.") == ("a.", "")
  expect cut_extension("a." + "x".repeat(64)).1 == ""
}

test "splitting loses nothing but the punctuation at the end" (name: Text) {
  joined = join(split(name))
  expect name.starts_with(joined)
  expect name[joined.size..].char_list().all(is_silent)
}

table Piece | text: Str {
  letter    | "a"
  digit     | "1"
  dot       | "."
  section   | ".1"
  source    | ".c"
  plus      | "+"
  plus_plus | "++"
  tilde     | "~"
  mark      | "_"
}

type Pieces = List<Piece> where it.size <= 8

test "every name has the extension that the model finds" (pieces: Pieces) {
  name = pieces.map(piece => piece.text).join("")
  expect cut_extension(name).0 == model.stem(name)
}

import ./model
import ./samples { her_vocabulary }

fn sound_alike(first: Str, second: Str, list: Str = samples.sound_list) -> Bool {
  vocabulary = her_vocabulary(sounds: list)
  var index = sounds.Index.new()
  index.add(first, vocabulary.sound(first))
  index.find(vocabulary.sound(second)) is not none
}

test "names that sound alike" {
  expect sound_alike("right.txt", "Write.TXT")
  expect sound_alike("ice-cream", "iScream")
  expect sound_alike("notes_4", "notes for")
  expect sound_alike("myfilename", "my_file_name")
  expect sound_alike("xyz", "x.y.z")
  expect sound_alike("read", "red") and sound_alike("read", "reed")
}

test "a word that isn't listed sounds like the same letters written apart" {
  expect sound_alike("userconfig.py", each("UserConfig.py", "user_config.py"))
  expect sound_alike("twoconfig", "2_config")
}

test "a command is recognized in a word that can be divided in two ways" {
  list = pronunciations.parse("file F AY L\nfiles F AY L Z\nsave S EY V\nave AA V EY")
  vocabulary = Vocabulary.new(list, abbreviations.parse(""), "file save")
  expect vocabulary.command_like("filesave.txt") == "file save"
}

table Part | text: Str {
  listed   | "file"
  clipped  | "re"  // With the next, it makes a listed word.
  letter   | "d"
  article  | "a"
  unlisted | "config"
  accented | "é"
}

table Joint  | text: Str {
  closed     | ""
  underscore | "_"
  space      | " "
  dot        | "."
}

type Parts = List<(Part, [Joint; 2], [Bool; 2])> where it.size <= 6

test "case and punctuation make no difference, whichever words are listed" (parts: Parts) {
  var names: List<Text> = ["", ""]
  for (part, joints, is_upper) in parts {
    for at, edit name in names {
      name.add((if is_upper[at] { part.text.upper_ascii() } else { part.text }) + joints[at].text)
    }
  }

  expect sound_alike(names[0], names[1])
}

// Spellings that may sound alike, by way of a listed word that a name would be divided in.
table Divided | spellings: Str {
  hyphened    | "wi-fi Wi-Fi why_fie wi_fi"
  overlapping | "wi-fi-2 why-fie-2 wi-fight why-fight"
  ordinal     | "2nd 2ND second 2_nd"
  humped      | "McCain mccain McKane Mc_Cain"
  clipped     | "dr. doctor dr"
  dotted      | ".net nett net"
  punctuation | ", comma _"
}

type Phrases = List<(Divided, [u8; 2], Joint)> where it.size <= 3

test "two names sound alike just when the model says so, wherever a listed word is in them" (
  phrases: Phrases,
) {
  var names: List<Text> = ["", ""]
  for (divided, choices, joint) in phrases {
    spellings = divided.spellings.words().list()
    for at, edit name in names {
      name.add(spellings[choices[at] % spellings.size] + joint.text)
    }
  }

  expect sound_alike(names[0], names[1], model.sound_list) == model.sound_alike(names[0], names[1])
}

table Character | text: Str {
  lower         | "q"
  capital       | "Q"
  accented      | "É"
  accent        | "\u{301}"
  digit         | "7"
  symbol        | "+"
  apostrophe    | "’"
  dash          | "-"
  dot           | "."
  bracket       | "("
}

type Spelling = List<Character> where 1 <= it.size <= 6

test "any word that she lists is heard, in a name and in a command" (spelling: Spelling) {
  word = spelling.map(character => character.text).join("")
  list = "{word.lower_ascii()} Z IH1 P\nzip Z IH1 P"
  (before, after) = each(("", ""), ("my ", " notes.txt"))
  expect sound_alike("{before}{word}{after}", "{before}zip{after}", list)
  vocabulary = Vocabulary.new(pronunciations.parse(list), abbreviations.parse(""), "go {word}")
  expect vocabulary.command_like("go_zip.txt") is not none
}

test "a listed word is heard where a symbol and an accent make one character" {
  expect sound_alike("a=\u{338}b", "zip", "a≠b Z IH1 P\nzip Z IH1 P")
}

test "an apostrophe makes no difference, unless her list has the word with it" {
  expect sound_alike("zork's", "zorks") and sound_alike("note’s", "notes")
  listed = her_vocabulary(sounds: "well W EH1 L\nwe'll W IY1 L")
  expect listed.sound("we'll") != listed.sound("well")
}

test "names that don't" {
  expect not sound_alike("red", "reed")
  expect not sound_alike("main.c", "main.h")
  expect not sound_alike(".git", "git")
  expect not sound_alike("c", "c++")
}

test "a command is recognized by its sound, with or without an extension" {
  vocabulary = her_vocabulary()
  expect vocabulary.command_like("Save.txt") == "save"
  expect vocabulary.command_like("select.sell") == "select cell"
  expect vocabulary.command_like("go2line") == "go to line"
  expect vocabulary.command_like("save_file") is none
}

test "abbreviations are found in words that are run together" {
  expect her_vocabulary().is_abbreviated(each("oldCfg.txt", "strutil", "cfgfile", "a&b"))
}

test "listed words, expansions and extensions aren't abbreviations" {
  vocabulary = her_vocabulary("eam team\ndata information\nbase foundation")
  expect not vocabulary.is_abbreviated(each("stream", "database", "filename", "strange", "a.cfg"))
}

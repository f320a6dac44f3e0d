// How she hears a name, as NOTES.md describes it. This is slow, lists every pronunciation and knows
// only ASCII. It must share no code with the program, since it's what judges the program.
import ./samples

// The lists in example/, with the words that a dot, a number and a command need, and some that a
// name would be divided in.
pub const sound_list: Text = samples.sound_list + """
  config    K AA1 N F IH0 G
  dot       D AA1 T
  go        G OW1
  line      L AY1 N
  twelve    T W EH1 L V
  wi-fi     W AY1 F AY2
  why       W AY1
  fie       F AY1
  fi-2      F AY1 T
  fight     F AY1 T
  2nd       S EH1 K AH0 N D
  second    S EH1 K AH0 N D
  mccain    M AH0 K EY1 N
  mckane    M AH0 K EY1 N
  dr.       D AA1 K T ER0
  doctor    D AA1 K T ER0
  .net      N EH1 T
  nett      N EH1 T
  ,         K AA1 M AH0
  comma     K AA1 M AH0

  """

// Returns the phonemes of each way to say each word, as in "R EH D ".
fn read_sound_list() -> Map<Text, List<Text>> {
  var readings = Map<Text, List<Text>>()
  for line in sound_list.lines() {
    (head, some(rest)) = line.cut(' ') else continue
    phonemes = rest.words().map(phoneme => "{phoneme.trim_chars(ascii_set("012"))} ")
    readings.get_or_insert(head.cut('(').0, []).push(phonemes.join(""))
  }

  readings
}

const listed = read_sound_list()
const silent = ascii_set(" _-.,'()[]")

fn words_in(name: Str) -> List<Text> {
  var spaced = ""
  for at, byte in name.bytes {
    before = name.get(at - 1) else ' '
    after = name.get(at + 1) else ' '
    is_inside = byte == '\'' and before.is_letter() and after.is_letter()
    is_hump =
      byte is 'A'..='Z' and (before is 'a'..='z' or (before is 'A'..='Z' and after is 'a'..='z'))
    if is_hump or before.is_digit() != byte.is_digit() { spaced.add(" ") }
    if byte.is_letter() or byte.is_digit() or is_inside {
      spaced.push_char(Char(byte))
    } else {
      spaced.add(if silent.has(byte) { " " } else { " {Char(byte)} " })
    }
  }

  spaced.lower_ascii().words().map(word => Text(word))
}

// Returns the fewest listed words that make up this one.
fn parts_of(word: Str) -> List<Text>? {
  if word == "" { return [] }
  var choices = List<List<Text>>()
  for end in 2..word.size + 1 {
    if listed.has(word[..end]) and parts_of(word[end..]) is some(rest) {
      choices.push([Text(word[..end])] + rest)
    }
  }

  choices.min_by(parts => parts.size)
}

// No drawn name spells out a number that her list lacks, so one of those is just marked.
fn number_words(digits: Str) -> List<Text> {
  if digits.size > 2 {
    return digits.char_list().flat_map(digit => number_words("{digit}"))
  }

  match digits {
    "2" => ["two"]
    "3" => ["three"]
    "4" => ["four"]
    "12" => ["twelve"]
    _ if digits.size == 1 or digits[0] == '1' or digits[1] == '0' => ["#{digits}"]
    else => [Text("#{digits[..1]}0")] + number_words(digits[1..])
  }
}

fn spoken_words(word: Str) -> List<Text> {
  if word[0].is_digit() { return number_words(word) }
  letters = word.replace("'", "")  // No word of her list has one.
  parts_of(letters) else letters.char_list().map(letter => "{letter}")
}

fn ways_to_say_word(written: Str) -> List<Text> {
  var ways: List<Text> = [""]
  for word in spoken_words(written) {
    letters = word.char_list().map(letter => "<{letter}> ").join("")
    readings: List<Text> = (listed.get(word) else []) + [letters]
    ways = ways.flat_map(way => readings.map(reading => way + reading))
  }

  ways
}

// Returns the ways to say the name from `at` on, where these words of it are left.
fn ways_from(name: Str, at: Size, words: [Text]) -> List<Text> {
  if at == name.size { return [""] }
  var ways = List<Text>(), end = at, left = words
  while end < name.size {
    word = left.first() else ""
    is_word = word != "" and name[end..].starts_with(word)
    var readings: List<Text> = if end > at {
      []
    } else if is_word {
      ways_to_say_word(word)
    } else {
      [if at == 0 and name[0] == '.' { "D AA T " } else { "" }]
    }

    end += if is_word { word.size } else { 1 }
    if is_word { left = left[1..] }
    for reading in listed.get(name[at..end]) else [] { readings.push_unique(reading) }
    if readings.is_empty() { continue }
    for rest in ways_from(name, end, left) { ways.extend(readings.map(reading => reading + rest)) }
  }

  ways
}

pub fn ways_to_say(name: Str) -> List<Text> { ways_from(name.lower_ascii(), 0, words_in(name)) }

pub fn sound_alike(first: Str, second: Str) -> Bool {
  Set.of(ways_to_say(first)).has_any(Set.of(ways_to_say(second)))
}

fn is_plain(part: Str) -> Bool {
  part != "" and part.bytes.all(byte => byte.is_letter() or byte.is_digit())
}

// Returns the name without its extension.
pub fn stem(name: Str) -> Str {
  is_marked = name.cut_last('.').1 is some("c_" | "cc_" | "cpp_" | "cxx_")
  for at in 1..name.size {
    rest = name[at + 1..].trim_suffix(if is_marked { "_" } else { "~" })
    parts = rest.trim_suffix("++").split('.').list()
    if name[at] != '.' or not parts.all(is_plain) { continue }
    is_section = parts[0].size == 1 and not name[at - 1].is_digit()
    if is_section or not parts[0].bytes.all(byte => byte.is_digit()) { return name[..at] }
  }

  name
}

pub fn is_command(name: Str) -> Bool {
  ["save", "select cell", "go to line"].any(
    command => sound_alike(name, command) or sound_alike(stem(name), command)
  )
}

// This knows the abbreviations that are drawn, but not every way to run them into other words.
pub fn is_abbreviated(name: Str) -> Bool {
  words_in(stem(name)).any(word => word is "cfg" | "db" | "wip" | "&" | "cfgfile")
}

// Whether she can say this name, in a folder that has these names.
pub fn can_be_said(name: Str, names: [Text]) -> Bool {
  not is_command(name)
    and not is_abbreviated(name)
    and names.all(other => other == name or not sound_alike(name, other))
}

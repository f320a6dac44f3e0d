// What her three lists say about a name: how it sounds, what it abbreviates, and whether it would
// be heard as a command.
import ./abbreviations { Abbreviations, Found }
import ./go
import ./lists
import ./pronunciations { Pronunciations, Spoken }
import ./record_file
import ./sounds { Sound, Step }
import ./words { Word }

pub type Vocabulary {
  pronunciations: Pronunciations,
  abbreviations: Abbreviations,
  commands: sounds.Index,
  record_name: sounds.Index,
}
  claim every item in @commands.added { item.sound == sound_by(@pronunciations, item.name) }

pub spec fn Vocabulary.sounds_alike(self, first: Str, second: Str) -> Bool {
  opaque

  sounds.are_alike(@sound(first), @sound(second))
}

pub spec fn Vocabulary.has_command(self, command: Str) -> Bool {
  any item in @commands.added { item.name == command }
}

// Whether the name sounds like one of her commands, with its extension or without.
pub spec fn Vocabulary.is_heard_as_command(self, name: Str) -> Bool {
  any item in @commands.added {
    @sounds_alike(name, item.name) or @sounds_alike(words.cut_extension(name).0, item.name)
  }
}

// Whether one of the text's words is in her list of abbreviations. That leaves out those that are
// run into another word, and those that take up several.
pub spec fn Vocabulary.has_short_word(self, text: Str) -> Bool {
  any word in words.split(text) { @abbreviations.has(words.key(word.text)) }
}

// `commands` has a word or a phrase on each line.
pub fn Vocabulary.new(
  take pronunciations: Pronunciations,
  take abbreviations: Abbreviations,
  commands: Str,
) -> Vocabulary {
  claim every line in lists.item_lines(commands) { result.has_command(line.text) }
  claim identical(result.pronunciations, pronunciations)
  claim identical(result.abbreviations, abbreviations)

  var index = sounds.Index.new()
  for line in lists.item_lines(commands) {
    index.add(line.text, sound_by(pronunciations, line.text))
  }

  var record_name = sounds.Index.new()
  record_name.add(record_file.name, sound_by(pronunciations, record_file.name))
  Vocabulary { pronunciations, abbreviations, commands: index, record_name }
}

// Divides a word such as "filename" into as few parts as it can, if it's all made of parts.
fn divide(key: Str, is_part: fn(Str) -> Bool) -> List<Text>? {
  var best = Map<Int, List<Text>>()  // for the text from each offset on
  best[key.size] = []
  for start in reverse 0..key.size {
    for end in reverse start + 1..key.size + 1 {
      rest = best.get(end) else continue
      part = key.slice(start, end) else continue
      is_fewer = best.get(start).map(parts => rest.size + 1 < parts.size) else true
      if is_fewer and is_part(part) { best[start] = [Text(part)] + rest }
    }
  }

  best.get(0)
}

pub fn Vocabulary.sound(self, name: Str) -> Sound { sound_by(@pronunciations, name) }

// The record isn't among a folder's entries, but any folder may come to have one.
pub fn Vocabulary.sounds_like_record(self, name: Str) -> Bool {
  @record_name.find(@sound(name)) is not none
}

// Returns a key that only names that sound alike share, such as right and write.
pub fn Vocabulary.sound_key(self, name: Str) -> List<Spoken> {
  said = pieces_of(@pronunciations, name).flat_map(piece => piece.said)
  said.map(word => word.key())
}

// A word of a name or one character of its punctuation, and how that's said by itself.
data Piece { start: Size, end: Size, is_word: Bool, said: List<Spoken> }

// Punctuation is silent, apart from the dot that hides a name.
fn pieces_of(list: Pronunciations, name: Str) -> List<Piece> {
  var pieces = List<Piece>()
  for word in words.split(name) {
    add_punctuation(edit pieces, word.gap)
    start = pieces.last()?.end else 0
    pieces.push(Piece { start, end: start + word.text.size, is_word: true, said: say(list, word) })
  }

  add_punctuation(edit pieces, name[(pieces.last()?.end else 0)..])
  if name.starts_with(".") { pieces[0].said = list.say("dot") }
  pieces
}

fn add_punctuation(edit pieces: List<Piece>, gap: Str) {
  for char in gap.chars {
    start = pieces.last()?.end else 0
    pieces.push(Piece { start, end: start + char.utf8_size(), is_word: false, said: [] })
  }
}

// Returns each listed word that's spelled as the last of these pieces are, with the piece that it
// starts at. A single word is left out, since it's already said as it's listed.
fn listed_at_end(list: Pronunciations, name: Str, pieces: [Piece]) -> List<(Size, Spoken)> {
  var found = List<(Size, Spoken)>()
  end = pieces[pieces.size - 1].end
  for at, first in reverse pieces {
    if first.is_word and first.end == end { continue }
    stretch = name[first.start..end]
    key = words.key(stretch)
    if stretch.starts_with(" ") or not list.may_end_with(key) { break }
    if list.get(key) is some(spoken) { found.push((at, spoken)) }
  }

  found
}

// Every name ends with this step, where its ways meet whether or not its last piece was said.
const full_stop = Spoken { readings: [[pronunciations.unspoken]] }

// Each piece is said by itself, or as part of a listed word such as wi-fi, 2nd or a.m.
fn sound_by(list: Pronunciations, name: Str) -> Sound {
  pieces = pieces_of(list, name)
  var steps = List<Step>()
  var starts: List<List<Size>> = [[0]]  // for each piece, the numbers of steps that it may follow
  for at, piece in pieces {
    var ends = copy starts[at]
    for word in piece.said {
      steps.push(Step.new(ends, word))
      ends = [steps.size]
    }

    listed = listed_at_end(list, name, pieces[..at + 1])
    if not listed.is_empty() {
      steps.push(Step {
        ways: listed.flat_map(((first, word)) => Step.new(starts[first], word).ways),
      })

      ends.push(steps.size)
    }

    starts.push(ends)
  }

  steps.push(Step.new(starts[pieces.size], full_stop))
  steps
}

fn say(list: Pronunciations, word: Word) -> List<Spoken> {
  key = words.key(word.text)
  if word.kind is :digits { return list.say_number(key) }
  if list.has(key) { return list.say_or_spell(key) }
  letters = key.replace("'", "")
  parts = divide(letters, part => part.char_count() >= 2 and list.has(part)) else [letters]
  parts.flat_map(part => list.say_or_spell(part))
}

// Returns the command that the name sounds like, with its extension or without.
pub fn Vocabulary.command_like(self, name: Str) -> Text? {
  claim (result is not none) == @is_heard_as_command(name)
  claim if @has_command(name) { result is not none }

  whole = @commands.find(@sound(name))
  proof sounds.is_like_itself(@sound(name))
  whole else @commands.find(@sound(words.cut_extension(name).0))
}

// Returns the abbreviation that `name` begins with. In a word that she hasn't listed, such as
// "strutil", several may be run together, or run into listed words.
pub fn Vocabulary.abbreviation_at_start(self, name: [Word]) -> Found? {
  claim if name.first() is some(first) and @abbreviations.has(words.key(first.text)) {
    result is not none
  }

  if @abbreviations.at_start(name) is some(found) { return found }
  key = words.key((try name.first()).text)
  if @pronunciations.has(key) or @abbreviations.is_in_an_expansion(key) { return none }

  // A large list has so many short words that nearly anything could be divided into them.
  parts = try divide(key, part => {
    // In a name, the listed 'em would be the word em, which could be an abbreviation.
    if part.starts_with("'") or part.ends_with("'") { return false }
    shortest = if @abbreviations.has(part) { 2 } else { 3 }
    part.char_count() >= shortest and (@abbreviations.has(part) or @pronunciations.has(part))
  })

  if not parts.any(part => @abbreviations.has(part)) { return none }
  expansion = parts.flat_map(part => @abbreviations.get(part) else words.split(part))
  Found { word_count: 1, expansion }
}

// An extension or a Go file's ending is left alone, since it tells programs what the file is.
pub fn Vocabulary.is_abbreviated(self, name: Str, beside_go: Bool = false) -> Bool {
  claim if @has_short_word(go.cut_suffix(name, beside_go).0) { result }

  @has_abbreviation(go.cut_suffix(name, beside_go).0)
}

pub fn Vocabulary.has_abbreviation(self, text: Str) -> Bool {
  claim if @has_short_word(text) { result }

  stem = words.split(text)
  for at in 0..stem.size {
    if @abbreviation_at_start(stem[at..]) is not none { return true }
  }

  false
}

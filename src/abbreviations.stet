// Her abbreviations, with a line for each:
//
//     cfg   config
//     i18n  internationalization
//     wip   work in progress
import ./lists
import ./words { Word }

pub type Abbreviations {
  expansions: Map<Text, List<Word>>,
  expansion_words: Set<Text>,
  longest_bytes: Size,
}
  claim every key, _ in @expansions { 0 < key.size <= @longest_bytes }

// An abbreviation in a name. It may take up several of the name's words, as i18n does.
pub data Found { word_count: Size, expansion: List<Word> }

// A slash can't be in a name, so it only divides words, as in "input/output". A word's key is
// split again, since a few symbols have keys of two characters.
fn words_of(expansion: Str) -> List<Word> {
  words.split(expansion)
    .flat_map(word => words.split(words.key(word.text)))
    .filter(word => word.text is not "/" | "\0")
    .map(word => Word { ..word, gap: "" })
}

pub fn parse(list: Str) -> Abbreviations {
  claim if succeeds {
    every line in lists.item_lines(list) { result.has(words.key(line.cut_field().0)) }
  }

  lines = lists.item_lines(list)
  var expansions = Map<Text, List<Word>>(), longest_bytes: Size = 0
  for line in lines {
    (short, long) = line.cut_field()
    key = words.key(short)
    expansion = words_of(long)
    if expansion.is_empty() {
      fail line.error("expected an abbreviation and then its words")
    }

    if words.split(key).map(word => word.text).join("") != key {
      fail line.error("an abbreviation can't have punctuation in it")
    }

    // Numbers are what tells names apart, so they have to stay as they are.
    if key.bytes.all(byte => byte.is_digit()) { fail line.error("a number isn't an abbreviation") }
    if expansions.get(key) is some(earlier) and earlier != expansion {
      fail line.error("{key} already stands for something else")
    }

    longest_bytes = max(longest_bytes, key.size)
    expansions[key] = expansion
  }

  var expansion_words = Set<Text>()
  for line in lines {
    for word in expansions[words.key(line.cut_field().0)] {
      // Otherwise each run would expand the names that the last one made.
      if expansions.has(word.text) { fail line.error("{word.text} is itself an abbreviation") }
      expansion_words.add(word.text)
    }
  }

  Abbreviations { expansions, expansion_words, longest_bytes }
}

pub fn Abbreviations.has(self, key: Str) -> Bool { @expansions.has(key) }
pub fn Abbreviations.is_in_an_expansion(self, key: Str) -> Bool { @expansion_words.has(key) }
pub fn Abbreviations.get(self, key: Str) -> List<Word>? { @expansions.get(key) }

// Returns the longest abbreviation that `name` begins with.
pub fn Abbreviations.at_start(self, name: [Word]) -> Found? {
  claim if name.first() is some(first) and @has(words.key(first.text)) { result is not none }

  var key = "", found: Found? = none
  for at, word in name {
    invariant if at == 0 {
      key == ""
    } else {
      found is not none or not @has(words.key(name[0].text))
    }

    if key.size >= @longest_bytes or (at > 0 and not word.gap.is_empty()) { break }
    key.add(words.key(word.text))
    if @get(key) is some(expansion) { found = Found { word_count: at + 1, expansion } }
  }

  found
}

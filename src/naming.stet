// Spells the names that could replace a name, in the style that it's written in.
import system
import unicode
import ./go
import ./vocabulary { Vocabulary }
import ./wildcards
import ./words { Word }

const max_name_bytes = 255  // Linux's limit

fn fits(name: Str) -> Bool { system.raw_name_bytes(name).size <= max_name_bytes }

// How a name's words are joined.
data Style { separator: Text, is_camel_case: Bool }

fn Style.new(stem: Str) -> Style {
  chars = stem.char_list()
  if chars.first_where(char => char is '_' | '-' | ' ') is some(char) {
    return Style { separator: "{char}", is_camel_case: false }
  }

  is_camel_case = chars.any(unicode.is_lower) and chars[1..].any(unicode.is_upper)
  Style { separator: "_", is_camel_case }
}

fn capitalized(word: Str) -> Text {
  first = word.char_list().first() else return ""
  "{unicode.upper_char(first)}{word[first.utf8_size()..]}"
}

// Writes an expansion in the case of the abbreviation that it replaces.
fn Style.cased(self, expansion: [Word], short: Str) -> List<Word> {
  chars = short.char_list()
  is_capitalized = unicode.is_upper(chars[0])
  is_all_capitals = is_capitalized and chars.size > 1 and not chars.any(unicode.is_lower)
  var long = copy expansion
  for at, edit word in long {
    cased = if is_all_capitals and not @is_camel_case {
      unicode.upper(word.text)
    } else if (at == 0 and is_capitalized) or (at > 0 and @is_camel_case) {
      capitalized(word.text)
    } else {
      continue
    }

    // The capital of ı is I, which makes another word, and that could be an abbreviation.
    if words.key(cased) == words.key(word.text) { word.text = cased }
  }

  long
}

fn expand_words(short: [Word], vocabulary: Vocabulary, style: Style) -> List<Word> {
  var long = List<Word>(), at = 0
  while at < short.size {
    found = vocabulary.abbreviation_at_start(short[at..]) else {
      long.push(short[at])
      at += 1
      continue
    }

    abbreviation = short[at..at + found.word_count].map(word => word.text).join("")
    var expansion = style.cased(found.expansion, abbreviation)
    expansion[0].gap = short[at].gap
    long.append(expansion)
    at += found.word_count
  }

  // Words are kept from running together, and from forming another abbreviation.
  separate(edit long, style.separator, (left, right) => words.split(left + right).size < 2)
  if vocabulary.has_abbreviation(words.join(long)) {
    separate(edit long, style.separator, (_, _) => true)
  }

  long
}

fn separate(edit name: List<Word>, separator: Str, is_needed: fn(Str, Str) -> Bool) {
  for at in 1..name.size {
    if name[at].gap.is_empty() and is_needed(name[at - 1].text, name[at].text) {
      name[at].gap = separator
    }
  }
}

// A name that's cut where a number would go. `tail` is the punctuation after the last word.
data Parts { words: List<Word>, tail: Text, suffix: Text }

fn expand_parts(name: Str, vocabulary: Vocabulary, style: Style, beside_go: Bool) -> Parts {
  (body, suffix) = go.cut_suffix(name, beside_go)
  short = words.split(body)
  parts = Parts {
    words: expand_words(short, vocabulary, style),
    tail: body[words.join(short).size..],
    suffix,
  }

  if go.applies_to(name, beside_go) { parts.cut_for_go() } else { parts }
}

// Go looks for a platform before a name's first dot. If an expansion has put one there, as in
// config_windows.v2_test.go, only a number before that dot hides it.
fn Parts.cut_for_go(take self) -> Parts {
  text = words.join(@words) + @tail
  (head, some(rest)) = text.cut('.') else return self
  if go.platform(head) == "" { return self }
  Parts { words: words.split(head), tail: "", suffix: ".{rest}{@suffix}" }
}

// Returns what goes between a number and the extension, which is usually nothing. Straight after a
// number, .1~ reads as a version and so as words. If ~ is an abbreviation, no number would then do.
fn gap_after_number(extension: Str, vocabulary: Vocabulary, style: Style) -> Text {
  if vocabulary.is_abbreviated("2{extension}") { style.separator } else { "" }
}

// The underscores that a new name has to have, which she doesn't say.
pub data Underscores {
  in_front: Bool = false,  // so that Go passes over it
  at_end: Bool = false,    // so that no wildcard matches it
}

fn Underscores.added_to(self, name: Str) -> Text {
  spelled: Text = if @in_front { go.with_underscore(name) } else { name }
  if @at_end { wildcards.marked(spelled) } else { spelled }
}

// A name with its abbreviations expanded.
pub type Expanded {
  old_name: Text,
  beside_go: Bool,
  parts: Parts,
  before_number: Text,
  after_number: Text,
  underscores: Underscores = Underscores {},
}

pub fn expand(name: Str, vocabulary: Vocabulary, beside_go: Bool = false) -> Expanded {
  (stem, extension) = words.cut_extension(name)
  style = Style.new(stem)
  Expanded {
    old_name: name,
    beside_go,
    parts: expand_parts(name, vocabulary, style, beside_go),
    before_number: style.separator,
    after_number: gap_after_number(extension, vocabulary, style),
  }
}

pub fn Expanded.with_underscores(take self, underscores: Underscores) -> Expanded {
  Expanded { ..self, underscores }
}

// Returns the name with no number, or none if it's too long for a name.
pub fn Expanded.plain(self) -> Text? {
  name = @underscores.added_to(words.join(@parts.words) + @parts.tail + @parts.suffix)
  if fits(name) { name } else { none }
}

// Whether Go reads the old name's ending in a numbered name with this stem. It may not if a dot was
// lost with the last words, which brings out a platform that Go hadn't read.
//
// A dash stands in for the number. Like a number, it keeps the stem's last word out of the ending,
// but Go never takes it for a processor, as it does 386. That calls for the next number, which the
// plan sees to, and not for a shorter name.
fn Expanded.keeps_go_ending(self, stem: Str) -> Bool {
  go.ends_alike(@old_name, "{stem}-{@parts.suffix}", @beside_go)
}

// Returns the name with a number before its suffix. It loses its last words if it has to.
pub fn Expanded.numbered(self, number: Int) -> Text {
  all = @parts.words
  for kept in reverse 1..all.size + 1 {
    stem = words.join(all[..kept]) + (if kept == all.size { @parts.tail } else { "" })
    name = @underscores.added_to("{stem}{@before_number}{number}{@after_number}{@parts.suffix}")
    if fits(name) and @keeps_go_ending(stem) { return name }
  }

  @underscores.added_to("{number}{@after_number}{go.short_suffix(@old_name, @beside_go)}")
}

// Spells the names that could replace a name, in the style that it's written in.
import system
import unicode
import ./go
import ./vocabulary { Vocabulary }
import ./wildcards
import ./words { Word }

const max_name_bytes = 255  // Linux's limit

fn fits(name: Str) -> Bool { system.raw_name_bytes(name).size <= max_name_bytes }

// A name with its abbreviations expanded.
pub type Expanded {
  old_name: Text,
  words: List<Word>,
  tail: Text,
  suffix: Text,  // what comes after a number
  separator: Text,
  after_number: Text,
  beside_go: Bool,
  needs_underscore: Bool,  // in front, so that Go passes over it
  needs_mark: Bool,        // at the end, so that no wildcard matches it
}

fn capitalized(word: Str) -> Text {
  first = word.char_list().first() else return ""
  "{unicode.upper_char(first)}{word[first.utf8_size()..]}"
}

// Writes an expansion in the case of the abbreviation that it replaces.
fn styled(expansion: [Word], short: Str, is_camel_case: Bool) -> List<Word> {
  chars = short.char_list()
  is_capitalized = unicode.is_upper(chars[0])
  is_all_capitals = is_capitalized and chars.size > 1 and not chars.any(unicode.is_lower)
  var long = copy expansion
  for at, edit word in long {
    cased = if is_all_capitals and not is_camel_case {
      unicode.upper(word.text)
    } else if (at == 0 and is_capitalized) or (at > 0 and is_camel_case) {
      capitalized(word.text)
    } else {
      continue
    }

    // The capital of ı is I, which makes another word, and that could be an abbreviation.
    if words.key(cased) == words.key(word.text) { word.text = cased }
  }

  long
}

fn separator_in(stem: Str) -> Text? {
  stem.char_list().first_where(char => char is '_' | '-' | ' ').map(char => "{char}")
}

pub fn expand(
  name: Str,
  vocabulary: Vocabulary,
  beside_go: Bool = false,
  needs_underscore: Bool = false,
  needs_mark: Bool = false,
) -> Expanded {
  (stem, extension) = words.cut_extension(name)
  separator = separator_in(stem) else "_"
  is_camel_case = separator_in(stem) is none
    and stem.char_list().any(unicode.is_lower)
    and stem.char_list()[1..].any(unicode.is_upper)

  (body, suffix) = go.cut_suffix(name, beside_go)
  short = words.split(body)
  var long = List<Word>(), at = 0
  while at < short.size {
    found = vocabulary.abbreviation_at_start(short[at..]) else {
      long.push(short[at])
      at += 1
      continue
    }

    abbreviation = short[at..at + found.word_count].map(word => word.text).join("")
    var expansion = styled(found.expansion, abbreviation, is_camel_case)
    expansion[0].gap = short[at].gap
    long.append(expansion)
    at += found.word_count
  }

  // Words are kept from running together, and from forming another abbreviation.
  separate(edit long, separator, (left, right) => words.split(left + right).size < 2)
  if vocabulary.has_abbreviation(words.join(long)) {
    separate(edit long, separator, (_, _) => true)
  }

  // Straight after a number, .1~ reads as a version. If ~ is an abbreviation, no number would do.
  after_number: Text = if vocabulary.is_abbreviated("2{extension}") { separator } else { "" }
  tail = body[words.join(short).size..]
  expanded = Expanded {
    old_name: name,
    words: long,
    tail,
    suffix,
    separator,
    after_number,
    beside_go,
    needs_underscore,
    needs_mark,
  }

  // If the words before a dot now name a platform, only a number before that dot hides it from Go.
  text = words.join(long) + tail
  if go.applies_to(name, beside_go)
      and text.cut('.') is (head, some(rest))
      and go.platform(head) != "" {
    return Expanded { ..expanded, words: words.split(head), tail: "", suffix: ".{rest}{suffix}" }
  }

  expanded
}

fn separate(edit name: List<Word>, separator: Str, is_needed: fn(Str, Str) -> Bool) {
  for at in 1..name.size {
    if name[at].gap.is_empty() and is_needed(name[at - 1].text, name[at].text) {
      name[at].gap = separator
    }
  }
}

fn Expanded.spell(self, name: Str) -> Text {
  spelled: Text = if @needs_underscore { go.with_underscore(name) } else { name }
  if @needs_mark { wildcards.marked(spelled) } else { spelled }
}

// Returns the name with no number, or none if it's too long for a name.
pub fn Expanded.plain(self) -> Text? {
  name = @spell(words.join(@words) + @tail + @suffix)
  if fits(name) { name } else { none }
}

// Returns the name with a number before its suffix. It loses its last words if it has to.
pub fn Expanded.numbered(self, number: Int) -> Text {
  for kept in reverse 1..@words.size + 1 {
    stem = words.join(@words[..kept]) + (if kept == @words.size { @tail } else { "" })
    name = @spell("{stem}{@separator}{number}{@after_number}{@suffix}")

    // Losing a dot with those words could bring out a platform that Go hadn't read.
    keeps_ending = go.ends_alike(@old_name, "{stem}-{@suffix}", @beside_go)
    if fits(name) and keeps_ending { return name }
  }

  @spell("{number}{@after_number}{go.short_suffix(@old_name, @beside_go)}")
}

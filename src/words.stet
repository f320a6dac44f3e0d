// Takes a name apart into the words that a person would say.
import unicode
import ./wildcards

pub type Kind = letters | digits | symbol

// `gap` is the silent punctuation before the word, which is empty in camelCase.
pub data Word { gap: Text, text: Text, kind: Kind }

// The form in which a word is looked up in her lists.
pub fn key(word: Str) -> Text { unicode.name_key(word).replace("’", "'") }

// A longer tail is taken for part of the stem, so that a new name always has room for a number.
const max_extension_bytes = 64

// Returns the stem and the extension, which has its dots, as in ("backup", ".tar.gz"). A link's
// mark goes with the extension, as in ("config", ".c_"), and so do the ends of .c++ and .txt~.
pub fn cut_extension(name: Str) -> (Str, Str) {
  claim result.0.bytes + result.1.bytes == name.bytes
  claim result.1 == "" or (result.1[0] == '.' and result.0 != "")
  claim every byte in result.1.trim_suffix("_").trim_suffix("~").trim_suffix("++").bytes {
    byte == '.' or byte.is_letter() or byte.is_digit()
  }

  unmarked = wildcards.unmarked(name)
  bare = unmarked.trim_suffix("~").trim_suffix("++")
  var stem = name, rest = bare
  while rest.cut_last('.') is (before, some(part)) and not before.is_empty() {
    invariant rest.size <= stem.size <= name.size
    invariant rest.bytes == name.bytes[..rest.size] and stem.bytes == name.bytes[..stem.size]
    invariant every at in rest.size..bare.size {
      name[at] == '.' or name[at].is_letter() or name[at].is_digit()
    }

    is_plain = not part.is_empty() and part.bytes.all(byte => byte.is_letter() or byte.is_digit())
    if not is_plain or unmarked.size - before.size > max_extension_bytes { break }

    // Of numbers, only a manual's section starts an extension, as in ls.1. So "notes 1.2.txt" keeps
    // its version in its stem.
    is_section = part.size == 1 and not before[before.size - 1].is_digit()
    if is_section or part.bytes.any(byte => byte.is_letter()) { stem = before }
    rest = before
  }

  (stem, name[stem.size..])
}

fn is_apostrophe(char: Char) -> Bool { char is '\'' | '’' }

fn is_silent(char: Char) -> Bool {
  char is '_' | '-' | '.' | ',' | '(' | ')' | '[' | ']' or is_apostrophe(char) or char.is_space()
}

fn is_letter_or_accent(char: Char) -> Bool {
  unicode.is_letter(char) or unicode.category(char) is :nonspacing_mark | :spacing_mark
}

// Returns none for punctuation that isn't said.
fn kind_at(chars: [Char], at: Size) -> Kind? {
  char = chars[at]
  is_between_letters = 0 < at < chars.size - 1
    and is_letter_or_accent(chars[at - 1])
    and is_letter_or_accent(chars[at + 1])
  if is_letter_or_accent(char) or (is_apostrophe(char) and is_between_letters) { return :letters }
  if char is '0'..='9' { return :digits }
  if is_silent(char) { none } else { :symbol }
}

fn is_lower_at(chars: [Char], at: Int) -> Bool {
  chars.get(at) is some(char) and unicode.is_lower(char)
}

// Whether a capital begins a new word, as the C of userConfig and the S of HTTPServer do. The F of
// the plural PDFs doesn't.
fn is_hump(chars: [Char], at: Size) -> Bool {
  if at == 0 or not unicode.is_upper(chars[at]) { return false }
  if unicode.is_lower(chars[at - 1]) { return true }
  is_plural = chars.get(at + 1) == 's' and not is_lower_at(chars, at + 2)
  unicode.is_upper(chars[at - 1]) and is_lower_at(chars, at + 1) and not is_plural
}

pub fn split(text: Str) -> List<Word> {
  chars = text.char_list()
  var words = List<Word>(), gap = ""
  for at, char in chars {
    kind = kind_at(chars, at) else {
      gap.push_char(char)
      continue
    }

    may_continue = gap.is_empty() and kind is not :symbol and not is_hump(chars, at)
    if may_continue and words.last()?.kind == kind {
      words[words.size - 1].text.push_char(char)
    } else {
      words.push(Word { gap: replace(edit gap, ""), text: "{char}", kind })
    }
  }

  words
}

// Undoes `split`, apart from any punctuation after the last word.
pub fn join(words: [Word]) -> Text { words.map(word => word.gap + word.text).join("") }

// Finds which of many phrases a file has, where they aren't just part of a longer word.

pub type Phrase = List<u8>

spec fn is_apart(text: [u8], at: Int) -> Bool {
  not (text.get(at) is some('a'..='z' | 'A'..='Z' | '0'..='9' | '_'))
}

spec fn stands_at(text: [u8], phrase: [u8], start: Int) -> Bool {
  0 <= start < start + phrase.size <= text.size
    and text[start..start + phrase.size] == phrase
    and is_apart(text, start - 1)
    and is_apart(text, start + phrase.size)
}

// Whether the text has the phrase, with no letter, digit or underscore on either side.
pub spec fn stands_in(text: [u8], phrase: [u8]) -> Bool {
  any start in 0..text.size { stands_at(text, phrase, start) }
}

pub type Search {
  pub readonly phrases: Set<Phrase>,
  // Each phrase, cut at every place where a match could end. So one lookup rules out most words.
  beginnings: Set<Phrase>,
  longest: Size,
}
  claim every phrase in @phrases {
    phrase.size <= @longest and has_beginnings(@beginnings, phrase)
  }

spec fn has_beginnings(beginnings: Set<Phrase>, phrase: [u8]) -> Bool {
  every end in 1..phrase.size + 1 {
    if can_end(phrase, end) { beginnings.has(phrase[..end]) }
  }
}

fn is_word_byte(byte: u8) -> Bool { byte.is_letter() or byte.is_digit() or byte == '_' }

const context_bytes = 3  // how far back `can_start` looks

// A name may also come straight after an escape or an option, as in "\nname", %2Fname and -Iname.
// A phrase that starts with a slash or a quote may come after anything, as in r'name'.
fn can_start(text: [u8], at: Size) -> Bool {
  at == 0
    or not is_word_byte(text[at - 1])
    or text[at] is '/' | '"' | '\''
    or (at >= 2 and text[at - 2] is '\\' | '-')
    or (at >= 3 and text[at - 3] == '%')
}

fn can_end(text: [u8], at: Size) -> Bool {
  at == text.size or not is_word_byte(text[at]) or not is_word_byte(text[at - 1])
}

pub fn Search.new() -> Search { Search { phrases: Set(), beginnings: Set(), longest: 0 } }

fn add_beginnings(edit beginnings: Set<Phrase>, phrase: [u8]) {
  claim has_beginnings(beginnings, phrase)
  claim every earlier in old beginnings { beginnings.has(earlier) }

  for end in 1..phrase.size + 1 {
    if can_end(phrase, end) { beginnings.add(phrase[..end]) }
  }
}

pub fn Search.add(edit self, phrase: [u8]) {
  claim @phrases.has(phrase) and every earlier in old @phrases { @phrases.has(earlier) }

  add_beginnings(edit @beginnings, phrase)
  @phrases.add(phrase)
  @longest = max(@longest, phrase.size)
}

pub fn Search.add_all(edit self, phrases: [Phrase]) {
  claim every phrase in phrases { @phrases.has(phrase) }
  claim every earlier in old @phrases { @phrases.has(earlier) }

  for phrase in phrases { @add(phrase) }
}

fn Search.find_at(self, text: [u8], start: Size, edit found: Set<Phrase>) {
  claim every earlier in old found { found.has(earlier) }

  // The shortcuts miss no phrase.
  claim every end in start + 1..text.size + 1 {
    if can_end(text, end) and @phrases.has(text[start..end]) { found.has(text[start..end]) }
  }

  for end in start + 1..min(start + @longest, text.size) + 1 {
    if not can_end(text, end) { continue }
    if not @beginnings.has(text[start..end]) { return }
    if @phrases.has(text[start..end]) { found.add(text[start..end]) }
  }
}

spec fn Search.has_found(self, text: [u8], from: Int, to: Int, found: Set<Phrase>) -> Bool {
  every phrase in @phrases {
    every start in from..to {
      if stands_at(text, phrase, start) { found.has(phrase) }
    }
  }
}

// Finds the phrases that start between `from` and `to`.
fn Search.find_between(self, text: [u8], from: Size, to: Size, edit found: Set<Phrase>) {
  claim every earlier in old found { found.has(earlier) }
  claim @has_found(text, from, to, found)

  for start in from..to {
    if can_start(text, start) { @find_at(text, start, edit found) }
  }
}

// A search of one file, which comes in pieces, so that a large one needn't fit in memory.
pub type Scan {
  pub readonly search: read Search,
  held: List<u8> = [],
  next_start: Size = 0,
  found: Set<Phrase> = Set(),
  pub readonly text: ProofOnly<List<u8>> = proof_only([]),  // all of the pieces so far
}
  claim @next_start <= @held.size <= @text.size and @held == @text[@text.size - @held.size..]
  claim @next_start > 0 or @held.size == @text.size
  claim @next_start == 0 or @next_start + @search.longest <= @held.size
  claim @search.has_found(@text, 0, @text.size - @held.size + @next_start, @found)

pub fn Scan.new(search: Search) -> Scan {
  claim identical(result.search, search) and result.text.is_empty()

  Scan { search }
}

pub fn Scan.add(edit self, piece: [u8]) {
  claim identical(@search, old @search) and @text == old @text + piece

  @held.extend(piece)
  @text = proof_only(@text + piece)

  // A match that starts any later may depend on what hasn't arrived.
  ready = @held.size - @search.longest
  if ready <= @next_start { return }
  @search.find_between(@held, @next_start, ready, edit @found)
  @next_start = min(ready, context_bytes)
  @held.remove_range(0, ready - @next_start)
}

pub fn Scan.finish(take self) -> Set<Phrase> {
  // However the text was cut, no phrase is missed.
  claim every phrase in old @search.phrases {
    if stands_in(old @text, phrase) { result.has(phrase) }
  }

  @search.find_between(@held, @next_start, @held.size, edit @found)
  @found
}

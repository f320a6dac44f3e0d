// Her pronunciation list, in the format of the CMU Pronouncing Dictionary:
//
//     read     R IY1 D
//     read(2)  R EH1 D  # the past tense
import ./lists
import ./words

// A phoneme of her list is its position there. A bare character gets a negative number, and so
// sounds only like itself.
pub type Phoneme = Int

// One way to say a word.
pub type Reading = List<Phoneme> where it.size > 0

// The ways to say one word.
pub data Spoken { readings: List<Reading> } where readings.size > 0

pub type Pronunciations {
  by_word: Map<Text, Spoken>,
  tails: Set<Text>,  // the ends of words that start at a non-letter, as the -fi of wi-fi does
}

fn is_non_letter(byte: u8) -> Bool { byte < 0x80 and not byte.is_letter() }

// Turns "read(2)" into "read".
fn without_variant(head: Str) -> Str {
  inside = head.strip_suffix(")") else return head
  (word, some(number)) = inside.cut_last('(') else return head
  if number.parse_digits(10) is none { head } else { word }
}

// Stress is dropped, because a recognizer can't be relied on to hear it.
fn without_stress(phoneme: Str) -> Str {
  has_stress = phoneme.size > 1 and phoneme[phoneme.size - 1] is '0'..='2'
  if has_stress { phoneme[..phoneme.size - 1] } else { phoneme }
}

pub fn parse(list: Str) -> Pronunciations {
  var by_word = Map<Text, Spoken>(), numbers = Map<Text, Phoneme>()
  for line in lists.item_lines(list) {
    (head, rest) = line.cut_field()
    var phonemes = List<Phoneme>()
    for phoneme in rest.cut('#').0.words() {
      unused_number = numbers.size
      phonemes.push(numbers.get_or_insert(without_stress(phoneme), unused_number))
    }

    if phonemes.is_empty() { fail line.error("expected a word and then its phonemes") }
    key = words.key(without_variant(head))
    edit spoken = by_word.get_or_insert(key, Spoken { readings: [phonemes] })
    spoken.readings.push_unique(phonemes)
  }

  var tails = Set<Text>()
  for key, _ in by_word {
    for at, byte in key.bytes {
      if is_non_letter(byte) { tails.add(key[at..]) }
    }
  }

  Pronunciations { by_word, tails }
}

pub fn Pronunciations.has(self, key: Str) -> Bool { @by_word.has(key) }
pub fn Pronunciations.get(self, key: Str) -> read Spoken? { @by_word.get(key) }

// Returns false only if no listed word ends with this. Few have a digit or punctuation in them, so
// that soon ends a search through a long name.
pub fn Pronunciations.may_end_with(self, key: Str) -> Bool {
  if key.get(0) is some(first) and is_non_letter(first) { @tails.has(key) } else { true }
}

fn letter(char: Char) -> Phoneme { -1 - Int(char) }

// No name has this sound, since it's the bare character NUL, which Linux doesn't allow in one.
pub const unspoken: Phoneme = letter('\0')

// Says a word as her list does, or else spells it out.
pub fn Pronunciations.say(self, key: Str) -> List<Spoken> {
  if @by_word.get(key) is some(spoken) { return [spoken] }
  key.char_list().map(char => @by_word.get("{char}") else Spoken { readings: [[letter(char)]] })
}

// Like `say`, but the word's bare letters are one more reading, the last. So two names with the
// same letters sound alike, however each was divided into words.
pub fn Pronunciations.say_or_spell(self, key: Str) -> List<Spoken> {
  letters = key.char_list().map(letter)
  var said = @say(key)
  for at, edit spoken in said {
    spoken.readings.push_unique(if @has(key) { letters } else { [letters[at]] })
  }

  said
}

// Returns what two words that sound the same have in common, such as "right" and "write". That's
// all but the last reading, which is where `say_or_spell` puts the letters.
//
// A number that she lists isn't spelled, so it loses a real reading if it has several. No harm
// comes of that, since words with the same key still share their first.
pub fn Spoken.key(self) -> Spoken {
  claim result.readings[0] == @readings[0]

  Spoken { readings: copy @readings[..max(@readings.size - 1, 1)] }
}

const below_twenty: List<Text> = [
  "zero", "one", "two", "three", "four", "five", "six", "seven", "eight", "nine", "ten", "eleven",
  "twelve", "thirteen", "fourteen", "fifteen", "sixteen", "seventeen", "eighteen", "nineteen",
]

const tens_from_twenty: List<Text> = [
  "twenty", "thirty", "forty", "fifty", "sixty", "seventy", "eighty", "ninety",
]

// A number from 10 to 99 is said whole, and any other a digit at a time, unless her list has it.
pub fn Pronunciations.say_number(self, digits: Str) -> List<Spoken> {
  if @has(digits) { return @say(digits) }
  if digits.size > 2 or (digits.size == 2 and digits[0] == '0') {
    return digits.char_list().flat_map(digit => @say_number("{digit}"))
  }

  number = digits.to_int() else panic("a number has only digits")
  if number < 20 { return @say_or_spell(below_twenty[number]) }
  tens = @say_or_spell(tens_from_twenty[number / 10 - 2])
  if number % 10 == 0 { tens } else { tens + @say_or_spell(below_twenty[number % 10]) }
}

// What her lists have in common: a line for each item, with blank lines and comments between.

pub data Line { number: Int, text: Str }
pub data BadLine { number: Int, problem: Text }

// Comments start with #, or with ;;; as in the CMU Pronouncing Dictionary.
pub fn item_lines(list: Str) -> List<Line> {
  claim every line in list.trim_prefix("\u{feff}").lines() {
    text = line.trim()
    is_comment = text.starts_with("#") or text.starts_with(";;;")
    text.is_empty() or is_comment or any item in result { item.text == text }
  }

  var items = List<Line>()
  for index, line in list.trim_prefix("\u{feff}").lines() {
    text = line.trim()
    if text.is_empty() or text.starts_with("#") or text.starts_with(";;;") { continue }
    items.push(Line { number: index + 1, text })
  }

  items
}

pub fn Line.error(self, problem: Str) -> BadLine { BadLine { number: @number, problem } }

// Returns the line's first field and the rest, which may be empty.
pub fn Line.cut_field(self) -> (Str, Str) {
  end = @text.bytes.find_where(byte => byte.is_space()) else @text.size
  (@text[..end], @text[end..].trim())
}

expect item_lines("\u{feff}a\r\n\n# b\n;;; c\n d\te f ")
    .map(line => (line.number, line.cut_field()))
  == [(1, ("a", "")), (5, ("d", "e f"))]

// Reads a file as UTF-16, if it starts with a byte-order mark, as Windows writes it.
import io

// Passes on the file's text in pieces, or nothing unless its first bytes, `start`, are such a mark.
pub fn decode(file: io.File, start: [u8], add: fn(Str)) {
  mark = start.be16(0) else return
  if mark is not 0xfeff | 0xfffe { return }
  var input = file.reader()
  while input.fill(4) >= 2 {
    var units = input.buffered()
      .chunks(2)
      .filter_map(pair => if mark == 0xfeff { pair.be16(0) } else { pair.le16(0) })

    // The first half of a character waits for its second.
    if units.size > 1 and units.last() is some(0xd800..=0xdbff) { _ = units.pop() }
    add(Text.from_utf16(units))
    input.skip(2 * units.size)
  }
}

// Reads a file as UTF-16, if it starts with a byte-order mark, as Windows writes it.
import io

// Passes on the file's text in pieces, or nothing if it has no such mark.
pub fn decode(file: io.File, add: fn(Str)) {
  mark = file.read_exact(0, 2)?.be16(0) else return
  if mark is not 0xfeff | 0xfffe { return }
  var input = file.reader()
  while input.fill(4) >= 2 {
    var units = input.buffered()
      .chunks(2)
      .filter_map(pair => if mark == 0xfeff { pair.be16(0) } else { pair.le16(0) })

    // The first half of a character waits for its second.
    if units.size > 1 and units.last() is some(0xd800..=0xdbff) { _ = units.pop() }
    add(Text.from_utf16(units))
    input.skip(2 * units.size)
  }
}

fn found_in(text: Str, cut: Size) -> List<Text> {
  var scan = Scan.new()
  for piece in text.bytes.chunks(cut) { scan.add(piece) }
  scan.finish().keys().sorted()
}

test "a wildcard is found after anything, however the text is cut" {
  extension = each(".c", ".cc", ".cpp", ".cxx")
  text = each("", "cc src/test_", "a*", "**/") + "*{extension}" + each("", ")", "_old", ".in", "*")
  expect found_in(text, each(1..8)) == [extension]
}

test "it isn't found with a letter or a digit after it, or for another extension" {
  expect found_in(each("*.css", "*.c9", "*.cppm", "*.C", "*.[ch]", "* .c"), each(1..8)).is_empty()
}

test "only an underscore after one of the extensions is a mark" {
  expect unmarked("a.cxx_") == "a.cxx"
  name = each("a.c", "a.c__", "a.h_", "ac_")
  expect unmarked(name) == name
}

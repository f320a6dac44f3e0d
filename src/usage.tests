test "counts add up, for a file and the folders above it" {
  usage = parse(
    "  4 a/my notes\n1 ./a/../a/my notes\n2 /top/a/b\n9 /topmost/a\n9 ../a",
    "/top",
    _ => none,
  )
  expect usage.of("a/my notes") == 5
  expect usage.of("a") == 7
  expect usage.of("b") == 0
}

test "a line without a count and a path is refused, and so is a count that overflows" {
  line = each("notes", "3", "-1 notes", "9223372036854775807 a", "99999999999999999999 a")
  expect parse("1 a\n{line}", "/", _ => none) fails lists.BadLine { number: 2, .. }
}

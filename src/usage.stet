// How often she uses each file, in the form that `sort | uniq -c` prints:
//
//     41 src/main.py
//      7 /home/ann/project/notes.txt
import ./lists
import ./tree

pub type Usage { counts: Map<Text, Size> }

// A path is absolute, or else relative to the tree, whose own absolute path is `top`. One that
// isn't in the tree is passed over, since a history has many of those.
pub fn parse(list: Str, top: Str) -> Usage {
  top_names = tree.names_in(top)
  var counts = Map<Text, Size>()
  for line in lists.item_lines(list) {
    (digits, file) = line.cut_field()
    count = digits.parse_digits(10) else fail line.error("expected a count and then a path")
    if file.is_empty() { fail line.error("expected a count and then a path") }
    names = resolved(if file.starts_with("/") { file } else { "{top}/{file}" })
    if names.first_items(top_names.size) != top_names { continue }

    // Using a file is also using each folder above it.
    var path = ""
    for name in names[top_names.size..] {
      path = tree.join(path, name)
      edit total = counts.get_or_insert(path, 0)
      total = Size.of(i128(total) + count) else fail line.error("the count is too large")
    }
  }

  Usage { counts }
}

fn resolved(path: Str) -> List<Text> {
  var names = List<Text>()
  for name in tree.names_in(path) {
    if name == ".." { _ = names.pop() } else { names.push(name) }
  }

  names
}

pub fn Usage.of(self, path: Str) -> Size { @counts.get(path) else 0 }

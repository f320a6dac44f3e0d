// How often she uses each file, in the form that `sort | uniq -c` prints:
//
//     41 src/main.py
//      7 /home/ann/project/notes.txt
import ./lists
import ./tree

pub type Usage { counts: Map<Text, Size> }

// A path is absolute, or else relative to the tree, whose own absolute path is `top`. One that
// isn't in the tree is passed over, since a history has many of those. `follow` returns where a
// path leads, if it leads anywhere.
pub fn parse(list: Str, top: Str, follow: fn(Str) -> Text?) -> Usage {
  var counts = Map<Text, Size>()
  for line in lists.item_lines(list) {
    (digits, file) = line.cut_field()
    count = digits.parse_digits(10) else fail line.error("expected a count and then a path")
    if file.is_empty() { fail line.error("expected a count and then a path") }
    written: Text = if file.starts_with("/") { file } else { "{top}/{file}" }

    // Using a link is also using what it leads to.
    var used = Set.of(paths_to(written, top))
    if follow(written) is some(real) { used.extend(paths_to(real, top)) }
    for path in used {
      edit total = counts.get_or_insert(path, 0)
      total = Size.of(i128(total) + count) else fail line.error("the count is too large")
    }
  }

  Usage { counts }
}

// Returns the file's path in the tree and those of the folders above it, which are used with it.
fn paths_to(file: Str, top: Str) -> List<Text> {
  below = tree.names_below(top, resolved(file)) else return []
  List.filled_by(below.size, at => below[..at + 1].join("/"))
}

// A history has paths that no longer lead anywhere, or that she may not follow.
pub fn follow_links(path: Str) -> Text? {
  tree.real_path(path) catch _ { none }
}

fn resolved(path: Str) -> List<Text> {
  var names = List<Text>()
  for name in tree.names_in(path) {
    if name == ".." { _ = names.pop() } else { names.push(name) }
  }

  names
}

pub fn Usage.of(self, path: Str) -> Size { @counts.get(path) else 0 }

// The part of the tree that a run may change, which she chooses with --only.
import io
import system
import ./tree

// Each path is relative to the top of the tree, and has no link in it. The top's own is "".
pub data Choice { paths: Set<Text> }

pub fn Choice.whole_tree() -> Choice { Choice { paths: Set.of([Text("")]) } }

// Whether the entry at `path` is chosen, or is inside a folder that is.
pub spec fn Choice.covers(self, path: Str) -> Bool {
  opaque

  any chosen in @paths {
    chosen == "" or path == chosen or path.starts_with(chosen + "/")
  }
}

pub fn Choice.has(self, path: Str) -> Bool {
  claim result == @covers(path)

  if @paths.has("") or @paths.has(path) { return true }
  for end in 0..path.size {
    if path[end] == '/' and @paths.has(path[..end]) { return true }
  }

  false
}

type Problem = empty | outside | unreachable(system.FsError)

pub data BadPath { typed: Text, problem: Problem }
pub data BadPaths { paths: List<BadPath> }

pub BadPath is Shown {
  fn text(self) -> LogLine {
    match @problem {
      :empty => "--only {@typed}: the path is empty"
      :outside => "--only {@typed}: it leads out of the tree"
      :unreachable(reason) => "--only {@typed}: {reason}"
    }
  }
}

// Returns where a path leads in the tree, whose own absolute path is `top`.
fn locate(typed: Str, top: Str) -> Text {
  if typed.is_empty() { fail Problem.empty }

  // The system would refuse a slash after a file's name.
  names = tree.names_in(if typed.starts_with("/") { typed } else { "{top}/{typed}" })
  real = tree.real_path("/" + names.join("/")) catch e { fail Problem.unreachable(e.reason) }
  below = tree.names_below(top, tree.names_in(real)) else fail Problem.outside
  below.join("/")
}

// Returns what she chose by these paths. `place` is where the top of the tree is. Call this with
// the tree locked, since another run may rename what they lead to.
pub fn resolve(typed_paths: [Text], place: Path) -> Choice {
  // Without --only, every entry is chosen.
  claim if typed_paths.is_empty() {
    succeeds and every path: Text { result.covers(path) }
  }

  // With it, just what the paths lead to is chosen, and nothing is unless they all lead somewhere.
  claim if succeeds and not typed_paths.is_empty() {
    (every path in result.paths {
      any locate(typed, _) returned found { found == path and typed_paths.has(typed) }
    })
      and every given in typed_paths {
        any locate(typed, _) returned found { typed == given and result.paths.has(found) }
      }
  }

  if typed_paths.is_empty() { return Choice.whole_tree() }
  top = io.real_path(place)
  var paths = Set<Text>(), refused = List<BadPath>()
  for typed in typed_paths {
    path = locate(typed, top) catch problem {
      refused.push(BadPath { typed, problem })
      continue
    }

    paths.add(path)
  }

  if not refused.is_empty() { fail BadPaths { paths: refused } }
  Choice { paths }
}

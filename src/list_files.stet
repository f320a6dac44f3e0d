// Her lists may be inside the tree. They're full of names, but depend on none of them. And their
// own paths have to last, or she couldn't give the same command again.
import cli
import io
import ./tree { Listing, Node }

pub type ListFiles { stats: List<io.Stat>, typed_names: Set<Text> }

pub fn identify(files: [cli.File?]) -> ListFiles {
  var stats = List<io.Stat>(), typed_names = Set<Text>()
  for given in files {
    file = given else continue
    if io.stat(file.path()) is some(stat) { stats.push(stat) }
    typed_names.extend(tree.names_in(file.text()))
  }

  ListFiles { stats, typed_names }
}

pub fn ListFiles.has(self, node: Node) -> Bool { @stats.any(stat => stat.is_same_file(node.stat)) }

// Returns the paths of the lists, of links that she may have named them by, and of the folders
// above those.
pub fn ListFiles.paths_in(self, listings: [Listing]) -> Set<Text> {
  var paths = Set<Text>()
  for listing in listings {
    for node in listing.nodes {
      is_typed_link = node.stat.kind is :link and @typed_names.has(node.name)
      if @has(node) or is_typed_link { paths.add(node.path) }
      if paths.has(node.path) { paths.add(listing.path) }
    }
  }

  paths
}

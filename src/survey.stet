// Looks at the whole tree, and plans each folder's changes. Nothing here changes anything.
import io
import system { FileTime }
import ./conventions
import ./go
import ./list_files { ListFiles }
import ./mentions { Mentions }
import ./naming
import ./plan { Change, Entry, Standing }
import ./tree { Listing, Node }
import ./usage { Usage }
import ./vocabulary { Vocabulary }

// What she has told the program.
pub data Wishes {
  vocabulary: Vocabulary,
  usage: Usage,
  kept: Set<Text>,
  ignored: Set<Text>,
  list_files: ListFiles,
}

pub data FolderPlan { path: Text, changes: List<Change> }

fn Wishes.skips(self, path: Str) -> Bool {
  conventions.is_never_read(path) or tree.names_in(path).any(name => @ignored.has(name))
}

fn Wishes.reads(self, node: Node) -> Bool { not node.is_skipped and not @list_files.has(node) }

fn standing(
  node: Node,
  wishes: Wishes,
  mentions: Mentions,
  list_paths: Set<Text>,
  holds_go: Bool,
) -> Standing {
  claim if result is :free { mentions.of(node) is none and not wishes.kept.has(node.name) }

  if node.is_skipped or tree.names_in(node.path).any(name => conventions.belongs_to_tools(name)) {
    return :off_limits
  }

  if mentions.of(node) is some(other) { return :needed("mentioned in {other}") }
  if list_paths.has(node.path) { return :needed("leads to one of the lists") }
  if wishes.kept.has(node.name) { return :needed("kept by --keep") }
  is_go_folder = holds_go and go.special_folders.has(node.name)
  if conventions.is_looked_for(node.name) or is_go_folder { return :needed("tools look for it") }
  :free
}

// Returns when a file below each folder was last changed. A folder's own time says less, and this
// program's renames would move it.
fn newest_files(listings: [Listing]) -> Map<Text, FileTime> {
  var times = Map<Text, FileTime>()
  for listing in listings {
    below = listing.nodes
      .filter(node => node.stat.kind is :file | :folder)
      .map(node => times.get(node.path) else node.stat.modified)
    if below.max() is some(newest) { times[listing.path] = newest }
  }

  times
}

// Returns the paths of the folders that have a Go file somewhere inside.
fn folders_with_go(listings: [Listing]) -> Set<Text> {
  var paths = Set<Text>()
  for listing in listings {
    if listing.nodes.any(node => go.is_source(node.name) or paths.has(node.path)) {
      paths.add(listing.path)
    }
  }

  paths
}

fn expanded_names(listings: [Listing], vocabulary: Vocabulary) -> List<Text> {
  names = Set.of(listings.flat_map(listing => listing.nodes.map(node => node.name)))
  names
    .filter(name => vocabulary.is_abbreviated(name))
    .filter_map(name => naming.expand(name, vocabulary).plain())
    .flat_map(name => if go.is_source(name) { [name, go.with_underscore(name)] } else { [name] })
}

// Returns the folders that need changes, each after the ones inside it.
pub fn plan_tree(top: io.Folder, wishes: Wishes) -> List<FolderPlan> {
  listings = tree.list(top, path => wishes.skips(path))
  list_paths = wishes.list_files.paths_in(listings)
  expansions = expanded_names(listings, wishes.vocabulary)
  found = mentions.gather(top, listings, expansions, node => wishes.reads(node))

  // An entry that took an ignored name would be missing from what the next run sees.
  var reserved = Set.of(expansions.filter(name => found.asks_for(name))).union(wishes.ignored)
  go_folders = folders_with_go(listings)
  if not go_folders.is_empty() { reserved.extend(go.special_folders) }
  folder_times = newest_files(listings)
  var plans = List<FolderPlan>()
  for listing in listings {
    entries = listing.nodes.map(node => Entry {
      name: node.name,
      standing: standing(node, wishes, found, list_paths, holds_go: go_folders.has(node.path)),
      alias_of: node.alias_of(),
      holds_go: go_folders.has(node.path),
      uses: wishes.usage.of(node.path),
      modified: folder_times.get(node.path) else node.stat.modified,
    })

    changes = plan.for_folder(entries, wishes.vocabulary, reserved)
    if not changes.is_empty() { plans.push(FolderPlan { path: listing.path, changes }) }
  }

  plans
}

// What's known of the whole tree, and what that makes of each entry for its folder's plan.
import io
import system { FileTime }
import ./choice { Choice }
import ./conventions
import ./entries { Entry, Standing }
import ./go
import ./mentions { Mentions }
import ./naming
import ./python
import ./references { References }
import ./requests { Requests }
import ./side_files
import ./survey
import ./tree { Listing, Node }
import ./vocabulary { Vocabulary }
import ./wishes { Wishes }

pub type Findings {
  pub readonly chosen: Choice,
  pub readonly mentions: Mentions,
  pub readonly requests: Requests,
  list_paths: Set<Text>,
  chain_ends: Map<Text, Text>,
  left_alone: Set<Text>,
  folders_with_go_below: Set<Text>,
  python_packages: Set<Text>,
  links_like_side_files: Set<Text>,
  folder_times: Map<Text, FileTime>,
}

pub fn Findings.new(
  top: io.Folder,
  listings: [Listing],
  wishes: Wishes,
  chosen: Choice,
  take found: References,
) -> Findings {
  claim identical(result.mentions, found.mentions) and identical(result.chosen, chosen)

  left_alone = paths_left_alone(listings, wishes.exempt.ignored)
  Findings {
    chosen,
    mentions: take found.mentions,
    requests: take found.requests,
    list_paths: wishes.exempt.list_files.paths_in(listings),
    chain_ends: chain_ends(listings, chosen, left_alone),
    left_alone,
    folders_with_go_below: folders_with_go_below(listings),
    python_packages: python_packages(listings),
    links_like_side_files: links_like_side_files(top, listings, wishes.vocabulary),
    folder_times: newest_files(listings),
  }
}

// Whether the tree has a Go file anywhere.
pub fn Findings.has_go_below(self) -> Bool { not @folders_with_go_below.is_empty() }

// Returns an entry for each of the folder's nodes.
pub fn Findings.entries_in(self, listing: Listing, wishes: Wishes) -> List<Entry> {
  claim result.size == listing.nodes.size
  claim every at, node in listing.nodes {
    survey.describes(result[at], node, @chosen)
      and if result[at].standing is :free {
        survey.may_rename(node, wishes, @mentions) and not survey.has_side_file(node.name, listing)
      }
  }

  side_paths = side_files_in(listing)
  listing.nodes.map(node => @entry(node, wishes, @mentions.of(node) else side_paths.get(node.name)))
}

// `mentioned_in` is the path of a file, a link or a side file that mentions the entry.
fn Findings.entry(self, node: Node, wishes: Wishes, mentioned_in: Text?) -> Entry {
  claim survey.describes(result, node, @chosen)
  claim if result.standing is :free {
    mentioned_in is none and not wishes.exempt.kept.has(node.name)
  }

  Entry {
    name: node.name,
    standing: @standing(node, wishes, mentioned_in),
    leads_to: @chain_ends.get(node.path) else node.alias_of(),
    is_mentioned: mentioned_in is not none or @is_looked_for(node),
    side_file_of: node.side_file_of(),
    could_be_side_file: node.stat.kind is :file or @links_like_side_files.has(node.path),
    has_go_below: @folders_with_go_below.has(node.path),
    is_python_package: @python_packages.has(node.path),
    is_in_wildcard: @requests.has_wildcard_for(node.name),
    uses: wishes.usage.of(node.path),
    modified: @folder_times.get(node.path) else node.stat.modified,
  }
}

fn Findings.standing(self, node: Node, wishes: Wishes, mentioned_in: Text?) -> Standing {
  claim result is :off_limits or (@chosen.covers(node.path) and node.side_file_of() is none)
  claim if result is :free {
    mentioned_in is none and not wishes.exempt.kept.has(node.name)
  }

  if node.is_skipped or @left_alone.has(node.path) { return :off_limits }
  if not @chosen.has(node.path) or node.side_file_of() is not none { return :off_limits }
  if mentioned_in is some(other) { return :needed("mentioned in {other}") }
  if @list_paths.has(node.path) { return :needed("leads to one of the lists") }
  if wishes.exempt.kept.has(node.name) { return :needed("kept by --keep") }
  if @is_looked_for(node) { return :needed("tools look for it") }
  :free
}

fn Findings.is_looked_for(self, node: Node) -> Bool {
  is_go_folder = @folders_with_go_below.has(node.path) and go.special_folders.has(node.name)
  conventions.is_looked_for(node.name) or is_go_folder
}

// Returns the paths of the folders that a tool sorts its hashes into, such as cache/db and db/3a.
fn hash_folders(listings: [Listing]) -> Set<Text> {
  var paths = Set<Text>()
  for listing in listings {
    name = tree.names_in(listing.path).last() else continue
    if not conventions.is_hexadecimal(name) or listing.nodes.is_empty() { continue }
    if listing.nodes.all(node => conventions.is_identifier(node.name) or paths.has(node.path)) {
      paths.add(listing.path)
    }
  }

  paths
}

// Returns the paths of the entries that she ignores or a tool has named, and of all that's in them.
fn paths_left_alone(listings: [Listing], ignored: Set<Text>) -> Set<Text> {
  var paths = hash_folders(listings)
  for listing in reverse listings {
    is_all_left =
      paths.has(listing.path) or conventions.is_repository(listing.nodes.map(node => node.name))
    for node in listing.nodes {
      if is_all_left or ignored.has(node.name) or conventions.belongs_to_tools(node.name) {
        paths.add(node.path)
      }
    }
  }

  paths
}

// Returns when a file below each folder was last changed. A folder's own time says less, and this
// program's renames would move it.
fn newest_files(listings: [Listing]) -> Map<Text, FileTime> {
  var times = Map<Text, FileTime>()
  for listing in listings {
    below = listing.nodes
      .filter(node => node.stat.kind is :file | :folder)
      .map(node => times.get(node.path) else node.stat.modified)
    if below.max() is some(newest) { times[listing.path] = newest }
  }

  times
}

pub fn are_beside_go(nodes: [Node]) -> Bool { nodes.any(node => go.is_source(node.name)) }

// Returns the paths of the folders that have a Go file somewhere inside.
fn folders_with_go_below(listings: [Listing]) -> Set<Text> {
  var paths = Set<Text>()
  for listing in listings {
    if are_beside_go(listing.nodes) or listing.nodes.any(node => paths.has(node.path)) {
      paths.add(listing.path)
    }
  }

  paths
}

// Returns the paths of the folders that Python can import, and of the links beside them.
fn python_packages(listings: [Listing]) -> Set<Text> {
  var folders = Set<Text>(), links = Set<Text>()
  for listing in listings {
    for node in listing.nodes {
      if node.name == python.package_file { folders.add(listing.path) }
      target = node.alias_of() else continue
      if folders.has(tree.join(listing.path, target)) { links.add(node.path) }
    }
  }

  folders.union(links)
}

// Returns the paths of the links to files that would expand to a side file's name. No other link is
// followed.
fn links_like_side_files(top: io.Folder, listings: [Listing], vocabulary: Vocabulary) -> Set<Text> {
  var paths = Set<Text>()
  for listing in listings {
    for node in listing.nodes {
      if node.stat.kind is not :link { continue }
      expansion = naming.expand(node.name, vocabulary).plain() else continue
      if side_files.has_ending(expansion) and tree.may_lead_to_file(top, node.path) {
        paths.add(node.path)
      }
    }
  }

  paths
}

// Returns the path of a side file for each name that one in this folder goes with. It needn't be
// read, so one that she skips counts too.
fn side_files_in(listing: Listing) -> Map<Text, Text> {
  claim every node in listing.nodes {
    if node.side_file_of() is some(name) { result.has(name) }
  }

  var paths = Map<Text, Text>()
  for node in listing.nodes {
    if node.side_file_of() is some(name) and not paths.has(name) { paths[name] = node.path }
  }

  paths
}

const max_links_in_a_row = 40  // Linux's limit

// Returns the name that each link outside her part comes to, by way of the other links beside it.
// A whole run gives a name that she can say to just the first link of such a chain, so the entry at
// its end is finished, and mustn't get another when she chooses it.
fn chain_ends(listings: [Listing], chosen: Choice, left_alone: Set<Text>) -> Map<Text, Text> {
  var ends = Map<Text, Text>()
  for listing in listings {
    if chosen.has(listing.path) { continue }
    var steps = Map<Text, Text>()
    for node in listing.nodes {
      if node.is_skipped or left_alone.has(node.path) { continue }
      if node.alias_of() is some(name) { steps[node.name] = name }
    }

    for node in listing.nodes {
      var end = node.alias_of() else continue
      for _ in 1..max_links_in_a_row { end = steps.get(end) else break }
      ends[node.path] = end
    }
  }

  ends
}

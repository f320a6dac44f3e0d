// Looks at the whole tree, and plans each folder's changes. Nothing here changes anything.
import io
import system { FileTime }
import ./availability
import ./choice { Choice }
import ./conventions
import ./entries { Entry, Standing }
import ./exemptions { Exemptions }
import ./go
import ./mentions { Mentions }
import ./naming
import ./plan { Change }
import ./python
import ./references { References }
import ./requests { Requests }
import ./rereading { Rereading }
import ./side_files
import ./tree { Listing, Node }
import ./usage { Usage }
import ./vocabulary { Vocabulary }

part survey_terms

// What she has told the program.
pub data Wishes { vocabulary: Vocabulary, usage: Usage, exempt: Exemptions }

pub data FolderPlan { path: Text, beside_go: Bool, changes: List<Change> }

// The tree as it was listed, and the folders that need changes, each after the ones inside it.
pub data Survey { listings: List<Listing>, plans: List<FolderPlan> }

fn Findings.standing(self, node: Node, wishes: Wishes, side_file: Text?) -> Standing {
  claim if result is :free { may_rename(node, wishes, @mentions) }
  claim result is :off_limits or @chosen.covers(node.path)
  claim result is :off_limits or node.side_file_of() is none
  claim if result is :free { side_file is none }

  if node.is_skipped or @left_alone.has(node.path) { return :off_limits }
  if not @chosen.has(node.path) or node.side_file_of() is not none { return :off_limits }
  if (@mentions.of(node) else side_file) is some(other) { return :needed("mentioned in {other}") }
  if @list_paths.has(node.path) { return :needed("leads to one of the lists") }
  if wishes.exempt.kept.has(node.name) { return :needed("kept by --keep") }
  if @is_looked_for(node) { return :needed("tools look for it") }
  :free
}

fn Findings.is_looked_for(self, node: Node) -> Bool {
  is_go_folder = @folders_with_go_below.has(node.path) and go.special_folders.has(node.name)
  conventions.is_looked_for(node.name) or is_go_folder
}

fn Findings.is_mentioned(self, node: Node, side_file: Text?) -> Bool {
  (@mentions.of(node) else side_file) is not none or @is_looked_for(node)
}

// Returns the paths of the folders that a tool sorts its hashes into, such as cache/db and db/3a.
fn hash_folders(listings: [Listing]) -> Set<Text> {
  var paths = Set<Text>()
  for listing in listings {
    name = tree.names_in(listing.path).last() else continue
    if not conventions.is_hexadecimal(name) or listing.nodes.is_empty() { continue }
    if listing.nodes.all(node => conventions.is_identifier(node.name) or paths.has(node.path)) {
      paths.add(listing.path)
    }
  }

  paths
}

// Returns the paths of the entries that she ignores or a tool has named, and of all that's in them.
fn paths_left_alone(listings: [Listing], ignored: Set<Text>) -> Set<Text> {
  var paths = hash_folders(listings)
  for listing in reverse listings {
    is_all_left =
      paths.has(listing.path) or conventions.is_repository(listing.nodes.map(node => node.name))
    for node in listing.nodes {
      if is_all_left or ignored.has(node.name) or conventions.belongs_to_tools(node.name) {
        paths.add(node.path)
      }
    }
  }

  paths
}

// Returns when a file below each folder was last changed. A folder's own time says less, and this
// program's renames would move it.
fn newest_files(listings: [Listing]) -> Map<Text, FileTime> {
  var times = Map<Text, FileTime>()
  for listing in listings {
    below = listing.nodes
      .filter(node => node.stat.kind is :file | :folder)
      .map(node => times.get(node.path) else node.stat.modified)
    if below.max() is some(newest) { times[listing.path] = newest }
  }

  times
}

pub fn are_beside_go(nodes: [Node]) -> Bool { nodes.any(node => go.is_source(node.name)) }

// Returns the paths of the folders that have a Go file somewhere inside.
fn folders_with_go_below(listings: [Listing]) -> Set<Text> {
  var paths = Set<Text>()
  for listing in listings {
    if are_beside_go(listing.nodes) or listing.nodes.any(node => paths.has(node.path)) {
      paths.add(listing.path)
    }
  }

  paths
}

// Returns the paths of the folders that Python can import, and of the links beside them.
fn python_packages(listings: [Listing]) -> Set<Text> {
  var folders = Set<Text>(), links = Set<Text>()
  for listing in listings {
    for node in listing.nodes {
      if node.name == python.package_file { folders.add(listing.path) }
      target = node.alias_of() else continue
      if folders.has(tree.join(listing.path, target)) { links.add(node.path) }
    }
  }

  folders.union(links)
}

// Returns the paths of the links to files that would expand to a side file's name. No other link is
// followed.
fn links_like_side_files(top: io.Folder, listings: [Listing], vocabulary: Vocabulary) -> Set<Text> {
  var paths = Set<Text>()
  for listing in listings {
    for node in listing.nodes {
      if node.stat.kind is not :link { continue }
      expansion = naming.expand(node.name, vocabulary).plain() else continue
      if side_files.has_ending(expansion) and tree.may_lead_to_file(top, node.path) {
        paths.add(node.path)
      }
    }
  }

  paths
}

// Returns the path of a side file for each name that one in this folder goes with. It needn't be
// read, so one that she skips counts too.
fn side_files_in(listing: Listing) -> Map<Text, Text> {
  claim every node in listing.nodes {
    if node.side_file_of() is some(name) { result.has(name) }
  }

  var paths = Map<Text, Text>()
  for node in listing.nodes {
    if node.side_file_of() is some(name) and not paths.has(name) { paths[name] = node.path }
  }

  paths
}

const max_links_in_a_row = 40  // Linux's limit

// Returns the name that each link outside her part comes to, by way of the other links beside it.
// A whole run gives a name that she can say to just the first link of such a chain, so the entry at
// its end is finished, and mustn't get another when she chooses it.
fn chain_ends(listings: [Listing], chosen: Choice, left_alone: Set<Text>) -> Map<Text, Text> {
  var ends = Map<Text, Text>()
  for listing in listings {
    if chosen.has(listing.path) { continue }
    var steps = Map<Text, Text>()
    for node in listing.nodes {
      if node.is_skipped or left_alone.has(node.path) { continue }
      if node.alias_of() is some(name) { steps[node.name] = name }
    }

    for node in listing.nodes {
      var end = node.alias_of() else continue
      for _ in 1..max_links_in_a_row { end = steps.get(end) else break }
      ends[node.path] = end
    }
  }

  ends
}

// What's known of the whole tree, which a folder's plan depends on.
type Findings {
  chosen: Choice,
  mentions: Mentions,
  requests: Requests,
  list_paths: Set<Text>,
  chain_ends: Map<Text, Text>,
  left_alone: Set<Text>,
  folders_with_go_below: Set<Text>,
  python_packages: Set<Text>,
  links_like_side_files: Set<Text>,
  folder_times: Map<Text, FileTime>,
}

fn Findings.new(
  top: io.Folder,
  listings: [Listing],
  wishes: Wishes,
  chosen: Choice,
  take found: References,
) -> Findings {
  claim identical(result.mentions, found.mentions) and identical(result.chosen, chosen)

  left_alone = paths_left_alone(listings, wishes.exempt.ignored)
  Findings {
    chosen,
    mentions: take found.mentions,
    requests: take found.requests,
    list_paths: wishes.exempt.list_files.paths_in(listings),
    chain_ends: chain_ends(listings, chosen, left_alone),
    left_alone,
    folders_with_go_below: folders_with_go_below(listings),
    python_packages: python_packages(listings),
    links_like_side_files: links_like_side_files(top, listings, wishes.vocabulary),
    folder_times: newest_files(listings),
  }
}

fn Findings.entry(self, node: Node, wishes: Wishes, side_file: Text?) -> Entry {
  claim result.name == node.name
  claim if result.standing is :free { may_rename(node, wishes, @mentions) }
  claim result.standing is :off_limits or @chosen.covers(node.path)
  claim result.side_file_of == node.side_file_of()
    and (node.stat.kind is not :file or result.could_be_side_file)
  claim result.standing is :off_limits or result.side_file_of is none
  claim if result.standing is :free { side_file is none }

  Entry {
    name: node.name,
    standing: @standing(node, wishes, side_file),
    leads_to: @chain_ends.get(node.path) else node.alias_of(),
    is_mentioned: @is_mentioned(node, side_file),
    side_file_of: node.side_file_of(),
    could_be_side_file: node.stat.kind is :file or @links_like_side_files.has(node.path),
    has_go_below: @folders_with_go_below.has(node.path),
    is_python_package: @python_packages.has(node.path),
    is_in_wildcard: @requests.has_wildcard_for(node.name),
    uses: wishes.usage.of(node.path),
    modified: @folder_times.get(node.path) else node.stat.modified,
  }
}

fn Findings.plan_folder(self, listing: Listing, wishes: Wishes, reserved: Set<Text>) -> FolderPlan {
  claim result.is_for(listing, wishes, @mentions) and result.stays_within(@chosen)

  side_paths = side_files_in(listing)
  entries = listing.nodes.map(node => @entry(node, wishes, side_paths.get(node.name)))
  changes = plan.for_folder(entries, wishes.vocabulary, reserved)
  prove every at, node in listing.nodes { entries[at].name == node.name }
  FolderPlan { path: listing.path, beside_go: are_beside_go(listing.nodes), changes }
}

fn Findings.plan_folders(
  self,
  listings: [Listing],
  wishes: Wishes,
  reserved: Set<Text>,
) -> List<FolderPlan> {
  claim every folder in result {
    any listing in listings { folder.is_for(listing, wishes, @mentions) }
  }

  claim every folder in result { folder.stays_within(@chosen) }

  var plans = List<FolderPlan>()
  for listing in listings {
    folder = @plan_folder(listing, wishes, reserved)
    if not folder.changes.is_empty() { plans.push(folder) }
  }

  plans
}

// Plans the folders with names that no file asks for. The files have been read for `likely`.
fn Findings.plan_unasked(
  self,
  top: io.Folder,
  listings: [Listing],
  wishes: Wishes,
  likely: [Text],
) -> List<FolderPlan> {
  claim if succeeds {
    every folder in result {
      any listing in listings { folder.is_for(listing, wishes, @mentions) }
    }
  }

  claim if succeeds {
    every folder in result { folder.stays_within(@chosen) }
  }

  has_go_below = not @folders_with_go_below.is_empty()
  var asked_for = likely.filter(name => @requests.has(name)), reads = Rereading.new(likely)
  loop {
    plans =
      @plan_folders(listings, wishes, availability.reserved(wishes.exempt, has_go_below, asked_for))
    more = reads.find_asked_for(top, listings, wishes, plans)
    if more.is_empty() { return plans }
    asked_for.extend(more)
  }
}

pub fn plan_tree(top: io.Folder, wishes: Wishes, chosen: Choice) -> Survey {
  claim never uses files except [files.read]

  // No entry is renamed if she keeps it, or if another file or a link mentions it.
  claim if succeeds {
    any tree.list returned listings {
      every folder in result.plans { folder.keeps_what_is_mentioned(top, listings, wishes) }
    }
  }

  claim if succeeds {
    every folder in result.plans { folder.stays_within(chosen) }
  }

  // No new name sounds like one that stays, and no database is parted from its side files.
  claim if succeeds {
    any tree.list returned listings {
      every folder in result.plans { folder.suits_its_folder(listings, wishes.vocabulary) }
    }
  }

  listings = tree.list(top, path => wishes.exempt.skips(path))
  likely = rereading.likely_names(listings, wishes.vocabulary)
  found = references.gather(top, listings, likely, node => wishes.exempt.reads(node))
  findings = Findings.new(top, listings, wishes, chosen, found)
  spec noted = findings.mentions
  plans = findings.plan_unasked(top, listings, wishes, likely)
  prove every home in listings {
    every node in home.nodes {
      every listing in listings {
        every other in listing.nodes {
          if may_rename(node, wishes, noted)
              and wishes.exempt.reads(other)
              and other.path != node.path {
            lacks(top, other, node.name)
          }
        }
      }
    }
  }

  prove every folder in plans { folder.keeps_what_is_mentioned(top, listings, wishes) }
  Survey { listings, plans }
}

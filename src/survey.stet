// Looks at the whole tree, and plans each folder's changes. Nothing here changes anything.
import io
import ./mentions { Mentions }
import ./plan { Change, Entry, Standing }
import ./tree { Node }
import ./vocabulary { Vocabulary }

pub data FolderPlan { path: Text, changes: List<Change> }

fn standing(node: Node, mentions: Mentions) -> Standing {
  if tree.names_in(node.path).any(name => name.starts_with(".")) { return :off_limits }
  if mentions.of(node) is some(other) { return :needed("mentioned in {other}") }
  :free
}

// Returns the folders that need changes, each after the ones inside it.
pub fn plan_tree(top: io.Folder, vocabulary: Vocabulary) -> List<FolderPlan> {
  listings = tree.list(top)
  found = mentions.gather(top, listings)
  var plans = List<FolderPlan>()
  for listing in listings {
    entries = listing.nodes.map(node => Entry {
      name: node.name,
      standing: standing(node, found),
      alias_of: node.alias_of(),
      modified: node.stat.modified,
    })

    changes = plan.for_folder(entries, vocabulary)
    if not changes.is_empty() { plans.push(FolderPlan { path: listing.path, changes }) }
  }

  plans
}

// Looks at the whole tree, and plans each folder's changes. Nothing here changes anything.
import io
import ./availability
import ./choice { Choice }
import ./entries { Entry }
import ./findings { Findings }
import ./mentions { Mentions }
import ./plan { Change }
import ./references
import ./rereading { Rereading }
import ./side_files
import ./tree { Listing, Node }
import ./vocabulary { Vocabulary }
import ./wishes { Wishes }

part survey_terms

pub data FolderPlan { path: Text, beside_go: Bool, changes: List<Change> }

// The tree as it was listed, and the folders that need changes, each after the ones inside it.
pub data Survey { listings: List<Listing>, plans: List<FolderPlan> }

fn plan_folder(
  known: Findings,
  listing: Listing,
  wishes: Wishes,
  reserved: Set<Text>,
) -> FolderPlan {
  claim result.is_for(listing, wishes, known.mentions) and result.stays_within(known.chosen)

  entries = known.entries_in(listing, wishes)
  changes = plan.for_folder(entries, wishes.vocabulary, reserved)
  prove every at, node in listing.nodes { entries[at].name == node.name }
  FolderPlan { path: listing.path, beside_go: findings.are_beside_go(listing.nodes), changes }
}

fn plan_folders(
  known: Findings,
  listings: [Listing],
  wishes: Wishes,
  reserved: Set<Text>,
) -> List<FolderPlan> {
  claim every folder in result {
    any listing in listings { folder.is_for(listing, wishes, known.mentions) }
  }

  claim every folder in result { folder.stays_within(known.chosen) }

  var plans = List<FolderPlan>()
  for listing in listings {
    folder = plan_folder(known, listing, wishes, reserved)
    if not folder.changes.is_empty() { plans.push(folder) }
  }

  plans
}

// Plans the folders with names that no file asks for. The files have been read for `likely`.
fn plan_unasked(
  known: Findings,
  top: io.Folder,
  listings: [Listing],
  wishes: Wishes,
  likely: [Text],
) -> List<FolderPlan> {
  claim if succeeds {
    every folder in result {
      any listing in listings { folder.is_for(listing, wishes, known.mentions) }
    }
  }

  claim if succeeds {
    every folder in result { folder.stays_within(known.chosen) }
  }

  var asked_for = likely.filter(name => known.requests.has(name)), reads = Rereading.new(likely)
  loop {
    reserved = availability.reserved(wishes.exempt, known.has_go_below(), asked_for)
    plans = plan_folders(known, listings, wishes, reserved)
    more = reads.find_asked_for(top, listings, wishes, plans)
    if more.is_empty() { return plans }
    asked_for.extend(more)
  }
}

pub fn plan_tree(top: io.Folder, wishes: Wishes, chosen: Choice) -> Survey {
  claim never uses files except [files.read]

  // No entry is renamed if she keeps it, or if another file or a link mentions it.
  claim if succeeds {
    any tree.list returned listings {
      every folder in result.plans { folder.keeps_what_is_mentioned(top, listings, wishes) }
    }
  }

  claim if succeeds {
    every folder in result.plans { folder.stays_within(chosen) }
  }

  // No new name sounds like one that stays, and no database is parted from its side files.
  claim if succeeds {
    any tree.list returned listings {
      every folder in result.plans { folder.suits_its_folder(listings, wishes.vocabulary) }
    }
  }

  listings = tree.list(top, path => wishes.exempt.skips(path))
  likely = rereading.likely_names(listings, wishes.vocabulary)
  found = references.gather(top, listings, likely, node => wishes.exempt.reads(node))
  known = Findings.new(top, listings, wishes, chosen, found)
  spec noted = known.mentions
  plans = plan_unasked(known, top, listings, wishes, likely)
  prove every home in listings {
    every node in home.nodes {
      every listing in listings {
        every other in listing.nodes {
          if may_rename(node, wishes, noted)
              and wishes.exempt.reads(other)
              and other.path != node.path {
            lacks(top, other, node.name)
          }
        }
      }
    }
  }

  prove every folder in plans { folder.keeps_what_is_mentioned(top, listings, wishes) }
  Survey { listings, plans }
}

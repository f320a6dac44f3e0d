// Checks a run's new names against what the tree's files ask for. The files are first read for the
// names that are likely. A numbered name isn't known until it's planned, so they're read again for
// those.
import io
import ./entries { Entry }
import ./findings
import ./go
import ./plan
import ./references
import ./survey { FolderPlan }
import ./tree { Listing }
import ./vocabulary { Vocabulary }
import ./wildcards
import ./wishes { Wishes }

// Returns the names that would have to be free for the abbreviated entries to go without a number.
pub fn likely_names(listings: [Listing], vocabulary: Vocabulary) -> List<Text> {
  var names = Set<(Text, Bool)>()
  for listing in listings {
    beside_go = findings.are_beside_go(listing.nodes)
    for node in listing.nodes { names.add((node.name, go.applies_to(node.name, beside_go))) }
  }

  var likely = List<Text>()
  for (name, is_go_name) in names {
    if not vocabulary.is_abbreviated(name, is_go_name) { continue }

    // It isn't yet known which get links. A link's forms include the name that a rename would give.
    is_in_wildcard = wildcards.extension_of(name) is not none
    link = Entry { name, standing: :needed("may be mentioned"), is_in_wildcard }
    likely.extend(link.forms_of(link.expanded(vocabulary, is_go_name).plain() else continue))
  }

  likely
}

// The names that the files have been read for, and how many numbers the next read checks.
pub type Rereading { checked: Set<Text>, numbers_end: Int = 1 }

pub fn Rereading.new(checked: [Text]) -> Rereading { Rereading { checked: Set.of(checked) } }

// Returns each planned name that hasn't been checked, with those that its entry could get instead.
fn Rereading.names_to_check(self, plans: [FolderPlan], vocabulary: Vocabulary) -> List<Text> {
  var names = Set<Text>()
  for folder in plans {
    for change in folder.changes {
      entry = change.entry
      if entry.forms_of(change.new_name).all(form => @checked.has(form)) { continue }
      numbered = plan.numbered_names(entry, vocabulary, folder.beside_go, @numbers_end)
      for name in [Text(change.new_name)] + numbered { names.extend(entry.forms_of(name)) }
    }
  }

  names.keys()
}

// Returns more names that a file or a link asks for. If there are none, the plans can stand.
pub fn Rereading.find_asked_for(
  edit self,
  top: io.Folder,
  listings: [Listing],
  wishes: Wishes,
  plans: [FolderPlan],
) -> List<Text> {
  names = @names_to_check(plans, wishes.vocabulary)
  if names.is_empty() { return [] }
  asked_for = references.asked_for(top, listings, names, node => wishes.exempt.reads(node))
  if not asked_for.is_empty() {
    @checked.extend(names)
    @numbers_end *= 8  // A file may ask for thousands of numbers, so each read checks more.
  }

  asked_for
}

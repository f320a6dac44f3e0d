// The terms that the claims on `plan_tree` are written in.
part of survey

pub spec fn may_rename(node: Node, wishes: Wishes, found: Mentions) -> Bool {
  not wishes.exempt.kept.has(node.name)
    and every path: Text { path == node.path or not found.has(node.name, path) }
}

pub spec fn has_side_file(name: Str, listing: Listing) -> Bool {
  any node in listing.nodes { node.side_file_of() == name }
}

// Whether the plan is told what the node is, and may change it only if it's chosen and isn't a side
// file.
pub spec fn describes(entry: Entry, node: Node, chosen: Choice) -> Bool {
  entry.name == node.name
    and entry.side_file_of == node.side_file_of()
    and (node.stat.kind is not :file or entry.could_be_side_file)
    and (entry.standing is :off_limits
      or (chosen.covers(node.path) and node.side_file_of() is none))
}

spec fn FolderPlan.is_for(self, listing: Listing, wishes: Wishes, mentions: Mentions) -> Bool {
  @path == listing.path
    and @tells_apart(listing, wishes.vocabulary)
    and @keeps_databases(listing)
    and every change in @changes {
      any node in listing.nodes {
        node.name == change.entry.name
          and (change.entry.standing is not :free or may_rename(node, wishes, mentions))
      }
    }
}

// Whether she has chosen each entry that's renamed or gets a link.
pub spec fn FolderPlan.stays_within(self, chosen: Choice) -> Bool {
  opaque

  every change in @changes { chosen.covers(tree.join(@path, change.entry.name)) }
}

spec fn FolderPlan.renames(self, name: Str) -> Bool {
  any change in @changes { change.entry.name == name and change.entry.standing is :free }
}

// Whether no new name sounds like one that stays in the folder.
spec fn FolderPlan.tells_apart(self, listing: Listing, vocabulary: Vocabulary) -> Bool {
  opaque

  every change in @changes {
    every node in listing.nodes {
      @renames(node.name) or not vocabulary.sounds_alike(change.new_name, node.name)
    }
  }
}

// Whether each change is to an entry that isn't a side file and doesn't become one, and neither
// takes away nor gives out a name that a side file goes with.
spec fn FolderPlan.keeps_databases(self, listing: Listing) -> Bool {
  opaque

  every change in @changes {
    (any node in listing.nodes {
      node.name == change.entry.name
        and node.side_file_of() is none
        and not (node.stat.kind is :file and side_files.has_ending(change.new_name))
    })
      and every node in listing.nodes {
        node.side_file_of() != change.new_name
          and (change.entry.standing is not :free or node.side_file_of() != change.entry.name)
      }
  }
}

// Whether a file or a link is free of the name. That supposes that a file stayed the same while it
// was read.
spec fn lacks(top: io.Folder, node: Node, name: Str) -> Bool {
  (if node.target is some(target) { not tree.names_in(target).has(name) })
    and every text: List<u8> {
      if node.stat.kind is :file and io.holds(top.name_of(node.path), text) {
        not mentions.is_mentioned_in(text, name)
      }
    }
}

spec fn FolderPlan.keeps_what_is_mentioned(
  self,
  top: io.Folder,
  listings: [Listing],
  wishes: Wishes,
) -> Bool {
  every change in @changes {
    if change.entry.standing is :free {
      name = change.entry.name
      not wishes.exempt.kept.has(name) and every listing in listings {
        every other in listing.nodes {
          if wishes.exempt.reads(other) and other.path != tree.join(@path, name) {
            lacks(top, other, name)
          }
        }
      }
    }
  }
}

// Whether the plan has taken all of its folder's entries into account.
spec fn FolderPlan.suits_its_folder(self, listings: [Listing], vocabulary: Vocabulary) -> Bool {
  any listing in listings {
    listing.path == @path and @tells_apart(listing, vocabulary) and @keeps_databases(listing)
  }
}

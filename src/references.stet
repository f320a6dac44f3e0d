// Reads the tree's files and links for a run, to find what they mention and what they ask for.
import io
import ./contents
import ./mentions { Mentions }
import ./requests { Requests }
import ./search { Search }
import ./tree { Listing, Node }

pub data References { mentions: Mentions, requests: Requests }

spec fn is_sought(name: Str, search: Search) -> Bool {
  every phrase in mentions.spellings(name) { search.phrases.has(phrase) }
}

// Whether each mention that this file or link makes, of a name that's sought, has been noted. That
// supposes that the file stayed the same while it was read.
spec fn has_read(noted: Mentions, top: io.Folder, node: Node, search: Search) -> Bool {
  (if node.target is some(target) {
    every name in tree.names_in(target) { noted.has(name, node.path) }
  })
    and every text: List<u8> {
      if node.stat.kind is :file and io.holds(top.name_of(node.path), text) {
        every name: Text {
          if is_sought(name, search) and mentions.is_mentioned_in(text, name) {
            noted.has(name, node.path)
          }
        }
      }
    }
}

// The same, for the name of every entry of the tree.
pub spec fn has_all_by(noted: Mentions, top: io.Folder, node: Node, listings: [Listing]) -> Bool {
  (if node.target is some(target) {
    every name in tree.names_in(target) { noted.has(name, node.path) }
  })
    and every text: List<u8> {
      if node.stat.kind is :file and io.holds(top.name_of(node.path), text) {
        every listing in listings {
          every entry in listing.nodes {
            if mentions.is_mentioned_in(text, entry.name) { noted.has(entry.name, node.path) }
          }
        }
      }
    }
}

fn search_for(listings: [Listing], new_names: [Text]) -> Search {
  claim every listing in listings {
    every node in listing.nodes { is_sought(node.name, result) }
  }

  var search = Search.new()
  for name in new_names { search.add_all(requests.phrases_for(name)) }
  for at, listing in listings {
    for index, node in listing.nodes {
      invariant every done in listings[..at] {
        every other in done.nodes { is_sought(other.name, search) }
      }

      invariant every other in listing.nodes[..index] { is_sought(other.name, search) }

      search.add_all(mentions.spellings(node.name))
    }
  }

  search
}

fn References.add(edit self, top: io.Folder, node: Node, search: Search) {
  claim every name: Text {
    every path: Text {
      if (old @mentions).has(name, path) { @mentions.has(name, path) }
    }
  }

  claim if succeeds { has_read(@mentions, top, node, search) }

  found = contents.of(top, node, search)
  @mentions.add(node.path, found)
  @requests.add(top, node, found)
}

// Reads each file and link that `counts`. It fails if one can't be read, since that one might
// mention anything.
fn read_all(
  top: io.Folder,
  listings: [Listing],
  search: Search,
  counts: fn(Node) -> Bool,
) -> References {
  claim if succeeds {
    every listing in listings {
      every node in listing.nodes {
        if counts(node) { has_read(result.mentions, top, node, search) }
      }
    }
  }

  var found = References { mentions: Mentions.new(), requests: Requests.new() }
  for at, listing in listings {
    for index, node in listing.nodes {
      invariant every done in listings[..at] {
        every other in done.nodes {
          if counts(other) { has_read(found.mentions, top, other, search) }
        }
      }

      invariant every other in listing.nodes[..index] {
        if counts(other) { has_read(found.mentions, top, other, search) }
      }

      if counts(node) { found.add(top, node, search) }
    }
  }

  found
}

// Finds the mentions of every entry, and the requests for `new_names`.
pub fn gather(
  top: io.Folder,
  listings: [Listing],
  new_names: [Text],
  counts: fn(Node) -> Bool,
) -> References {
  claim never uses files except [files.read]
  claim if succeeds {
    every listing in listings {
      every node in listing.nodes {
        if counts(node) { has_all_by(result.mentions, top, node, listings) }
      }
    }
  }

  read_all(top, listings, search_for(listings, new_names), counts)
}

// Returns just those of the names that are asked for.
pub fn asked_for(
  top: io.Folder,
  listings: [Listing],
  new_names: [Text],
  counts: fn(Node) -> Bool,
) -> List<Text> {
  found = read_all(top, listings, search_for([], new_names), counts)
  new_names.filter(name => found.requests.has(name))
}

// Finds the names that other files depend on. A mention counts for every entry of that name,
// wherever it is, since a build or a script may search any folder for it.
import io
import system
import ./contents
import ./conventions
import ./escapes
import ./imports
import ./search { Phrase, Search, stands_in }
import ./tree { Listing, Node }
import ./wildcards
import ./words

// Two files are kept for each, since one of them may be the entry that's asked about.
pub type Mentions {
  files_by_phrase: Map<Phrase, Paths> = Map(),
  links_by_name: Map<Text, Paths> = Map(),
  python_modules: Set<Text> = Set(),
  script_phrases: Set<Phrase> = Set(),
  wildcard_extensions: Set<Text> = Set(),
}

// Whether the text of a file has the name, in any of its spellings.
pub spec fn is_mentioned_in(text: [u8], name: Str) -> Bool {
  opaque

  any phrase in spellings(name) { stands_in(text, phrase) }
}

// Whether a mention of the name by the file or link at `path` has been noted.
pub spec fn Mentions.has(self, name: Str, path: Text) -> Bool {
  opaque

  is_noted(@links_by_name.get(name), path)
    or any phrase in spellings(name) { is_noted(@files_by_phrase.get(phrase), path) }
}

// Whether each mention that this file or link makes, of an entry of the tree, has been noted. That
// supposes that the file stayed the same while it was read.
pub spec fn Mentions.has_all_by(self, top: io.Folder, node: Node, listings: [Listing]) -> Bool {
  (if node.target is some(target) {
    every name in tree.names_in(target) { @has(name, node.path) }
  })
    and every text: List<u8> {
      if node.stat.kind is :file and io.holds(top.name_of(node.path), text) {
        every listing in listings {
          every entry in listing.nodes {
            if is_mentioned_in(text, entry.name) { @has(entry.name, node.path) }
          }
        }
      }
    }
}

spec fn is_noted(noted: List<Text>?, path: Text) -> Bool {
  noted is some(paths) and (paths.has(path) or (paths.size >= 2 and paths[0] != paths[1]))
}

type Paths = List<Text> where it.size < 2 or it[0] != it[1]

fn note<K: Key + Copy + Owned>(edit noted: Map<K, Paths>, keys: [K], path: Text) {
  claim every key in keys { is_noted(noted.get(key), path) }
  claim every key: K {
    every other: Text {
      if is_noted((old noted).get(key), other) { is_noted(noted.get(key), other) }
    }
  }

  for key in keys {
    edit paths = noted.get_or_insert(key, [])
    if paths.size < 2 and not paths.has(path) { paths.push(path) }
  }
}

// The ways that a file may write a name.
pub fn spellings(name: Str) -> List<Phrase> {
  claim result.has(
    system.raw_name_bytes(if name.ends_with(".go") { name } else { words.cut_extension(name).0 })
  )

  escapes.of(conventions.mentioned_part(name))
    + conventions.short_forms(name).map(form => system.raw_name_bytes(form))
}

// The ways that a file may ask for a name that no entry has yet. These are stricter, since a new
// name is made of everyday words.
fn requests(name: Str) -> List<Phrase> {
  (stem, extension) = words.cut_extension(name)
  var all = escapes.of(name).flat_map(written => if extension == "" {
    [concat([written, "/"]), concat(["'", written, "'"]), concat([`"`, written, `"`])]
  } else {
    [written]
  })

  if extension is "" | ".py" {
    all.push(system.raw_name_bytes("import {stem}"))
    all.push(system.raw_name_bytes("from {stem} import"))
    all.push(system.raw_name_bytes("from {stem}."))
  }

  // JavaScript tries each of these extensions on a quoted path, as in require('./config').
  (module, last) = name.cut_last('.')
  if last is none or last is some("js" | "jsx" | "mjs" | "cjs" | "ts" | "tsx" | "json") {
    all.push(system.raw_name_bytes("/{module}'"))
    all.push(system.raw_name_bytes("/{module}\""))
  }

  all
}

fn search_for(listings: [Listing], new_names: [Text]) -> Search {
  claim every listing in listings {
    every node in listing.nodes { is_sought(node.name, result) }
  }

  var search = Search.new()
  for name in new_names { search.add_all(requests(name) + escapes.of(name)) }
  for at, listing in listings {
    for index, node in listing.nodes {
      invariant every done in listings[..at] {
        every other in done.nodes { is_sought(other.name, search) }
      }

      invariant every other in listing.nodes[..index] { is_sought(other.name, search) }

      search.add_all(spellings(node.name))
    }
  }

  search
}

// Whether the mentions that this file or link makes have been noted, of each name that's `sought`.
spec fn Mentions.has_read(self, top: io.Folder, node: Node, search: Search) -> Bool {
  (if node.target is some(target) {
    every name in tree.names_in(target) { @has(name, node.path) }
  })
    and every text: List<u8> {
      if node.stat.kind is :file and io.holds(top.name_of(node.path), text) {
        every name: Text {
          if is_sought(name, search) and is_mentioned_in(text, name) { @has(name, node.path) }
        }
      }
    }
}

spec fn is_sought(name: Str, search: Search) -> Bool {
  every phrase in spellings(name) { search.phrases.has(phrase) }
}

// Reads each file and link that `counts`. It fails if one can't be read, since that one might
// mention anything. `new_names` are those that `asks_for` will be asked about.
pub fn gather(
  top: io.Folder,
  listings: [Listing],
  new_names: [Text],
  counts: fn(Node) -> Bool,
) -> Mentions {
  claim never uses files except [files.read]
  claim if succeeds {
    every listing in listings {
      every node in listing.nodes {
        if counts(node) { result.has_all_by(top, node, listings) }
      }
    }
  }

  search = search_for(listings, new_names)
  var mentions = Mentions {}
  for at, listing in listings {
    invariant every done in listings[..at] {
      every node in done.nodes {
        if counts(node) { mentions.has_read(top, node, search) }
      }
    }

    for index, node in listing.nodes {
      invariant every done in listings[..at] {
        every other in done.nodes {
          if counts(other) { mentions.has_read(top, other, search) }
        }
      }

      invariant every other in listing.nodes[..index] {
        if counts(other) { mentions.has_read(top, other, search) }
      }

      if counts(node) { mentions.add(top, node, search) }
    }
  }

  mentions
}

// Reads each file and link that `counts`, and returns those of the names that one asks for.
pub fn asked_for(
  top: io.Folder,
  listings: [Listing],
  new_names: [Text],
  counts: fn(Node) -> Bool,
) -> List<Text> {
  search = search_for([], new_names)
  var mentions = Mentions {}
  for listing in listings {
    for node in listing.nodes {
      if counts(node) { mentions.add(top, node, search) }
    }
  }

  new_names.filter(name => mentions.asks_for(name))
}

fn Mentions.add(edit self, top: io.Folder, node: Node, search: Search) {
  claim every name: Text {
    every path: Text {
      if (old self).has(name, path) { @has(name, path) }
    }
  }

  claim if succeeds { @has_read(top, node, search) }

  found = contents.of(top, node, search)
  note(edit @links_by_name, found.link_names, node.path)
  note(edit @files_by_phrase, found.phrases, node.path)
  if node.stat.kind is not :file { return }
  if conventions.is_script(node.name, found.start) {
    @script_phrases.extend(found.phrases)
    @wildcard_extensions.add_all(wildcards.extensions_in(top.open(node.path), found.start))
  }

  if node.name.ends_with(".py") {
    @python_modules.extend(imports.python_modules(top.read(node.path).utf8_lossy()))
  }
}

// Returns the path of another file, or of a link, that mentions this entry.
pub fn Mentions.of(self, node: Node) -> Text? {
  claim every path: Text {
    if path != node.path and @has(node.name, path) { result is not none }
  }

  for phrase in spellings(node.name) {
    if other_than(node.path, @files_by_phrase.get(phrase)) is some(path) { return path }
  }

  other_than(node.path, @links_by_name.get(node.name))
}

fn other_than(path: Str, noted: read Paths?) -> Text? {
  claim every other: Text {
    if other != path and is_noted(noted, other) { result is not none }
  }

  (try noted).first_where(other => other != path)
}

// Whether some file or link means something else by this name. If str.py became string.py, it
// would be what `import string` found.
pub fn Mentions.asks_for(self, new_name: Str) -> Bool {
  @links_by_name.has(new_name)
    or @python_modules.has(new_name.trim_suffix(".py"))
    or requests(new_name).any(phrase => @files_by_phrase.has(phrase))
    or escapes.of(new_name).any(phrase => @script_phrases.has(phrase))
}

// Whether some script has the wildcard for this name's extension, such as *.c.
pub fn Mentions.has_wildcard_for(self, name: Str) -> Bool {
  wildcards.extension_of(name) is some(extension) and @wildcard_extensions.has(extension)
}

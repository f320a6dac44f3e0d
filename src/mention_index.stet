// Every file and link that mentions one of some names, by the usual rules. A run only needs to know
// that there is one, but which of them count for an undo depends on the change.
import io
import ./contents
import ./mentions
import ./record { Id }
import ./search { Phrase, Search }
import ./tree { Node }

pub type MentionIndex {
  search: Search,
  files_by_phrase: Map<Phrase, List<Id>> = Map(),
  links_by_name: Map<Text, List<Id>> = Map(),
}

spec fn is_listed(ids: List<Id>?, id: Id) -> Bool { ids is some(listed) and listed.has(id) }

// Whether a mention of the name by this file or link has been noted.
pub spec fn MentionIndex.has(self, name: Str, id: Id) -> Bool {
  is_listed(@links_by_name.get(name), id)
    or any phrase in mentions.spellings(name) { is_listed(@files_by_phrase.get(phrase), id) }
}

pub fn MentionIndex.new(names: [Text]) -> MentionIndex {
  var search = Search.new()
  for name in names { search.add_all(mentions.spellings(name)) }
  MentionIndex { search }
}

pub fn MentionIndex.add(edit self, top: io.Folder, node: Node, id: Id) {
  found = contents.of(top, node, @search)
  for name in found.link_names { @links_by_name.get_or_insert(name, []).push(id) }
  for phrase in found.phrases { @files_by_phrase.get_or_insert(phrase, []).push(id) }
}

// Returns a file that `counts` and mentions the name, or else such a link.
pub fn MentionIndex.find(self, name: Str, counts: fn(Id) -> Bool) -> Id? {
  claim every id: Id {
    if @has(name, id) and counts(id) { result is not none }
  }

  for phrase in mentions.spellings(name) {
    files = @files_by_phrase.get(phrase) else continue
    if files.first_where(id => counts(id)) is some(id) { return id }
  }

  (try @links_by_name.get(name)).first_where(id => counts(id))
}

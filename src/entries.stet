// What a plan is told about an entry, and how a new name for it is spelled.
import system { FileTime }
import ./go
import ./naming
import ./vocabulary { Vocabulary }
import ./wildcards

pub type Standing =
  | free               // It may be renamed.
  | needed(why: Text)  // It has to keep its name, but may get a link.
  | off_limits         // It gets neither.

pub data Entry {
  name: Text,
  standing: Standing = :free,
  // For a link, the entry beside it that needs no other link if she can say this one. That's its
  // target, or for a link outside her part, the last entry in its chain of links.
  leads_to: Text? = none,
  is_mentioned: Bool = false,        // whatever its standing
  side_file_of: Text? = none,        // its database's name, if it's a side file
  could_be_side_file: Bool = false,  // whether it has to be kept from a side file's name
  has_go_below: Bool = false,        // whether it's a folder with a Go file somewhere inside
  is_python_package: Bool = false,
  is_in_wildcard: Bool = false,  // whether a script has *.c or the like for its extension
  uses: Int = 0,
  modified: FileTime = FileTime.from_seconds(0),
}

fn Entry.needs_mark(self) -> Bool { @is_in_wildcard and @standing is not :free }

pub fn Entry.expanded(self, vocabulary: Vocabulary, beside_go: Bool) -> naming.Expanded {
  is_go_link = go.applies_to(@name, beside_go) and @standing is not :free
  is_passed_over = (go.applies_to(@name, beside_go) or @has_go_below) and @name.starts_with("_")
  underscores = naming.Underscores { in_front: is_go_link or is_passed_over, at_end: @needs_mark() }
  naming.expand(@name, vocabulary, beside_go).with_underscores(underscores)
}

// Returns the names that all have to be free for the entry to get this one. She doesn't say an
// underscore that was added at either end, so it can't make a name available.
pub fn Entry.forms_of(self, new_name: Str) -> List<Text> {
  claim result.has(new_name)

  var forms: List<Text> = [new_name]
  if not @name.starts_with("_") { forms.push_unique(new_name.trim_prefix("_")) }
  if @needs_mark() { forms + forms.map(form => Text(wildcards.unmarked(form))) } else { forms }
}

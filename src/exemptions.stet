// The entries that she has asked a run or an undo not to rename, or not to read.
import ./conventions
import ./list_files { ListFiles }
import ./tree { Node }

pub data Exemptions {
  kept: Set<Text>,
  ignored: Set<Text>,
  skipped: Set<Text>,
  list_files: ListFiles,
}

pub fn Exemptions.skips(self, path: Str) -> Bool {
  conventions.is_never_read(path) or tree.names_in(path).any(name => @skipped.has(name))
}

pub fn Exemptions.reads(self, node: Node) -> Bool {
  not node.is_skipped and not @list_files.has(node)
}

// What asks for a name that no entry has yet. If str.py became string.py, it would be what
// `import string` found. The rules are stricter than for a mention, since a new name is made of
// everyday words.
import io
import system
import ./contents { Contents }
import ./conventions
import ./escapes
import ./imports
import ./search { Phrase }
import ./tree { Node }
import ./wildcards
import ./words

pub type Requests {
  link_names: Set<Text> = Set(),
  python_modules: Set<Text> = Set(),
  file_phrases: Set<Phrase> = Set(),
  script_phrases: Set<Phrase> = Set(),
  wildcard_extensions: Set<Text> = Set(),
}

pub fn Requests.new() -> Requests { Requests {} }

// The ways that any file may ask for a name.
fn ways_to_ask(name: Str) -> List<Phrase> {
  (stem, extension) = words.cut_extension(name)
  var all = escapes.of(name).flat_map(written => if extension == "" {
    [concat([written, "/"]), concat(["'", written, "'"]), concat([`"`, written, `"`])]
  } else {
    [written]
  })

  if extension is "" | ".py" {
    all.push(system.raw_name_bytes("import {stem}"))
    all.push(system.raw_name_bytes("from {stem} import"))
    all.push(system.raw_name_bytes("from {stem}."))
  }

  // JavaScript tries each of these extensions on a quoted path, as in require('./config').
  (module, last) = name.cut_last('.')
  if last is none or last is some("js" | "jsx" | "mjs" | "cjs" | "ts" | "tsx" | "json") {
    all.push(system.raw_name_bytes("/{module}'"))
    all.push(system.raw_name_bytes("/{module}\""))
  }

  all
}

// Returns what the files have to be searched for, before `has` is asked about this name.
pub fn phrases_for(new_name: Str) -> List<Phrase> { ways_to_ask(new_name) + escapes.of(new_name) }

// Notes what this file or link asks for.
pub fn Requests.add(edit self, top: io.Folder, node: Node, found: Contents) {
  @link_names.extend(found.link_names)
  @file_phrases.extend(found.phrases)
  file = found.file else return
  if conventions.is_script(node.name, found.start) {
    @script_phrases.extend(found.phrases)
    @wildcard_extensions.add_all(wildcards.extensions_in(file, found.start))
  }

  if node.name.ends_with(".py") {
    @python_modules.extend(imports.python_modules(top.read(node.path).utf8_lossy()))
  }
}

// Whether some file or link means something else by this name. In a script, any word may be a path.
pub fn Requests.has(self, new_name: Str) -> Bool {
  @link_names.has(new_name)
    or @python_modules.has(new_name.trim_suffix(".py"))
    or ways_to_ask(new_name).any(phrase => @file_phrases.has(phrase))
    or escapes.of(new_name).any(phrase => @script_phrases.has(phrase))
}

// Whether some script has the wildcard for this name's extension, such as *.c.
pub fn Requests.has_wildcard_for(self, name: Str) -> Bool {
  wildcards.extension_of(name) is some(extension) and @wildcard_extensions.has(extension)
}

// What Go makes of a name. It builds every .go file in a package's folder, though nothing mentions
// them, and goes by their names to tell when.

pub fn is_source(name: Str) -> Bool { name.ends_with(".go") }

// Whether Go takes an entry of this name, even a link, for part of its folder's package.
pub fn is_read(name: Str) -> Bool {
  is_source(name) and not name.starts_with("_") and not name.starts_with(".")
}

// Returns a name that Go passes over, and that's said the same way.
pub fn with_underscore(name: Str) -> Text { "_" + name.trim_prefix("_") }

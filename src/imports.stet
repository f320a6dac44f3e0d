// Finds the modules that Python imports. A search for phrases would miss all but the first of
// `import os, string`.

// Returns the first name in each module's path. It leaves out the statements that start with
// `from`.
pub fn python_modules(source: Str) -> List<Text> {
  var modules = List<Text>()
  for line in source.replace("\\\r\n", " ").replace("\\\n", " ").lines() {
    for statement in line.cut('#').0.split_in(ascii_set(";:")) {
      list = statement.trim().strip_prefix("import ") else continue
      modules.extend(list.split(',').map(item => Text(item.trim().cut(' ').0.cut('.').0)))
    }
  }

  modules
}

expect python_modules("try: import a.b as c, d # , e\nfrom f import g, h\ni(j, k)") == ["a", "d"]

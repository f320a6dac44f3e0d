// A name isn't given out if tools look for it, if it would hide one of Python's modules or C's
// headers, or if she ignores or skips it.
import server/scenarios { run_command, write_file }
import ../conventions
import ./machine { check_project, command, empty_files, link, with_tree }

test "a file doesn't become Cargo's build script" with scenarios {
  with_tree([("Cargo.toml", ""), ("bld.rs", "")], () => {
    write_file("short", "bld build")
    expect run_command(command).stdout == "rename bld.rs to build_2.rs (abbreviated)\n"
  })
}

test "no entry is given a name that tools look for" with scenarios {
  name = each(conventions.looked_for.keys())
  (stem, extension) = name.cut('.')
  short = if stem == stem.upper_ascii() { "ZQ" } else if name[0] is 'A'..='Z' { "Zq" } else { "zq" }
  with_tree([(short + (extension.map(rest => ".{rest}") else ""), "")], () => {
    write_file("short", "zq {stem}")
    expect run_command(command).stdout.starts_with("rename ")
    expect scenarios.read_file("top/{name}") is none
  })
}

test "a new name doesn't hide one of Python's own modules" with scenarios {
  check_project(
    [
      ("main.py", "import tempfile\n"),
      ("rand.txt", ""),
      ("rand.py", ""),
      ("str/__init__.py", ""),
      ("json.py", ""),
    ],
    usage: "3 rand.txt\n2 rand.py\n1 str/__init__.py\n",
    report: """
      rename rand.py to random_2.py (abbreviated)
      rename str to string_2 (abbreviated)
      rename rand.txt to random.txt (abbreviated)

      """,
  )
}

test "a name hides one of Python's modules only in the same case" with scenarios {
  check_project([("Rand.py", "")], report: "rename Rand.py to Random.py (abbreviated)\n")
}

test "a link beside a package isn't renamed to one of Python's modules" with scenarios {
  with_tree([("words/__init__.py", "")], () => {
    link("top/str", to: "words")
    expect run_command(command).stdout == "rename str to string_2 (abbreviated)\n"
  })
}

test "a new name doesn't hide one of the system's C headers" with scenarios {
  check_project(
    empty_files("str.h mem.h Err.h err.c cfg.h time.h") + [("main.c", "#include \"mem.h\"\n")],
    usage: "5 str.h\n4 mem.h\n3 Err.h\n2 err.c\n1 cfg.h\n",
    report: """
      rename str.h to string_2.h (abbreviated)
      link mem.h as memory_2.h (abbreviated; mentioned in main.c)
      rename Err.h to Error.h (abbreviated)
      rename err.c to error.c (abbreviated)
      rename cfg.h to config.h (abbreviated)

      """,
  )
}

test "a new name isn't one that she ignores or skips" with scenarios {
  with_tree([("img", "")], () => {
    expect run_command("{command} {each("--ignore", "--skip")} images").stdout
      == "rename img to images_2 (abbreviated)\n"
  })
}

test "each entry gets the first name that's free, whatever has taken the others" with scenarios {
  check_project(
    empty_files("usr.db idx.tsx cfg.js save.txt img/a.png index.js usr.db-wal")
      + [("main.js", "require('./config')\n"), ("notes", "The log goes to save_2.txt.\n")],
    usage: "5 usr.db\n4 idx.tsx\n3 cfg.js\n2 save.txt\n1 img/a.png\n",
    report: """
      rename idx.tsx to index_2.tsx (abbreviated)
      rename cfg.js to config_2.js (abbreviated)
      rename save.txt to save_3.txt (sounds like the command save)
      rename img to images_2 (abbreviated)
      link usr.db as user.db (abbreviated; mentioned in usr.db-wal)

      """,
    options: "--skip usr.db-wal --ignore images",
  )
}

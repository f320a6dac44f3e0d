# Names You Can Say

`sayable` renames the files and folders of a tree for someone who works by voice. It expands
abbreviations, and adds a number to a name that sounds like another in its folder, or like one of
your command words. If another file mentions a name, that name stays, and gets a symbolic link
beside it that you can say. You can take a run back. It runs on Linux.

## Try it
In this folder, build the program, make a small tree, and run the program on it:

    stet build
    mkdir -p tmp/demo/img
    echo 'import usr_cfg' > tmp/demo/main.py
    touch tmp/demo/usr_cfg.py tmp/demo/right.txt tmp/demo/write.txt tmp/demo/img/save.png
    printf '9 write.txt\n2 img/save.png\n' > tmp/usage.txt
    tmp/main tmp/demo --sounds example/sounds.txt --abbreviations example/abbreviations.txt \
      --commands example/commands.txt --usage tmp/usage.txt

It prints each change as it makes it:

    rename img/save.png to save_2.png (sounds like the command save)
    rename right.txt to right_2.txt (sounds like write.txt)
    rename img to images (abbreviated)
    link usr_cfg.py as user_config.py (abbreviated; mentioned in main.py)

Running it again changes nothing, and `tmp/main tmp/demo --undo 1` puts every name back.

On a real project, **start with a dry run at the top of the whole project, and read
[Known limits](#known-limits).** The program can't see every way that a name is relied on.

| Option | What it does |
|-|-|
| `--sounds FILE` | Gives your pronunciations, such as `write R AY1 T`, in the format of the CMU Pronouncing Dictionary. A word may have several. This is the only list that a run needs. |
| `--abbreviations FILE` | Gives lines such as `cfg config` or `wip work in progress`. |
| `--commands FILE` | Gives a command word or phrase on each line. |
| `--usage FILE` | Gives lines such as `41 src/main.py`, as `sort \| uniq -c` prints them. A path is absolute, or relative to the tree. In a clash, the entry that's used most goes without a number. |
| `--only PATH` | Changes just this file or folder, and all that's inside it. |
| `--keep NAME` | Never renames an entry of this name, though it may get a link. |
| `--ignore NAME` | Neither renames nor links an entry of this name, or anything in it. It's still read, so what it mentions keeps working. |
| `--skip NAME` | Doesn't read it either, as for a folder that's huge or unreadable. A name that's given to both is skipped. |
| `-n`, `--dry-run` | Prints the changes, and doesn't make them. |
| `--history` | Prints each change on record, oldest first, after its run's number. |
| `--undo N` | Takes back the changes of run N and later ones, newest first. |

You can repeat `--only`, `--keep`, `--ignore` and `--skip`. In a list, a line that starts with `#`
is a comment.

The exit code is 0 if the tree is finished, and 1 if some changes couldn't be made or saved. It's 2
if nothing was changed, as when a list has a mistake, a PATH is refused, a file or a folder can't be
read, or the record is damaged or can't be written. If a run or an undo is cut short, give the same
command again.

## What's proved, and what's only tested
A run first plans each folder's changes, and checks each new name as it's chosen. The compiler
proves the following for every input.

- **New names can be told apart.** No new name sounds like another in its folder or like a command,
  in any way that the program knows to say them. No word of it is one of your abbreviations, apart
  from its extension and a Go ending. Working out those ways from your list is only tested, as is
  finding an abbreviation that's run into another word or has several, as i18n does.
- **Mentioned names stay.** A run doesn't rename an entry that you keep, or whose name is in another
  file or link that it reads, so long as no file changes while it's read. In a file, that means the
  name with no letter, digit or underscore on either side, and with its extension only if that's
  .go. Choosing the files to read, escapes, UTF-16 and what's left alone are only tested.
- **Nothing is replaced.** No rename or link replaces an entry, and a run makes only those in its
  plan, which gives out no name twice and none that the folder has. The program writes only its
  record, and removes only that, an unfinished save of it, or a link on record. It checks the record
  or the link first, and those checks are only tested.
- **A second run changes nothing,** if it sees the first one's links and still finds the same names
  mentioned. That it does is only tested.
- **A dry run or a dry undo changes nothing.** A run that exits with 0 has printed just its plan,
  and a real one has made all of it. A change that can't be printed goes to standard error. It's
  only tested that a dry run prints what the real one would, as is the wording of each line.
- **With `--only`, just your part changes,** which is what your paths lead to and all inside it.
  Finding where they lead, refusing a bad one, and that each chosen entry gets its change are only
  tested.
- **Go takes the same files into a package.** It takes no new link, and builds or tests a renamed
  file as it did. A folder of Go files neither gains nor loses a leading underscore. It's only
  tested that the program has Go's real rules, finds the Go files, and handles testdata, vendor and
  go.mod.
- **A database stays with its side files.** No plan renames or links a side file, renames its
  database, gives out that database's name, or gives a regular file a side file's name or a link of
  such a name. The names given to links that are already there are only tested.
- **An undo decides to leave a name** once it has found a new or changed file, link or side file
  that mentions it, or if Go would treat the file differently. Finding those, acting on the
  decision, Go's folders and an older version's record are only tested.
- **Each save of the record asks for a new file of mode 600,** and no other mode is ever set. It's
  only tested that the file then has that mode and is yours.

**It isn't proved that your project still works.** A new name can catch what's meant for something
else. It's proved that a plan gives out no name on its list of C headers, and none that differs only
in its extension from an entry that it's told is mentioned. The rest of
[Names that aren't given out](#names-that-arent-given-out) is only tested.

The proofs also rely on steps that are only tested: reading your options, listing the tree, dividing
a name into its words, ending and extension, and giving the plan your lists and the right facts
about each entry. It's only tested, too, that a usable name is always found, that two commands at
once take turns, that the record has just the changes that were made, and that an undo puts every
name back.

The tests draw whole trees, and judge them by a separate model that lists every pronunciation. They
try a kill, a power cut and a failing disk at each file operation. Scripts run the built program on
20,000 real files, and check it against Go, Git, Python 3.11, SQLite and glibc 2.36's headers where
those are installed. As the program runs, it checks that no new name is hidden or has a slash, and
it's denied any change outside the tree.

## Known limits
### Harm that you may not notice
- **A secret can leave a .gitignore wildcard.** With `usr_*.key` there, usr_ann.key becomes
  user_ann.key, which Git then offers to add. Use `--ignore` for it, and check `git status`.
- **Go's `init` functions can run in another order,** since that goes by their files' names. Beside
  day.go, db.go becomes database.go and moves ahead of it. Use `--keep` for such a file.
- **A photo can be parted from its sidecar,** or paired with another's. Beside config.jpg, cfg.jpg
  becomes config_2.jpg, while cfg.xmp becomes config.xmp. Use `--ignore` for their folder.
- **A migration can run twice,** since 002_db.sql becomes 002_database.sql, and a mentioned one gets
  a link. Use `--ignore migrations`.
- **Other files that a tool finds by itself are renamed too,** such as write_test.py, which
  `*_test.py` misses as write_test_2.py, or a manual page, or a Maildir's tmp. Use `--keep`.
- **Another step can overwrite a renamed file.** Outside a script, a bare word leaves a name free,
  so cfg becomes config despite `run: echo x > config` in ci.yml. The same goes for one word of a
  longer string, and for escaped quotes. With `--ignore config`, that name isn't given out.
- **`sed -i` on a link puts a copy in its place,** so the real file misses the edit, and the next
  run gives it another link. Use `sed -i --follow-symlinks`.
- **A database can lose its side files** if it's open, since it may make one under its old name.
  Close it first. Use `--ignore` if its side file is a link, is in another folder, or has another
  ending, such as DuckDB's .wal.

### Mentions that are missed
Use `--keep` for an entry that's mentioned only in one of these ways.
- The mention is outside the tree, in what you skip, or in Git's alternates, which
  `git clone --shared` writes. On a subfolder, neither a run nor an undo sees the rest of the
  project, so run at the top with `--only`.
- It's compressed, put together from pieces, or run into other text, as a path in SQLite may be.
- It has an escape that isn't known. JSON's `\u00e9` is found, but not `\u00E9` or `\u002F`. Nor are
  HTML's `&eacute;` and `&#233;`, or Markdown's `img\_a.md`.
- It's a file's mention of itself, as when cfg.sh runs `./cfg.sh`.
- It names a library without `lib` or `-l`, as Rust's `#[link(name="usr_cfg")]` does.
- It's the path to your own lists, and they're in a folder that you skip. It's simpler to ignore
  that folder instead.

### New names that catch something else
- **A wildcard usually matches a link as well as its file.** That breaks Go's `//go:embed`, npm's
  workspaces and `src/*/*.c`, which compiles a linked folder's files twice. Only a link to a C or
  C++ file is kept from a script's `*.c` and the like, and not from `*.[ch]` or one that you type.
  Use `--ignore` for the folder.
- **A new name can capture an import.** cfg.py becomes config.py despite `import os, config` in a
  script that doesn't end in .py. rand.abi3.so can become random.abi3.so, and hide Python's random.
  Nothing protects an entry in another folder on a search path, or one that's found by a shorter
  name, as libdatabase.a is. Give the new name to `--ignore`.
- **The lists of modules and headers are fixed.** They leave out Python's `test`, C++'s headers,
  those in a subfolder such as sys/stat.h, later versions' and any that you've installed. Give such
  a name to `--ignore`.
- **A link that's already beside Go files gets no underscore.** If Go says "redeclared", remove the
  link and run the program again.

### Poor names
- **Some clashes are missed.** A word isn't divided at a single letter, so iscream doesn't clash
  with ice_cream. A listed word isn't spelled aloud, so once us is listed, it doesn't clash with
  you_s. A listed wi-fi isn't heard in wi_fi, WiFi or mywi-fi. Add a line to your sounds for each.
- **An expanded `&` can run into a capital,** as in Q_andA.txt. Rename that file by hand first.
- **A hash after a word is expanded,** so chunk-3db4f2a1.js becomes chunk-3database4f2a1.js. A cache
  of hashes can be renamed too, if anything else is in it. Use `--ignore`.
- **A dry run that you save in the tree mentions all that it lists,** so those renames become links.
  Save it elsewhere.
- **A run that's cut short between cfg.c and cfg.h** may then give just the second a number. Undo
  it, and run it again.

### Where an undo stops
- It restores names, and never what's in a file. An old name comes back however it sounds, and
  whatever has come to mention it.
- It knows only this tree's record. It can't take back a run on a folder above or below, one from
  before there were records, or any once `.sayable` is deleted or damaged. Move a damaged one out of
  the tree to go on without it.
- It doesn't follow your own moves. What you've renamed or moved is forgotten, with all the changes
  inside it, and a file that you've put in another's place gets that one's old name.
- It misses the mentions that a run does. It also misses a file that had the new name in it at the
  run and hasn't changed, and may miss one in a folder that you've moved into a skipped one. Use
  `--keep`.
- It can leave too much, since all of a changed file counts, even a word that was there before. So
  does a saved report, or a list that you've corrected. A file that the run skipped counts once it's
  touched or copied, or if it's a hard link to a renamed file. Give the undo `--skip` for those.
- It leaves a link that has the same name as any part of a list's path, even if it doesn't lead
  there. Undo again without that list.
- After a kill or a power cut, only the tree shows which changes were made. If you remove a new link
  before the next run or undo, or leave both or neither of an entry's names in use, that change may
  be misjudged. Finish an undo of side files before you open their database.

### Access and speed
- **You have to be able to write at the top of the tree,** even with `--only`, since the record goes
  there. Once someone else has saved it, your commands stop with "access is denied", even on a
  folder above, where `--skip .sayable` gets past it.
- **Another's file in a sticky folder holds up yours there,** which a dry run doesn't foresee. Use
  `--ignore` for that file.
- **Names that aren't in Latin letters take a lot of memory,** such as 8 GB for 50,000 long Russian
  ones. Use `--skip` for their folder.
- **A file that lists thousands of numbered names slows a run,** to a minute if 10,000 folders each
  need one of them. Use `--skip` for it, if nothing relies on what it mentions.

## Finer points
[NOTES.md](NOTES.md) has the exact rules for sounds, new names, mentions, Go and the record.

### Changing just your part
With `--only`, the whole tree is still read, and the run goes on record at its top. No other entry
is renamed or gets a link, not even a folder above a chosen one. It can't be used with `--undo` or
`--history`.

PATH is absolute, or relative to the tree, and a link in it counts for what it leads to. If a PATH
is empty, leads nowhere or leads out of the tree, it's named and nothing is changed. So once a run
has renamed it, give its new name, even to finish a run that was cut short.

### Taking a run back
A run records its changes in the file `.sayable`, at the top of the tree. The record moves with the
tree, and is removed when nothing is left on it. `--history` and `--undo` don't need your lists, and
`-n` shows what an undo would do. Each change gets the first line that fits:

| Line | When |
|-|-|
| `leave PATH (ignored)` | `--ignore` or `--skip` names it, or a folder above it. |
| `forget PATH (gone or replaced)` | It's missing, is another kind of entry, or is a link with another target. A file that you've edited or saved anew is still the same file. |
| `leave PATH (kept by --keep)` | `--keep` names it. |
| `leave PATH (leads to one of the lists)` | It's on the way to a list that you gave. |
| `leave PATH (OLD is taken)` | Another entry has the old name. |
| `leave PATH (mentioned in FILE)` | A file or a link that's new, or whose bytes have changed since that run, mentions the new name. |
| `leave PATH (Go would build other files)` | The old name would change what Go builds. |
| `rename PATH back to OLD`, `unlink PATH` | Nothing above fits. |

The options go by the names that entries have when the undo starts. A change that's left stays on
record, with any earlier change to that entry, so you can deal with the cause and undo again. The
exit code is 1 if any was left or failed.

The record has the name and a checksum of each file that was read, so keep it out of version control
and archives. Each save gives it mode 600 and makes it yours, on a disk that has modes. One from an
older version keeps its mode until it's next saved, so use `chmod 600 .sayable` if that can't wait.

### Names that aren't given out
An entry gets a number instead of a name that could catch something meant for another.

- **A file or a link asks for it,** as `import os, string`, `images/` and `rmtree("temporary")` do.
- **It differs only in its extension from a mentioned entry beside it.** So beside a mentioned
  database.py, the folder db gets the link database_2.
- **It would hide one of Python 3.11's own modules,** as a .py file, a folder that has `__init__.py`
  or a link beside such a folder. So rand.py becomes random_2.py.
- **It's a header of C17's, or one directly in glibc 2.36's include folder** on x86-64. So str.h
  becomes string_2.h.
- **Tools look for it,** as they do for src, Makefile and index.js, or you ignore or skip it.

### Links with an underscore
A link that Go would build starts with an underscore, as in `_config.go`, so that Go passes over it.
A link that a script's `*.c` would match ends in one, as in `config.c_`. You don't say either.

### Databases
A *side file* is a regular file whose name ends in -wal, -shm or -journal, as SQLite's do. A run
never renames or links one. Even if you skip it, it mentions the entry beside it that has the rest
of its name, so save.db stays and gets a link, "mentioned in save.db-wal". It also asks for that
name, so beside config.db-wal, cfg.db becomes config_2.db. No file, or link to one, is given such an
ending, so notes-jrnl becomes notes-journal-2.

## Finding your way in the code
src/main.stet reads the options. For a run, survey.stet gathers the facts (findings.stet and
references.stet), plan.stet chooses each folder's names, availability.stet says which are free, and
changes.stet makes the changes. For an undo, verdicts.stet decides and undo.stet acts. The tests of
each rule are in src/scenes/, and the scripts are in test/. To check a change, run
`stet prove --thorough` and then `stet test --thorough --scripts`.

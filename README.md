# Names You Can Say

`sayable` renames a tree for someone who works by voice. It expands abbreviations, and tells apart
names that sound like each other or like a command word. A name that another file mentions stays,
and gets a speakable symbolic link beside it. A run can be taken back. It runs on Linux.

## Try it
Build it with `stet build`, which writes tmp/main. Then, in this folder:

    mkdir -p tmp/demo/img
    echo 'import usr_cfg' > tmp/demo/main.py
    touch tmp/demo/usr_cfg.py tmp/demo/right.txt tmp/demo/write.txt tmp/demo/img/save.png
    printf '9 write.txt\n2 img/save.png\n' > tmp/usage.txt
    tmp/main tmp/demo --sounds example/sounds.txt --abbreviations example/abbreviations.txt \
      --commands example/commands.txt --usage tmp/usage.txt

It prints each change as it makes it:

    rename img/save.png to save_2.png (sounds like the command save)
    rename right.txt to right_2.txt (sounds like write.txt)
    rename img to images (abbreviated)
    link usr_cfg.py as user_config.py (abbreviated; mentioned in main.py)

| Option | What it gives |
|-|-|
| `--sounds FILE` | Pronunciations, such as `write R AY1 T`, in the format of the CMU Pronouncing Dictionary. A word may have several. This is the only list that a run needs. |
| `--abbreviations FILE` | Lines such as `cfg config` or `wip work in progress`. |
| `--commands FILE` | A command word or phrase on each line. |
| `--usage FILE` | Lines such as `41 src/main.py`, as `sort \| uniq -c` prints them. A path is absolute, or relative to the tree. In a clash, the entry that's used most goes without a number. |
| `--only PATH` | Change just this file or folder, and all that's inside it. It can be repeated. |
| `--keep NAME` | Never rename an entry of this name. It may get a link. |
| `--ignore NAME` | Don't rename or link an entry of this name, or anything in it. It's still read, so what it mentions keeps working, and the run stops if it can't be read. |
| `--skip NAME` | The same, but don't read it either, as for a folder that's huge or unreadable. A name that's given to both is skipped. |
| `-n`, `--dry-run` | Print the changes, and don't make them. |
| `--history` | Print each change on record, oldest first, after its run's number. |
| `--undo N` | Take back the changes of run N and later ones, newest first. |

In a list, a line that starts with `#` is a comment. The exit code is 0 if the tree is finished, and
1 if some changes couldn't be made or saved. It's 2 if nothing was changed, as when a list has a
mistake, a PATH is refused, a file can't be read, or the record is damaged or can't be written. If a
run is cut short, run it again.

**Start with a dry run, at the top of the whole project.** The program can't see a mention that's
outside the tree, compressed, escaped in an unusual way, or put together from pieces or wildcards,
so use `--keep` for those. Most wildcards match a link as well as its file, so use `--ignore` for a
folder that's built by one that isn't listed below. What's skipped isn't read, so `--keep` whatever
only it mentions. NOTES.md has the finer rules.

## Changing just your part
**Run it at the top of the project with `--only`, and not on a subfolder.** A run on a subfolder
can't see what the rest of the project mentions, so it may rename a file that's needed there.

    tmp/main PROJECT --sounds example/sounds.txt --only lib/commands --only notes.txt

The whole tree is still read, and the run goes on record at its top. The chosen entries are renamed
or linked by the usual rules, and `--keep`, `--ignore` and `--skip` still hold for them. No other
entry is renamed or gets a link, not even a folder above a chosen one.

- PATH is absolute, or relative to the tree. `./` and a slash at the end make no difference, and `.`
  is the whole tree. Paths may overlap, and come in any order.
- A link in PATH, even at its end, counts for what it leads to.
- If a PATH is empty, leads nowhere or leads out of the tree, it's named and nothing is changed.
  That includes one that a run has renamed, so give its new name, even to finish a run that was cut
  short. `--history` shows it.
- `--only` can't be used with `--undo` or `--history`.

## Taking a run back
A run records its changes in the file `.sayable`, at the top of the tree. It moves with the tree,
and is removed when nothing is left on it. It also has the name and a checksum of each file that
was read, so it's private (see below), and you should keep it out of version control.

    tmp/main tmp/demo --history
    tmp/main tmp/demo --undo 1

Neither needs your lists, and `-n` shows what an undo would do. Each change gets the first line
that fits:

| Line | When |
|-|-|
| `leave PATH (ignored)` | `--ignore` or `--skip` names it, or a folder above it. |
| `forget PATH (gone or replaced)` | It's missing, is another kind of entry, or is a link with another target. A file that you've edited or saved anew is still the same file. |
| `leave PATH (kept by --keep)` | `--keep` names it. |
| `leave PATH (leads to one of the lists)` | It's on the way to a list that you gave. |
| `leave PATH (OLD is taken)` | Another entry has the old name. |
| `leave PATH (mentioned in FILE)` | A file or a link that's new, or whose bytes have changed since that run, mentions the new name. |
| `leave PATH (Go would build other files)` | The old name would change what Go builds. |
| `rename PATH back to OLD`, `unlink PATH` | Otherwise. |

The options go by the names that entries have when the undo starts. A change that's left stays on
record, with any earlier change to that entry, so you can deal with the cause and undo again. The
exit code is 1 if any was left or failed. If an undo is cut short, give the same command again.

### Who can read the record
Each save gives it mode 600 and makes it yours, whatever the umask and whoever had it before. The
same goes for an unfinished save.

- An older record keeps its mode until it's next saved, and a run with nothing to change doesn't
  save it. Use `chmod 600 .sayable` if that can't wait.
- Anyone else's command on that tree stops with "access is denied", as yours does after a run by
  root. So does their run on a folder above, unless they give `--skip .sayable`.
- The mode doesn't protect a copy in an archive or a repository, a record on a disk that ignores
  modes, or what a run prints. Others can still see the record's size and date.

### Where undo stops
- It restores names, and never what's in a file. An old name comes back however it sounds, and
  whatever has come to mention it.
- It knows only this tree's record. It can't take back a run on a folder above or below, one that
  was made before there was a record, or any once `.sayable` is deleted or damaged. Move a damaged
  one out of the tree to go on without it.
- It doesn't follow your own moves. What you've renamed or moved is forgotten, with all the changes
  inside it. A file that you've put in another's place gets that one's old name.
- It misses the mentions that a run does, and those in what you skip. A file that had the new name
  in it at the run doesn't count while its bytes are the same, even if you now rely on that.
- Once a file has changed, all of its text counts, even a word that was there before. So does a
  run's report that you saved in the tree. If your lists are in the tree and you've corrected them,
  give them to the undo too, so that they mention nothing.
- A run has no checksum of what it skipped. Such a file counts if its status has changed since, as
  it does when you touch it or copy the tree. One that came in with a folder that you moved into
  the skipped one may not count.
- After a kill or a power cut, the tree shows which changes were made, until the next run or undo
  saves that. If you remove a new link first, or leave both or neither of an entry's two names in
  use, that change may be misjudged. Until then `.sayable` may also exist with nothing on it.

## Names that aren't given out
A new name mustn't catch something that's meant for another.

A *script* is a file that's read, and that starts with `#!`, ends in .sh or .mk, or is named
Makefile, makefile, GNUmakefile or CMakeLists.txt. All of its text counts, comments too.

- **A mentioned entry's name** isn't free in its folder with any other extension, or with none. So
  beside a mentioned database.py, the folder db gets the link database_2. Case matters, and that
  entry may be ignored, skipped or outside `--only`. Only what's there when the run starts counts,
  so cfg.c and cfg.h become config.c and config.h together, though they may not if a run is cut
  short between them. It doesn't cover an entry in another folder on a search path, or one that a
  tool finds by a shorter name, such as libdatabase.a or database.cpython-311-x86_64-linux-gnu.so.
- **A name with no extension** isn't free if a script has it standing apart (`echo x > config`), or
  if any file has just that name in single or double quotes (`rmtree("temporary")`). Outside a
  script it's still free if it's a bare word, as in prose, a Dockerfile or YAML, if it's one word of
  a longer string, or if its quotes are themselves escaped.
- **The name of one of Python's own modules** is never free with .py after it, or alone for a folder
  that has `__init__.py` in it, or for a link beside such a folder. So rand.py becomes random_2.py.
  Case matters, and a name that's already there stays. The modules are those in Python 3.11's
  `sys.stdlib_module_names`, which leaves out `test`, later versions' and any that you've installed.
- **The name of a system header** is never free, in any folder, so str.h becomes string_2.h. The
  headers are C17's, and those that glibc 2.36 has directly in its include folder on x86-64, such as
  memory.h, error.h and crypt.h. The list is the same on every machine. Case matters, and a name
  that's already there stays. It leaves out those in a subfolder, such as sys/stat.h, C++'s own,
  such as `<string>`, later versions' and any other library's.
- **A link that `*.c` would match** ends in an underscore, which you don't say, if any script has
  `*.c` with no letter or digit after it. So cfg.c gets the link `config.c_`, or `_config.c_` beside
  Go files. The same goes for .cc, .cpp and .cxx, each by its own wildcard. It doesn't go for
  renames, links that are already there, other wildcards such as `*.h` and `*.[ch]`, or a wildcard
  that's only typed, or in a file that isn't a script.

## Words that you've listed
A name's words divide at punctuation, at a capital as in McCain, and between letters and digits. A
listed word is one more way to say any stretch of a name or a command that's spelled the same, case
aside, and that starts and ends where words divide. So 2nd, wi-fi and McCain are heard, even where
two overlap, and the stretch may still be said a word at a time. It may start or end anywhere in the
punctuation between two words, as a.m. and .net do.

The punctuation has to be the same, so a listed wi-fi isn't heard in wi_fi or WiFi. Nor is it in
mywi-fi, where it would start inside a word. Those need lines of their own.

## Extensions
A name's extension stays as it is, and a number goes before it. It's the parts at the end that are
each a dot and then ASCII letters and digits, up to 64 bytes in all, and it may end in `++`, `~` or
`++~`. It starts at the first such part that has a letter, or that's a lone digit with no digit
just before its dot. So you get write_2.c++, user.txt~ and write_2.8.gz, and `see cfg(5)` mentions
cfg.5.

A version isn't one, so write-1.2 becomes write-1.2-2, and write_2.1 is itself a version to a later
run. Nor is .12, or a part with any other punctuation, such as .cfg-old or the .c++ of a.c++.gz.

## Databases
A *side file* is a regular file whose name ends in -wal, -shm or -journal, as SQLite's do.

- A run never renames or links one, though its sound is taken. It never gives such a name to a file
  or a link to one, so notes-jrnl becomes notes-journal-2. A folder may have one.
- Whatever it holds, and even if you skip it, it mentions the entry beside it that has the rest of
  its name. So save.db stays and gets a link, "mentioned in save.db-wal". An undo counts one that's
  new, changed or skipped.
- It also asks for that name in its folder. Beside config.db-wal, cfg.db becomes config_2.db.

This goes by the side files that are there when a run or an undo starts, so close your databases
first. One that's open may make a side file under its old name. Other endings, such as DuckDB's
.wal, aren't known, and nor is a side file that's a link, or that's in another folder. Use
`--ignore` for those.

An undo gives a side file back the name that an earlier version took from it. If that version
renamed its database to match, they go back together, or else each is left as "mentioned in" one
that has to stay. Should such an undo fail or be cut short, finish it before you open the database.

## Tools' caches
A folder is left alone, as a hash is, if its name is all hexadecimal digits, it isn't empty, and it
holds only hashes, UUIDs or other such folders. So the db of cache/db/0123456789abcdef0123 stays,
while a folder img of UUID-named photos becomes images. Anything else in it ends that, even a hidden
file, an empty folder or a folder that's skipped, so use `--ignore` for such a cache.

## Go
Go builds and tests the same files after a run as before it. A link beside a .go file starts
with an underscore, which you don't say and Go passes over, as in `_config.go`. An ending such as
`_linux_amd64_test` stays, so write_test.go becomes write_2_test.go, and no name gains one. Folders
stay in or out of `./...`, as testdata and vendor do.

In a folder with a .go file directly in it, the same goes for every file that Go 1.26 takes into a
package: .c, .cc, .cpp, .cxx, .m, .h, .hh, .hpp, .hxx, .f, .F, .for, .f90, .s, .S, .sx, .swig,
.swigcxx and .syso. It doesn't go for those in other folders, even ones below, or for what a
`//go:embed` wildcard matches. A link that's already in the tree gets no underscore, so if one makes
Go say "redeclared", remove it and run the program again.

## What's proved, and what's tested
The numbers are those of the rules in NOTES.md. Each says which part of its rule is proved, and
which is only tested. REVIEWS.md has the cases where a rule is known to fail.

A run first makes a plan of each folder's changes. The proofs rely on some steps that are only
tested: reading your options, listing the tree, dividing a name into its words and its extension,
and giving the plan your lists and the right facts about each entry. It's also only tested that a
usable name is always found, so that a run ends.

1. **Sound.** Once a folder's changes are made, no new name sounds like another name there, in any
   of the ways that the program knows to say them. Getting those ways from your list is only tested.
2. **Commands.** No new name is spelled like one of your commands. None sounds like one, with its
   extension or without, in the sense of rule 1. Also, no word of a new name is one of your
   abbreviations, apart from its extension and a Go ending. Only tested are finding that ending, and
   finding an abbreviation that's run into another word or has several, as i18n does.
3. **Mentions.** A run doesn't rename an entry that you keep, or whose name is in another file or
   link that it reads. In a file, that means the name with no letter, digit or underscore on either
   side, and it needs its extension only if that's .go. This supposes that no file changes while
   it's read. Only tested are choosing the files to read, escaped names, UTF-16, and leaving alone
   what's ignored or is a tool's cache.

   **It isn't proved that a mentioned name keeps working.** A new name can catch what's meant for
   another entry, such as a module in another folder on Python's path. The program avoids just the
   cases under "Names that aren't given out" and in NOTES.md. It's proved that no plan gives out a
   name on its list of headers, or one that differs only in its extension from that of an entry
   which it's told is mentioned. That list, telling the plan so, and the other cases are only
   tested.
4. **A second run.** A folder whose changes have been made needs no more, if the next run sees its
   links and still finds the same names mentioned. That it does is only tested.
5. **No loss.** The program never replaces an entry by a rename or a link, and a run makes only
   those in its plan. No plan gives out a name twice, or one that its folder has. The only file that
   the program writes is `.sayable`, and it checks that this is a record before it replaces or
   removes it. It removes nothing else but an unfinished save of the record, or a link whose target
   it has just checked against the record. Those checks are only tested. So is that two commands at
   once take turns, and that the same command finishes the job after a kill, a power cut or a
   failing disk, unless it has renamed a PATH.

   **It isn't proved that other programs still find their data,** apart from what rule 12 says.
6. **A dry run** or a dry undo renames, links and removes nothing, and doesn't save the record. A
   run that exits with 0 has printed its plan and nothing else, and a real one has made every change
   in it. If a run can't print a change that it has made, it sends that to standard error. Only
   tested are that a dry run or undo prints what the real one would, the wording of each line,
   foreseeing a folder that you may not change, and all that an undo prints.
7. **Go.** No new link is a file that Go takes into a package. A renamed file is passed over, built
   or tested as it was, in the same language and on the same systems and processors. An undo never
   decides to rename a file back if Go would then treat it differently. A run neither gives nor
   takes away the leading underscore of a folder of Go files. Only tested are that src/go.stet has
   Go's real rules, finding the folders with Go files, the rules for testdata, vendor and go.mod,
   and an undo's rule for folders. None of this covers `//go:embed`, whose wildcard stops the build
   if it matches a new link.
8. **The record.** It's only tested that it has just the changes that were made, with a kill, a
   power cut or a failing disk at each file operation.
9. **Undo.** It's only tested that every name comes back, under the same faults and on drawn trees.
10. **New mentions.** Once an undo has found a new name in a file or a link that has changed since
    that run, it decides to leave that name. Finding the mention, telling what has changed, and
    acting on the decision are only tested.
11. **Your part.** With `--only`, a run renames or links only the entries that your paths lead to,
    and what's inside them. Without it, every entry is chosen. Finding where a path leads, refusing
    a bad one, and that each chosen entry gets its change are only tested.
12. **Side files.** A run's plan never renames or links a side file, never renames the entry that
    one goes with or gives out that name, and never gives a regular file a side file's name or a
    link of such a name. Once an undo has found a new or changed side file, it decides to leave the
    entry that it goes with. Only tested are the names given to links that are already there, and,
    in an undo, finding the side files, telling what has changed, an older record, and acting on the
    decision.
13. **Privacy.** Every save asks for a new file of mode 600 that takes nothing from the old one, and
    no other mode is ever set. It's only tested that the file then has that mode and is yours.
14. **Listed words.** It's only tested that each is found in a name. Rules 1 and 2 then cover it.

A run keeps the rules for new names by checking each as it's chosen, and trying the next number if
it fails. What's proved is that those checks are right, and that no name gets past them.

The tests draw folders and whole trees, with names of every style, links, escaped mentions and odd
lists. They judge the results by a separate model that lists every pronunciation, and by comparing
the disk before and after. Scripts run the built program on a real tree of 20,000 files, which they
also undo, kill partway and change a part of, and on names that real libraries have escaped. If
they're installed, Go checks a random module for four platforms, Git checks repositories of each
layout, Python 3.11 checks each of its own modules, and Debian's glibc 2.36 gives its list of
headers. SQLite reads databases that a killed program left, after a run and after an undo.

As the program runs, it checks that no new name is hidden or has a slash, and it's denied any change
outside the tree.

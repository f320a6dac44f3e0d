# Names You Can Say

`sayable` renames a tree for someone who works by voice. It expands abbreviations, and tells apart
names that sound like each other or like a command word. A name that another file mentions stays,
and gets a speakable symbolic link beside it. It runs on Linux.

## Try it
Build it with `stet build`, which writes tmp/main. Then, in this folder:

    mkdir -p tmp/demo/img
    echo 'import usr_cfg' > tmp/demo/main.py
    touch tmp/demo/usr_cfg.py tmp/demo/right.txt tmp/demo/write.txt tmp/demo/img/save.png
    printf '9 write.txt\n2 img/save.png\n' > tmp/usage.txt
    tmp/main tmp/demo --sounds example/sounds.txt --abbreviations example/abbreviations.txt \
      --commands example/commands.txt --usage tmp/usage.txt

It prints each change as it makes it:

    rename img/save.png to save_2.png (sounds like the command save)
    rename right.txt to right_2.txt (sounds like write.txt)
    rename img to images (abbreviated)
    link usr_cfg.py as user_config.py (abbreviated; mentioned in main.py)

| Option | What it gives |
|-|-|
| `--sounds FILE` | Pronunciations, such as `write R AY1 T`, in the format of the CMU Pronouncing Dictionary. A word may have several. This is the only list that's required. |
| `--abbreviations FILE` | Lines such as `cfg config` or `wip work in progress`. |
| `--commands FILE` | A command word or phrase on each line. |
| `--usage FILE` | Lines such as `41 src/main.py`, as `sort \| uniq -c` prints them. A path is absolute, or relative to the tree. In a clash, the entry that's used most goes without a number. |
| `--keep NAME` | Never rename an entry of this name. It may get a link. |
| `--ignore NAME` | Don't rename or link an entry of this name, or anything in it. It's still read, so what it mentions keeps working, and the run stops if it can't be read. |
| `--skip NAME` | The same, but don't read it either, as for a folder that's huge or unreadable. A name that's given to both is skipped. |
| `-n`, `--dry-run` | Print the changes, and don't make them. |

In a list, a line that starts with `#` is a comment. The exit code is 0 if the tree is finished, and
1 if some changes couldn't be made or saved. It's 2 if nothing was changed, as when a list has a
mistake or a file can't be read. If a run is cut short, run it again.

**Start with a dry run, at the top of the whole project.** There's no undo but the printed record.
It can't see a mention that's outside the tree, compressed, escaped in an unusual way, or put
together from pieces or wildcards, so use `--keep` for those. Most wildcards match a link as well as
its file, so use `--ignore` for a folder that's built by one that isn't listed below. What's skipped
isn't read, so `--keep` whatever only it mentions. NOTES.md has the finer rules.

## Names that aren't given out
A new name mustn't catch something that's meant for another.

A *script* is a file that's read, and that starts with `#!`, ends in .sh or .mk, or is named
Makefile, makefile, GNUmakefile or CMakeLists.txt. All of its text counts, comments too.

- **A name with no extension** isn't free if a script has it standing apart (`echo x > config`), or
  if any file has just that name in single or double quotes (`rmtree("temporary")`). Outside a
  script it's still free if it's a bare word, as in prose, a Dockerfile or YAML, if it's one word of
  a longer string, or if its quotes are themselves escaped.
- **The name of one of Python's own modules** is never free with .py after it, or alone for a folder
  that has `__init__.py` in it, or for a link beside such a folder. So rand.py becomes random_2.py.
  Case matters, and a name that's already there stays. The modules are those in Python 3.11's
  `sys.stdlib_module_names`, which leaves out `test`, later versions' and any that you've installed.
- **A link that `*.c` would match** ends in an underscore, which you don't say, if any script has
  `*.c` with no letter or digit after it. So cfg.c gets the link `config.c_`, or `_config.c_` beside
  Go files. The same goes for .cc, .cpp and .cxx, each by its own wildcard. It doesn't go for
  renames, links that are already there, other wildcards such as `*.h` and `*.[ch]`, or a wildcard
  that's only typed, or in a file that isn't a script.

## Tools' caches
A folder is left alone, as a hash is, if its name is all hexadecimal digits, it isn't empty, and it
holds only hashes, UUIDs or other such folders. So the db of cache/db/0123456789abcdef0123 stays,
while a folder img of UUID-named photos becomes images. Anything else in it ends that, even a hidden
file, an empty folder or a folder that's skipped, so use `--ignore` for such a cache.

## Go
Go builds and tests the same files after a run as before it. A link beside a .go file starts
with an underscore, which you don't say and Go passes over, as in `_config.go`. An ending such as
`_linux_amd64_test` stays, so write_test.go becomes write_2_test.go, and no name gains one. Folders
stay in or out of `./...`, as testdata and vendor do.

In a folder with a .go file directly in it, the same goes for every file that Go 1.26 takes into a
package: .c, .cc, .cpp, .cxx, .m, .h, .hh, .hpp, .hxx, .f, .F, .for, .f90, .s, .S, .sx, .swig,
.swigcxx and .syso. It doesn't go for those in other folders, even ones below, or for what a
`//go:embed` wildcard matches. A link that's already in the tree gets no underscore, so if one makes
Go say "redeclared", remove it and run the program again.

## What's proved, and what's tested
The numbers are those of the rules in NOTES.md. Each line says what's proved, and then where that
stops. The proofs are about runs that end, and it's only tested that a usable name is always found.

1. **Sound.** Once a folder's plan is carried out, no way of saying a new name has the same phonemes
   as any way of saying another name there. Listing the folder, dividing a name into words and
   looking those up in her list are only tested.
2. **Commands.** No new name sounds like a line of her commands, with its extension or without, and
   none is spelled like one. This stops where rule 1 does. Also, no word of a new name is in her
   abbreviations, apart from its extension and a Go ending. Finding an abbreviation that's run into
   another word, or that has several words as i18n does, is only tested, and so is finding the
   ending.
3. **Mentions.** An entry isn't renamed if she keeps it, if the target of another link that's read
   has its name, or if another file that's read has it with no letter, digit or underscore on either
   side. The name needs no extension, unless it's a Go file's. This supposes that no file changes
   while it's read. Only tested are listing the tree, choosing the files to read, escaped names,
   UTF-16, and that a new name doesn't capture something else: a mention, a script's word, one of
   Python's modules or a wildcard. It's also only tested that what's ignored, or is a tool's cache,
   is left alone.
4. **A second run.** If a folder is seen as its plan left it, the next plan for it is empty. That
   the next run sees it so, with each link and with each needed name still needed, is only tested.
5. **No loss.** The program never removes or writes to a file. Its only changes are the links and
   renames in its plan, by the library calls that refuse a name that's taken. No plan gives out a
   name twice, or one that its folder has. That the next run finishes the job after a kill, a power
   cut or a failing disk is only tested, and so is that two runs at once take turns.
6. **A dry run** makes no link and no rename. Any run that exits with 0 after planning has printed
   its plan and nothing else, and a real one has made every change in it. A change that can't be
   printed is sent to standard error. That the two make the same plan is only tested, and so are the
   wording of a line, and foreseeing a folder that she may not change.
7. **Go.** No new link is a file that Go takes into a package. A renamed file is passed over, built
   or tested as it was, in the same language and on the same systems and processors. That's by Go's
   rules as src/go.stet states them, and it's only tested that those and its lists are Go's own. A
   folder that's known to hold Go files neither gains nor loses a leading underscore. Finding those
   folders, and the rules for testdata, vendor and go.mod, are only tested.

The plan gets these by checking each name as it's chosen, and trying the next number if it fails.
What's proved is that the checks are right, and that no name gets past them. Rules 2, 4 and 7 are
proved of the function that plans one folder, and it's only tested that it's given her lists and the
right facts about each entry.

The tests draw folders and whole trees, with names of every style, links, escaped mentions and odd
lists. They judge the results by a separate model that lists every pronunciation, and by comparing
the disk before and after. Scripts run the built program on a real tree of 20,000 files, and on
names that real libraries have escaped. If they're installed, Go checks a random module for four
platforms, Git checks repositories of each layout, and Python 3.11 checks each of its own modules.

As the program runs, it checks that no new name is hidden or has a slash, and it's denied any change
outside the tree.

# Names You Can Say

`sayable` renames a tree for someone who works by voice. It expands abbreviations, and tells apart
names that sound like each other or like a command word. A name that another file mentions stays,
and gets a speakable symbolic link beside it. It runs on Linux.

## Try it
Build it with `stet build`, which writes tmp/main. Then, in this folder:

    mkdir -p tmp/demo/img
    echo 'import usr_cfg' > tmp/demo/main.py
    touch tmp/demo/usr_cfg.py tmp/demo/right.txt tmp/demo/write.txt tmp/demo/img/save.png
    printf '9 write.txt\n2 img/save.png\n' > tmp/usage.txt
    tmp/main tmp/demo --sounds example/sounds.txt --abbreviations example/abbreviations.txt \
      --commands example/commands.txt --usage tmp/usage.txt

It prints each change as it makes it:

    rename img/save.png to save_2.png (sounds like the command save)
    rename right.txt to right_2.txt (sounds like write.txt)
    rename img to images (abbreviated)
    link usr_cfg.py as user_config.py (abbreviated; mentioned in main.py)

| Option | What it gives |
|-|-|
| `--sounds FILE` | Pronunciations, such as `write R AY1 T`, in the format of the CMU Pronouncing Dictionary. A word may have several. This is the only list that's required. |
| `--abbreviations FILE` | Lines such as `cfg config` or `wip work in progress`. |
| `--commands FILE` | A command word or phrase on each line. |
| `--usage FILE` | Lines such as `41 src/main.py`, as `sort \| uniq -c` prints them. A path is absolute, or relative to the tree. In a clash, the entry that's used most goes without a number. |
| `--keep NAME` | Never rename an entry of this name. It may get a link. |
| `--ignore NAME` | Don't read, rename or link an entry of this name, or anything in it. |
| `-n`, `--dry-run` | Print the changes, and don't make them. |

In a list, a line that starts with `#` is a comment. The exit code is 0 if the tree is finished, and
1 if some changes couldn't be made or saved. It's 2 if nothing was changed, as when a list has a
mistake or a file can't be read. If a run is cut short, run it again.

**Start with a dry run, at the top of the whole project.** There's no undo but the printed record.
It can't see a mention that's outside the tree, compressed, in UTF-16, or put together from pieces or
wildcards, so use `--keep` for those. And a wildcard such as `*.c` matches a link as well as its
file, so use `--ignore` for a folder that's built that way. NOTES.md has the finer rules.

## Go
Go builds and tests the same .go files after a run as before it. A link beside a .go file starts
with an underscore, which you don't say and Go passes over, as in `_config.go`. An ending such as
`_linux_amd64_test` stays, so write_test.go becomes write_2_test.go, and no name gains one. Folders
stay in or out of `./...`, as testdata and vendor do.

**This covers only .go files, and not the assembly or C files of a Go package.** Use `--ignore` for
those, and `--keep go.work` if you have a workspace. A link that's already in the tree gets no
underscore, so if one makes Go say "redeclared", remove it and run the program again.

## What's proved, and what's tested
Proved:
- The program never removes or writes to a file. Its only changes are links and renames, by the
  library calls that refuse a name that's taken. A dry run makes neither.
- The plan for a folder never gives out a name that one of its entries has.
- Each name in that plan passes the checks for abbreviations and command words. That those checks
  recognize every abbreviation and command is only tested.
- Each name in that plan is checked against Go's rules as the program runs: no link is a file that
  Go reads, and a renamed file is read or passed over as it was, with the same ending. That the
  check agrees with Go, and that a name which passes it is always found, is only tested.
- An entry for which a mention was found isn't marked as free, and only one that's marked as free is
  renamed. Carrying the mark from one step to the next is only tested.
- At a given place in a text, the search's shortcuts miss no name. The rest of finding mentions is
  only tested.

Only tested:
- No new name sounds like another entry of its folder, and a second run changes nothing. Generated
  folders, and a real tree of 20,000 files, are checked by models that list every pronunciation.
- Go builds and tests the same files. Generated folders are checked by a model of Go's rules, and a
  random module by Go itself for four platforms, if it's installed. Only that module and a few
  examples check the names of folders.
- Every mentioned path still leads to the same file, and a dry run prints what a real run does.
- After a kill, a power cut or a failing disk, the next run finishes the job. Two runs at once take
  turns.

As the program runs, it's denied any change outside the tree.

# Notes

## Rules that must always hold
1. When I say a new name, nothing else in its folder sounds the same.
2. When I say a new name, it's never one of my command words.
3. A name that another file mentions keeps working and leads to the same thing, even if I ignore
   that file.
4. Running it again on the finished tree changes nothing.
5. No file of mine is ever lost, replaced or edited, even if a run or an undo is cut short. The
   program removes only its own links and record.
6. A dry run changes nothing, not even the record, and shows just what a real run or undo would do.
7. On every system, Go builds and tests just the same files after a run as before it.
8. Just the changes that were made are on record, even after a kill or a power cut.
9. If I've touched nothing since, an undo puts every name back as it was before that run, even if a
   run or an undo was cut short.
10. A new name that a file has come to mention keeps working after an undo.
11. With `--only`, no entry outside what I chose is renamed or gets a link.
12. Neither a run nor an undo parts a database from its side files.
13. Nobody else learns from the record what they couldn't read in the tree.
14. A word that I've listed is heard in a name, even where the program would divide it.

## Other rules
Sound
- Names sound alike if any way of saying one has the phonemes of any way of saying the other,
  wherever the words divide. Stress, case and the punctuation `_-.,'()[]` make no difference, except
  that they decide where a listed word such as wi-fi or McCain is heard.
- Any word may also be said as its letters. So names with the same letters always clash, as
  userconfig and UserConfig do, and so do nowhere and now_here, whatever her list says.
- The extension is said, so main.c and main.h don't clash. A hidden name starts with "dot".
- A word that isn't in her list is said as the listed words that it's made of, or else spelled out.
  Its apostrophes are dropped first, so "we'll" differs from "well" only if her list has it.
- A number from 10 to 99 is said whole, in English, and any other a digit at a time, unless her list
  has that number.
- A name counts as a command if it sounds like one, with its extension or without.

New names
- A new name keeps the old one's case, separators and extension. An extension is never expanded.
  A word stays in lower case if its capitals would spell another, as with the Turkish ı.
- Where a number would make an abbreviation of an extension's end, a separator follows it. So with
  `~ backup` in her list, save.1~ becomes `save_2_.1~`.
- Abbreviations are also found in an unlisted word that's all made of them and of listed words of
  three letters or more, such as strutil. A listed word that starts or ends with an apostrophe
  doesn't count.
- Capitals and then a lone s are one word, so PDFs has no abbreviation fs in it.
- A list is refused if an abbreviation has two meanings, is a number, has punctuation in it, or is
  used in an expansion. A slash in an expansion only divides its words.
- A name that would clash gets the next free number, from 2. One that would then pass 255 bytes
  loses its last words. One that's too long once it's expanded gets a number too.
- In a clash, a name that has to stay comes first. Then comes the most used, then one that needs no
  expanding, and then the one that was changed last. A folder has the uses and the newest time of
  what's in it. Uses come from her optional list of counts, and never from access times.
- A use by way of a link counts for what it leads to. A path that's gone counts as it's written.
- Two mentioned names that sound alike both stay. Each gets a link that sounds like nothing else.
- An entry never takes over another's name, however much it's used. Beside config, cfg becomes
  config_2.
- A name isn't free if a file already asks for it, as `import os, string`, `config_2.h` and
  `images/` do, or if a link's target has it. `'./config'` asks for config, and for config.js and
  the other files that JavaScript would try. A run that gives out a number reads the files again.
- An entry that she keeps isn't thereby mentioned, so its name is free with another extension.
- A link that a script's `*.c` would match gets the name that it would otherwise get, with an
  underscore at the end, which counts toward the 255 bytes. The name has to be free both with it and
  without. Any entry's `.c_`, `.cc_`, `.cpp_` or `.cxx_` is an extension, and keeps a Go ending.
- An entry that has a visible link beside it gets no other. That link is renamed if it needs to be.

Mentions
- A mention is a name without its extension, standing apart from other letters and digits, in any
  other file of the tree. That's `import usr_cfg`, and also the word "cfg" in prose.
- A mention counts for every entry of that name, in any folder. A file's mention of itself doesn't
  count. Each name in a link's target is a mention.
- `-ldb` mentions libdb.a, and `db` mentions `_db.scss` and db.cpython-311-x86_64-linux-gnu.so. A Go
  file is mentioned only by its whole name.
- A name may be escaped as the usual tools do it for a shell, a URL, HTML, a URL in HTML, or JSON.
  That leaves out an accent that's written as `&eacute;` or `&#233;`.
- A file is also read as UTF-16 if it starts with a byte-order mark.
- Of .git, .hg and .svn, only the hooks and the settings are read. Git's include info/exclude, and
  those of each submodule and worktree.
- Her lists mention nothing. If they're in the tree, their paths keep working.
- If a file or a folder can't be read, nothing is changed, since it might mention anything.

Go
- A link beside a .go file gets the name that it would otherwise get, with an underscore in front
  unless it has one. The underscore counts toward the 255 bytes. The name has to be free both with
  it and without, so beside config.go, the link to cfg.go is `_config_2.go`.
- In a folder with a .go file directly in it, even one that Go passes over, the other files that Go
  takes into a package follow these rules too. They're still mentioned without their extension.
- These rules go by the name, so a folder or a link whose name ends in .go follows them too, and
  counts as a .go file of its folder.
- A link that's already in the tree gets no underscore, even if it's renamed.
- The ending of a .go name is a system, a processor and `_test`, just before the extension, each
  optional and after an underscore. Any that Go 1.26 knows counts, but never a name's first word.
- The ending stays at the end of a new name or a link's, even one that's shortened, and a number
  goes before it. It's said, but it's never expanded and doesn't count as an abbreviation.
- A new name never gains an ending or a longer one, and gets a number if it would. So 386 is skipped
  where Go would take it for the processor.
- A .go name that starts with an underscore keeps it, even if it's shortened. So does a folder with
  a .go file inside.
- A testdata or vendor folder with a .go file inside is treated as mentioned. In a tree with any .go
  file, neither of those is given as a new name.
- Go also reads a system or a processor before a name's first dot. So a_js.v2_test.go stays as it is
  from `_js` on, and cfg_win.v2_test.go becomes config_windows_2.v2_test.go. If such a name can't be
  shortened safely, it's left with just a number and what Go reads.

What's left alone
- Hidden entries, node_modules, `__pycache__`, lost+found, Java's files, and names that are a hash or
  a UUID get neither a new name nor a link, and nor does anything inside them. Nor does anything
  in a bare Git repository, which is a folder with HEAD, objects and refs in it.
- A hash has at least 16 hexadecimal digits, one of them a letter. It may have dashes and an
  extension.
- Names that tools look for, such as src, Makefile, makefile, GNUmakefile and `__init__.py`, are
  treated as mentioned, so beside index.js, idx.tsx becomes index_2.tsx. src/conventions.stet lists
  them. None on that list is given out, so idx.js becomes index_2.js.
- A name that she ignores or skips is never given out, and its entry's sound is still taken.
- The top of the tree keeps its name. No link in the tree is followed, except to see whether one
  that would get a side file's name leads to a file. If that can't be told, it gets a number.
- If a change fails, the rest of that folder is left for the next run, and other folders are done.
- If a change can't be printed, it's reported on standard error, and the run stops with 1.
- A dry run reports a folder that she may not write in, and exits with 1, as a real run would. It
  can't foresee other failures, such as a full disk.

Her part
- An entry that isn't chosen has to stay, so its name and its sound are taken, however little it's
  used. A chosen file's link goes beside it, though their folder isn't chosen.
- A link is chosen only with its folder. If it isn't chosen and she can't say it, a chosen entry that
  it leads to gets another, unless a link that she can say already leads there by way of it.
- `..` in a PATH goes up from where a link leads, and may pass through folders outside the tree.
- A PATH is looked up once it's the run's turn, and each one that's refused is named. One that she
  may not follow is refused, and so is one whose absolute form passes Linux's 4,096 bytes. One that
  leads to what's ignored, skipped or left alone isn't.

The record
- A record in any folder isn't part of the tree: it mentions nothing, and doesn't make its folder
  newer. Below the top, a `.sayable` that isn't a record is an ordinary hidden entry.
- No new name sounds like `.sayable`, in any folder. One that's already there stays.
- The record is needed if a run has a change to make, if an undo has one to take off it, or if the
  last run or undo was cut short. A damaged one stops every command, needed or not.
- After a cut, the tree shows which changes were made. If she has since left an entry with both of
  its names in use or neither, its inode decides, or else whether a later change is in effect.
- The next real run or undo removes the hidden file that a cut may leave beside the record.

Undo
- A link that a run made is an entry of its own. While it's left, it mentions its target to earlier
  runs, and not to the run that made it.
- Like PATH, the FILE of "mentioned in FILE" is where that file is by then.
- An entry that's gone is forgotten once for each of its changes, by the last name that it had.
- An entry is also gone once a later run has given its name to another.
- A file that's only touched doesn't count as changed. Nor does one that's moved within the tree, as
  by a run on another folder, unless the tree has been copied since. A copy of a file is new, and
  so is a side file that has moved into a folder with a change on record.
- A file that a run skipped counts as changed since then if its status has changed (its ctime).
- A folder isn't renamed to or from testdata, vendor or a name with a leading underscore if that
  would hide or show a Go file, except one that its run skipped and that hasn't changed since.
- After a change fails, the rest of its folder's renames and unlinks stay on record with no line.
- An undo that finishes one that was cut short goes by the names that entries have by then.
- An undo doesn't remember her lists, and doesn't follow a folder that she has renamed back by hand.
- With nothing to undo, the tree isn't read.

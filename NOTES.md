# Notes

## Rules that must always hold
README.md's "Known limits" says where the program still falls short of these.

1. When I say a new name, nothing else in its folder sounds the same, and it's never one of my
   command words. A word that I've listed is heard, even where the program would divide it.
2. A name that another file mentions keeps working and leads to the same thing, even if I ignore
   that file. After an undo, so does a new name that a file has come to mention.
3. Running it again on the finished tree changes nothing.
4. No file of mine is ever lost, replaced or edited, even if a run or an undo is cut short. The
   program removes only its own links and record.
5. A dry run changes nothing, not even the record, and shows just what a real run or undo would do.
6. On every system, Go builds and tests just the same files after a run as before it.
7. Even after a kill or a power cut, just the changes that were made are on record. If I've touched
   nothing since, an undo puts every name back as it was before that run.
8. With `--only`, no entry outside what I chose is renamed or gets a link.
9. Neither a run nor an undo parts a database from its side files.
10. Nobody else learns from the record what they couldn't read in the tree.

## Other rules
Sound
- Names sound alike if any way of saying one has the phonemes of any way of saying the other,
  wherever the words divide. Stress, case and the punctuation `_-.,'()[]` aren't said.
- A name's words divide at punctuation, at a capital as in McCain, and between letters and digits.
  Capitals and then a lone s are one word, so PDFs has no abbreviation fs in it.
- A listed word is one more way to say any stretch of a name or a command that's spelled the same,
  case aside, and that starts and ends where words divide, or in the punctuation between them. So
  2nd, wi-fi, a.m. and .net are heard, even where two overlap.
- A word that isn't listed is said as the fewest listed words of two letters or more that it's made
  of, or else spelled out. Its apostrophes are dropped first, so "we'll" differs from "well" only if
  her list has it.
- Apart from that, names with the same letters clash whatever her list says, as nowhere and now_here
  do.
- A number from 10 to 99 is said whole, in English, and any other a digit at a time, unless her list
  has that number.
- The extension is said, so main.c and main.h don't clash. A hidden name starts with "dot".
- A name counts as a command if it sounds like one, with its extension or without.

New names
- A new name keeps the old one's case, separators and extension, and a number goes before the
  extension. A word stays in lower case if its capitals would spell another, as with the Turkish ı.
- An extension is the parts at the end that are each a dot and then ASCII letters and digits, up to
  64 bytes in all, and it may end in `++`, `~` or `++~`. It starts at the first such part that has a
  letter, or that's a lone digit with no digit just before its dot. So write.8.gz becomes
  write_2.8.gz, and write-1.2 becomes write-1.2-2. `.c_`, `.cc_`, `.cpp_` and `.cxx_` count too.
- Where a number would make an abbreviation of an extension's end, a separator follows it. So with
  `~ backup` in her list, save.1~ becomes `save_2_.1~`.
- Abbreviations are also found in an unlisted word that's all made of them and of listed words of
  three letters or more, such as strutil. A listed word that starts or ends with an apostrophe
  doesn't count.
- A list is refused if an abbreviation has two meanings, is a number, has punctuation in it, or is
  used in an expansion. A slash in an expansion only divides its words.
- A name that would clash, isn't free or would pass 255 bytes gets the next free number, from 2, and
  loses its last words if it has to.
- In a clash, a name that has to stay comes first, even one that's ignored, skipped, a side file or
  outside `--only`. Then comes the most used, then one that needs no expanding, and then the one
  that was changed last. Two mentioned names that clash each get a link.
- Uses come only from her list of counts. A folder has the uses and the newest time of what's in it.
  A use by way of a link counts for what it leads to, and a path that's gone counts as it's written.
- An entry that has a visible link beside it gets no other. That link is renamed if it needs to be.

Whether a name is free
- An entry never takes over another's name, however much it's used. Beside config, cfg becomes
  config_2. No new name sounds like `.sayable`, in any folder.
- A name is asked for by a link's target, and by a file that has it whole. One with no extension
  needs a slash after it or just quotes around it, unless it stands apart in a script.
- Python's `import config` and `from config import` ask for config and config.py, and so does
  `import os, config` in a .py file. `'./config'` asks for config and each file that JavaScript
  would try.
- A script is a file that's read, and that starts with `#!`, ends in .sh or .mk, or is named
  Makefile, makefile, GNUmakefile or CMakeLists.txt. All of its text counts, comments too.
- Any mentioned entry holds its name against other extensions, even if it's ignored, skipped or
  outside `--only`, but one that's only kept doesn't. Only what's there when the run starts counts,
  so cfg.c and cfg.h become config.c and config.h together.
- Case matters in all of these, and in the lists of modules and headers.
- A link ends in an underscore if any script has `*.c`, `*.cc`, `*.cpp` or `*.cxx` for its
  extension, with no letter or digit after it.
- A link's underscores, at either end, count toward the 255 bytes, and its name has to be free both
  with them and without. So beside config.go, the link to cfg.go is `_config_2.go`. Only a link that
  a run makes gets them.

Mentions
- A mention is a name without its extension, standing apart from other letters and digits, in any
  other file of the tree. That's `import usr_cfg`, and also the word "cfg" in prose. Each name in a
  link's target is one too. It counts for every entry of that name, in any folder.
- `-ldb` mentions libdb.a, and `db` mentions `_db.scss` and db.cpython-311-x86_64-linux-gnu.so. A
  .go file is mentioned only by its whole name.
- Names that tools look for count as mentioned, so beside index.js, idx.tsx becomes index_2.tsx.
  They're those listed in src/conventions.stet, which are also never given out, and any with two
  underscores around its stem, such as `__init__.py`.
- A name may be escaped as the usual tools do it for a shell, a URL, HTML, a URL in HTML, or JSON.
  JSON's `\u` counts only with lower-case digits, and either for all that isn't ASCII or for `&<>`.
- A file is also read as UTF-16 if it starts with a byte-order mark.
- Of .git, .hg and .svn, only the hooks and the settings are read. Git's include info/exclude, and
  those of each submodule and worktree.
- Her lists mention nothing. If they're in the tree, and not in a skipped folder, their paths keep
  working.

Go
- These rules are for any entry whose name ends in .go. In a folder that has one, they're also for
  the other files that Go 1.26 takes into a package, such as .c, .h and .s, which src/go.stet lists,
  and for their links, such as `_config.c_`.
- A name's ending is a system, a processor and `_test`, just before the extension, each optional and
  after an underscore. Any that Go 1.26 knows counts, but never a name's first word.
- The ending stays, even on a link or a shortened name, and a number goes before it, as in
  write_2_test.go. It's said, but never expanded. A name that would gain one gets a number, and 386
  is skipped where Go would take it for the processor.
- Go also reads a system or a processor before a name's first dot. So a_js.v2_test.go stays as it is
  from `_js` on, and cfg_win.v2_test.go becomes config_windows_2.v2_test.go. If such a name can't be
  shortened safely, it's left with just a number and what Go reads.
- A leading underscore stays, even on a shortened name, and on a folder with a .go file inside.
- A testdata or vendor folder with a .go file inside counts as mentioned. In a tree with any .go
  file, neither name is given out.

What's left alone
- Hidden entries, node_modules, `__pycache__`, lost+found, Java's files, and names that are a hash
  or a UUID get neither a new name nor a link, and nor does anything inside them. Nor does anything
  in a bare Git repository, which is a folder with HEAD, objects and refs in it.
- A hash has at least 16 hexadecimal digits, one of them a letter, and may have dashes and an
  extension. A folder counts as one if its name is all hexadecimal digits, and it holds one or more
  hashes and nothing else, as the db of cache/db/0123456789abcdef0123 does.
- The top of the tree keeps its name. No link in the tree is followed, except to see whether one
  that would get a side file's name leads to a file. If that can't be told, it gets a number.

Failures
- If a change fails, in a run or an undo, the rest of that folder is left for next time, and other
  folders are done.
- If a change can't be printed, the run stops with 1.
- A dry run reports a folder that she may not write in, and exits with 1, as a real run would. It
  can't foresee other failures, such as a full disk.

Her part
- Paths may overlap and come in any order. `./` and a slash at the end make no difference, and `.`
  is the whole tree. `..` goes up from where a link leads, and may pass outside the tree.
- A PATH is looked up once it's the run's turn. One that she may not follow is refused, and so is
  one whose absolute form passes Linux's 4,096 bytes. One that leads to what's ignored, skipped or
  left alone is accepted, and changes nothing.
- A chosen file's link goes beside it, though their folder isn't chosen.
- A link is chosen only with its folder. If it isn't chosen and she can't say it, a chosen entry
  that it leads to gets another, unless a link that she can say already leads there by way of it.

The record
- A record in any folder isn't part of the tree: it mentions nothing, and doesn't make its folder
  newer. Below the top, a `.sayable` that isn't a record is an ordinary hidden entry.
- The record is saved only if a run has a change to make, if an undo has one to take off it, or if
  the last run or undo was cut short. A damaged one stops every command.
- Even an unfinished save has mode 600, whatever the umask. Others can see its size and date.
- After a cut, an entry with both of its names in use or neither is judged by its inode, or else by
  whether a later change is in effect. The next real run or undo saves that, and removes an
  unfinished save or a record with nothing on it.

Undo
- A link that a run made is an entry of its own. While it's left, it mentions its target to earlier
  runs, and not to the run that made it.
- PATH and FILE are where those entries are by then.
- An entry that's gone is forgotten once for each of its changes, by the last name that it had. It's
  also gone once a later run has given its name to another.
- A file that's only touched hasn't changed. Nor has one that's moved within the tree, unless the
  tree has been copied since. A copy of a file is new. A file that the run skipped has changed if
  its status has (its ctime).
- A side file holds up its database if it's new, changed or skipped, or has moved into a folder with
  a change on record.
- A side file that an earlier version renamed gets its name back. If its database was renamed to
  match, they go back together, or else each is left as "mentioned in" one that has to stay.
- A folder isn't renamed to or from testdata, vendor or a name with a leading underscore if that
  would hide or show a Go file, except one that its run skipped and that hasn't changed since.
- An undo doesn't remember her lists. With nothing to undo, it doesn't read the tree.

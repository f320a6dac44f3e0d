# Reviews
Since fixed: bugs 1 to 4 of the first review, and bug 1 of the second.

## 2027-01-09, of e68ffff
Six bugs, in a run's choice of names and in the handling of her lists. None is in `--only` itself.

I tried copies of npm and a Python venv, and small Python, Rust, C++, Go, Git and SQLite projects,
with their own tools before and after. I also tried 27 odd `--only` paths, odd bytes and dates,
killed runs, four runs at once, a record that was cut short or a link, a tree inside another, and
100,000 files in one folder. About 16,000 random trees got up to four runs each, with random
`--only`, `--keep`, `--ignore` and `--skip`. In each, the dry run matched, nothing outside her part
changed, a second run did nothing, and undo put every name back. I ran as root, so I didn't try
permissions, and I didn't try a power cut.

Below, the tree is t. A run has the three lists in example/ unless others are given. Each exits
with 0 unless it says otherwise.

### Bugs, worst first
1. **A SQLite database loses committed rows.** In t, leave a database as a killed program does:

       python3 -c "import os, sqlite3; c = sqlite3.connect('app.db'); c.executescript(
         'pragma journal_mode=wal; create table n(x); pragma wal_checkpoint; insert into n values (1)'
       ); os._exit(0)"

   - Right: app.db still has its row, and app.db-wal keeps its name. An extension is never expanded,
     and a name that she keeps or that's mentioned keeps working (rule 3).
   - Seen: `rename app.db-wal to app.database-wal`, and the same for app.db-shm, even with
     `--keep app.db` or a main.py that opens app.db. `select * from n` then gives no rows, and no
     error. If she inserts a 2 and then undoes the run, the 1 is back and the 2 is lost.
   - Also seen: save.db becomes save_2.db and leaves save.db-wal behind. Other extensions with
     punctuation change too: write.c++ beside right.c++ becomes `write.c++_2`, and a.cfg~ becomes
     `a.config~`.

2. **A new name captures an import of the entry beside it.** t/app has `__init__.py`,
   `db/__init__.py` with `X = "package"`, and database.py with `X = "module"`. t/main.py has:

       from app.db import X as a
       from app.database import X as b
       print(a, b)

   - Right: it still prints `package module`, and the link is database_2. A name that's mentioned
     leads to the same thing (rule 3), and isn't free if a file already asks for it.
   - Seen: `link app/db as database`. It then prints `package package`, with no error.
   - In Rust, with src/db/mod.rs, src/database.rs and `mod db; mod database;` in src/main.rs, the
     same link stops the build with E0761, "file for module `database` found at both".
   - With config.cpp, cfg.c and a Makefile of `all: config.o`, cfg.c becomes config.c. Make then
     builds config.o from that file, and no longer from config.cpp.

3. **A new name hides one of the system's C headers.** t has str.h with `int f();`, and main.cpp
   with `#include <cstring>`.
   - Right: `g++ -I. -fsyntax-only main.cpp` still passes in t, as with string_2.h. The spec renames
     only what's safe, and the owner called the same thing a fault for Python's modules.
   - Seen: `rename str.h to string.h`, or a link of that name if main.cpp includes str.h. The build
     then fails with "'memchr' has not been declared".

4. **Lines of her pronunciation list are accepted and never used, so new names sound alike.** The
   sounds are `2nd S EH1 K AH0 N D` and `second S EH1 K AH0 N D`. The abbreviations are `cfg config`
   and `tmp 2nd`, and the one command is `second`. t has cfg_2nd.txt, cfg_second.txt and tmp.
   - Right: one of the first two gets a number, and so does tmp. No two new names have the same
     pronunciation under her list, and none is a command (SPEC.md, rules 1 and 2).
   - Seen: they become config_2nd.txt, config_second.txt and 2nd, with no warning.
   - With `wi-fi W AY1 F AY2`, `why W AY1` and `fie F AY1`, wi-fi and why_fie both stay. With the
     same phonemes for mccain and mckane, mccain.c and mckane.c clash, but McCain.md and McKane.md
     don't, though NOTES.md says that case makes no difference.

5. **An undo of an untouched tree leaves a link, for a reason that isn't true.** Her lists are in
   config/, beside t and not in it. t has a folder cfg, and a file notes with `see cfg/`. With
   `--sounds config/sounds.txt --abbreviations config/abbreviations.txt`, a run prints
   `link cfg as config`. Then give the same options, and `--undo 1`.
   - Right: `unlink config` and exit 0 (rule 9). That link isn't on the way to any list.
   - Seen: `leave config (leads to one of the lists)`, and exit 1.

6. **A run renames the path to her own lists, if they're in a folder that she skips.** They're in
   t/cfg/voice. Run with `--sounds t/cfg/voice/sounds.txt --abbreviations
   t/cfg/voice/abbreviations.txt --skip voice`, twice.
   - Right: cfg stays and gets a link. NOTES.md says of her lists, "If they're in the tree, their
     paths keep working."
   - Seen: `rename cfg to config`. The second run exits with 2, since it can't find sounds.txt.

### Gaps for the owner to decide
README.md or NOTES.md allows each of these. I saw each, and each could hurt.

- **A wildcard matches a link as well as its file.** With `//go:embed tpl/*.html` and a mentioned
  tpl/usr.html, Go stops with "cannot embed irregular file", which is at odds with rule 7. With
  `"workspaces": ["packages/*"]` and packages/util, npm stops with EDUPLICATEWORKSPACE.
- **A file that's found by a wildcard, or by a name made of pieces, is renamed.** In migrations/,
  002_db.sql became 002_database.sql and a mentioned 001_usr.sql got a link, so a tool that goes by
  names would run each again. write_test.py beside right_test.py became write_test_2.py, which
  `*_test.py` doesn't match. npm's man/man1/npm-init.1 became npm-initialize.1.
- **A bare word outside a script leaves a name free.** With `run: echo x > config` in ci.yml, her
  file cfg became config, which that step would overwrite.
- **Git's alternates aren't read.** After `git clone --shared db work`, with the remote removed, db
  became database. In work, `git log` then fails with "bad object HEAD".
- **A file's mention of itself doesn't count.** cfg.sh, which runs `./cfg.sh`, became config.sh.
- **Some escapes are missed.** usr_cfg.png was renamed despite JSON's `"\u002Fusr_cfg.png"`, and
  img_a.md despite Markdown's `[x](img\_a.md)`.
- **A hash after a word isn't a hash.** chunk-3db4f2a1.js became chunk-3database4f2a1.js, and the
  same happened inside the UUID of backup-0db12345-1234-1234-1234-123456789abc.tar.
- **A dry run that's saved in the tree changes the real run.** After `-n > t/plan.txt`, every rename
  in it became a link, "mentioned in plan.txt". README.md warns of this only for an undo.
- **An undo of a run on a subfolder can't see the rest of the project.** It took config.py back to
  cfg.py, though the folder above had gained `import config`.

## 2027-01-09, a second review, of a45f2ad
Nine more bugs. The code is the same as above, so those six still stand, and aren't repeated.

I tried what that review didn't: permissions (as root with no capabilities), who can read the
record, names in other alphabets, hard links, FIFOs and sockets, a tree 900 deep, 60 runs undone at
once, lists from pipes, and running from a folder that gets renamed. About 4,700 random trees got
ten runs or undos each, with edits, moves, copies and other lists in between. About 8,000 more had
odd Unicode in their names and lists. Neither kind showed a fault in the dry run, a second run or
undo, or lost a file, or hung. Go listed the same files for four platforms after a run on its own
x/tools, x/sys and x/arch. I didn't try a power cut, or a real second user.

The tree, the lists and the exit code are as above unless others are given.

### Bugs, worst first
1. **The record shows her private files to everyone who can read the top of the tree.** With the
   usual umask of 022:

       mkdir -m 700 t/private; echo PIN=4821 > t/private/bank.txt; touch t/cfg.txt

   Run with `--ignore private`.
   - Right: nobody learns more of t/private than they could before. She shares her projects
     (TICKET.md), and README.md warns only of version control.
   - Seen: t/.sayable has mode 644, and `strings t/.sayable` shows bank.txt. It also has the file's
     plain XXH64, so trying 10,000 guesses against the record alone gave the PIN. The same worked
     for a .env of mode 600.

2. **A link to a folder makes `*.c` compile each file twice.** t/src/db has open.h, and open.c,
   which defines f. t/src/app/main.c has `#include "../db/open.h"`, and calls f. The Makefile's
   recipe is `cc -o /dev/null $(wildcard src/*/*.c)`.
   - Right: make still passes. README.md asks for `--ignore` only with a wildcard that it doesn't
     list, and it lists `*.c`, in any script.
   - Seen: `link src/db as database`. Make then compiles src/database/open.c and src/db/open.c, and
     stops with "multiple definition of `f'".

3. **A new name captures a Python import that a file already has.** NOTES.md says that a name isn't
   free if a file asks for it, "as `import os, string`". So each of these should get a number.
   - t has the compiled module rand.cpython-311-x86_64-linux-gnu.so, and main.py has `import rand`
     and `import random`. The abbreviation is `rand random`. Seen: it gets the link
     random.cpython-311-x86_64-linux-gnu.so. `python3 -S t/main.py` then fails with "dynamic module
     does not define module export function (PyInit_random)".
   - t has an empty cfg.py, and a script named tool with `#!/usr/bin/env python3`,
     `import os, config` and `print(config.X)`. The module config is on PYTHONPATH, outside t. Seen:
     `rename cfg.py to config.py`. The script then fails with "module 'config' has no attribute 'X'".

4. **Names that aren't in Latin letters take gigabytes of memory.** In t:

       python3 -c "for i in range(50000):
         open(f'{i} отчёт о работе отдела за прошлый год, исправленный.pdf', 'w')"

   - Right: about what English names of that length take, which was 0.7 GB and 7 s.
   - Seen: a dry run took 7.9 GB and 34 s, though the files are empty and none needs a change. With
     100 files to a folder and names of eight random seven-letter words, 20,000 files took 0.1 GB in
     Latin letters, 3.6 GB in Cyrillic and 6.5 GB in hiragana. So a library of books or music can
     use up a laptop's memory.

5. **An undo of an untouched tree leaves a rename, if a skipped folder has a hard link to the file.**

       echo 'my config' > t/cfg.txt; mkdir t/backup; ln t/cfg.txt t/backup/old.txt

   Run with `--skip backup`, and then give just `--undo 1`.
   - Right: `rename config.txt back to cfg.txt`, and exit 0 (rule 9). Only the run itself has changed
     that file's status. `cp -al` makes such backups.
   - Seen: `leave config.txt (mentioned in backup/old.txt)`, and exit 1.

6. **A mention is missed if its `\u` escape has capitals.** t has café_cfg.txt, and a.json with
   `{"f":"caf\u00E9_cfg.txt"}`. It also has app.properties with `f=caf\u00E9_cfg.txt`, which is what
   Java's `Properties.store` wrote.
   - Right: it stays and gets a link (rule 3). NOTES.md allows JSON's escapes, and either case is
     JSON.
   - Seen: `rename café_cfg.txt to café_config.txt`.

7. **Two of NOTES.md's ways to say a word aren't used, so names that sound alike get through.**
   - An unlisted word "is said as the listed words that it's made of". The example list has i,
     scream, ice and cream, and t has cfg_iscream.txt and cfg_ice_cream.txt. Right: one gets a number
     (rule 1). Seen: config_iscream.txt and config_ice_cream.txt.
   - "Any word may also be said as its letters." With the sounds `u Y UW1`, `s EH1 S` and
     `you Y UW1`, the files us and you_s clash. Right: they still do once `us AH1 S` is added. Seen:
     both then stay.

8. **One file that lists numbered names slows a run down 85 times.** t has 10,000 folders, each with
   an empty save.png. Then add `seq -f 'save_%g.png' 5000 > t/list.txt`.
   - Right: a few seconds, since that file is 69 KB and the dry run took 0.7 s without it.
   - Seen: the dry run took 60 s.

9. **An expanded `&` is run into the words beside it.** t has Q&A.txt and `AT&T bill.pdf`.
   - Right: names in one style that she can dictate, such as Q_and_A.txt and `AT and T bill.pdf`.
     rock&roll does become rock_and_roll.
   - Seen: Q_andA.txt and `ATandT bill.pdf`.

### More gaps for the owner to decide
README.md or NOTES.md allows each of these. I saw each, and each could hurt.

- **A rename can change what a Go program does.** Go runs `init` functions in the order of their
  files' names. With day.go and db.go each setting one variable, db.go became database.go, and the
  program printed the other value, with no error.
- **A rename can take a secret out of .gitignore.** With `usr_*.key` there, usr_ann.key became
  user_ann.key, which `git status` then offers to add.
- **Files that go together by name are parted, or paired wrongly.** Beside config.jpg, cfg.jpg became
  config_2.jpg, and its cfg.xmp became config.xmp, so it now describes the other photo. In a clash of
  right and write, right.jpg and write.xmp got the numbers, and right.xmp and write.jpg didn't.
- **A path in a database may not stand apart.** SQLite stores the row `('Sunset', 'img_a.png')` as
  `Sunsetimg_a.png`, so that photo was renamed.
- **A library is mentioned only by `-l` or its own name.** libusr_cfg.a was renamed despite Rust's
  `#[link(name="usr_cfg")]`, and the build failed.
- **Names that other tools look for are renamed.** A Maildir's tmp became temporary, and the next
  delivery by Python's mailbox failed.
- **`sed -i` on a link puts a copy in its place.** After `sed -i` on config.py, the cfg.py that's
  imported didn't have the edit. The next run gave it the link config_2.py, with no warning.
- **`--only` needs more than her own part.** If she may write only in t/mine, `--only mine` exits
  with 2, since the record goes at the top. It does so too where she may write at the top, but the
  record is a colleague's, with mode 644.
- **Another's file in a sticky folder holds up hers.** The dry run showed three renames and exited
  with 0. Each real run failed at the other's file, which came first, and left her two.

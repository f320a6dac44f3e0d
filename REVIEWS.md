# Reviews

## 2027-01-09, of e68ffff
Six bugs, in a run's choice of names and in the handling of her lists. None is in `--only` itself.

I tried copies of npm and a Python venv, and small Python, Rust, C++, Go, Git and SQLite projects,
with their own tools before and after. I also tried 27 odd `--only` paths, odd bytes and dates,
killed runs, four runs at once, a record that was cut short or a link, a tree inside another, and
100,000 files in one folder. About 16,000 random trees got up to four runs each, with random
`--only`, `--keep`, `--ignore` and `--skip`. In each, the dry run matched, nothing outside her part
changed, a second run did nothing, and undo put every name back. I ran as root, so I didn't try
permissions, and I didn't try a power cut.

Below, the tree is t. A run has the three lists in example/ unless others are given. Each exits
with 0 unless it says otherwise.

### Bugs, worst first
1. **A SQLite database loses committed rows.** In t, leave a database as a killed program does:

       python3 -c "import os, sqlite3; c = sqlite3.connect('app.db'); c.executescript(
         'pragma journal_mode=wal; create table n(x); pragma wal_checkpoint; insert into n values (1)'
       ); os._exit(0)"

   - Right: app.db still has its row, and app.db-wal keeps its name. An extension is never expanded,
     and a name that she keeps or that's mentioned keeps working (rule 3).
   - Seen: `rename app.db-wal to app.database-wal`, and the same for app.db-shm, even with
     `--keep app.db` or a main.py that opens app.db. `select * from n` then gives no rows, and no
     error. If she inserts a 2 and then undoes the run, the 1 is back and the 2 is lost.
   - Also seen: save.db becomes save_2.db and leaves save.db-wal behind. Other extensions with
     punctuation change too: write.c++ beside right.c++ becomes `write.c++_2`, and a.cfg~ becomes
     `a.config~`.

2. **A new name captures an import of the entry beside it.** t/app has `__init__.py`,
   `db/__init__.py` with `X = "package"`, and database.py with `X = "module"`. t/main.py has:

       from app.db import X as a
       from app.database import X as b
       print(a, b)

   - Right: it still prints `package module`, and the link is database_2. A name that's mentioned
     leads to the same thing (rule 3), and isn't free if a file already asks for it.
   - Seen: `link app/db as database`. It then prints `package package`, with no error.
   - In Rust, with src/db/mod.rs, src/database.rs and `mod db; mod database;` in src/main.rs, the
     same link stops the build with E0761, "file for module `database` found at both".
   - With config.cpp, cfg.c and a Makefile of `all: config.o`, cfg.c becomes config.c. Make then
     builds config.o from that file, and no longer from config.cpp.

3. **A new name hides one of the system's C headers.** t has str.h with `int f();`, and main.cpp
   with `#include <cstring>`.
   - Right: `g++ -I. -fsyntax-only main.cpp` still passes in t, as with string_2.h. The spec renames
     only what's safe, and the owner called the same thing a fault for Python's modules.
   - Seen: `rename str.h to string.h`, or a link of that name if main.cpp includes str.h. The build
     then fails with "'memchr' has not been declared".

4. **Lines of her pronunciation list are accepted and never used, so new names sound alike.** The
   sounds are `2nd S EH1 K AH0 N D` and `second S EH1 K AH0 N D`. The abbreviations are `cfg config`
   and `tmp 2nd`, and the one command is `second`. t has cfg_2nd.txt, cfg_second.txt and tmp.
   - Right: one of the first two gets a number, and so does tmp. No two new names have the same
     pronunciation under her list, and none is a command (SPEC.md, rules 1 and 2).
   - Seen: they become config_2nd.txt, config_second.txt and 2nd, with no warning.
   - With `wi-fi W AY1 F AY2`, `why W AY1` and `fie F AY1`, wi-fi and why_fie both stay. With the
     same phonemes for mccain and mckane, mccain.c and mckane.c clash, but McCain.md and McKane.md
     don't, though NOTES.md says that case makes no difference.

5. **An undo of an untouched tree leaves a link, for a reason that isn't true.** Her lists are in
   config/, beside t and not in it. t has a folder cfg, and a file notes with `see cfg/`. With
   `--sounds config/sounds.txt --abbreviations config/abbreviations.txt`, a run prints
   `link cfg as config`. Then give the same options, and `--undo 1`.
   - Right: `unlink config` and exit 0 (rule 9). That link isn't on the way to any list.
   - Seen: `leave config (leads to one of the lists)`, and exit 1.

6. **A run renames the path to her own lists, if they're in a folder that she skips.** They're in
   t/cfg/voice. Run with `--sounds t/cfg/voice/sounds.txt --abbreviations
   t/cfg/voice/abbreviations.txt --skip voice`, twice.
   - Right: cfg stays and gets a link. NOTES.md says of her lists, "If they're in the tree, their
     paths keep working."
   - Seen: `rename cfg to config`. The second run exits with 2, since it can't find sounds.txt.

### Gaps for the owner to decide
README.md or NOTES.md allows each of these. I saw each, and each could hurt.

- **A wildcard matches a link as well as its file.** With `//go:embed tpl/*.html` and a mentioned
  tpl/usr.html, Go stops with "cannot embed irregular file", which is at odds with rule 7. With
  `"workspaces": ["packages/*"]` and packages/util, npm stops with EDUPLICATEWORKSPACE.
- **A file that's found by a wildcard, or by a name made of pieces, is renamed.** In migrations/,
  002_db.sql became 002_database.sql and a mentioned 001_usr.sql got a link, so a tool that goes by
  names would run each again. write_test.py beside right_test.py became write_test_2.py, which
  `*_test.py` doesn't match. npm's man/man1/npm-init.1 became npm-initialize.1.
- **A bare word outside a script leaves a name free.** With `run: echo x > config` in ci.yml, her
  file cfg became config, which that step would overwrite.
- **Git's alternates aren't read.** After `git clone --shared db work`, with the remote removed, db
  became database. In work, `git log` then fails with "bad object HEAD".
- **A file's mention of itself doesn't count.** cfg.sh, which runs `./cfg.sh`, became config.sh.
- **Some escapes are missed.** usr_cfg.png was renamed despite JSON's `"\u002Fusr_cfg.png"`, and
  img_a.md despite Markdown's `[x](img\_a.md)`.
- **A hash after a word isn't a hash.** chunk-3db4f2a1.js became chunk-3database4f2a1.js, and the
  same happened inside the UUID of backup-0db12345-1234-1234-1234-123456789abc.tar.
- **A dry run that's saved in the tree changes the real run.** After `-n > t/plan.txt`, every rename
  in it became a link, "mentioned in plan.txt". README.md warns of this only for an undo.
- **An undo of a run on a subfolder can't see the rest of the project.** It took config.py back to
  cfg.py, though the folder above had gained `import config`.

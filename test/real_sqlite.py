#!/usr/bin/env python3
"""Leaves databases as a killed program does, and reads their rows after a run or an undo."""
import os
import sqlite3
import subprocess
import sys

from support import command, write

WRITER = """
import os, sqlite3, sys
database = sqlite3.connect(sys.argv[1])
database.executescript(sys.argv[2])
os._exit(0)
"""

# In the first, the committed row is only in the -wal. In the second, the database has been
# overwritten by a change that wasn't committed, and only the -journal has the row.
UNFINISHED = [
    "pragma journal_mode=wal; create table n(x); pragma wal_checkpoint; insert into n values (1)",
    """create table n(x); insert into n values (1); create table filler(x); pragma cache_size=1;
    begin; update n set x = 2; insert into filler values (zeroblob(1000000))""",
]


def write_and_die(path, script):
    subprocess.check_call([sys.executable, "-c", WRITER, path, script])
    assert os.path.exists(f"{path}-wal") or os.path.exists(f"{path}-journal")


def expect_row(tree, inode):
    """Opens the database by the name that it has by now, or by its link if it has one."""
    paths = [f"{tree}/{name}" for name in os.listdir(tree)]
    path = max((path for path in paths if os.stat(path).st_ino == inode), key=os.path.islink)
    assert sqlite3.connect(path).execute("select x from n").fetchall() == [(1,)], path


def exit_code(tree, *options):
    return subprocess.call(command(tree, "--commands", "commands", *options))


write("sounds", "")
write("short", "cfg config\ndb database\n")
write("commands", "save\n")

for number, script in enumerate(UNFINISHED):
    for name in ["app.db", "save.db", "cfg.sqlite", "db"]:
        tree = f"run{number}{name}"
        os.mkdir(tree)
        write_and_die(f"{tree}/{name}", script)
        inode = os.stat(f"{tree}/{name}").st_ino
        assert exit_code(tree) == 0
        expect_row(tree, inode)

    tree = f"undo{number}"
    write(f"{tree}/cfg.db", "")
    assert exit_code(tree) == 0
    write_and_die(f"{tree}/config.db", script)
    inode = os.stat(f"{tree}/config.db").st_ino
    assert exit_code(tree, "--undo", "1") == 1
    expect_row(tree, inode)

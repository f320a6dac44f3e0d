#!/usr/bin/env python3
"""Runs the built program on repositories of each layout, and asks Git itself what has changed."""
import os
import shutil
import subprocess

from support import sayable, skip, write

if not shutil.which("git"):
    skip("Git isn't installed")

os.environ.update(GIT_CONFIG_GLOBAL=os.path.abspath("settings"), GIT_CONFIG_NOSYSTEM="1")


def git(folder, command):
    return subprocess.check_output(["git", *command.split()], cwd=folder, text=True).strip()


write("settings", '[user]\nname = Ann\nemail = ann@example.com\n[protocol "file"]\nallow = always')
git(".", "init -q -b draft origin")
git("origin", "commit -q --allow-empty -m first")
git(".", "clone -q origin tree")
git(".", "clone -q --bare origin tree/backup")
git("tree", f"submodule -q add {os.path.abspath('origin')} parts/inner")
git("tree", "worktree add -q checkouts/spare")

# Each checkout has a file that only its own settings keep out of commits.
secrets = {"tree": "first.key", "tree/parts/inner": "second.key"}
for folder, name in secrets.items():
    write(f"{folder}/{name}", "")
    write(os.path.join(folder, git(folder, "rev-parse --git-path info/exclude")), name)


def state():
    return [
        git("tree/backup", "--git-dir=. log --all --decorate"),
        git("tree", "worktree list"),
        *(git(folder, "ls-files --others --ignored --exclude-standard") for folder in secrets),
    ]


# Every name is a command, so a run renames whatever it takes to be safe.
write("sounds", "")
write("short", "")
write("commands", "\n".join(name for _, a, b in os.walk("tree") for name in a + b))
before = state()
for top in ["tree/backup", "tree/.git", "tree"]:
    sayable(top, "--commands", "commands", "--keep", "backup")
    assert state() == before, f"Git sees something else after a run on {top}"

#!/usr/bin/env python3
"""Runs the built program on a large random tree, and checks the rules without using its code."""
import itertools
import os
import random
import re
import subprocess
import sys

import support

FILES = int(sys.argv[1]) if len(sys.argv) > 1 else 20_000
LISTED_WORDS = 135_000  # as many as the CMU Pronouncing Dictionary has
rng = random.Random(1)


def made_up_word(size):
    return "".join(rng.choices("ghijklmnop", k=size))


def made_up_reading():
    return tuple(rng.choices(["AA", "B", "K", "IY"], k=rng.randint(1, 3)))


readings = {
    made_up_word(8): {made_up_reading() for _ in range(rng.choice([1, 1, 2]))}
    for _ in range(LISTED_WORDS)
}
common = rng.sample(sorted(readings), 200)
abbreviations = {"z" + made_up_word(3): rng.choice(common) for _ in range(40)}
readings.update({word: {(word.upper(),)} for word in abbreviations})
commands = common[:3]

with open("sounds", "w") as out:
    for word, ways in readings.items():
        out.writelines(f"{word} {' '.join(way)}\n" for way in sorted(ways))
with open("short", "w") as out:
    out.writelines(f"{short} {long}\n" for short, long in abbreviations.items())
with open("commands", "w") as out:
    out.writelines(f"{command}\n" for command in commands)


def fresh_path(folder):
    while True:
        name = "_".join(rng.choices(common + list(abbreviations), k=rng.randint(1, 4)))
        if not os.path.lexists(f"{folder}/{name}"):
            return f"{folder}/{name}"


# A quarter of the files are in one folder, where nearly every short name clashes.
folders, files, mentioned = ["tree"], [], {}
os.mkdir("tree")
for _ in range(FILES // 40):
    folders.append(fresh_path(rng.choice(folders)))
    os.mkdir(folders[-1])
for number in range(FILES):
    path = fresh_path("tree" if number % 4 == 0 else rng.choice(folders))
    with open(path, "w") as out:
        if files and number % 10 == 0:
            other = rng.choice(files)
            mentioned[other] = os.stat(other).st_ino
            out.write(f'include "{other}"\n')
    files.append(path)

# The last mention is at the end of a large file.
with open("tree/.large", "wb") as out:
    out.write(rng.randbytes(1 << 20) * 32 + f" {files[-1]}".encode())
mentioned[files[-1]] = os.stat(files[-1]).st_ino


def entries():
    return [(folder, subfolders + names) for folder, subfolders, names in os.walk("tree")]


def all_names():
    return sorted((folder, sorted(names)) for folder, names in entries())


def inodes():
    paths = (f"{folder}/{name}" for folder, names in entries() for name in names)
    hers = (path for path in paths if not os.path.islink(path) and path != "tree/.sayable")
    return sorted(os.stat(path).st_ino for path in hers)


def command(*options):
    return support.command("tree", "--commands", "commands", *options)


def sayable(*options):
    return subprocess.check_output(command(*options))


def ways_to_say(name):
    words = (readings.get(word, {(word,)}) for word in name.split("_"))
    return {sum(way, ()) for way in itertools.product(*words)}


before, original = inodes(), all_names()
listing = entries()
preview = sayable("--dry-run")
assert entries() == listing, "the dry run changed something"
report = sayable()
assert preview == report, "the dry run showed something else"
assert report.count(b"rename ") > FILES // 10 and report.count(b"link ") > FILES // 100
assert inodes() == before, "a file was lost or replaced"
for path, inode in mentioned.items():
    assert os.stat(path).st_ino == inode, f"{path} leads somewhere else"

command_sounds = set().union(*map(ways_to_say, commands))
for folder, names in entries():
    heard = {}
    for name in names:
        for way in ways_to_say(name):
            heard[way] = heard.get(way, 0) + 1
    paths = (f"{folder}/{name}" for name in names)
    linked = {os.readlink(path) for path in paths if os.path.islink(path)}
    for name in set(names) - linked:
        assert all(heard[way] == 1 for way in ways_to_say(name)), f"{folder}/{name} clashes"
        assert not ways_to_say(name) & command_sounds, f"{folder}/{name} is a command"
        assert not re.search(r"(^|_)z", name), f"{folder}/{name} is abbreviated"

assert sayable() == b"", "the second run found more to do"


def recorded():
    return sayable("--history").replace(b"1: ", b"")


def killed(lines, *options):
    """Kills the program after it has printed some lines, and returns all that it printed."""
    with subprocess.Popen(command(*options), stdout=subprocess.PIPE) as process:
        printed = b"".join(process.stdout.readline() for _ in range(lines))
        process.kill()
        return printed + process.stdout.read()


# Each change is made just before it's printed, so a kill can leave one that wasn't printed.
lines = report.splitlines(keepends=True)
assert recorded() == report, "the record has something else"
preview = sayable("--undo", "1", "--dry-run")
assert preview.count(b"\n") == len(lines) and recorded() == report
printed = killed(100, "--undo", "1")
left = len(lines) - printed.count(b"\n")
assert recorded() in [b"".join(lines[:left]), b"".join(lines[: left - 1])]
assert preview.startswith(printed) and preview.endswith(sayable("--undo", "1"))
assert all_names() == original and inodes() == before, "the undo left something else"

printed = killed(100)
made = printed.count(b"\n")
assert recorded() in [b"".join(lines[:made]), b"".join(lines[: made + 1])]
sayable("--undo", "1")
assert all_names() == original and inodes() == before, "the undo of a killed run left something else"

# She chooses a few folders and a tenth of the files. Every other entry keeps its name.
part = set(rng.sample(folders[1:], 5) + rng.sample(files, FILES // 10))


def is_chosen(path):
    return path in part or (path != "tree" and is_chosen(os.path.dirname(path)))


only = [f"--only={os.path.relpath(path, 'tree')}" for path in part]
preview = sayable("--dry-run", *only)
report = sayable(*only)
assert preview == report == recorded() and report.count(b"\n") > FILES // 100
assert all(is_chosen(f"tree/{line.split()[1]}") for line in report.decode().splitlines())
assert all(os.path.lexists(path) for path in folders + files if not is_chosen(path))
for path, inode in mentioned.items():
    assert os.stat(path).st_ino == inode, f"{path} leads somewhere else after a run on a part"
sayable("--undo", "1")
assert all_names() == original and inodes() == before, "the undo of a part left something else"

#!/usr/bin/env python3
"""Abbreviates each of Python's own modules, and asks Python itself whether a run hides one."""
import os
import re
import subprocess
import sys
from importlib.machinery import PathFinder

if sys.version_info[:2] != (3, 11):
    with open(os.environ["SKIP_FILE"], "w") as out:
        out.write("this isn't Python 3.11")
    sys.exit()


def write(path, text):
    os.makedirs(os.path.dirname(path) or ".", exist_ok=True)
    with open(path, "w") as out:
        out.write(text)


def abbreviated(module):
    return re.sub("[a-z]+", r"zq\g<0>", module, count=1)


modules = sorted(sys.stdlib_module_names)
first_words = sorted({re.search("[a-z]+", module)[0] for module in modules})
write("sounds", "")
write("short", "".join(f"zq{word} {word}\n" for word in first_words))

# Each entry has a folder to itself, so that nothing clashes. A mention makes each one get a link.
layouts = {"module": "{}.py", "package": "{}/__init__.py", "text": "{}.txt", "folder": "{}/a.py"}
for tree in ["renamed", "linked"]:
    for number, module in enumerate(modules):
        for kind, path in layouts.items():
            write(f"{tree}/{number}/{kind}/{path.format(abbreviated(module))}", "")
    if tree == "linked":
        write(f"{tree}/list", "\n".join(map(abbreviated, modules)))

    command = [os.environ["PROGRAM"], tree, "--sounds", "sounds", "--abbreviations", "short"]
    assert subprocess.check_output(command).count(b"\n") == len(modules) * len(layouts)
    for number, module in enumerate(modules):
        for kind in layouts:
            found = PathFinder.find_spec(module, [f"{tree}/{number}/{kind}"])
            assert not (found and found.origin), f"{found.origin} hides Python's {module}"

        # What hides nothing needs no number.
        assert os.path.exists(f"{tree}/{number}/text/{module}.txt")
        assert os.path.exists(f"{tree}/{number}/folder/{module}")

    assert subprocess.check_output(command) == b"", "the second run found more to do"

#!/usr/bin/env python3
"""Abbreviates each header that C17 or this machine's glibc has, and expects a run to hide none."""
import os
import re
import shutil
import subprocess
import sys

if os.confstr("CS_GNU_LIBC_VERSION") != "glibc 2.36" or not shutil.which("dpkg"):
    with open(os.environ["SKIP_FILE"], "w") as out:
        out.write("this isn't Debian's glibc 2.36")
    sys.exit()

C17 = """assert complex ctype errno fenv float inttypes iso646 limits locale math setjmp signal
stdalign stdarg stdatomic stdbool stddef stdint stdio stdlib stdnoreturn string tgmath threads time
uchar wchar wctype"""

# Debian moves the headers that depend on the processor into a folder of their own.
installed = subprocess.check_output(["dpkg", "-L", "libc6-dev"], text=True)
glibc = re.findall(r"^/usr/include/(?:[^/\n]+-linux-[^/\n]+/)?([^/\n]+\.h)$", installed, re.M)
headers = sorted({*glibc, *(f"{name}.h" for name in C17.split())})
assert "memory.h" in headers
others = ["stat.h", "zlib.h", "string.hpp"]


def write(path, text):
    os.makedirs(os.path.dirname(path) or ".", exist_ok=True)
    with open(path, "w") as out:
        out.write(text)


first_words = sorted({re.match("[a-z]+", name)[0] for name in headers + others})
write("sounds", "")
write("short", "".join(f"zq{word} {word}\n" for word in first_words))

# Each entry has a folder to itself, so that nothing clashes. A mention makes each one get a link.
for tree in ["renamed", "linked"]:
    for number, name in enumerate(headers + others):
        write(f"{tree}/{number}/zq{name}", "")
    if tree == "linked":
        write(f"{tree}/list", "\n".join(f"zq{name}" for name in headers + others))

    command = [os.environ["PROGRAM"], tree, "--sounds", "sounds", "--abbreviations", "short"]
    assert subprocess.check_output(command).count(b"\n") == len(headers + others)
    for number, name in enumerate(headers + others):
        assert os.path.exists(f"{tree}/{number}/{name}") == (name in others), name

    assert subprocess.check_output(command) == b"", "the second run found more to do"

#!/usr/bin/env python3
"""Abbreviates each header that C17 or this machine's glibc has, and expects a run to hide none."""
import os
import re
import shutil
import subprocess

from support import expand_to, skip

if os.confstr("CS_GNU_LIBC_VERSION") != "glibc 2.36" or not shutil.which("dpkg"):
    skip("this isn't Debian's glibc 2.36")

C17 = """assert complex ctype errno fenv float inttypes iso646 limits locale math setjmp signal
stdalign stdarg stdatomic stdbool stddef stdint stdio stdlib stdnoreturn string tgmath threads time
uchar wchar wctype"""

# Debian moves the headers that depend on the processor into a folder of their own.
installed = subprocess.check_output(["dpkg", "-L", "libc6-dev"], text=True)
glibc = re.findall(r"^/usr/include/(?:[^/\n]+-linux-[^/\n]+/)?([^/\n]+\.h)$", installed, re.M)
headers = sorted({*glibc, *(f"{name}.h" for name in C17.split())})
assert "memory.h" in headers
others = ["stat.h", "zlib.h", "string.hpp"]

for name, _, folder in expand_to(headers + others, {"header": "{}"}):
    assert os.path.exists(f"{folder}/{name}") == (name in others), name

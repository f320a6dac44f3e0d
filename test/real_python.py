#!/usr/bin/env python3
"""Abbreviates each of Python's own modules, and asks Python itself whether a run hides one."""
import os
import sys
from importlib.machinery import PathFinder

from support import expand_to, skip

if sys.version_info[:2] != (3, 11):
    skip("this isn't Python 3.11")

layouts = {"module": "{}.py", "package": "{}/__init__.py", "text": "{}.txt", "folder": "{}/a.py"}
for module, layout, folder in expand_to(sorted(sys.stdlib_module_names), layouts):
    found = PathFinder.find_spec(module, [folder])
    assert not (found and found.origin), f"{found.origin} hides Python's {module}"

    # What hides nothing needs no number.
    if layout == "text":
        assert os.path.exists(f"{folder}/{module}.txt")
    if layout == "folder":
        assert os.path.exists(f"{folder}/{module}")

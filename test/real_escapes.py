#!/usr/bin/env python3
"""Has real libraries write random names into a file, and checks that each name is kept."""
import html
import json
import os
import random
import shlex
import urllib.parse
import xml.sax.saxutils

from support import sayable, write

rng = random.Random(1)
escapes = {
    "plain": str,
    "shell": shlex.quote,
    "url": urllib.parse.quote,
    "html": html.escape,
    "xml": xml.sax.saxutils.escape,
    "url in html": lambda name: html.escape(urllib.parse.quote(name, safe="~!$&'()*+,:;=@")),
    "json": json.dumps,
    "json with accents": lambda name: json.dumps(name, ensure_ascii=False),
}

write("sounds", "")
write("short", "cfg config\n")
for style, escape in escapes.items():
    for encoding in ["utf-8", "utf-16-le", "utf-16-be"]:
        tree = f"{style} in {encoding}"
        odd = ["".join(rng.choices(" &'\"<>\\(é中🙂", k=4)) for _ in range(1000)]
        names = [f"{text[:2]}{number} cfg {text[2:]}.txt" for number, text in enumerate(odd)]
        for name in names + ["cfg unmentioned"]:
            write(f"{tree}/{name}", "")
        write(f"{tree}/list", "\ufeff" + "\n".join(map(escape, names)), encoding)
        sayable(tree)
        lost = set(names + ["cfg unmentioned"]) - set(os.listdir(tree))
        assert lost == {"cfg unmentioned"}, f"{len(lost)} names were changed for {tree}"

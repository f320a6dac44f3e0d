#!/usr/bin/env python3
"""Has real libraries write random names into a file, and checks that each name is kept."""
import html
import json
import os
import random
import shlex
import subprocess
import urllib.parse
import xml.sax.saxutils

rng = random.Random(1)
escapes = {
    "plain": str,
    "shell": shlex.quote,
    "url": urllib.parse.quote,
    "html": html.escape,
    "xml": xml.sax.saxutils.escape,
    "url in html": lambda name: html.escape(urllib.parse.quote(name, safe="~!$&'()*+,:;=@")),
    "json": json.dumps,
    "json with accents": lambda name: json.dumps(name, ensure_ascii=False),
}

with open("sounds", "w"), open("short", "w") as short:
    short.write("cfg config\n")
for style, escape in escapes.items():
    for encoding in ["utf-8", "utf-16-le", "utf-16-be"]:
        tree = f"{style} in {encoding}"
        os.mkdir(tree)
        odd = ["".join(rng.choices(" &'\"<>\\(é中🙂", k=4)) for _ in range(1000)]
        names = [f"{text[:2]}{number} cfg {text[2:]}.txt" for number, text in enumerate(odd)]
        for name in names + ["cfg unmentioned"]:
            open(f"{tree}/{name}", "w").close()
        with open(f"{tree}/list", "w", encoding=encoding) as out:
            out.write("\ufeff" + "\n".join(map(escape, names)))
        lists = ["--sounds", "sounds", "--abbreviations", "short"]
        subprocess.check_output([os.environ["PROGRAM"], tree, *lists])
        lost = set(names + ["cfg unmentioned"]) - set(os.listdir(tree))
        assert lost == {"cfg unmentioned"}, f"{len(lost)} names were changed for {tree}"

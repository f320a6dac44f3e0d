"""What the scripts share. Each starts in an empty folder, with the built program in PROGRAM."""
import os
import re
import subprocess
import sys


def skip(reason):
    """Ends a script that can't run on this machine."""
    write(os.environ["SKIP_FILE"], reason)
    sys.exit()


def write(path, text, encoding="utf-8"):
    os.makedirs(os.path.dirname(path) or ".", exist_ok=True)
    with open(path, "w", encoding=encoding) as out:
        out.write(text)


def command(tree, *options):
    """Returns the command for this tree, with her lists in the files sounds and short."""
    return [os.environ["PROGRAM"], tree, "--sounds", "sounds", "--abbreviations", "short", *options]


def sayable(tree, *options):
    """Runs that command, expects it to succeed, and returns what it printed."""
    return subprocess.check_output(command(tree, *options))


def expand_to(names, layouts):
    """Runs the program on entries that would expand to these names, once in each layout.

    Each entry has a folder to itself, so that nothing clashes. It's renamed in one tree, and in
    another a mention makes it get a link. Returns each name, layout and folder.
    """
    first_words = sorted({re.search("[a-z]+", name)[0] for name in names})
    write("sounds", "")
    write("short", "".join(f"zq{word} {word}\n" for word in first_words))
    abbreviated = [re.sub("[a-z]+", r"zq\g<0>", name, count=1) for name in names]
    write("linked/list", "\n".join(abbreviated))

    places = []
    for tree in ["renamed", "linked"]:
        for number, name in enumerate(names):
            for layout, path in layouts.items():
                folder = f"{tree}/{number}/{layout}"
                write(f"{folder}/{path.format(abbreviated[number])}", "")
                places.append((name, layout, folder))

        assert sayable(tree).count(b"\n") == len(names) * len(layouts)
        assert sayable(tree) == b"", "the second run found more to do"

    return places

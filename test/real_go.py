#!/usr/bin/env python3
"""Runs the built program on a random Go module, and asks Go itself what it builds."""
import json
import os
import random
import re
import shutil
import subprocess

from support import sayable, skip, write

if not shutil.which("go"):
    skip("Go isn't installed")

os.environ.update(GOCACHE=os.path.abspath("cache"), GOTOOLCHAIN="local", GOWORK="off")
rng = random.Random(1)


def known(file, declaration):
    """Returns the strings in a declaration of Go's own source."""
    root = subprocess.check_output(["go", "env", "GOROOT"], text=True).strip()
    with open(f"{root}/src/{file}") as source:
        return re.findall(r'"([.\w]+)"', source.read().split(declaration)[1].split("}")[0])


systems = known("internal/syslist/syslist.go", "var KnownOS ")
processors = known("internal/syslist/syslist.go", "var KnownArch ")
other_extensions = known("go/build/build.go", "func fileListForExt(")
write("sounds", "right R AY1 T\nwrite R AY1 T\n")
short = "cfg config, db database, js javascript, win windows, x64 amd 64, td testdata, vnd vendor"
write("short", short.replace(", ", "\n") + f"\nlong {'y' * 240}\nhuge {'y' * 255}")

# Every ending is on a file that needs a number.
paths = {
    f"endings/{word}_{ending}{test}.go"
    for word in ["right", "write"]
    for ending in systems + processors
    for test in ["", "_test"]
}
words = "cfg right write js win linux amd64 x64 386 test dbtest long".split() + [""]
for number, extension in enumerate([".go"] * 3000 + other_extensions * 100):
    name = "".join(rng.choice(words) + rng.choice("____.-") for _ in range(rng.randint(1, 4)))
    paths.add(f"p{number % 30}/{name[:-1]}{extension}")

# So many names sound alike here that one would get the number 386, which is a processor.
paths.update("many/a" + f"{n:09b}".replace("0", "_").replace("1", "-") + "b.go" for n in range(400))

# Some folders are passed over, and some are abbreviations of those or sound like them.
folders = "testdata test_data td vendor Vendor vnd _cfg cfg _huge huge".split()
for number in range(400):
    paths.add(f"folders/{number % 100}/" + "/".join(rng.choices(folders, k=2)) + "/a.go")

paths = sorted(paths)
for path in paths:
    write(f"tree/{path}", "package demo\n")
for number in range(30):  # Go takes C files, and some assembly, only into a package that uses cgo.
    write(f"tree/p{number}/cgo.go", 'package demo\nimport "C"\n')
write("tree/go.mod", "module demo\n")
write("tree/README.md", "\n".join(rng.sample([path for path in paths if path[0] == "p"], 300)))


def built_files(system, processor):
    """Returns the inodes of each kind of file that Go builds, and of those that it tests."""
    kinds = [f"{kind}Files" for kind in "Go TestGo Cgo C CXX M H F S Swig SwigCXX Syso".split()]
    command = ["go", "list", "-e", "-json=Dir," + ",".join(kinds), "./..."]
    variables = {**os.environ, "GOOS": system, "GOARCH": processor, "CGO_ENABLED": "1"}
    listing = subprocess.check_output(command, cwd="tree", env=variables, text=True)
    packages = json.loads("[" + listing.replace("}\n{", "},{") + "]")
    return [
        sorted(os.stat(f"{p['Dir']}/{name}").st_ino for p in packages for name in p.get(kind, []))
        for kind in kinds
    ]


platforms = [("linux", "amd64"), ("linux", "386"), ("windows", "amd64"), ("js", "wasm")]
before = {platform: built_files(*platform) for platform in platforms}
report = sayable("tree")
assert report.count(b"rename ") > 1000 and report.count(b"link ") > 100
for platform, files in before.items():
    assert all(files), f"Go found nothing to build or to test on {platform}"
    assert built_files(*platform) == files, f"Go builds other files on {platform}"

assert sayable("tree") == b"", "the second run found more to do"
assert sayable("tree", "--undo", "1").count(b"\n") == report.count(b"\n")
assert all(os.path.isfile(f"tree/{path}") for path in paths), "a name didn't come back"

# Go itself lays out a workspace and a vendor folder, and every name in them is a command.
for layout in [["mod", "vendor"], ["work", "init", ".", "own"]]:
    tree = layout[0]
    write(f"{tree}/a.go", 'package a\nimport _ "example.com/b"\n')
    write(f"{tree}/own/b.go", "package b\n")
    write(f"{tree}/own/go.mod", "module example.com/b\n")
    needs = "go 1.21\nrequire example.com/b v0.0.0\nreplace example.com/b => ./own\n"
    write(f"{tree}/go.mod", "module a\n" + (needs if tree == "mod" else ""))
    os.environ.update(GOWORK="", GOPROXY="off")
    subprocess.check_call(["go", *layout], cwd=tree)
    write("commands", "\n".join(name for _, a, b in os.walk(tree) for name in a + b))
    command = ["go", "list", "-deps", "-f", "{{.Dir}} {{len .GoFiles}}", "."]
    packages = subprocess.check_output(command, cwd=tree)
    sayable(tree, "--commands", "commands")
    assert subprocess.check_output(command, cwd=tree) == packages, "Go builds other packages"

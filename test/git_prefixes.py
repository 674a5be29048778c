#!/usr/bin/env python3
"""Has git write each kind of change to each kind of name, with and without prefixes.

With no -p, the tree has to become the new one, or the run has to advise -p0, which then lands it.
Every file has a twin one folder up, which a name that's stripped by mistake would reach.
"""
import itertools
import os
import shutil
import subprocess
from pathlib import Path

from trees import GIT_ENV, read_files

NAMES = ["f", "two words", "d/f", "d/e/f", "a/f", "d/two words", "d d/f f", "d/é", 'd/q"uote']
LINES = "".join(f"{n}\n" for n in range(20))

# What a file holds at first, and what then happens to it.
CHANGES = {
    "edit": (LINES, lambda path: path.write_text(LINES + "more\n")),
    "create": (None, lambda path: path.write_text(LINES)),
    "create empty": (None, Path.touch),
    "delete": (LINES, Path.unlink),
    "delete empty": ("", Path.unlink),
    "mode": (LINES, lambda path: path.chmod(0o755)),
    "rename": (LINES, lambda path: path.rename(f"{path}.moved")),
}


def git(*arguments):
    return subprocess.run(["git", "-C", "new", *arguments], stdout=subprocess.PIPE, env=GIT_ENV, check=True).stdout


def apply(patch, *options):
    return subprocess.run([os.environ["PROGRAM"], "-C", "old", "apply", *options], input=patch, capture_output=True)


def check(name, kind, option):
    contents, change = CHANGES[kind]
    for top in ("old", "new"):
        shutil.rmtree(top, ignore_errors=True)
        Path(top, name).parent.mkdir(parents=True)
        if contents is not None:
            for path in (Path(top, name), Path(top, name.split("/", 1)[-1])):
                path.parent.mkdir(exist_ok=True)
                path.write_text(contents)

    git("init", "-q")
    git("add", "-A")
    tree = git("write-tree").strip()
    change(Path("new", name))
    git("add", "-A")
    patch = git("diff", "--cached", option, tree)
    before = read_files("old")
    run = apply(patch)
    if option == "--no-prefix" and "/" in name and kind != "rename":
        assert run.returncode == 2 and b"-p0" in run.stderr and read_files("old") == before, (patch, run)
        run = apply(patch, "-p0")

    assert run.returncode == 0 and read_files("old") == read_files("new"), (patch, run)


for case in itertools.product(NAMES, CHANGES, ["--no-prefix", "--src-prefix=a/"]):
    check(*case)

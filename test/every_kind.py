#!/usr/bin/env python3
"""Turns each kind of entry into each other kind, beside an ordinary edit, and has git and GNU diff
describe that. Whatever they write about it, the tree has to become the new one or stay the old one,
unless the run says what the patch leaves out.
"""
import itertools
import os
import shutil
import subprocess
from pathlib import Path

from trees import GIT_ENV, File, read_tree

ENV = {**GIT_ENV, "LC_ALL": "C"}  # Diff's remarks are only understood in English.
DIFF = ["diff", "-ru", "--no-dereference"]
GIT = ["git", "diff", "--no-index", "--no-prefix", "--no-renames"]


def make_folder(path):
    path.mkdir()
    (path / "inner").write_text("inner\n")


KINDS = {
    "absent": lambda path: None,
    "text": lambda path: path.write_text("one\n"),
    "other text": lambda path: path.write_text("two\n"),
    "empty": Path.touch,
    "binary": lambda path: path.write_bytes(b"\0"),
    "folder": make_folder,
    "link": lambda path: path.symlink_to("here"),
    "other link": lambda path: path.symlink_to("there"),
    "pipe": os.mkfifo,
}
ORDINARY = {"absent", "text", "other text", "empty"}


def make_tree(top, kind):
    shutil.rmtree(top, ignore_errors=True)
    os.mkdir(top)
    Path(top, "edited").write_text(f"{top}\n")
    KINDS[kind](Path(top, "subject"))


def check(command, before, after):
    make_tree("old", before)
    make_tree("new", after)
    compared = subprocess.run(command + ["old", "new"], capture_output=True, env=ENV)
    if compared.returncode != 1 or (before != after and b"subject" not in compared.stdout):
        return  # The tool failed, or said nothing of the difference.

    old = read_tree("old")
    run = subprocess.run([os.environ["PROGRAM"], "-C", "old", "apply", "-p1"],
                         input=compared.stdout, capture_output=True)
    if run.returncode == 0 and read_tree("old") == read_tree("new"):
        assert run.stderr == b"", (command, before, after, run)
    elif run.returncode == 0:
        folder = "new" if before == "absent" else "old"
        assert run.stderr.decode() == f"whole: not in the patch: Only in {folder}: subject\n", (command, before, after, run)
        assert read_tree("old") == {**old, "edited": File(b"new\n", False)}, (command, before, after, run)
    else:
        assert before != after and not {before, after} <= ORDINARY, (command, before, after, run)
        assert run.returncode == 2 and read_tree("old") == old, (command, before, after, run)


for before, after in itertools.product(KINDS, KINDS):
    check(DIFF, before, after)
    check(DIFF + ["-N"], before, after)
    if "pipe" not in (before, after):
        check(GIT, before, after)

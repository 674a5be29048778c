#!/usr/bin/env python3
"""Runs the built program on long edits to long runs of equal lines, which take a moment each."""
import os
import subprocess
from pathlib import Path

RUN = 200_000
TAIL = [f"tail {n}\n" for n in range(2 * RUN)]


def edit(line, above, role, rows, below):
    sizes = [len(above) + len(below) + (len(rows) if role == side else 0) for side in "-+"]
    marked = [" " + row for row in above] + [role + row for row in rows] + [" " + row for row in below]
    return f"--- x\n+++ x\n@@ -{line},{sizes[0]} +{line},{sizes[1]} @@\n" + "".join(marked)


def check(patch, before, after, code=0):
    Path("x").write_text("".join(before))
    run = subprocess.run([os.environ["PROGRAM"], "apply"], input=patch.encode(), capture_output=True, timeout=30)
    assert run.returncode == code, run.stderr
    assert Path("x").read_text() == "".join(after)


zeros = ["0\n"] * RUN
check(edit(RUN - 2, zeros[:3], "+", zeros + zeros[:9], TAIL[:3]), zeros + TAIL, zeros * 2 + zeros[:9] + TAIL)

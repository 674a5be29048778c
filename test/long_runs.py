#!/usr/bin/env python3
"""Runs the built program on long edits to long runs of equal lines, which take a moment each."""
import os
import subprocess
from pathlib import Path

RUN = 200_000
TAIL = [f"tail {n}\n" for n in range(2 * RUN)]


def edit(line, above, role, rows, below):
    sizes = [len(above) + len(below) + (len(rows) if role == side else 0) for side in "-+"]
    marked = [" " + row for row in above] + [role + row for row in rows] + [" " + row for row in below]
    return f"--- x\n+++ x\n@@ -{line},{sizes[0]} +{line},{sizes[1]} @@\n" + "".join(marked)


def check(patch, before, after, code=0):
    Path("x").write_text("".join(before))
    run = subprocess.run([os.environ["PROGRAM"], "apply"], input=patch.encode(), capture_output=True, timeout=30)
    assert run.returncode == code, run.stderr
    assert Path("x").read_text() == "".join(after)


zeros = ["0\n"] * RUN
top, end = ["top\n"] * 3, TAIL[:3]

# The lines that aren't part of a run may be at the top of an edit, in its middle or at its end.
for above, rows, below in (
    (zeros[:3], zeros + zeros[:9], end),
    (top, zeros + zeros[:9], zeros[:3]),
    (zeros[:3], zeros + ["middle\n"] + zeros, zeros[:3]),
):
    short, long = above + below + TAIL[3:], above + rows + below + TAIL[3:]
    for role, before, after in (("+", short, long), ("-", long, short)):
        # Only the first has a run above it, which is shorter than the lines that are added.
        lead = zeros if below == end else []
        patch = edit(len(lead) + 1, above, role, rows, below)
        check(patch, lead + before, lead + after)

        # Once it has moved, every place in the run is tried, and a run doesn't show if it has been cut.
        is_unclear = role == "-" and "middle\n" not in rows
        moved = ["drift\n"] * (4 * RUN) + lead
        check(patch, moved + before, moved + (before if is_unclear else after), code=int(is_unclear))

    # A search that finds nothing tries every line.
    check(edit(1, ["absent\n"] + above, "-", rows, below), zeros * 4, zeros * 4, code=1)
    check(edit(1, above, "-", rows, below + ["absent\n"]), zeros * 4, zeros * 4, code=1)

# An edit with no other line matches all along a run, and nearly matches all along the run's end.
moved = ["drift\n"] + zeros * 2 + TAIL
for role in "+-":
    check(edit(1, zeros[:3], role, zeros, zeros[:3]), moved, moved, code=1)

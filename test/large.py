#!/usr/bin/env python3
"""Runs the built program on a very long file with many edits, and on a patch to many files."""
import os
import random
import subprocess
from pathlib import Path

LINES, STRIDE, DRIFT, FILES = 1_000_000, 50, 5_000, 3_000


def apply(patch, code=0, fuzz=0, options=()):
    command = [os.environ["PROGRAM"], "apply", f"--fuzz={fuzz}", *options]
    run = subprocess.run(command, input=patch.encode(), capture_output=True, timeout=120)
    assert run.returncode == code, run.stderr[-500:]
    return (run.stderr if code else run.stdout).decode().splitlines()


def check_refusals(patch, finding, fuzz=0):
    assert apply(patch, 1, fuzz)[:-1] == [f"long: edit {n + 1} {finding(n)}" for n in range(LINES // STRIDE)]


def long_file(is_patched):
    lines = (f"{'edited' if is_patched and n % STRIDE == 1 else 'line'} {n}\r\n" for n in range(LINES))
    return ("drift\n" * DRIFT + "".join(lines)).encode()


patch = "--- a/long\n+++ b/long\n" + "".join(
    f"@@ -{n + 1},3 +{n + 1},3 @@\n line {n}\n-line {n + 1}\n+edited {n + 1}\n line {n + 2}\n"
    for n in range(0, LINES, STRIDE))
Path("long").write_bytes(long_file(False))
preview = apply(patch, options=["--dry-run"])
assert Path("long").read_bytes() == long_file(False)
report = apply(patch)
assert preview == report[:-1] + ["dry run: 1 file would change"]
assert len(report) == LINES // STRIDE + 1
assert all(line.endswith(f"moved down {DRIFT} lines") for line in report[:-1])
assert Path("long").read_bytes() == long_file(True)
assert apply(patch)[-1].startswith("already applied")
check_refusals(patch.replace("line", "absent"), lambda n: "has no match")

# An edit that isn't where the last one puts it is looked for in the whole file, where no line is rare.
rng = random.Random(1)
blocks = [[f"{n}\n" for n in rng.choices(range(100), k=STRIDE)] for _ in range(LINES // STRIDE)]
patch = "--- a/long\n+++ b/long\n" + "".join(
    f"@@ -{n * STRIDE + 1},7 +{n * STRIDE + 1},7 @@\n" + " {} {} {}-{}+edited\n {} {} {}".format(*block)
    for n, block in enumerate(blocks))
Path("long").write_text("".join("drift\n" + "".join(block) for block in blocks))
apply(patch)
assert apply(patch)[-1].startswith("already applied")
assert Path("long").read_text() == "".join("".join(["drift\n", *block[:3], "edited\n", *block[4:]]) for block in blocks)

# Each edit is refused, though it matches at almost every line, or has no old lines to look for.
Path("long").write_text(("drift\n" + "x\n" * (STRIDE - 1)) * len(blocks))
check_refusals(
    "--- a/long\n+++ b/long\n" + "".join(
        f"@@ -{n + 1},7 +{n + 1},7 @@\n x\n x\n x\n-x\n+edited\n x\n x\n x\n" for n in range(0, LINES, STRIDE)),
    lambda n: f"matches equally well at lines {n * STRIDE + 2} and {n * STRIDE + 3}")
check_refusals(
    "--- a/long\n+++ b/long\n" + "".join(f"@@ -{n + 1},0 +{n + 2} @@\n+added\n" for n in range(0, LINES, STRIDE)),
    lambda n: "has no match")


# Each edit needs fuzz 1. Only its outer context sets it apart, so with fuzz 4 it's near every other.
def own_context(middle):
    return "".join(f"mine\n{n}b\nc\n{middle}\ne\n{n}f\n{n}g\n" + "x\n" * (STRIDE - 7) for n in range(0, LINES, STRIDE))


patch = "--- a/long\n+++ b/long\n" + "".join(
    f"@@ -{n + 1},7 +{n + 1},7 @@\n a\n {n}b\n c\n-d\n+D\n e\n {n}f\n {n}g\n" for n in range(0, LINES, STRIDE))
Path("long").write_text(own_context("d"))
check_refusals(patch, lambda n: f"has no match; --fuzz 1 finds it at line {n * STRIDE + 2}")
check_refusals(patch.replace("-d", "-absent"), lambda n: "has no match", fuzz=1)
check_refusals(
    patch,
    lambda n: f"matches equally well at lines {(n - 1) * STRIDE + 3} and {n * STRIDE + 2}" if n
    else f"matches equally well at lines 2 and {STRIDE + 3}",
    fuzz=4)
for wording in ["at", "is already at"]:
    assert apply(patch, fuzz=1)[:-1] == [
        f"long: edit {n + 1} {wording} line {n * STRIDE + 2}, not moved, with fuzz 1" for n in range(LINES // STRIDE)]
    assert Path("long").read_text() == own_context("D")

names = [f"d{n % 100}/f{n}" for n in range(FILES)]
apply("".join(f"--- /dev/null\n+++ b/{name}\n@@ -0,0 +1 @@\n+a\n" for name in names))
apply("".join(f"--- a/{name}\n+++ b/{name}\n@@ -1 +1 @@\n-a\n+b\n" for name in names))
assert all(Path(name).read_text() == "b\n" for name in names)
apply("".join(f"--- a/{name}\n+++ /dev/null\n@@ -1 +0,0 @@\n-b\n" for name in names))
assert os.listdir(".") == ["long"]

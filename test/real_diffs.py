#!/usr/bin/env python3
"""Applies what git and GNU diff write for random trees, and expects the exact new tree.

A run may be refused, with no change, only for an edit that `reads_both_ways`. That should hold for
any seed, so set FIRST and ROUNDS to try others. Each run has to be foretold by a dry run.
"""
import codecs
import os
import random
import re
import shutil
import subprocess
from collections import namedtuple
from pathlib import Path

from trees import GIT_ENV, read_files

PROGRAM = os.environ["PROGRAM"]
FIRST = int(os.environ.get("FIRST", "0"))
ROUNDS = int(os.environ.get("ROUNDS", "150"))
NAMES = ["x", "with space", "d/é", "d/e/f", 'q"uote', os.fsdecode(b"raw\xff")]


def random_lines(rng, count):
    # With so few different lines, most edits match in several places.
    return [rng.choice([b"a\n", b"a\n", b"b\n", b"\n", b"}\r\n", b"-- \n", b"%d\n" % rng.randrange(99)])
            for _ in range(count)]


def edited(rng, lines):
    lines = list(lines)
    for _ in range(rng.randrange(4)):
        at = rng.randint(0, len(lines))
        lines[at:at + rng.randrange(4)] = random_lines(rng, rng.randrange(4))
    return lines


def joined(rng, lines):
    return b"".join(lines) + (b"no newline" if rng.random() < 0.1 else b"")


def random_trees(rng, is_git):
    """Returns two trees, each from a name to its bytes and whether it's executable."""
    old, new = {}, {}
    for name in NAMES:
        lines = random_lines(rng, rng.randrange(40))
        for tree, version in ((old, lines), (new, edited(rng, lines))):
            contents = joined(rng, version)
            if rng.random() < 0.8 and (contents or is_git):
                moved = name + ".moved" if tree is new and rng.random() < 0.1 else name
                tree[moved] = (contents, is_git and rng.random() < 0.1)
    return old, new


def repetitive_trees(rng, _is_git):
    """Returns two versions of a file of long runs, where about one diff in 40 reads both ways."""
    def runs(count):
        return rng.choices([b"a\n", b"b\n"], [5, 1], k=count)

    old = runs(rng.randrange(10, 40))
    new = list(old)
    for _ in range(3):
        at = rng.randint(0, len(new))
        new[at:at + rng.randrange(4)] = runs(rng.randrange(4))
    return {"x": (b"".join(old), False)}, {"x": (b"".join(new), False)}


def write_tree(top, tree):
    shutil.rmtree(top, ignore_errors=True)
    os.mkdir(top)
    for name, (contents, is_executable) in tree.items():
        path = Path(top, name)
        path.parent.mkdir(parents=True, exist_ok=True)
        path.write_bytes(contents)
        path.chmod(0o755 if is_executable else 0o644)


def make_patch(is_git):
    command = ["git", "diff", "--no-index", "--no-prefix", "-M"] if is_git else ["diff", "-ruN"]
    result = subprocess.run(command + ["old", "new"], stdout=subprocess.PIPE, env=GIT_ENV)
    assert result.returncode in (0, 1)
    # Outside a repository, git leaves the top folder's name in its rename lines.
    return (result.stdout.replace(b"rename from old/", b"rename from ").replace(b"rename to new/", b"rename to ")
            .replace(b'rename from "old/', b'rename from "').replace(b'rename to "new/', b'rename to "'))


Side = namedtuple("Side", "name start lines")
Edit = namedtuple("Edit", "old new ends_in_context")


def split_lines(contents):
    return re.findall(rb"[^\n]*\n|[^\n]+", contents)


def name_in(label):
    name = label[len("--- "):].rstrip(b"\n").split(b"\t")[0]
    if name.startswith(b'"'):
        name = codecs.escape_decode(name[1:-1])[0]
    return os.fsdecode(name).partition("/")[2]


def edits_in(patch):
    for old_label, new_label, body in re.findall(rb"^(--- .+\n)(\+\+\+ .+\n)((?:[-+ @\\].*\n)+)", patch, re.M):
        for old_line, new_line, text in re.findall(rb"^@@ -(\d+)\S* \+(\d+).*\n((?:[^@].*\n)+)", body, re.M):
            rows = [row[:-1] if no_newline else row for row, no_newline in re.findall(rb"(.*\n)(\\.*\n)?", text)]
            old = Side(name_in(old_label), int(old_line) - 1, [row[1:] for row in rows if row[:1] != b"+"])
            new = Side(name_in(new_label), int(new_line) - 1, [row[1:] for row in rows if row[:1] != b"-"])
            yield Edit(old, new, rows[-1].startswith(b" "))


def reads_both_ways(edit, tree, is_patched):
    """Whether NOTES.md lets the edit be refused, since the file can't show if it has been made."""
    old, new = edit.old.lines, edit.new.lines
    side = edit.new if is_patched else edit.old
    file = split_lines(tree[side.name][0]) if side.name in tree else []

    def has(lines, at):
        return at >= 0 and file[at:at + len(lines)] == lines

    if not is_patched:
        # It adds a copy of the lines below it, and its result is there already.
        return len(new) > len(old) and has(new, side.start)
    if len(new) < len(old):
        # The lines that it removed still seem to be there, around its result.
        return any(has(old, side.start - above) for above in range(len(old) - len(new) + 1))
    # It added to the top of a run, which would look the same if it had been longer all along.
    return edit.ends_in_context and has(old, side.start) and set(new) == set(old)


def check_refusal(run, patch, old, new, is_patched):
    summary = run.stderr.splitlines()[-1].decode()
    assert run.returncode == 1 and run.stdout == b""
    assert read_files("old") == (new if is_patched else old)

    is_about_result = summary == "whole: the patch would match again after it was applied; no file changed"
    assert is_about_result or summary in (
        "whole: the patch doesn't fit; no file changed",
        "whole: only a part of the patch is already applied; no file changed")

    is_patched = is_patched or is_about_result
    assert any(reads_both_ways(edit, new if is_patched else old, is_patched) for edit in edits_in(patch))


def read_stamps(top):
    """A folder's time changes even if something is only made in it and removed again."""
    return {path: (path.stat().st_ino, path.stat().st_ctime_ns) for path in [Path(top), *Path(top).rglob("*")]}


def apply_after_dry_run(patch):
    command = [PROGRAM, "-C", "old", "apply", "-p1"]
    before = read_files("old"), read_stamps("old")
    dry = subprocess.run(command + ["--dry-run"], input=patch, capture_output=True)
    assert (read_files("old"), read_stamps("old")) == before, patch

    run = subprocess.run(command, input=patch, capture_output=True)
    foretold = re.sub(rb"(?m)^applied: (.*) changed\n\Z", rb"dry run: \1 would change\n", run.stdout)
    assert (dry.returncode, dry.stdout, dry.stderr) == (run.returncode, foretold, run.stderr), (patch, dry, run)
    return run


def check_round(make_trees, seed):
    is_git = seed % 2 == 0
    old, new = make_trees(random.Random(seed), is_git)
    if old == new:
        return
    write_tree("old", old)
    write_tree("new", new)
    patch = make_patch(is_git)
    for is_patched, summary in ((False, b"applied: "), (True, b"already applied: ")):
        run = apply_after_dry_run(patch)
        try:
            if run.returncode != 0:
                return check_refusal(run, patch, old, new, is_patched)
            assert run.stdout.splitlines()[-1].startswith(summary)
            assert b"moved up" not in run.stdout and b"moved down" not in run.stdout
            assert read_files("old") == new
        except AssertionError as error:
            raise AssertionError(make_trees.__name__, seed, run) from error


check_round(random_trees, 3218)  # The first of these whose second run is refused.
for seed in range(FIRST, FIRST + ROUNDS):
    check_round(random_trees, seed)
    check_round(repetitive_trees, seed)

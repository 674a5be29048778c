#!/usr/bin/env python3
"""Applies what git and GNU diff write for random trees, and expects the exact new tree."""
import os
import random
import shutil
import subprocess
from pathlib import Path

PROGRAM = os.environ["PROGRAM"]
ROUNDS = int(os.environ.get("ROUNDS", "150"))
NAMES = ["x", "with space", "d/é", "d/e/f", 'q"uote', os.fsdecode(b"raw\xff")]
GIT_ENV = {**os.environ, "GIT_CONFIG_GLOBAL": os.devnull, "GIT_CONFIG_NOSYSTEM": "1"}


def random_lines(rng, count):
    # With so few different lines, most edits match in several places.
    return [rng.choice([b"a\n", b"a\n", b"b\n", b"\n", b"}\r\n", b"-- \n", b"%d\n" % rng.randrange(99)])
            for _ in range(count)]


def edited(rng, lines):
    lines = list(lines)
    for _ in range(rng.randrange(4)):
        at = rng.randint(0, len(lines))
        lines[at:at + rng.randrange(4)] = random_lines(rng, rng.randrange(4))
    return lines


def joined(rng, lines):
    return b"".join(lines) + (b"no newline" if rng.random() < 0.1 else b"")


def random_trees(rng, is_git):
    """Returns two trees, each from a name to its bytes and whether it's executable."""
    old, new = {}, {}
    for name in NAMES:
        lines = random_lines(rng, rng.randrange(40))
        for tree, version in ((old, lines), (new, edited(rng, lines))):
            contents = joined(rng, version)
            if rng.random() < 0.8 and (contents or is_git):
                moved = name + ".moved" if tree is new and rng.random() < 0.1 else name
                tree[moved] = (contents, is_git and rng.random() < 0.1)
    return old, new


def write_tree(top, tree):
    shutil.rmtree(top, ignore_errors=True)
    os.mkdir(top)
    for name, (contents, is_executable) in tree.items():
        path = Path(top, name)
        path.parent.mkdir(parents=True, exist_ok=True)
        path.write_bytes(contents)
        path.chmod(0o755 if is_executable else 0o644)


def read_tree(top):
    return {str(path.relative_to(top)): (path.read_bytes(), bool(path.stat().st_mode & 0o100))
            for path in Path(top).rglob("*") if path.is_file()}


def make_patch(is_git):
    command = ["git", "diff", "--no-index", "--no-prefix", "-M"] if is_git else ["diff", "-ruN"]
    result = subprocess.run(command + ["old", "new"], stdout=subprocess.PIPE, env=GIT_ENV)
    assert result.returncode in (0, 1)
    # Outside a repository, git leaves the top folder's name in its rename lines.
    return (result.stdout.replace(b"rename from old/", b"rename from ").replace(b"rename to new/", b"rename to ")
            .replace(b'rename from "old/', b'rename from "').replace(b'rename to "new/', b'rename to "'))


for seed in range(ROUNDS):
    is_git = seed % 2 == 0
    old, new = random_trees(random.Random(seed), is_git)
    if old == new:
        continue
    write_tree("old", old)
    write_tree("new", new)
    patch = make_patch(is_git)
    for summary in (b"applied: ", b"already applied: "):
        run = subprocess.run([PROGRAM, "-C", "old", "apply"], input=patch, capture_output=True)
        assert run.returncode == 0 and run.stdout.splitlines()[-1].startswith(summary), (seed, run)
        assert b"moved up" not in run.stdout and b"moved down" not in run.stdout, (seed, run)
        assert read_tree("old") == new, seed

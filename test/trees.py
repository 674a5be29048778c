"""What the scripts that compare two trees share."""
import os
from collections import namedtuple
from pathlib import Path

# The user's own settings mustn't change what git writes.
GIT_ENV = {**os.environ, "GIT_CONFIG_GLOBAL": os.devnull, "GIT_CONFIG_NOSYSTEM": "1"}

File = namedtuple("File", "contents is_executable")


def describe(path):
    if path.is_symlink():
        return f"link to {os.readlink(path)}"
    if path.is_file():
        return File(path.read_bytes(), bool(path.stat().st_mode & 0o100))
    return "folder" if path.is_dir() else "special file"


def read_tree(top):
    """Returns every entry below `top` by its name, apart from git's own."""
    return {str(path.relative_to(top)): describe(path) for path in Path(top).rglob("*") if ".git" not in path.parts}


def read_files(top):
    """Leaves out the folders, since a patch removes those that it empties."""
    return {name: entry for name, entry in read_tree(top).items() if entry != "folder"}

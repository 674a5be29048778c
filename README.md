# whole

Applies a unified diff, from `diff -u` or git, to files that may have drifted. Every edit lands or none does, even if the run is killed or the power fails. It's for Linux.

Build it with `stet release -o out/whole`, and put out/ on your PATH.

    $ printf 'new first line\none\ntwo\nthree\n' > list
    $ printf -- '--- a/list\n+++ b/list\n@@ -1,3 +1,3 @@\n one\n-two\n+2\n three\n' > fix.patch
    $ whole apply fix.patch
    list: edit 1 at line 2, moved down 1 line
    applied: 1 file changed
    $ whole apply < fix.patch
    list: edit 1 is already at line 2, moved down 1 line
    already applied: no file changed
    $ whole recover
    nothing is left to install

`-C DIR` chooses the top of the tree, and `apply -p N` drops N folders from each name (1 by default).

Results are staged and synced in `.whole-staging`, then the intent is recorded there, and only then are they moved into place. Every run first finishes an installation that was cut short, and `recover` does only that. Until then, other programs may see some old files and some new.

| Exit code | Meaning |
|-|-|
| 0 | The patch was applied, or already had been. |
| 1 | The patch doesn't fit the files. It changed nothing. |
| 2 | The patch or the command is malformed, or a file can't be read or written. It changed nothing. |
| 3 | An installation is unfinished. The message says how to go on. |

NOTES.md has the rules for matching, line endings and restarts.

## What's proved
- An edit is placed only where the file has all of its old lines, apart from LF against CR LF, and counts as made only where it has all of its new ones. "No match" is never said of old lines that are there, except for an edit with no old lines or no final newline.
- The search returns the one nearest match, and a tie if there are two. Which places count as matches when both the old and the new lines are found, where an edit is expected, and the preference for a file's end are only tested.
- When edits are made in a file, each of its lines is either kept, byte for byte and in order, or dropped, and just as many are dropped as the edits remove. Passing the places that were found on to that step is only tested.
- `apply` begins to install only if every change in its report is pending, staging has succeeded and the intent is recorded. That staging syncs its files and leaves the tree alone is only tested.
- An installation replaces or removes a file only just after finding it missing, or with the fingerprint of the version that was patched. Taking that fingerprint, a SHA-256, is only tested.

## What's checked on every run
- The patch wouldn't change its own result if it were run again.
- Each path, in the patch or in a recorded intent, stays inside the tree and out of `.git`. The runtime also refuses links, and writes outside the tree.

## What's only tested
- **All or nothing:** a simulated kill, power cut or disk failure at each file operation, and a real SIGKILL at each system call that writes, syncs, renames or removes.
- **Reading patches, recognizing applied ones, the endings of added lines, and the report:** examples, a model of drifted files, every diff between two small files, and random trees compared by git and GNU diff.
- **Permissions, obstacles on the disk, and two runs at once:** on a simulated disk.
- **Size:** 20,000 edits to a file of a million lines take about 0.2 s and 115 MB. The patch and its files are held in memory.

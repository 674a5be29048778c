# whole

`whole` is a Linux command that applies a patch from `diff -u` or git to files that may have changed since. It finds where each edit belongs, and then lands every edit or none, even if the run is killed or the power fails. It recognizes a patch that's already applied, and leaves the files alone.

## Applying a patch
Build it with `stet release -o out/whole`, and put out/ on your PATH. Then try this in an empty folder:

    $ printf 'new first line\none\ntwo\nthree\n' > list
    $ printf -- '--- a/list\n+++ b/list\n@@ -1,3 +1,3 @@\n one\n-two\n+2\n three\n' > fix.patch
    $ whole apply fix.patch
    list: edit 1 at line 2, moved down 1 line
    applied: 1 file changed
    $ whole apply < fix.patch
    list: edit 1 is already at line 2, moved down 1 line
    already applied: no file changed

An edit is one `@@` block. These options change how a patch is applied:
- `-C DIR` chooses the top of the tree.
- `-p N` drops N folders from each name, and the default is 1. A patch from `git diff --no-prefix` needs `-p0`.
- `--dry-run`, or `-n`, prints the report without making the changes.
- `--fuzz N`, or `-F N`, may ignore up to N outer context lines of an edit that has no match. A refusal names the smallest N up to 4 that would help.

Results are staged in `.whole-staging` before any file is replaced. Every run first finishes an installation that was cut short, and `whole recover` does only that.

| Exit code | Meaning |
|-|-|
| 0 | The patch was applied, or already had been. In a dry run, it would be. |
| 1 | The patch doesn't fit the files. It changed nothing. |
| 2 | The patch or the command is malformed, or a file can't be read or written. It changed nothing. |
| 3 | An installation is unfinished. The message says how to go on. |

If an edit is refused because it matches in two places, or "both as made and as not yet made", look at those lines, since the change may be there already. If it isn't, ask for more context, as from `diff -U20`, or correct the edit's `@@` line. NOTES.md has the detailed rules.

## What's proved
The proofs start once the options, the patch and the files have been read, and end at the calls that change the disk. Of a run that panics, they only say that its calls were in the right order until then.
- An edit is made only where the file has its old lines, and is called made only where it has its new ones, apart from LF against CR LF and the context that fuzz ignores.
- Without fuzz, a match on the expected line wins. Any other has to be the only one, unless the edit stays at the end of its file. An edit whose old lines match once, and whose new lines are nowhere, is always found.
- Fuzz ignores at most N outer context lines, and is used only at a file's one near match. It doesn't change the result of a patch that's applied or recognized without it.
- An accepted patch makes each edit once, at the reported place, and every other line keeps its bytes. A patch is called applied only if all of it can be undone.
- Nothing is written for a refused patch, and a dry run never starts an installation. A real run succeeds only if the patch has landed or was applied already.
- The tree isn't touched until every new file and the record of intent are synced. That record stays until every step is done, and a restart installs just those steps.
- Just before a file is replaced or removed, it's checked to be missing or to have the recorded fingerprint.

Two more rules are checked on every run. A patch is tried on its own result, and refused if the same command would change that. Each path has to stay inside the tree and out of `.git`.

## What's only tested
- The tests read patches, names and mails, and split files into lines. They apply and then recognize whole patches, including random ones from git and GNU diff.
- They cover the choice between "made", "not yet made" and "unclear" where a file has both sides of an edit or a series. They also cover undoing a series, and noticing that an edit belongs at a file's edge.
- They try second runs with another fuzz or after lines were added, and compare dry runs with real ones. They check hints, the places that a tie under fuzz names, and the wording of reports.
- They show that the proved order of calls survives a kill, a power cut or a disk failure at each file operation. Only the kills are also tried on a real disk.
- They cover locks, fingerprints, links, permissions, owners and other obstacles. Mounts are only simulated, and real sticky folders are only tried as root, which gives up its capabilities in place of becoming another user.

## Limits
**A look-alike can be changed, or taken as already changed, with code 0.** More context helps. Fuzz makes it likelier, so look at each line that a dry run reports `with fuzz`.
- A file that has moved by just the distance between two look-alikes puts the wrong one on the expected line.
- A lone look-alike can't be told from a block that you've changed, or that an earlier run removed. So after drift, a second run can remove a second copy. With fuzz, it can repeat a series whose later commit hid an earlier one's result.
- An edit with less context below than above goes to the end of the file if it matches there, even past a nearer match or its own result. If you add lines that end the file as it used to end, a second run can make it again.
- A patch that adds a copy of nearby lines can be called applied once the file has moved. With fuzz, so can a series that edits a block and then removes it.

**Some patches are misread, with code 0.** It's best to make them with git or `LC_ALL=C diff -ruN`.
- Without `-N`, diff leaves out new and deleted files, and `whole` can only repeat its "Only in" lines. With `-N` it leaves out a new empty file, and without `-r` subfolders, with no warning.
- Diff's remarks are understood only in English. In another language, binary changes and "Only in" lines are skipped without a word.
- A diff that's quoted in a commit message is applied, unless it's indented.
- A patch that only deletes files is "already applied" in the wrong folder.
- Beside `/dev/null`, the one name is used as it is. So `git diff --no-index app.orig app` deletes from `app.orig`, unless you apply it inside `app` with `-p2`.
- A cut where a whole patch could end goes unseen. One just after `new file mode` creates an empty file.
- An emptied file is deleted if it's dated at the start of 1970. Subversion's `(nonexistent)` only empties a file, and a new file from `diff -T` gets a tab before each line.
- A file that a series deletes and restores loses its permissions and line endings. New folders get the default permissions, even for files from a private one.

**Some good patches are refused.**
- Binary changes, copies, symbolic links and submodules aren't supported.
- Even a first run is refused if the file can't show whether an edit was made. An edit with no context on one side gets no fuzz.
- A patch or a `-C` folder that's named through a link out of the working folder gets code 2. Give the patch on standard input, or use the real path.
- A mail from `git format-patch --attach`, a mail whose `-- ` has lost its space, and two outputs of `git diff --stat -p` in a row get code 2. A rename from `git diff -B` that replaces another file gets code 1.

**A run can't control everything on the disk.**
- Until an installation is finished, other programs may see some old files and some new. What they write in the instant before a file is replaced or removed is lost.
- After a kill, only a run on the same top folder finishes the installation, and it deletes again a deleted file that you've put back. A dry run finishes it too, even if it was of the same patch.
- A dry run can't foresee a full disk, a new name that's too long or clashes with another, or someone else's file in a folder like /tmp. No run foresees an append-only file or folder, which stops the installation with code 3 until its flag is cleared.
- If the report can't be written, the code is 101, or 141 for a closed pipe, though the patch may have landed.

**Some inputs are slow.** The patch and its files are held in memory, and each commit goes through its whole file. Making 20,000 edits to a million lines takes about 0.2 s and 125 MB, or up to 1.2 s and 240 MB if each needs fuzz or is refused.
- Adding or removing a copy of 200,000 lines in a file that has moved takes minutes. So does recognizing thousands of edits from `diff -B` in their author's new file.
- Each edit that has moved can take time in the size of the file, if its lines recur all over it.
- Fuzz slows with N and with wide context, and one edit with thousands of context lines can take a minute. With any fuzz, removing 20,000 equal lines from among as many more takes 3 s, which grows with the square.
- Renaming a file takes five to ten times its size in memory.

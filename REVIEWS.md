# Reviews

## 2027-01-07, at 7f16b80

### What was tried
- Over 50,000 random diffs and series, of code-like files and of repetitive ones: on the original, after drift and with changed context, and then again with other amounts of fuzz. For nearly half of them, a dry run was compared with the real one, and never differed.
- 43 odd file names, each edited, created, deleted and renamed, in diffs from git and GNU diff.
- Links, pipes, ACLs, umasks, closed output, a limit on file size, spellings of `-C`, signals and kills in mid-installation, nested trees, and piping the program into itself.
- 40,000 files in one patch, with a kill and a restart; 40,000 edits to one repetitive file; and single edits of 200,000 lines or more.

### Bugs

#### 1. A second run with less fuzz makes the edit again, and the hint asks for that fuzz
The patch adds `b` between two functions. My file has one blank line there, where the patch has two.

    $ printf 'def a():\n    return 1\n\ndef c():\n    x = 3\n    return x\n' > f
    $ printf -- '--- a/f\n+++ b/f\n@@ -2,6 +2,10 @@\n     return 1\n \n \n+def b():\n+    return 2\n+\n+\n def c():\n     x = 3\n     return x\n' > p
    $ whole apply --fuzz 2 p
    f: edit 1 at line 3, moved up 1 line, with fuzz 2
    applied: 1 file changed
    $ whole apply p
    f: edit 1 has no match; --fuzz 1 finds it at line 6
    whole: the patch doesn't fit; no file changed
    $ whole apply --fuzz 1 p
    f: edit 1 at line 6, moved down 3 lines, with fuzz 1
    applied: 1 file changed

**The right answer:** the last run changes nothing, by recognizing the patch or refusing it. Rule 3 in NOTES.md says that running a patch again changes nothing, "with any fuzz", and SPEC.md says that an applied patch is left alone. No limit in README.md covers this: it's one edit and not a series, nothing was touched between the runs, and the file had no look-alike until the patch's own lines made one.

**What it did:** it exited with code 0, and `f` now defines `b` twice. The same happens to a Go function that's added below a closing brace on which I've put a comment.

#### 2. One wide edit that removes a repeated block takes minutes once the file has moved
A list was doubled by mistake, and the patch takes one copy out. It has context past both ends of the copies, as README.md advises.

    $ seq 200000 > new; cat new new > old
    $ diff -U999999 --label f --label f old new > p
    $ (echo mine; cat old) > f
    $ whole apply p

**The right answer:** an answer in about a second. The same patch takes 0.2 s if `f` hasn't moved, and README.md says that a moved edit can take time in the size of the file.

**What it did:** it took about 4 minutes on a busy machine, and then refused the edit as matching "both as made and as not yet made". With 50,000 in place of 200,000 it took 19 s, and with 25,000 it took 6 s. The patch that adds the copy was also slow on a moved file, and was stopped after a minute.

### For the owner to decide
Each of these was seen. They follow from README.md or NOTES.md, or are a fair choice, but could hurt a user.

Code 0, with files that aren't what was meant:
- **A patch that adds a copy of a block can be called applied when it isn't.** Take the lines `x y z A x y z`, a patch that appends `A x y z`, and one line of mine at the top. The first run says "already applied", since the longer side counts. README.md's limits don't name this case.
- **A look-alike on the expected line wins.** This is README.md's first limit. After a few lines were added at the top, it put a new block after the wrong function, and made second runs change a second block. With fuzz, a series that edits a function and then removes it was called applied while the function was still there.
- **A patch that only deletes files is "already applied" in the wrong folder.** A missing file counts as deleted.
- **A diff that's quoted in a commit message is applied,** if it isn't indented and more prose follows it, as in a mail from `git format-patch`.
- **A patch that's cut off just after `new file mode 100644` creates an empty file.** Git never ends a patch there, but Mercurial does.
- **`diff -uN` without `-r` leaves out subfolders,** and its "Common subdirectories" line isn't repeated as "Only in" lines are.
- **A series that deletes a file and restores it makes a new file.** Mode 600 became 644, and CR LF became LF.

After a kill:
- **A dry run can install its own patch.** Kill a real run once its intent is recorded, and then run `apply -n` with the same patch. The files change, and the report ends "already applied: no file changed". Only standard error says that an installation was finished. This is the open question in NOTES.md, and the ticket says "A dry run makes none of its patch's changes."
- **Only a run on the same top folder finishes an installation.** After a kill in `sub`, `recover` one folder up says "nothing is left to install", and leaves `sub` half patched.
- **A deleted file that I put back is deleted again,** with code 0. An edited file that I put back stops the run with code 3.

Refusals and waits:
- **An ordinary series is refused on the very file that it was made from.** If one commit appends a line and the next corrects it, the answer is "the patch would match again after it was applied".
- **An append-only file passes a dry run, and then leaves the tree half patched,** with code 3. The message names `.whole-staging/files/g`, and not `g`, which has the flag.
- **`{ sleep 1; whole apply -n p >&2; cat p; } | whole apply` hangs,** since the run on the right keeps its turn while it waits for its patch.
- **A large `--fuzz` is slow with wide context.** One edit with a whole file of 20,000 lines as its context took 55 s with `--fuzz 9999`, though it needed only 6.

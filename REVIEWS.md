# Reviews

## 2027-01-07, at 7f16b80

### What was tried
- Over 50,000 random diffs and series, of code-like files and of repetitive ones: on the original, after drift and with changed context, and then again with other amounts of fuzz. For nearly half of them, a dry run was compared with the real one, and never differed.
- 43 odd file names, each edited, created, deleted and renamed, in diffs from git and GNU diff.
- Links, pipes, ACLs, umasks, closed output, a limit on file size, spellings of `-C`, signals and kills in mid-installation, nested trees, and piping the program into itself.
- 40,000 files in one patch, with a kill and a restart; 40,000 edits to one repetitive file; and single edits of 200,000 lines or more.

### Bugs

#### 1. A second run with less fuzz makes the edit again, and the hint asks for that fuzz
The patch adds `b` between two functions. My file has one blank line there, where the patch has two.

    $ printf 'def a():\n    return 1\n\ndef c():\n    x = 3\n    return x\n' > f
    $ printf -- '--- a/f\n+++ b/f\n@@ -2,6 +2,10 @@\n     return 1\n \n \n+def b():\n+    return 2\n+\n+\n def c():\n     x = 3\n     return x\n' > p
    $ whole apply --fuzz 2 p
    f: edit 1 at line 3, moved up 1 line, with fuzz 2
    applied: 1 file changed
    $ whole apply p
    f: edit 1 has no match; --fuzz 1 finds it at line 6
    whole: the patch doesn't fit; no file changed
    $ whole apply --fuzz 1 p
    f: edit 1 at line 6, moved down 3 lines, with fuzz 1
    applied: 1 file changed

**The right answer:** the last run changes nothing, by recognizing the patch or refusing it. Rule 3 in NOTES.md says that running a patch again changes nothing, "with any fuzz", and SPEC.md says that an applied patch is left alone. No limit in README.md covers this: it's one edit and not a series, nothing was touched between the runs, and the file had no look-alike until the patch's own lines made one.

**What it did:** it exited with code 0, and `f` now defines `b` twice. The same happens to a Go function that's added below a closing brace on which I've put a comment.

#### 2. One wide edit that removes a repeated block takes minutes once the file has moved
A list was doubled by mistake, and the patch takes one copy out. It has context past both ends of the copies, as README.md advises.

    $ seq 200000 > new; cat new new > old
    $ diff -U999999 --label f --label f old new > p
    $ (echo mine; cat old) > f
    $ whole apply p

**The right answer:** an answer in about a second. The same patch takes 0.2 s if `f` hasn't moved, and README.md says that a moved edit can take time in the size of the file.

**What it did:** it took about 4 minutes on a busy machine, and then refused the edit as matching "both as made and as not yet made". With 50,000 in place of 200,000 it took 19 s, and with 25,000 it took 6 s. The patch that adds the copy was also slow on a moved file, and was stopped after a minute.

### For the owner to decide
Each of these was seen. They follow from README.md or NOTES.md, or are a fair choice, but could hurt a user.

Code 0, with files that aren't what was meant:
- **A patch that adds a copy of a block can be called applied when it isn't.** Take the lines `x y z A x y z`, a patch that appends `A x y z`, and one line of mine at the top. The first run says "already applied", since the longer side counts. README.md's limits don't name this case.
- **A look-alike on the expected line wins.** This is README.md's first limit. After a few lines were added at the top, it put a new block after the wrong function, and made second runs change a second block. With fuzz, a series that edits a function and then removes it was called applied while the function was still there.
- **A patch that only deletes files is "already applied" in the wrong folder.** A missing file counts as deleted.
- **A diff that's quoted in a commit message is applied,** if it isn't indented and more prose follows it, as in a mail from `git format-patch`.
- **A patch that's cut off just after `new file mode 100644` creates an empty file.** Git never ends a patch there, but Mercurial does.
- **`diff -uN` without `-r` leaves out subfolders,** and its "Common subdirectories" line isn't repeated as "Only in" lines are.
- **A series that deletes a file and restores it makes a new file.** Mode 600 became 644, and CR LF became LF.

After a kill:
- **A dry run can install its own patch.** Kill a real run once its intent is recorded, and then run `apply -n` with the same patch. The files change, and the report ends "already applied: no file changed". Only standard error says that an installation was finished. This is the open question in NOTES.md, and the ticket says "A dry run makes none of its patch's changes."
- **Only a run on the same top folder finishes an installation.** After a kill in `sub`, `recover` one folder up says "nothing is left to install", and leaves `sub` half patched.
- **A deleted file that I put back is deleted again,** with code 0. An edited file that I put back stops the run with code 3.

Refusals and waits:
- **An ordinary series is refused on the very file that it was made from.** If one commit appends a line and the next corrects it, the answer is "the patch would match again after it was applied".
- **An append-only file passes a dry run, and then leaves the tree half patched,** with code 3. The message names `.whole-staging/files/g`, and not `g`, which has the flag.
- **`{ sleep 1; whole apply -n p >&2; cat p; } | whole apply` hangs,** since the run on the right keeps its turn while it waits for its patch.
- **A large `--fuzz` is slow with wide context.** One edit with a whole file of 20,000 lines as its context took 55 s with `--fuzz 9999`, though it needed only 6.

## 2027-01-07, a second review, at bab430b
The code is as it was for the review above, so its bugs stand, and aren't repeated here.

### What was tried
- Over 11,000 random git diffs and series, with renames, swaps, modes, and files and folders that take each other's names, made with `-B`, `-M`, `-R`, `-W`, `-U1` or `--stat`. Each had a dry run, and each that landed had a second run, and two runs with a kill injected before a restart. None gave a wrong tree.
- Other ways to make a patch: two names for a file, `-p0`, `--no-prefix`, diff in German, `diff -B`, `-T` and `-U0`, mail formats, and a Subversion header.
- Links to the patch, to the top folder and in place of `.whole-staging`; extended attributes; odd options; and a path of 4,085 bytes.
- 6,000 new folders with 64 file descriptors, a series of 2,000 commits to one file, a rewrite of 400,000 lines, and a rename of 1.5 GB.

### Bugs

#### 1. A plain diff with two names deletes the backup, and leaves the file that it should delete
I keep `app.orig` beside `app`, and apply the diff between them with `-p0`.

    $ mkdir app.orig app; echo bye > app.orig/gone; echo one > app.orig/f; echo two > app/f
    $ diff -ruN app.orig app > p
    $ cp app.orig/* app
    $ whole apply -p0 p
    app/f: edit 1 at line 1, not moved
    app.orig/gone: deleted
    applied: 2 files changed

**The right answer:** `app/gone` is deleted, and `app.orig` isn't touched, as with GNU patch. NOTES.md says "If a plain diff has two names for a file, the new one is used, unless it's the old one with a suffix", and the edit to `f` in this same patch follows that.

**What it did:** it exited with code 0, having deleted `app.orig/gone` and left `app/gone`. Without an `app.orig`, the patch is refused as partly applied. These go wrong too, with code 0 and no `-p`:
- A deletion from `diff -uN f.orig f`, in a folder that has just `f`, says "f.orig: already deleted" and "already applied". `f` is still there. So is the file in a deletion from `diff -ruN ../old .`.
- A creation from `diff -uN f f.new` makes `f.new`, and not `f`.

#### 2. A binary change is skipped without a word if the patch's author doesn't use English

    $ mkdir a b; echo 1 > a/f; echo 2 > b/f; printf '\0a' > a/logo; printf '\0b' > b/logo
    $ LC_ALL=C.UTF-8 LANGUAGE=de diff -ruN a b > p; tail -1 p
    Binärdateien a/logo und b/logo sind verschieden.
    $ whole -C a apply p
    f: edit 1 at line 1, not moved
    applied: 1 file changed

**The right answer:** code 2 and no change, as for the same diff in English. NOTES.md says that a patch with binary changes is refused, and says "in English" only of a file that has become another kind of entry. If that limit is meant to cover this too, README.md has to warn of it.

**What it did:** it exited with code 0, with `f` new and `logo` old, and nothing on standard error. Likewise, "Nur in b: new." isn't repeated as "Only in b: new" is.

#### 3. Recognizing a large patch from `diff -uB` takes minutes
The author added blank lines too, and `-B` left those out of the patch. I have the author's new file. All of its other lines differ from one another.

    $ seq 600000 > old
    $ awk '{print (NR%100==50 ? "x" $0 : $0)} NR%100==0 {print ""}' old > f
    $ diff -uB --label f --label f old f > p
    $ whole apply p

**The right answer:** "already applied" within a second. It takes 0.1 s if I add a line at the top of `f`, or make the patch without `-B`. README.md gives 0.3 s for more edits to a larger file.

**What it did:** it gave that answer after 3 minutes 49 s, with each of the 6,000 edits "not moved". With half as many lines it took 37 s.

### For the owner to decide
Each of these was seen. They follow from README.md or NOTES.md, or are a fair choice, but could hurt a user.

Code 0, with files that aren't what was meant:
- **The end of the file beats a nearer match on a first run too.** A patch appends `cache=on` to `[dev]`. I've added a line at the top, and a `[prod]` below that ends with the same three lines. The setting goes under `[prod]`. Any edit with less context below than above is treated so, even one that was trimmed by hand and never was at the end.
- **A patch from `git diff --no-prefix` lands in the wrong folders without `-p0`.** It edited `README` rightly, created `docs/NEWS` as `NEWS`, and deleted the top `__init__.py` in place of `pkg/__init__.py`. `git apply` refuses it.
- **`diff -ruN`, which README.md recommends, leaves out a new empty file,** such as `pkg/__init__.py`, and has no "Only in" line for it.
- **Moving a private folder's files makes them public.** After a rename of `keys/k` to `secrets/k`, where `keys` had mode 700 and `k` had 644, `secrets` has 755.
- **Some headers and options are misread.** A file that's emptied is deleted if its date is the start of 1970. Subversion's `(nonexistent)` empties a file and doesn't delete it. A new file from `diff -ruNT` gets a tab before each line.

Refusals and costs:
- **A link that leads out of the working folder can't name the patch or the top folder.** With `patches -> ../store`, `apply patches/fix.patch` ends with code 2, "access is denied", and advice to edit package.stet. So does `-C t` with `t -> ../tree`. A link to a patch works if it's outside the working folder, and so does `< patches/fix.patch`.
- **Some of git's own output is called malformed,** with "the edit has more lines than its @@ line says": `format-patch --attach`, a mail whose `-- ` has lost its space, and two outputs of `git diff --stat -p` in a row. `git apply` takes the first two.
- **`git diff -B` can be refused on the tree that it was made from,** when a rename replaces another file.
- **A link named `.whole-staging` stops even a dry run with code 3,** as "the installation is unfinished". NOTES.md says that whatever has that name is removed if it holds no intent.
- **A plain rename takes five to ten times the file's size in memory:** 7.5 GB for a binary file of 1.5 GB, and 2.6 GB for 260 MB of short lines.

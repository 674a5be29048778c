# whole

Applies a unified diff, from `diff -u` or git, to files that may have drifted. Every edit lands or none does, even if the run is killed or the power fails. It's for Linux.

Build it with `stet release -o out/whole`, and put out/ on your PATH.

    $ printf 'new first line\none\ntwo\nthree\n' > list
    $ printf -- '--- a/list\n+++ b/list\n@@ -1,3 +1,3 @@\n one\n-two\n+2\n three\n' > fix.patch
    $ whole apply fix.patch
    list: edit 1 at line 2, moved down 1 line
    applied: 1 file changed
    $ whole apply < fix.patch
    list: edit 1 is already at line 2, moved down 1 line
    already applied: no file changed
    $ whole recover
    nothing is left to install

`-C DIR` chooses the top of the tree, and `apply -p N` drops N folders from each name (1 by default). A patch from `git diff --no-prefix` needs `-p0`. If you give no number, and a `diff --git` line has the same name twice with a folder in it, the patch is refused with code 2 and that advice.

Results are staged and synced in `.whole-staging`, then the intent is recorded there, and only then are they moved into place. Every run first finishes an installation that was cut short, and `recover` does only that. Until then, other programs may see some old files and some new.

| Exit code | Meaning |
|-|-|
| 0 | The patch was applied, or already had been. In a dry run, it would be. |
| 1 | The patch doesn't fit the files. It changed nothing. |
| 2 | The patch or the command is malformed, or a file can't be read or written. It changed nothing. |
| 3 | An installation is unfinished. The message says how to go on. |

The report is printed last. If it can't be written, the code is 101, or 141 for a closed pipe, though the patch may have landed.

Without `-N`, `diff -ru` leaves out new and deleted files, and only says "Only in". A run that ends with code 0 repeats each such line on standard error, as `whole: not in the patch: Only in b: util`. Copy or remove those files yourself, or ask for a patch from `LC_ALL=C diff -ruN` to begin with.

NOTES.md has the rules for matching, line endings and restarts.

## Fuzz
If you've changed a line near an edit, `apply --fuzz N`, or `-F N`, may ignore up to N of its context lines, outermost first. A refusal lists each edit that can't be placed, with the smallest N up to 4 that would place it.

    $ printf 'new\nA\nb\nc\nd\ne\nf\ng\n' > f
    $ printf -- '--- a/f\n+++ b/f\n@@ -1,7 +1,7 @@\n a\n b\n c\n-d\n+D\n e\n f\n g\n' > d.patch
    $ whole apply d.patch
    f: edit 1 has no match; --fuzz 1 finds it at line 3
    whole: the patch doesn't fit; no file changed
    $ whole apply --fuzz 1 d.patch
    f: edit 1 at line 3, moved down 1 line, with fuzz 1
    applied: 1 file changed

The line that's named is the first that was kept. Fuzz is only for an edit that has no match without it, and the file has to have just one near match, of the edit's old lines or of its result. The context lines just above its first change and just below its last always have to match, so an edit with no context on one side gets no fuzz.

Fuzz makes it likelier that a lone look-alike is changed, or taken as already changed, so look at each line that's reported `with fuzz`. A dry run shows them first.

## A dry run
`apply --dry-run`, or `-n`, prints the report and makes none of the patch's changes. With the `f` and `d.patch` from above, before the edit was made:

    $ whole apply --dry-run --fuzz 1 d.patch
    f: edit 1 at line 3, moved down 1 line, with fuzz 1
    dry run: 1 file would change

Only that last line differs from the real run's. A patch that's already applied, refused or malformed gets the real run's output and code, and so does one that meets an obstacle, such as a read-only file or a folder in the way.

There are two limits.
- It can't foresee what only writing would show, so the real run can still fail. That may be a full disk, a new name that's too long for the disk or clashes with another new one, an append-only file, or someone else's file in a folder like /tmp.
- Like every run, it first finishes an installation that was cut short, and says so, or stops with code 3. That's the only time that it changes a file.

## Look-alikes
A match on the line where an edit is expected wins. Off that line, the patch is refused with code 1 if the file can't show what was meant:
- `edit 1 matches equally well at lines 5 and 9`: the edit's old lines or its result are in two or more places, and these are the nearest two. An edit that was at the end of its file can still go there.
- `edit 1 matches at line 16 both as made and as not yet made`: usually, the edit adds or removes a block that the file has twice running. Even a first run is refused.

To go on, look at those lines, since the change may be there already. If it isn't, get a diff with enough context to tell the places apart, or to reach past both ends of the copies, as from `diff -U20` or `git diff -U20`. Or correct the edit's `@@` line so that it's expected at the right place: that's its line number, plus however far the last edit that was placed had moved.

There are two limits, where code 0 can come with the wrong block changed, or taken as already changed. More context helps with both.
- A file that has moved by just the distance between two look-alikes puts the wrong one on the expected line, and nothing can show that.
- A lone look-alike can't be told from a block that you've since changed. Nor can it be told from one that an earlier run removed: if a patch took out one of two copies, and the lines beside the other still match its context, a second run after drift takes that one too. Refusing that would refuse many ordinary removals of a function. Likewise, if a later commit in a series has hidden an earlier one's result, a second run with fuzz can make the series again at a near match. The first run isn't refused for that, since a patch that fits without fuzz gets the same result with it.

The end of a file can mislead in the same way, since it wins even while the edit's result is above the expected line, as when `[dev]` has a setting that's to be added under `[prod]`. If you add lines that end the file as it ended before the patch, a second run can make the edit there again, where it removed the last lines or the first run found it moved up.

## Other limits
**Diff's remarks are understood only in English.** In any other language, a binary change is skipped without a word, with code 0, and "Only in" lines aren't repeated. So make patches with `LC_ALL=C diff`.

These also end with code 0, and files that aren't what was meant:
- A whole diff that's quoted in a commit message is applied, as by `git apply`, unless it's indented.
- A patch or a series that adds a copy of nearby lines can be called applied when it isn't, once the file has moved. With fuzz, so can a series that edits a block and then removes it.
- An edit with less context below than above goes to the end of the file if it matches there, even past a nearer match.
- A patch that only deletes files is "already applied" in the wrong folder.
- Beside `/dev/null`, the one name is used as it is. So `git diff --no-index app.orig app` deletes from `app.orig`, unless you apply it inside `app` with `-p2`.
- `diff -N` leaves out a new empty file, and without `-r` it leaves out subfolders. Neither gets a warning.
- A patch that's cut off just after `new file mode` creates an empty file.
- A file that's emptied is deleted if it's dated at the start of 1970. Subversion's `(nonexistent)` only empties a file, and a new file from `diff -T` gets a tab before each line.
- A file that a series deletes and restores loses its permissions and line endings. New folders get the default permissions, even for files that move out of a private one.
- After a kill, only a run on the same top folder finishes the installation, and it deletes again a deleted file that you've put back.

These are refused, though the patch is good:
- A patch or a `-C` folder that's named through a link out of the working folder gets code 2. Give the patch on standard input, or use the real path.
- A mail from `git format-patch --attach`, a mail whose `-- ` has lost its space, and two outputs of `git diff --stat -p` in a row get code 2. A rename from `git diff -B` that replaces another file gets code 1.

These are slow:
- One edit that adds or removes a copy of 200,000 lines takes minutes once the file has moved.
- Recognizing thousands of edits from `diff -B` in the author's own new file takes minutes.
- A large `--fuzz` with thousands of context lines can take a minute for one edit. With any fuzz, removing 20,000 equal lines from among as many more in the context takes 3 s, and that grows with the square.
- Renaming a file takes five to ten times its size in memory.

## What's proved
The proofs start once the options, the patch and the files have been read, and end at the calls that write, sync, rename and remove. They say nothing of a run that panics, except that its calls were in the right order until then.

An edit is one `@@` block, and a section is one file's header with its edits. A series of commits can have several sections for a file. An edit "counts as made" if it's reported as already there.

### Finding an edit
These are about an edit that gets no fuzz.
- An edit is placed only where the file has all of its old lines, apart from LF against CR LF, and counts as made only where it has all of its new ones.
- A match on the expected line wins. Elsewhere, an edit is made or counts as made only at the file's one match, or at the end of the file if it was at the end. A refusal for two matches names the nearest two, and "no match" is said only if there's none. src/matching.stet defines a match.
- Among several matches, the end of the file wins only if there's no tie for the nearest, and the nearest is at the end or has the old lines. That the end does win then is only tested.
- An edit that has moved isn't made if a place on or below its expected line matches only its new lines.
- An edit is expected at its line number, plus however far the last one that was placed had moved, and the distance that's reported is measured from the patch's line number. That holds with fuzz too, for the first kept line.
- If its old lines match in one place and its new lines are nowhere, an edit is found there. If it's the other way round, it's recognized as made.
- Where the file has both sides, the choice between "made", "not yet made" and "unclear" is only tested, including the refusal for copies. So is telling from an edit's lines that it was at the start or the end of its file.

### With fuzz
- A patch that's applied or recognized without fuzz gets the same files and report with it. In any other, only an edit that has no match gets fuzz.
- At most N lines are ignored. They're all outer context, and never the line just above the first change or just below the last. All the other old lines match where the edit is made, and all the other new ones where it counts as made.
- That place is the file's one near match for this N, with the fewest lines ignored that it needs. An edit is refused for two near matches only if there are two, and for none only if there's none. src/matching.stet defines a near match.
- That a refusal names the nearest two is only tested. So is the choice between "made", "not yet made" and "unclear" at the one near match, including the refusal of old lines that a run with more fuzz may have left.
- A hint, such as "--fuzz 1 finds it", only rewords "has no match". That it names the right N and line is only tested.

### What the files become
- Each edit is made once, at the place that's reported, without its ignored lines. The lines that it removes are the ones at that place, its added lines go between the right neighbors with the endings that NOTES.md gives, and every other line keeps its bytes and its order. That a line ends at each LF, and where its ending begins, are only tested.
- If all of a section's edits are placed and none is made yet, they're refused only if two really overlap. The patch can still be refused for another section, or by the check on a second run below.
- A patch is accepted only if every section fits, in order. The new files are then exactly what its edits, creations, deletions, renames and modes make of the old ones, and the report has each edit once. src/outcome.stet defines that. That the executable bit and the other permissions then reach the disk is only tested.
- A patch counts as already applied only if every section can be undone, from the last to the first, and each new script is executable. In a series, an earlier section is looked for in the file with the later ones undone in memory, and that undoing is only tested.
- Where a series both fits and can be undone, the choice between applying, recognizing and refusing it is only tested.
- That a whole patch which fits is accepted, or recognized the second time, is only tested. So are the wording of the report and the "Only in" lines.

### All or nothing
- `apply` reads the files only after taking the lock and finishing any earlier installation. That it keeps the lock until the end is only tested. It installs just the files that the patch changes, and only after the check for obstacles has passed. Which obstacles that check finds is only tested.
- `apply` writes nothing for a patch that doesn't fit, and a real run reports success only for one that has landed or was applied already.
- Staging writes only inside `.whole-staging`. Every new version and the draft of the intent are written, and then synced with their folders, before the intent is recorded. The tree isn't touched until then.
- The intent has a step for each file to write or remove. It's removed only when every step is done and the tree's folders have been synced since, apart from those that can no longer be opened. A step counts as done if this run made it, its result is there, or its staged file has gone. Staged files are never thrown away while there's an intent.
- A restart installs just the steps that were recorded, and doesn't go on until they're done. No file is staged or resumed until the staging folder's owner has been checked. Which owners pass is only tested.
- Just before a file is replaced or removed, it's checked to be missing, or to have the fingerprint that its step recorded. That this fingerprint, a SHA-256, is of the version that was patched is only tested.
- These are proofs of which calls are made, and in what order. That this order survives a kill or a power cut is only tested.

### A dry run
- It never starts an installation. It changes nothing at all unless an earlier run's installation was cut short. It then finishes that one, even if it was of the same patch.
- It places the edits just as a real run does, and reports those places. It reports success only for a patch that was applied already, or that fits and has passed the same check for obstacles.
- That its printed lines, messages and code equal those of a real run that follows is only tested. So is noticing a read-only top folder.

## What's checked on every run
- Before a patch is applied, it's tried again on its own result, and refused if it would change that. A series that a second run would recognize passes. The check uses this run's `--fuzz` if the patch needed it, and otherwise none. If that leaves an edit with no clear place, it's repeated with each N up to the largest that an edit needed. That no other N changes the result is only tested. The check doesn't cover a second run after you've changed the files.
- Each path, in the patch or in a recorded intent, stays inside the tree and out of `.git`. The runtime also refuses to follow a link, or to write outside the tree.

## What's only tested
- **Crashes:** a simulated kill, power cut or disk failure at each file operation, and a real SIGKILL at each system call that writes, syncs, renames or removes. After a simulated kill at each operation, each file is edited by hand, and has to survive the restart.
- **Reading patches, and accepting or recognizing them whole:** examples, a model of drifted files, every diff between two small files, and random trees compared by git and GNU diff. The last two allow a refusal only where a file reads both as patched and as not, which is about one diff in 40 of files made of long runs of equal lines. Copies of a block are added and removed at each size, place and drift. A series adds and reworks lines at each place in a file.
- **Which file a patch means:** each pair of names for an edit, a creation and a deletion, and each kind of change from git, with and without prefixes.
- **Mails:** each pair of lines that could refuse a patch, in a message, and each such line outside one.
- **A second run after lines were added:** for removed copies, and for each shape of edit among look-alikes, at a file's edges too.
- **Fuzz:** a model that tries each way to ignore lines at each place, and hints and second runs on random, repetitive files, with any fuzz for either run.
- **Dry runs:** against the real run, on those random trees, with read-only and unreadable files, beside another run, and after a simulated kill at each file operation.
- **Skipping no part of a patch:** a patch cut off at each byte, and what git and GNU diff write when each kind of entry becomes each other kind, with and without `-N`.
- **Read-only and unreadable files and folders:** on a real disk. If the tests run as root, the program runs as root without its capabilities, and not as another user.
- **Sticky folders, and a stranger's staging folder:** on a simulated disk, and on a real one if the tests run as root.
- **Keeping permissions, other obstacles, and two runs at once:** on a simulated disk. Bind mounts are tested with scripted answers from the system, and never with a real mount.
- **Links out of the tree:** on a real disk, including one that's planted before a restart.
- **Size:** 20,000 edits to a file of a million lines take about 0.2 s and 125 MB, or 0.3 s if each has moved. If each needs fuzz or is refused, they take 0.4 to 1.2 s and up to 240 MB, by the length of the lines. With fuzz and wide context, the time grows with N: those edits take 2 to 3 s with 20 lines on each side. The patch and its files are held in memory, and each section goes through its whole file. Edits of 200,000 equal lines take a moment, but each edit that has moved can still take time in the size of the file, if every few lines of the edit come again all over it.

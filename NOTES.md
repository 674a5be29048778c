# Notes

## Rules that must always hold
1. My files get every edit or none. If the run is killed or the power fails, the next run finishes it.
2. An edit goes only where its lines are. If it isn't where it's expected, it's made, or called made, only if the file has just one place for it, or it's staying at the file's end. A refused patch changes no file.
3. With `--fuzz N`, that place is the file's one near match, with at most N context lines ignored, and no other line. A patch that's applied or recognized without fuzz gets the same files and report with it.
4. Running a patch again changes nothing, whatever fuzz either run has, even after I've added lines elsewhere, apart from the limits in README.md.
5. Lines that the patch doesn't touch keep their exact bytes, line endings included.
6. What I write to a file myself, even between a crash and the restart, isn't overwritten.
7. A patch can't reach outside the folder that I apply it to.
8. A dry run changes no file or folder and leaves nothing behind, apart from finishing an earlier installation. If I touch nothing, the real run then puts each edit where the dry run said.
9. A patch creates and deletes only the files that it means, and none of its edits is skipped, apart from the limits in README.md.

## Other rules

### Matching
- A match has all of an edit's old lines, or all of its result, in order. Lines that are added with no context, as by `diff -U0`, only match an empty file.
- An edit is expected at its line number, plus however far the last edit that was placed had moved. The distance that's reported is from the patch's line number.
- Edits may have moved past one another, but can't overlap, even in their context. Only the first overlap is reported, once all of the file's edits are placed.
- A refusal reports each edit that can't be placed, in order. A tie names the nearest two places, and prefers the upper at equal distances. A hint counts a place whether or not the edit is made there, and doesn't move where the next is expected.
- An edit with less context below than above was at the end of its file. The end wins among several matches if the nearest is there or has the old lines, unless there's a tie for the nearest, or the edit would be made while its result matches below the expected line.

### Fuzz
- Up to N context lines in all are ignored, outermost first, but never the one just above the first change or just below the last. They're never written, don't count for overlaps or line endings, and may lie beyond the file's edge.
- A place is where the edit's first line would be. It counts once, with the fewest lines ignored that it needs, and is reported by its first kept line. Two places are refused, whatever the expected line, the file's end or their fuzz, and those that moved least are named.
- The kept lines are judged as an edit that has moved, and that was at the end of its file only if the whole edit was. If both sides are at one place and the longer needs more fuzz, the shorter counts, unless the longer's kept lines reach further down, which is unclear.
- Old lines are also unclear if a run with more fuzz could have left them: the result is beside or across them, and they wouldn't have been a second place for that run. No hint names a fuzz that leaves an edit unclear.

### Recognizing an applied patch
- Where one side of an edit is a part of the other, the longer counts, unless only the shorter begins on the expected line.
- An edit is unclear, and refused, if it has moved and changes the length of a run of equal lines, or adds or removes copies of a block that the file has twice running, unless its context shows both ends of them. So is one that adds to the top of a run that's already long enough, or whose removed lines still seem to be there. On a second run, the message may then call the patch partly applied.
- Lines that were removed at a file's edge count as gone only if their context is now at that edge. Such an edit is refused if it has moved, and its context comes again between its match and that edge.
- A patch is refused if it's partly applied, or would apply again to its own result with this run's fuzz or less.
- Several sections for one file, as in a series of commits, are applied in order and recognized as a whole.
- A series can fit its own result, as when one commit adds a line at a file's edge and the next corrects it. It may still land if it needs no fuzz, the files show none of its edits as made, and its result would be recognized. That takes undoing and remaking it to give the same files, and its result to be alone on the expected lines, or else longer. One more copy of a block only counts as longer on the expected line, at the end of a file.

### Line endings
- Added lines are exactly the patch's if the edit's other lines have the file's endings. Otherwise each ends like the line above it.
- A patch whose every line ends in CR LF, headers included, is read as if they ended in LF.

### Reading a patch
- Text between files is skipped. A run that ends with code 0 repeats each "Only in FOLDER: NAME" line on standard error, in order, with U+FFFD for each control character or byte that isn't UTF-8.
- A mail's message runs from a line like `From 0123abc Mon Sep 17 00:00:00 2001` to its `---` line, or to the first file's header or the next mail if that's sooner. Its sentences never refuse the patch, but an edit with no header or a diff that isn't unified does. So does a stray line of a git header, unless the `---` line ends that message.
- A patch is refused if it ends in the middle of a line or a header, or if diff says that a file has become another kind of entry.
- With no `-p`, a `diff --git` line that has the same name twice, with a folder in it, gets code 2 and the advice to use `-p0`. A name with no folder is used as it is, whatever `-p` says.
- If a plain diff has two names for a file, the new one is used, unless it's the old one with a suffix. Both have to be valid, even for a creation or a deletion.
- Absolute names, those of over 4,095 bytes, `..`, `.git` and `.whole-staging` are refused, and so is a path through a symbolic link.

### Files
- A file is created only if its name is free. It counts as created if it has just the patch's lines, and is executable if the patch says so. It's deleted only if it has just the patch's lines. Folders are made as needed, and removed when a patch empties them.
- A changed or renamed file keeps its permissions, and of git's modes only the executable bit is used. It loses a set-user-ID or set-group-ID bit. It keeps its owner and group only if the user may give it to them, and a new group doesn't get the old one's rights. Its other hard links keep the old contents. A new file gets the default group and ACL of the top of the tree.
- A read-only file or folder, or one on another mount than the top of the tree, refuses the whole patch. So does one that a sticky folder keeps the user from replacing. Where everyone may write in a sticky folder, even root can't patch a file of someone else's, or one with a second hard link.
- A dry run has the real run's output and code, obstacles included, except that its last line says how many files would change.

### Restarting
- Runs on the same top folder take turns, dry runs included. A run keeps its turn while it waits for its patch on standard input, so piping one run into another can hang.
- A file or a folder named `.whole-staging` is removed if it holds no intent, though not by a dry run. A symbolic link of that name isn't removed, and stops every run with code 3. In a sticky top folder like /tmp, so does anything of that name that belongs to neither the user nor that folder's owner.
- After a crash, a file that was installed and then edited keeps the edit. If one that wasn't yet installed has been edited, or an installed one put back, every run stops with code 3 until that's settled as its message says. Only its contents and its executable bit count as an edit, so any other change to its permissions is lost.

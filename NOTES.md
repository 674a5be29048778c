# Notes

## Open questions about the spec
None.

## Rules that must always hold
1. My files get every edit or none. If the run is killed or the power fails, the next run finishes it.
2. An edit goes only where its lines are. If it isn't where it's expected, it's made, or called made, only if the file has just one place for it, or it's staying at the file's end. With `--fuzz N`, that place is the file's one near match, with at most N context lines ignored, and no other line. A refused patch changes no file.
3. Running a patch again changes nothing, whatever fuzz either run has, even after I've added lines elsewhere, apart from the limits in README.md.
4. Lines that the patch doesn't touch keep their exact bytes, line endings included.
5. What I write to a file myself, even between a crash and the restart, isn't overwritten.
6. A patch can't reach outside the folder that I apply it to.
7. A patch that's applied or recognized without fuzz gets the same files and report with it.
8. A dry run makes none of its patch's changes. Apart from finishing an earlier installation, as rule 1 asks, it changes no file or folder and leaves nothing behind.
9. If I then run the same command without `--dry-run`, and have touched nothing, each edit goes where the dry run said.
10. A patch creates and deletes only the files that it means, and none of its edits is skipped, apart from the limits in README.md.

## Other rules

### Matching
- Every context line and removed line has to match, in order, unless fuzz ignores it. Only LF and CR LF count as the same.
- An edit is expected at its line number, plus however far the last edit that was placed had moved, if there's one. Edits may have moved past one another, but they can't overlap, even in their context.
- A match on the expected line wins. Otherwise an edit with two or more matches, of its old lines or of its result, is refused. The message names the nearest two in the file's order, and prefers the upper where distances tie.
- The exception is an edit with less context below it than above, which was at the end of its file. It's made or recognized at the end if the nearest match is there, or has the old lines. A tie for the nearest is still refused, and so is making it at the end while its result matches below the expected line.
- Lines that are added with no context at all, as by `diff -U0`, only match an empty file.
- Overlaps are looked for only once all of a file's edits are placed, and only the first is reported.
- A refusal reports each edit that can't be placed, in order. For one with no match, it names the smallest larger fuzz, up to 4, that would place it, as made or not. That hint doesn't move where the next edit is expected.

### Fuzz
- Fuzz is only tried for a patch that's refused without it, and then for an edit that has no match of its old lines or of its result.
- Up to N context lines in all are ignored, outermost first, but never the one just above the first change or just below the last. An edit with no context on one side gets no fuzz.
- A place is where the edit's first line would be, ignored or not. Each counts once, with the fewest lines ignored that it needs.
- Two near matches are refused, whatever the expected line, the file's end or their fuzz. The nearest two are those that moved least from where they were expected, and each is named by its first kept line, which in a run can be the same line.
- The rules below on runs, copies and one side being a part of the other hold for the kept lines, as for an edit that has moved. Ignoring lines doesn't change whether an edit was at the end of its file.
- If both sides have a near match at one place and the longer needs more fuzz, the shorter counts. But if the longer's kept lines reach further down the file, the edit is refused as matching both as made and as not yet made.
- A near match of the old lines is refused in the same way if a run with more fuzz could have made it: the result has a near match right beside it or across it, and the old lines wouldn't have been a second one for that run. So a first run can be refused too, and a hint never names such a fuzz.
- Ignored lines are never written, don't count for overlaps or line endings, and may lie beyond the file's edge.

### Recognizing an applied patch
- An edit counts as made if the match that wins is of its result. Where one of its sides is a part of the other, the longer counts, unless only the shorter begins on the expected line.
- An edit is refused if the file can't show whether it has been made, as when it changes the length of a run of equal lines that has moved, adds or removes a block that the file has twice in a row and that has moved, or adds to the top of a run that's already long enough to be its result.
- So a second run can be refused, with no change, if an edit added to the top of a run, or copied a block in a file that had drifted, or if the lines that it removed still seem to be there. The message may then call the patch partly applied.
- An edit that removes several copies of a block and leaves one is refused in the same way. One whose context shows both ends of the copies isn't, since its result doesn't match there.
- Lines that were removed at the start or end of a file count as gone only if their context is now at that edge. If not, a second run is refused and changes nothing. So such an edit is also refused if it has moved, and its context comes again between its match and that edge.
- A patch that's partly applied is refused.
- A patch that would apply again to its own result, with this run's fuzz or with less, is refused the first time. The exception is a series that needs no fuzz and whose result would be recognized, if the files show none of its edits as made.
- Several sections for one file, as in a series of commits, are applied in order and recognized as a whole.
- A series can fit its own result, as when one commit adds a line at a file's edge and the next corrects it. It then counts as applied if undoing it and making it again gives the same files, and its result wins as an edit's would: the side that alone is on the expected lines, or else the longer. One more copy of a block only counts as longer on the expected line, at the end of a file.

### Line endings
- Added lines are exactly the patch's if the edit's other lines have the file's endings. Otherwise each ends like the line above it.
- A patch whose every line ends in CR LF, headers included, is read as if they ended in LF.

### Files
- Text between the files of a patch is skipped, including diff's "Only in FOLDER: NAME" lines. A run that ends with code 0 repeats those on standard error, in order, with U+FFFD for each control character or byte that isn't UTF-8.
- A mail's message runs from a line like `From 0123abc Mon Sep 17 00:00:00 2001` to its `---` line, or to the first file's header or the next mail if that comes sooner. Sentences in it never refuse the patch. An `@@` line with line numbers and an edit's rows below it, or a diff that isn't unified, still does. So does a stray line of a git header, such as `new mode 100755`, unless the `---` line ends that message.
- A patch with binary changes, copies, symbolic links or submodules is refused, and so is one where diff says, in English, that a file has become a folder or another kind of entry.
- A patch that ends in the middle of a line or of a file's header is refused as cut off. A cut at a place where a whole patch could end can't be seen.
- A name with no folder in it is used as it is, whatever `--strip` says. If a plain diff has two names for a file, the new one is used, unless it's the old one with a suffix. That holds for a creation or a deletion too, unless one name is `/dev/null`, and both names have to be ones that an edit could have.
- Absolute names, those of over 4,095 bytes, `..`, `.git` and `.whole-staging` are refused, and so is a path through a symbolic link.
- A file is created only if its name is free. It counts as created if it has just the patch's lines, and is executable if the patch says so. It's deleted only if it has just the patch's lines. Folders are made as needed, and removed when a patch empties them.
- A changed or renamed file keeps its permissions, and of git's modes only the executable bit is used. It loses a set-user-ID or set-group-ID bit. It keeps its owner and group only if the user may give it to them, and a new group doesn't get the old one's rights. Its other hard links keep the old contents. A new file gets the default group and ACL of the top of the tree.
- A read-only file or folder, or one on another mount than the top of the tree, refuses the whole patch. So does one that a sticky folder keeps the user from replacing. Where everyone may write in a sticky folder, even root can't patch a file of someone else's, or one with a second hard link.
- An append-only file or folder (`chattr +a`) isn't seen beforehand, so the installation stops there with code 3 until the flag is cleared.

### Restarting
- Runs on the same top folder take turns, dry runs included, and a run keeps its turn while it waits for its patch on standard input.
- `.whole-staging` is the program's own name, and a file or a folder that has it is removed if it holds no intent, though not by a dry run. A symbolic link of that name isn't removed, and stops every run with code 3. In a sticky top folder like /tmp, so does one that belongs to neither the user nor that folder's owner.
- After a crash, a file that was installed and then edited keeps the edit. If one that wasn't yet installed has been edited, or an installed one put back, every run stops with code 3 until that's settled as its message says. Only its contents and its executable bit count as an edit, so any other change to its permissions is lost.
- Other programs don't take the lock, so a write in the instant between a file's last check and its replacement or removal is lost.

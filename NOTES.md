# Notes

## Open questions about the spec
- **What makes two matches "equally good"?** Here the nearer match is the better one, so only two at the same distance are refused. Refusing every edit that matches twice would refuse a fresh patch to any file with repeated lines.
- **What about a patch that is partly applied?** It's refused, since the edits that are already there have no match. Applying just the rest would be the other choice.

## Rules that must always hold
1. My files get every edit or none. If the run is killed or the power fails, the next run finishes it.
2. An edit goes only where its lines are, at the best match. With no match, or two equally good ones, no file changes.
3. Running a patch again changes nothing.
4. Lines that the patch doesn't touch keep their exact bytes, line endings included.
5. What I write to a file myself, even between a crash and the restart, isn't overwritten.
6. A patch can't reach outside the folder that I apply it to.

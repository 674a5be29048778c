// Whole patches to files that have several copies of a block, before and after drift.
import diff
import ./lines
import ./plan { verdict }
import ./samples { files_of, marked, numbered, sections_of, shifted }

// Returns an edit that adds or removes `size` lines at `at` in `longer`, with up to three of
// context.
fn one_block_edit(longer: [Str], at: Int, size: Int, is_added: Bool) -> Text {
  (above, below) = (longer[..at].last_items(3), longer[at + size..].first_items(3))
  (line, context) = (at - above.size + 1, above.size + below.size)
  ranges = if is_added {
    "-{line},{context} +{line},{size + context}"
  } else {
    "-{line},{size + context} +{line},{context}"
  }

  "--- x\n+++ x\n@@ {ranges} @@\n"
    + marked(above, " ")
    + marked(longer[at..at + size], if is_added { "+" } else { "-" })
    + marked(below, " ")
}

fn reads_as_result(text: Str, file: Str) -> Bool {
  hunk = sections_of(text)[0].hunks[0]
  lines.has_at(lines.split(file), hunk.after_start, hunk.after)
}

// Nothing can show that old lines on the very line that the patch gives are the wrong ones.
fn expect_no_second_change(text: Str, file: Str) {
  hunk = sections_of(text)[0].hunks[0]
  expect verdict(text, [("x", file)]) is not :apply(_)
    or lines.has_at(lines.split(file), hunk.before_start, hunk.before)
}

test "adding or removing a copy of a block isn't taken as done, wherever it has drifted" {
  (size, copies, is_added) = (each(1..=9), each(1..=3), each(true, false))
  block = numbered("block", size, "\n")
  (top, end) = (numbered("top", 20, "\n"), numbered("end", 3, "\n"))
  (short, long) = (top + block.repeat(copies) + end, top + block.repeat(copies + 1) + end)
  (before, after) = if is_added { (short, long) } else { (long, short) }

  // A diff may put the edit anywhere along the run.
  for at in 20..=20 + size * copies {
    text = one_block_edit(long.lines(), at, size, is_added)
    for drift in -12..=12 {
      file = shifted(before, drift)
      match verdict(text, [("x", file)]) {
        :apply(files) => expect files == files_of([("x", shifted(after, drift))])
        // It only can be if the file has the result on the very line that the patch gives.
        :already_applied => expect reads_as_result(text, file)
        // Copies that have moved don't show whether one has been removed. Moving up by a whole
        // block puts the shorter side on the patch's line too.
        else => expect copies > 1 or drift == -size or (drift != 0 and not is_added)
      }
    }
  }
}

test "copies of a block aren't removed again after lines were added around them" {
  (size, removed, kept) = (each(1..=9), each(1..=3), each(1..=4))
  block = numbered("block", size, "\n")
  (top, end) = (numbered("top", each(0, 4), "\n"), numbered("end", each(0, 4), "\n"))
  (before, after) = (top + block.repeat(kept + removed) + end, top + block.repeat(kept) + end)
  tail = each("", "mine\n")
  for offset in 0..=size * kept {
    text =
      one_block_edit(before.lines(), top.lines().size + offset, size * removed, is_added: false)
    for drift in [1, 2, 7, 40] { expect_no_second_change(text, shifted(after, drift) + tail) }
  }
}

test "no look-alike is changed by a second run, wherever lines were added" {
  block = numbered("block", 5, "\n")
  edited = each(
    block + "new\n",
    "new\n" + block,
    block.replace("block.0\n", ""),
    block.replace("block.4\n", ""),
    block.replace("block.2\n", ""),
    block.replace("block.0", "new"),
    block.replace("block.4", "new"),
  )
  var blocks = List.filled(3, block)
  before = blocks.join("gap\n")
  blocks[each(0..3)] = edited
  after = blocks.join("gap\n")
  text = "--- x\n+++ x\n{diff.unified(before, after, 3).utf8_lossy()}"
  expect verdict(text, [("x", before)]) == :apply(files_of([("x", after)]))
  for drift in 0..20 {
    file = shifted(after, drift)
    expect_no_second_change(text, file)
    expect_no_second_change(text, "{file}mine\n")

    // Whoever adds removed lines back at the end has undone the edit.
    if not block.starts_with(edited) { expect_no_second_change(text, "{file}mine\n{block}") }
  }
}

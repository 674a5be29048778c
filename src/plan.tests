import diff
import random
import ./lines
import ./samples {
  files_of, lines_of, marked, numbered, random_lines, scribble, sections_of, shifted,
}

pub fn verdict(text: Str, pairs: [(Str, Str)]) -> Verdict {
  decide(sections_of(text), files_of(pairs)).verdict
}

pub fn with_fuzz(text: Str, words: Str, fuzz: Size = 2) -> Plan {
  decide(sections_of(text), files_of([("x", lines_of(words))]), fuzz)
}

const change_x = "--- x\n+++ x\n@@ -1,2 +1,2 @@\n a\n-b\n+B\n"
const change_x_again = "--- x\n+++ x\n@@ -1,2 +1,2 @@\n a\n-B\n+C\n"
const create_y = "--- /dev/null\n+++ y\n@@ -0,0 +1 @@\n+new\n"
const delete_z = "--- z\n+++ /dev/null\n@@ -1 +0,0 @@\n-old\n"

test "a patch changes, creates and deletes files, once" {
  text = "{change_x}{create_y}{delete_z}"
  patched = [("x", "a\nB\n"), ("y", "new\n")]
  expect verdict(text, [("x", "a\nb\n"), ("z", "old\n")]) == :apply(files_of(patched))
  expect verdict(text, patched) == :already_applied
}

test "one change that doesn't fit refuses them all" {
  expect verdict("{create_y}{change_x}", []) == :no_fit
  expect verdict("{create_y}{change_x}", [("x", "a\nc\n")]) == :no_fit
  expect verdict("{create_y}{change_x}", [("x", "a\nB\n")]) == :partly_applied
}

test "a file isn't replaced or deleted if it has lines that the patch doesn't know" {
  expect verdict(create_y, [("y", each("", "mine\n", "new\nmine\n"))]) == :no_fit
  expect verdict(delete_z, [("z", each("", "mine\n", "old\nmine\n", "old"))]) == :no_fit
  expect verdict(delete_z, [("z", "old\r\n")]) == :apply(Map())
}

test "a series is applied in order, and recognized as a whole" {
  series = "{change_x}{change_x_again}"
  expect verdict(series, [("x", "a\nb\n")]) == :apply(files_of([("x", "a\nC\n")]))
  expect verdict(series, [("x", "a\nC\n")]) == :already_applied
  expect verdict(series, [("x", "a\nB\n")]) == :partly_applied
}

test "a series that undoes itself is applied, and changes nothing" {
  files = [("x", "a\nb\n")]
  expect verdict("{change_x}--- x\n+++ x\n@@ -1,2 +1,2 @@\n a\n-B\n+b\n", files)
    == :apply(files_of(files))
}

const rename_x = "diff --git x w\nrename from x\nrename to w\n"
const make_executable = "diff --git x x\nold mode 100644\nnew mode 100755\n"
const create_script = "diff --git y y\nnew file mode 100755\n{create_y}"

test "a renamed file keeps its drift, and replaces nothing" {
  text = "{rename_x}{change_x.replace("+++ x", "+++ w")}"
  expect verdict(text, [("x", "0\na\nb\n")]) == :apply(files_of([("w", "0\na\nB\n")]))
  expect verdict(text, [("w", "0\na\nB\n")]) == :already_applied
  expect verdict(text, [("w", "0\na\nb\n")]) == :partly_applied
  expect verdict(text, [("x", "a\nb\n"), ("w", "mine\n")]) == :no_fit
  expect verdict(text, [("w", "0\na\nmine\n")]) == :no_fit
  expect verdict(text, []) == :no_fit
}

test "a change of mode is made once, and doesn't hold up the file's edits" {
  var files = files_of([("x", "a\nb\n")])
  sections = sections_of(make_executable)
  var executable = copy files
  for _, edit file in executable { file.is_executable = true }
  expect decide(sections, files).verdict == :apply(executable)
  expect decide(sections, executable).verdict == :already_applied
  expect decide(sections_of("{make_executable}{change_x}"), executable).verdict is :apply(_)
}

test "a script that can't be run doesn't count as created" {
  expect verdict(create_script, [("y", "new\n")]) == :no_fit
}

// A file is a list of stretches. Every line is unique, so each edit has just one right place.
type Few = Int where 0 <= it <= 3
data Stretch { drift: Few, lost: Few, removed: Few, added: Few, is_dos: Bool, is_spoiled: Bool }

test "a drifted file gets exactly its edits, or none" (stretches: List<Stretch>) {
  var text = "--- x\n+++ x\n", before = "", after = "", old_line = 1, new_line = 1
  var moves = List<Int>(), moved = 0
  for n, stretch in stretches {
    Stretch { drift, lost, removed, added, is_dos, is_spoiled } = stretch
    if removed + added == 0 { continue }
    (old_line, new_line, moved) = (old_line + lost, new_line + lost, moved + drift - lost)
    text += "@@ -{old_line},{removed + 4} +{new_line},{added + 4} @@\n"
    text += numbered("top{n}", 2, "\n", " ") + numbered("old{n}", removed, "\n", "-")
    text += numbered("new{n}", added, "\n", "+") + numbered("end{n}", 2, "\n", " ")
    (old_line, new_line) = (old_line + removed + 4, new_line + added + 4)
    moves.push(moved)

    ending = if is_dos { "\r\n" } else { "\n" }
    top = numbered("drift{n}", drift, " \r\r\n") + numbered("top{n}", 2, ending)
    end = numbered(if is_spoiled and n == 2 { "mine" } else { "end{n}" }, 2, ending)
    before += top + numbered("old{n}", removed, ending) + end
    after += top + numbered("new{n}", added, ending) + end
  }

  if moves.is_empty() { return }
  plan = decide(sections_of(text), files_of([("x", before)]))
  if before.contains("mine") {
    expect plan.verdict == :no_fit
  } else {
    expect plan.verdict == :apply(files_of([("x", after)]))
    expect plan.report.filter_map(entry => entry.finding.spot()?.moved) == moves
    expect verdict(text, [("x", after)]) == :already_applied
  }
}

// The bits of `number` below its highest, as lines.
fn binary_file(number: Int) -> Text {
  number.to_radix(2, 1)[1..].replace("0", "0\n").replace("1", "1\n")
}

// Whether the file has both sides of an edit on the very line that the patch gives. Its lines then
// can't show whether the edit has been made.
fn reads_both_ways(text: Str, file: Str, is_patched: Bool) -> Bool {
  rows = file.bytes.split_inclusive('\n')
  sections_of(text)[0].hunks.any(hunk => {
    rest = rows[if is_patched { hunk.after_start } else { hunk.before_start }..]
    rest.first_items(hunk.before.size) == hunk.before
      and rest.first_items(hunk.after.size) == hunk.after
  })
}

test "a diff between two small files applies and is then recognized, unless it reads both ways" {
  for old_number in 1..128 {
    for new_number in 1..128 {
      if old_number == new_number { continue }
      (before, after) = (binary_file(old_number), binary_file(new_number))
      text = "--- x\n+++ x\n{diff.unified(before, after, 3).utf8_lossy()}"
      is_unclear_after = reads_both_ways(text, after, is_patched: true)
      first = verdict(text, [("x", before)])
      expect match first {
        :apply(files) => files == files_of([("x", after)])
        :no_fit => reads_both_ways(text, before, is_patched: false)
        :would_repeat => is_unclear_after
        :already_applied | :partly_applied => false
      }

      // After a refusal for repeating, `after` is just another file that the patch fits.
      expect match verdict(text, [("x", after)]) {
        :already_applied => true
        :no_fit => is_unclear_after
        :would_repeat | :apply(_) => first == :would_repeat
        :partly_applied => false
      }
    }
  }
}

// Returns an edit that adds or removes `size` lines at `at` in `longer`, with up to three of
// context.
fn one_block_edit(longer: [Str], at: Int, size: Int, is_added: Bool) -> Text {
  (above, below) = (longer[..at].last_items(3), longer[at + size..].first_items(3))
  (line, context) = (at - above.size + 1, above.size + below.size)
  ranges = if is_added {
    "-{line},{context} +{line},{size + context}"
  } else {
    "-{line},{size + context} +{line},{context}"
  }

  "--- x\n+++ x\n@@ {ranges} @@\n"
    + marked(above, " ")
    + marked(longer[at..at + size], if is_added { "+" } else { "-" })
    + marked(below, " ")
}

test "adding or removing a copy of a block isn't taken as done, wherever it has drifted" {
  (size, copies, is_added) = (each(1..=9), each(1..=3), each(true, false))
  block = numbered("block", size, "\n")
  (top, end) = (numbered("top", 20, "\n"), numbered("end", 3, "\n"))
  (short, long) = (top + block.repeat(copies) + end, top + block.repeat(copies + 1) + end)
  (before, after) = if is_added { (short, long) } else { (long, short) }

  // A diff may put the edit anywhere along the run.
  for at in 20..=20 + size * copies {
    text = one_block_edit(long.lines(), at, size, is_added)
    for drift in -12..=12 {
      file = shifted(before, drift)
      match verdict(text, [("x", file)]) {
        :apply(files) => expect files == files_of([("x", shifted(after, drift))])
        // It only can be if the file has the result on the very line that the patch gives.
        :already_applied => expect reads_as_result(text, file)
        // Copies that have moved don't show whether one has been removed. Moving up by a whole
        // block puts the shorter side on the patch's line too.
        else => expect copies > 1 or drift == -size or (drift != 0 and not is_added)
      }
    }
  }
}

test "copies of a block aren't removed again after lines were added around them" {
  (size, removed, kept) = (each(1..=9), each(1..=3), each(1..=4))
  block = numbered("block", size, "\n")
  (top, end) = (numbered("top", each(0, 4), "\n"), numbered("end", each(0, 4), "\n"))
  (before, after) = (top + block.repeat(kept + removed) + end, top + block.repeat(kept) + end)
  tail = each("", "mine\n")
  for offset in 0..=size * kept {
    text =
      one_block_edit(before.lines(), top.lines().size + offset, size * removed, is_added: false)
    for drift in [1, 2, 7, 40] { expect_no_second_change(text, shifted(after, drift) + tail) }
  }
}

test "no look-alike is changed by a second run, wherever lines were added" {
  block = numbered("block", 5, "\n")
  edited = each(
    block + "new\n",
    "new\n" + block,
    block.replace("block.0\n", ""),
    block.replace("block.4\n", ""),
    block.replace("block.2\n", ""),
    block.replace("block.0", "new"),
    block.replace("block.4", "new"),
  )
  var blocks = List.filled(3, block)
  before = blocks.join("gap\n")
  blocks[each(0..3)] = edited
  after = blocks.join("gap\n")
  text = "--- x\n+++ x\n{diff.unified(before, after, 3).utf8_lossy()}"
  expect verdict(text, [("x", before)]) == :apply(files_of([("x", after)]))
  for drift in 0..20 {
    file = shifted(after, drift)
    expect_no_second_change(text, file)
    expect_no_second_change(text, "{file}mine\n")

    // Whoever adds removed lines back at the end has undone the edit.
    if not block.starts_with(edited) { expect_no_second_change(text, "{file}mine\n{block}") }
  }
}

// Nothing can show that old lines on the very line that the patch gives are the wrong ones.
fn expect_no_second_change(text: Str, file: Str) {
  hunk = sections_of(text)[0].hunks[0]
  expect verdict(text, [("x", file)]) is not :apply(_)
    or lines.has_at(lines.split(file), hunk.before_start, hunk.before)
}

fn reads_as_result(text: Str, file: Str) -> Bool {
  hunk = sections_of(text)[0].hunks[0]
  lines.has_at(lines.split(file), hunk.after_start, hunk.after)
}

fn replacing(from: Str, to: Str) -> Text {
  "--- x\n+++ x\n@@ -1,5 +1,5 @@\n a\n b\n-{from}\n+{to}\n d\n e\n"
}

test "with fuzz, a series is applied in order, and recognized as a whole" {
  series = replacing("1", "2") + replacing("2", "3")
  expect with_fuzz(series, "A b 1 d e").verdict == :apply(files_of([("x", "A\nb\n3\nd\ne\n")]))
  expect with_fuzz(series, "A b 2 d e").verdict == :partly_applied
  expect with_fuzz(series, "A b 3 d e").verdict == :already_applied
}

test "fuzz doesn't change what becomes of a series that fits without it" {
  series = replacing("1", "2") + replacing("2", "3")
  words = "a b {each(1, 3)} d e A b 1 d e"
  exact = decide(sections_of(series), files_of([("x", lines_of(words))]))
  expect exact.verdict is :apply(_) | :already_applied
  expect with_fuzz(series, words) == exact
}

// This is a limit in README.md. The first run can't be refused, since it needs no fuzz.
test "fuzz can take a lone look-alike for a series that has hidden its own result" {
  series = replacing("1", "2") + "--- x\n+++ x\n@@ -1,3 +0,0 @@\n-a\n-b\n-2\n"
  expect with_fuzz(series, "a b 1 d e a b 1 d E").verdict
    == :apply(files_of([("x", "d\ne\na\nb\n1\nd\nE\n")]))
  expect with_fuzz(series, "d e a b 1 d E").verdict == :apply(files_of([("x", "d\ne\nd\nE\n")]))
}

test "with any fuzz, a second run on a drifted file changes nothing, apart from that limit" {
  var rng = random.new(1), fuzzed = 0
  for _ in 0..10_000 {
    (kinds, fuzz) = (2 + rng.below(5), 1 + rng.below(4))
    var version = random_lines(edit rng, 30, kinds), text = ""
    files = files_of([("x", scribble(edit rng, version, kinds))])
    for _ in 0..=rng.below(3) {
      next = scribble(edit rng, version, kinds)
      if next != version {
        text += "--- x\n+++ x\n{diff.unified(version, next, 3).utf8_lossy()}"
      }

      version = next
    }

    if text.is_empty() { continue }
    sections = sections_of(text)
    :apply(patched) = decide(sections, files, fuzz).verdict else continue
    needs_fuzz = decide(sections, files).verdict is not :apply(_)
    if needs_fuzz { fuzzed += 1 }
    repeats = decide(sections, patched, fuzz).verdict is :apply(again) and again != patched
    expect not repeats
      or (sections.size > 1 and not needs_fuzz and decide(sections, patched).verdict == :no_fit)
  }

  expect fuzzed > 300
}

test "whatever fuzz either run has, the second changes nothing, and no hint leads to a change" {
  var rng = random.new(1), fuzzed = 0
  for _ in 0..20_000 {
    (kinds, context) = (2 + rng.below(4), 2 + rng.below(3))
    before = random_lines(edit rng, 12, kinds)
    after = scribble(edit rng, scribble(edit rng, before, kinds), kinds)
    if after == before { continue }
    sections = sections_of("--- x\n+++ x\n{diff.unified(before, after, context).utf8_lossy()}")
    files = files_of([("x", scribble(edit rng, before, kinds))])
    first = decide(sections, files, 1 + rng.below(6))
    :apply(patched) = first.verdict else continue
    if first.report.any(entry => entry.finding.spot()?.ignored.size() != 0) { fuzzed += 1 }

    // Hints only name these amounts of fuzz, so none of them leads to a change either.
    for fuzz in 0..=6 {
      expect decide(sections, patched, fuzz).verdict is not :apply(_)
    }
  }

  expect fuzzed > 1000
}

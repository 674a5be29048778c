import diff
import ./samples { files_of, lines_of, numbered, sections_of }

pub fn verdict(text: Str, pairs: [(Str, Str)]) -> Verdict {
  decide(sections_of(text), files_of(pairs)).verdict
}

pub fn with_fuzz(text: Str, words: Str, fuzz: Size = 2) -> Plan {
  decide(sections_of(text), files_of([("x", lines_of(words))]), fuzz)
}

pub fn replacing(from: Str, to: Str) -> Text {
  "--- x\n+++ x\n@@ -1,5 +1,5 @@\n a\n b\n-{from}\n+{to}\n d\n e\n"
}

const change_x = "--- x\n+++ x\n@@ -1,2 +1,2 @@\n a\n-b\n+B\n"
const change_x_again = "--- x\n+++ x\n@@ -1,2 +1,2 @@\n a\n-B\n+C\n"
const create_y = "--- /dev/null\n+++ y\n@@ -0,0 +1 @@\n+new\n"
const delete_z = "--- z\n+++ /dev/null\n@@ -1 +0,0 @@\n-old\n"

test "a patch changes, creates and deletes files, once" {
  text = "{change_x}{create_y}{delete_z}"
  patched = [("x", "a\nB\n"), ("y", "new\n")]
  expect verdict(text, [("x", "a\nb\n"), ("z", "old\n")]) == :apply(files_of(patched))
  expect verdict(text, patched) == :already_applied
}

test "one change that doesn't fit refuses them all" {
  expect verdict("{create_y}{change_x}", []) == :no_fit
  expect verdict("{create_y}{change_x}", [("x", "a\nc\n")]) == :no_fit
  expect verdict("{create_y}{change_x}", [("x", "a\nB\n")]) == :partly_applied
}

test "a file isn't replaced or deleted if it has lines that the patch doesn't know" {
  expect verdict(create_y, [("y", each("", "mine\n", "new\nmine\n"))]) == :no_fit
  expect verdict(delete_z, [("z", each("", "mine\n", "old\nmine\n", "old"))]) == :no_fit
  expect verdict(delete_z, [("z", "old\r\n")]) == :apply(Map())
}

test "a series is applied in order, and recognized as a whole" {
  series = "{change_x}{change_x_again}"
  expect verdict(series, [("x", "a\nb\n")]) == :apply(files_of([("x", "a\nC\n")]))
  expect verdict(series, [("x", "a\nC\n")]) == :already_applied
  expect verdict(series, [("x", "a\nB\n")]) == :partly_applied
}

test "a series that undoes itself is applied, and changes nothing" {
  files = [("x", "a\nb\n")]
  expect verdict("{change_x}--- x\n+++ x\n@@ -1,2 +1,2 @@\n a\n-B\n+b\n", files)
    == :apply(files_of(files))
}

const rename_x = "diff --git x w\nrename from x\nrename to w\n"
const make_executable = "diff --git x x\nold mode 100644\nnew mode 100755\n"
const create_script = "diff --git y y\nnew file mode 100755\n{create_y}"

test "a renamed file keeps its drift, and replaces nothing" {
  text = "{rename_x}{change_x.replace("+++ x", "+++ w")}"
  expect verdict(text, [("x", "0\na\nb\n")]) == :apply(files_of([("w", "0\na\nB\n")]))
  expect verdict(text, [("w", "0\na\nB\n")]) == :already_applied
  expect verdict(text, [("w", "0\na\nb\n")]) == :partly_applied
  expect verdict(text, [("x", "a\nb\n"), ("w", "mine\n")]) == :no_fit
  expect verdict(text, [("w", "0\na\nmine\n")]) == :no_fit
  expect verdict(text, []) == :no_fit
}

test "a change of mode is made once, and doesn't hold up the file's edits" {
  var files = files_of([("x", "a\nb\n")])
  sections = sections_of(make_executable)
  var executable = copy files
  for _, edit file in executable { file.is_executable = true }
  expect decide(sections, files).verdict == :apply(executable)
  expect decide(sections, executable).verdict == :already_applied
  expect decide(sections_of("{make_executable}{change_x}"), executable).verdict is :apply(_)
}

test "a script that can't be run doesn't count as created" {
  expect verdict(create_script, [("y", "new\n")]) == :no_fit
}

// A file is a list of stretches. Every line is unique, so each edit has just one right place.
type Few = Int where 0 <= it <= 3
data Stretch { drift: Few, lost: Few, removed: Few, added: Few, is_dos: Bool, is_spoiled: Bool }

test "a drifted file gets exactly its edits, or none" (stretches: List<Stretch>) {
  var text = "--- x\n+++ x\n", before = "", after = "", old_line = 1, new_line = 1
  var moves = List<Int>(), moved = 0
  for n, stretch in stretches {
    Stretch { drift, lost, removed, added, is_dos, is_spoiled } = stretch
    if removed + added == 0 { continue }
    (old_line, new_line, moved) = (old_line + lost, new_line + lost, moved + drift - lost)
    text += "@@ -{old_line},{removed + 4} +{new_line},{added + 4} @@\n"
    text += numbered("top{n}", 2, "\n", " ") + numbered("old{n}", removed, "\n", "-")
    text += numbered("new{n}", added, "\n", "+") + numbered("end{n}", 2, "\n", " ")
    (old_line, new_line) = (old_line + removed + 4, new_line + added + 4)
    moves.push(moved)

    ending = if is_dos { "\r\n" } else { "\n" }
    top = numbered("drift{n}", drift, " \r\r\n") + numbered("top{n}", 2, ending)
    end = numbered(if is_spoiled and n == 2 { "mine" } else { "end{n}" }, 2, ending)
    before += top + numbered("old{n}", removed, ending) + end
    after += top + numbered("new{n}", added, ending) + end
  }

  if moves.is_empty() { return }
  plan = decide(sections_of(text), files_of([("x", before)]))
  if before.contains("mine") {
    expect plan.verdict == :no_fit
  } else {
    expect plan.verdict == :apply(files_of([("x", after)]))
    expect plan.report.filter_map(entry => entry.finding.spot()?.moved) == moves
    expect verdict(text, [("x", after)]) == :already_applied
  }
}

// The bits of `number` below its highest, as lines.
fn binary_file(number: Int) -> Text {
  number.to_radix(2, 1)[1..].replace("0", "0\n").replace("1", "1\n")
}

// Whether the file has both sides of an edit on the very line that the patch gives. Its lines then
// can't show whether the edit has been made.
fn reads_both_ways(text: Str, file: Str, is_patched: Bool) -> Bool {
  rows = file.bytes.split_inclusive('\n')
  sections_of(text)[0].hunks.any(hunk => {
    rest = rows[if is_patched { hunk.after_start } else { hunk.before_start }..]
    rest.first_items(hunk.before.size) == hunk.before
      and rest.first_items(hunk.after.size) == hunk.after
  })
}

test "a diff between two small files applies and is then recognized, unless it reads both ways" {
  for old_number in 1..128 {
    for new_number in 1..128 {
      if old_number == new_number { continue }
      (before, after) = (binary_file(old_number), binary_file(new_number))
      text = "--- x\n+++ x\n{diff.unified(before, after, 3).utf8_lossy()}"
      is_unclear_after = reads_both_ways(text, after, is_patched: true)
      first = verdict(text, [("x", before)])
      expect match first {
        :apply(files) => files == files_of([("x", after)])
        :no_fit => reads_both_ways(text, before, is_patched: false)
        :would_repeat => is_unclear_after
        :already_applied | :partly_applied => false
      }

      // After a refusal for repeating, `after` is just another file that the patch fits.
      expect match verdict(text, [("x", after)]) {
        :already_applied => true
        :no_fit => is_unclear_after
        :would_repeat | :apply(_) => first == :would_repeat
        :partly_applied => false
      }
    }
  }
}

test "with fuzz, a series is applied in order, and recognized as a whole" {
  series = replacing("1", "2") + replacing("2", "3")
  expect with_fuzz(series, "A b 1 d e").verdict == :apply(files_of([("x", "A\nb\n3\nd\ne\n")]))
  expect with_fuzz(series, "A b 2 d e").verdict == :partly_applied
  expect with_fuzz(series, "A b 3 d e").verdict == :already_applied
}

test "fuzz doesn't change what becomes of a series that fits without it" {
  series = replacing("1", "2") + replacing("2", "3")
  words = "a b {each(1, 3)} d e A b 1 d e"
  exact = decide(sections_of(series), files_of([("x", lines_of(words))]))
  expect exact.verdict is :apply(_) | :already_applied
  expect with_fuzz(series, words) == exact
}

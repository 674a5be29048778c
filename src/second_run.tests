import diff
import random
import ./plan { decide, replacing, verdict, with_fuzz }
import ./samples { files_of, lines_of, random_lines, scribble, sections_of, series_through }

fn danger(text: Str, pairs: [(Str, Str)], fuzz: Size = 0) -> Danger? {
  (sections, files) = (sections_of(text), files_of(pairs))
  first = trial.run(sections, files, :forward, fuzz)
  find_danger(sections, files, first.files else panic("the patch fits"), fuzz, first.report)
}

test "a patch that would apply a second time isn't applied the first" {
  no_context = "--- x\n+++ x\n@@ -1 +0,0 @@\n-a\n"
  expect verdict(no_context, [("x", "a\nb\na\n")]) == :would_repeat
  expect danger(no_context, [("x", "a\nb\na\n")]) == :fits_again
  expect verdict(no_context, [("x", "a\nb\n")]) == :apply(files_of([("x", "b\n")]))
}

test "an edit that needs fuzz is refused if a second run would make it again" {
  text = "--- x\n+++ x\n@@ -1,4 +1,5 @@\n r\n r\n r\n+r\n z\n"
  expect with_fuzz(text, "b r r z", fuzz: 1).verdict == :no_fit  // Fuzz 2 makes this of "b r z".
  expect with_fuzz(text, "b r z").verdict == :apply(files_of([("x", "b\nr\nr\nz\n")]))

  above_run = "--- x\n+++ x\n@@ -1,6 +1,7 @@\n a\n b\n c\n+r\n r\n r\n z\n"
  expect with_fuzz(above_run, "A b c r Z", fuzz: 3).verdict == :would_repeat
}

test "edits that each add a look-alike of the other's old lines aren't made twice" {
  text = "--- x\n+++ x\n"
    + "@@ -1,6 +1,11 @@\n a\n b\n c\n+q\n+r\n+s\n+t\n+u\n d\n e\n f\n"
    + "@@ -8,6 +13,11 @@\n p\n q\n r\n+b\n+c\n+d\n+e\n+f\n s\n t\n u\n"
  expect with_fuzz(text, "c d e f . r s t u", each(2, 3, 9)).verdict == :would_repeat
  expect danger(text, [("x", lines_of("c d e f . r s t u"))], 9) == :fits_with_less_fuzz
}

test "a series that fits its result is only a danger if a part of it is there already" {
  versions: List<Text> = ["a\nb\nc\n", "a\nb\nc\nteh\n", "a\nb\nc\nthe\n"]
  text = series_through(versions) + series_through(versions, "y")
  expect danger(text, [("x", versions[0]), ("y", versions[0])]) is none
  expect danger(text, [("x", versions[0]), ("y", versions[2])]) == :may_be_begun
}

// This is a limit in README.md. The first run can't be refused, since it needs no fuzz.
test "fuzz can take a lone look-alike for a series that has hidden its own result" {
  series = replacing("1", "2") + "--- x\n+++ x\n@@ -1,3 +0,0 @@\n-a\n-b\n-2\n"
  expect with_fuzz(series, "a b 1 d e a b 1 d E").verdict
    == :apply(files_of([("x", "d\ne\na\nb\n1\nd\nE\n")]))
  expect with_fuzz(series, "d e a b 1 d E").verdict == :apply(files_of([("x", "d\ne\nd\nE\n")]))
}

test "with any fuzz, a second run on a drifted file changes nothing, apart from that limit" {
  var rng = random.new(1), fuzzed = 0
  for _ in 0..10_000 {
    (kinds, fuzz) = (2 + rng.below(5), 1 + rng.below(4))
    var version = random_lines(edit rng, 30, kinds), text = ""
    files = files_of([("x", scribble(edit rng, version, kinds))])
    for _ in 0..=rng.below(3) {
      next = scribble(edit rng, version, kinds)
      if next != version {
        text += "--- x\n+++ x\n{diff.unified(version, next, 3).utf8_lossy()}"
      }

      version = next
    }

    if text.is_empty() { continue }
    sections = sections_of(text)
    :apply(patched) = decide(sections, files, fuzz).verdict else continue
    needs_fuzz = decide(sections, files).verdict is not :apply(_)
    if needs_fuzz { fuzzed += 1 }
    repeats = decide(sections, patched, fuzz).verdict is :apply(again) and again != patched
    expect not repeats
      or (sections.size > 1 and not needs_fuzz and decide(sections, patched).verdict == :no_fit)
  }

  expect fuzzed > 300
}

test "whatever fuzz either run has, the second changes nothing, and no hint leads to a change" {
  var rng = random.new(1), fuzzed = 0
  for _ in 0..20_000 {
    (kinds, context) = (2 + rng.below(4), 2 + rng.below(3))
    before = random_lines(edit rng, 12, kinds)
    after = scribble(edit rng, scribble(edit rng, before, kinds), kinds)
    if after == before { continue }
    sections = sections_of("--- x\n+++ x\n{diff.unified(before, after, context).utf8_lossy()}")
    files = files_of([("x", scribble(edit rng, before, kinds))])
    first = decide(sections, files, 1 + rng.below(6))
    :apply(patched) = first.verdict else continue
    if first.report.any(entry => entry.finding.spot()?.ignored.size() != 0) { fuzzed += 1 }

    // Hints only name these amounts of fuzz, so none of them leads to a change either.
    for fuzz in 0..=6 {
      expect decide(sections, patched, fuzz).verdict is not :apply(_)
    }
  }

  expect fuzzed > 1000
}

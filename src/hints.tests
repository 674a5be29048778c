import diff
import random
import ./edits
import ./plan { decide, replacing }
import ./samples { files_of, lines_of, random_lines, scribble, sections_of }

// Returns what a refusal says, for files that have one word to a line.
fn misfits(text: Str, pairs: [(Str, Str)]) -> List<Text> {
  contents = pairs.map(((_, words)) => lines_of(words))
  files = files_of(List.filled_by(pairs.size, i => (pairs[i].0, contents[i][..])))
  decide(sections_of(text), files).report
    .filter(entry => entry.finding.state() == :unclear)
    .map(entry => "{entry.path}: {entry.finding.describe()}")
}

const add_top = "--- x\n+++ x\n@@ -1 +1,2 @@\n+new\n top\n"

test "each section's hint is for its file as the earlier sections left it" {
  in_y = replacing("1", "2").replace(" x\n", " y\n")
  text = replacing("1", "2") + in_y + add_top + replacing("1", "3") + add_top.replace("top", "A")
  expect misfits(text, [("x", "top A b 1 d e"), ("y", "A b 1 d E")]) == [
    "x: edit 1 has no match; --fuzz 1 finds it at line 3",
    "y: edit 1 has no match; --fuzz 2 finds it at line 2",
    "x: edit 1 has no match; --fuzz 1 finds it at line 4",
  ]
}

test "a hint follows a file that's renamed, or that has been already" {
  // With prose between them, the rename and the edit are two sections.
  text = "diff --git w x\nrename from w\nrename to x\n{each("", "prose\n")}{replacing("1", "2")}"
  expect misfits(text, [(each("w", "x"), "A b 1 d e")])
    == ["x: edit 1 has no match; --fuzz 1 finds it at line 2"]
}

test "a hint names the first larger fuzz that places the edit, and the line where it then is" {
  var rng = random.new(1), hinted = 0
  for _ in 0..3000 {
    (kinds, fuzz) = (2 + rng.below(8), rng.below(4))
    before = random_lines(edit rng, 20, kinds)
    after = scribble(edit rng, scribble(edit rng, before, kinds), kinds)
    if after == before { continue }
    text = "--- x\n+++ x\n{diff.unified(before, after, 3).utf8_lossy()}"
    sections = sections_of(text)
    files =
      files_of([("x", scribble(edit rng, if rng.below(2) == 0 { before } else { after }, kinds))])
    for i, entry in decide(sections, files, fuzz).report {
      if entry.finding is not (:no_match(_) | :needs_fuzz(_, _, _)) { continue }
      var expected = Finding.no_match(i + 1)
      for larger in reverse fuzz + 1..5 {
        found = edits.apply(files.values()[0].bytes, sections[0].hunks[i..=i], :forward, larger)
        if found.findings[0].spot() is some(spot) { expected = :needs_fuzz(i + 1, larger, spot.at) }
      }

      expect entry.finding == expected
      if expected is :needs_fuzz(_, _, _) { hinted += 1 }
    }
  }

  expect hinted > 100
}

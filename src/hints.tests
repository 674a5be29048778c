import diff
import random
import ./edits
import ./plan { decide }
import ./samples { files_of, random_lines, scribble, sections_of }

test "a hint names the first larger fuzz that places the edit, and the line where it then is" {
  var rng = random.new(1), hinted = 0
  for _ in 0..3000 {
    (kinds, fuzz) = (2 + rng.below(8), rng.below(4))
    before = random_lines(edit rng, 20, kinds)
    after = scribble(edit rng, scribble(edit rng, before, kinds), kinds)
    if after == before { continue }
    text = "--- x\n+++ x\n{diff.unified(before, after, 3).utf8_lossy()}"
    sections = sections_of(text)
    files =
      files_of([("x", scribble(edit rng, if rng.below(2) == 0 { before } else { after }, kinds))])
    for i, entry in decide(sections, files, fuzz).report {
      if entry.finding is not (:no_match(_) | :needs_fuzz(_, _, _)) { continue }
      var expected = Finding.no_match(i + 1)
      for larger in reverse fuzz + 1..5 {
        found = edits.apply(files.values()[0].bytes, sections[0].hunks[i..=i], :forward, larger)
        if found.findings[0].spot() is some(spot) { expected = :needs_fuzz(i + 1, larger, spot.at) }
      }

      expect entry.finding == expected
      if expected is :needs_fuzz(_, _, _) { hinted += 1 }
    }
  }

  expect hinted > 100
}

import ./plan { decide, verdict }
import ./samples { files_of, lines_of, marked, numbered, sections_of, series_through, shifted }

// The versions of a file as lines are added at `at`, and then reworked.
fn reworked(at: Int, drafts: [Str]) -> List<Text> {
  file = numbered("line", 8, "\n")
  (above, below) = (marked(file.lines()[..at], ""), marked(file.lines()[at..], ""))
  [file] + drafts.map(draft => above + lines_of(draft) + below)
}

test "a series lands on its original and is recognized on its result, wherever it adds lines" {
  drafts = each(
    "teh,the",
    "teh,the,thy",
    "A B,A",
    "A B,B",
    "A B,A C B",
    "A,A B,a B",
    "A,,teh,the",
    "A B C D E,a B C D E",
    "A B C D E,A B C D e",
  )
  versions = reworked(each(0..=8), drafts.split(',').list())
  text = series_through(versions)
  (original, result) = (versions[0], versions[versions.size - 1])
  expect verdict(text, [("x", original)]) == :apply(files_of([("x", result)]))
  for fuzz in 0..=4 {
    expect decide(sections_of(text), files_of([("x", result)]), fuzz).verdict == :already_applied
  }
}

test "such a series lands once on a file with lines of mine at its edges" {
  versions = reworked(each(0, 8), ["teh", "the"])
  text = series_through(versions)
  (top, end) = (numbered("mine", each(0, 1, 2, 9), "\n"), each("", "mine\n"))
  (original, result) = (top + versions[0] + end, top + versions[2] + end)
  expect verdict(text, [("x", original)]) == :apply(files_of([("x", result)]))
  expect verdict(text, [("x", result)]) == :already_applied
}

test "such a series is refused if a commit, a file or an edit of it is there already" {
  at = each(0, 8)
  versions = reworked(at, ["teh", "the", "thy"])
  text = series_through(versions)
  expect verdict(text, [("x", versions[each(1, 2)])]) is :no_fit | :partly_applied | :would_repeat

  both = text + series_through(versions, "y")
  (x, y) = each((versions[0], versions[3]), (versions[3], versions[0]))
  expect verdict(both, [("x", x), ("y", y)]) == :would_repeat

  file = versions[0]
  both_edges = series_through([file, "teh\n{file}teh\n", "the\n{file}the\n"])
  expect verdict(both_edges, [("x", if at == 0 { "the\n{file}" } else { "{file}the\n" })])
    == :would_repeat
}

test "a look-alike of a series' result doesn't keep it from the lines where it's expected" {
  file = "[dev]\na\nb\nc\nthe\n[prod]\na\nb\nc\n"
  text = series_through([file, "{file}teh\n", "{file}the\n"])
  expect verdict(text, [("x", file)]) == :apply(files_of([("x", "{file}the\n")]))
  expect verdict(text, [("x", "{file}the\n")]) == :already_applied
}

test "a series that fits, and adds one more copy of a block, isn't taken as done" {
  block = numbered("block", each(1..=5), "\n")
  file = "top\n{block.repeat(4)}"
  sections = sections_of(series_through([file, "{file}teh\n", file + block]))
  for drift in 0..12 {
    mine = shifted(file, drift)
    fits = trial.run(sections, files_of([("x", mine)]), :forward, 0).files is not none
    expect match decide(sections, files_of([("x", mine)])).verdict {
      :apply(files) => files == files_of([("x", mine + block)])
      // Both are limits in README.md: the result is on the expected line, or the old lines tie.
      :already_applied => (drift > 0 and drift % block.lines().size == 0) or not fits
      else => true
    }
  }
}

test "a series isn't taken as done on its original if it adds to the top of a run" {
  versions =
    ["a b c 0 0 0 0 z", "a b c x 0 0 0 0 z", "a b c 0 0 0 0 0 z"].map(words => lines_of(words))
  expect verdict(series_through(versions), [("x", versions[0])]) == :would_repeat
}

test "a series isn't made again on its result, even if it could be made only once more" {
  versions = ["end a b c", "x y z end a b c", "end w y z end a b c"].map(words => lines_of(words))
  text = series_through(versions)
  expect verdict(text, [("x", versions[2])]) == :already_applied
  expect verdict(text, [("x", versions[0])]) == :apply(files_of([("x", versions[2])]))
}

test "files that trade names aren't taken as having done so" {
  text = [("x", "t"), ("y", "x"), ("t", "y")]
    .map(((from, to)) => "diff --git {from} {to}\nrename from {from}\nrename to {to}\n")
    .join("")
  expect verdict(text, [("x", "a\n"), ("y", each("b\n", "long\n"))]) == :would_repeat
}

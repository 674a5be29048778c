import ./plan { verdict, with_fuzz }
import ./samples { files_of, lines_of, sections_of, series_through }

fn danger(text: Str, pairs: [(Str, Str)], fuzz: Size = 0) -> Danger? {
  (sections, files) = (sections_of(text), files_of(pairs))
  first = trial.run(sections, files, :forward, fuzz)
  find_danger(sections, files, first.files else panic("the patch fits"), fuzz, first.report)
}

test "a patch that would apply a second time isn't applied the first" {
  no_context = "--- x\n+++ x\n@@ -1 +0,0 @@\n-a\n"
  expect verdict(no_context, [("x", "a\nb\na\n")]) == :would_repeat
  expect danger(no_context, [("x", "a\nb\na\n")]) == :fits_again
  expect verdict(no_context, [("x", "a\nb\n")]) == :apply(files_of([("x", "b\n")]))
}

test "an edit that needs fuzz is refused if a second run would make it again" {
  text = "--- x\n+++ x\n@@ -1,4 +1,5 @@\n r\n r\n r\n+r\n z\n"
  expect with_fuzz(text, "b r r z", fuzz: 1).verdict == :no_fit  // Fuzz 2 makes this of "b r z".
  expect with_fuzz(text, "b r z").verdict == :apply(files_of([("x", "b\nr\nr\nz\n")]))

  above_run = "--- x\n+++ x\n@@ -1,6 +1,7 @@\n a\n b\n c\n+r\n r\n r\n z\n"
  expect with_fuzz(above_run, "A b c r Z", fuzz: 3).verdict == :would_repeat
}

test "edits that each add a look-alike of the other's old lines aren't made twice" {
  text = "--- x\n+++ x\n"
    + "@@ -1,6 +1,11 @@\n a\n b\n c\n+q\n+r\n+s\n+t\n+u\n d\n e\n f\n"
    + "@@ -8,6 +13,11 @@\n p\n q\n r\n+b\n+c\n+d\n+e\n+f\n s\n t\n u\n"
  expect with_fuzz(text, "c d e f . r s t u", each(2, 3, 9)).verdict == :would_repeat
  expect danger(text, [("x", lines_of("c d e f . r s t u"))], 9) == :fits_with_less_fuzz
}

test "a series that fits its result is only a danger if a part of it is there already" {
  versions: List<Text> = ["a\nb\nc\n", "a\nb\nc\nteh\n", "a\nb\nc\nthe\n"]
  text = series_through(versions) + series_through(versions, "y")
  expect danger(text, [("x", versions[0]), ("y", versions[0])]) is none
  expect danger(text, [("x", versions[0]), ("y", versions[2])]) == :may_be_begun
}

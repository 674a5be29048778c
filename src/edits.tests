import ./samples { letter_lines, sections_of }

// A file is written as a letter for each line. Returns the result, or else the findings that are
// in its way.
fn outcome(letters: Str, edits: Str, direction: Direction = :forward) -> Text {
  file = letter_lines(letters)
  text = "--- x\n+++ x\n{edits}"
  edited = apply(file, sections_of(text)[0].hunks, direction)
  misfits = edited.findings.filter(finding => finding.state() != direction.needs)
  bytes = edited.bytes else return misfits.map(finding => finding.describe()).join("; ")
  bytes.utf8_lossy().replace("\n", "")
}

const first = "@@ -1,3 +1,4 @@\n a\n+B\n b\n c\n"
const second = "@@ -5,3 +6,3 @@\n x\n-y\n+Y\n z\n"

test "edits are made wherever each has moved, even past one another" {
  expect outcome("abc.xyz", "{first}{second}") == "aBbc.xYz"
  expect outcome("..abcxyz.", "{first}{second}") == "..aBbcxYz."
  expect outcome("xyz..abc", "{first}{second}") == "xYz..aBbc"
}

test "an edit is expected to have moved as far as the one before it" {
  expect outcome("xyz.xyzabc.xyz", "{first}{second}") == "xyz.xyzaBbc.xYz"
  expect outcome("aBbcxyzxYz", "{first}@@ -7,3 +8,3 @@\n x\n-y\n+Y\n z\n", :backward) == "abcxyzxyz"
}

test "one edit that isn't pending stops them all" {
  expect outcome("abc.x.z", "{first}{second}") == "edit 2 has no match"
  expect outcome("abc..xYz", "{first}{second}") == "edit 2 is already at line 6, not moved"
  expect outcome("xyz...xyz", "@@ -4,3 +4,3 @@\n x\n-y\n+Y\n z\n")
    == "edit 1 matches equally well at lines 1 and 7"
}

test "each edit that can't be placed is reported, in order" {
  expect outcome("xyz...xyzrrr", "{first}{second}@@ -10,2 +11,3 @@\n+r\n r\n r\n").split_text("; ")
    == [
      "edit 1 has no match",
      "edit 2 matches equally well at lines 1 and 7",
      "edit 3 matches at line 10 both as made and as not yet made",
    ]
}

test "an edit after a misfit is expected to have moved as far as the last one placed, if any" {
  absent = "@@ -4 +5 @@\n-q\n+Q\n"
  expect outcome("xyz.abc.xyz", "{first}{absent}{second}") == "edit 2 has no match"
  expect outcome("xyz.xyz.xyz", "{first}{absent}{second}")
    == "edit 1 has no match; edit 2 has no match"
}

test "two edits can't have the same lines" {
  expect outcome("abc", "{first}{first}") == "edit 2 overlaps edit 1"
}

test "only the first overlap is reported, and only once every edit is placed" {
  edits = "{first}{first}{second}{second}"
  expect outcome("abc.xyz", edits) == "edit 2 overlaps edit 1"
  expect outcome("abc", edits) == "edit 3 has no match; edit 4 has no match"
}

test "how far each edit moved is measured from the patch's line numbers" {
  text = "--- x\n+++ x\n{first}{second}"
  edited = apply("0\n1\na\nb\nc\n", sections_of(text)[0].hunks, :forward)
  expect edited.findings[0].describe() == "edit 1 at line 3, moved down 2 lines"
  closer = apply("a\nb\nc\nx\ny\nz\n", sections_of(text)[0].hunks, :forward)
  expect closer.findings.map(finding => finding.describe())
    == ["edit 1 at line 1, not moved", "edit 2 at line 4, moved up 1 line"]
}

const wide = "@@ -1,5 +1,6 @@\n a\n b\n-c\n+C\r\n+C\n d\n e\n"

fn with_fuzz(file: Str, edits: Str, direction: Direction = :forward) -> Edited {
  text = "--- x\n+++ x\n{edits}"
  apply(file, sections_of(text)[0].hunks, direction, fuzz: 2)
}

test "the next edit is expected to have moved as far as the first kept line" {
  edits = "{wide}@@ -7 +8 @@\n-x\n+X\n"
  (before, after) = ("b\nc\nd\ne\nx\nx\nx\n", "b\nC\r\nC\nd\ne\nx\nX\nx\n")
  expect with_fuzz(before, edits).bytes == after.bytes
  expect with_fuzz(after, edits, :backward).bytes == before.bytes
}

test "an ignored line's ending doesn't count" {
  expect with_fuzz("A\r\nb\nc\nd\ne", wide).bytes == "A\r\nb\nC\r\nC\nd\ne".bytes
  expect with_fuzz("a\nb\nc\nd\ne\nf\n", "{wide}\\\n").bytes == "a\nb\nC\r\nC\nd\ne\nf\n".bytes
}

test "an edit that has a match gets no fuzz, even on its expected line" {
  expect with_fuzz("A\nb\nc\nd\ne\na\nb\nC\nC\nd\ne\n", wide).findings[0].describe()
    == "edit 1 is already at line 6, moved down 5 lines"
}

test "fuzz finds an edit that has the largest line number" {
  edit_far_down = wide.replace("1,", "{(1 << 56) - 1},")
  expect with_fuzz("b\nc\nd\n", edit_far_down).bytes == "b\nC\r\nC\nd\n".bytes
}

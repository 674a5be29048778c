import ./samples { hunk_of }
import ./source { Malformed, Problem }

fn sides(text: Str) -> (Text, Text) {
  hunk = hunk_of(text)
  (concat(hunk.before).utf8_lossy(), concat(hunk.after).utf8_lossy())
}

test "an edit has two sides, and a start for each" {
  text = "@@ -7,3 +9,2 @@ fn main() \{\n a\n-b\r\n-c\n+d\n"
  expect sides(text) == ("a\nb\r\nc\n", "a\nd\n")
  expect (hunk_of(text).before_start, hunk_of(text).after_start) == (6, 8)
}

test "a count of one may be left out, and an empty range names the line before it" {
  hunk = hunk_of("@@ -0,0 +1 @@\n+a\n")
  expect (hunk.before_start, hunk.after_start, hunk.after.size) == (0, 0, 1)
}

expect sides("@@ -1,2 +1,2 @@\n\n-a\n+b\n") == ("\na\n", "\nb\n")
expect sides("@@ -1 +1 @@\n-a\n\\ No newline at end of file\n+a\n") == ("a", "a\n")
expect sides("@@ -1,2 +1 @@\n-a\n b\r\n\\ Kein Zeilenumbruch") == ("a\nb\r", "b\r")
expect sides("@@ -1 +1 @@\n--- a\n+++ b\n") == ("-- a\n", "++ b\n")

test "a header, a signature or prose may follow" {
  rest = each("--- a/x\n+++ b/x\n", "-- \n2.39.5\n", "\n", "Thanks!\n")
  expect sides("@@ -1 +1 @@\n-a\n+b\n{rest}") == ("a\n", "b\n")
}

fn expect_malformed(text: Str, line_number: Int, problem: Problem) {
  _ = hunk_of(text) catch e {
    expect e == Malformed { line_number, problem }
    return
  }

  expect false
}

test "a damaged edit is refused at its line" {
  range = each("-1", "-x +1", "-0,1 +1", "-1,-1 +1", "-99999999999999999999 +1")
  expect_malformed("@@ {range} @@\n-a\n+b\n", 1, :bad_range)
  expect_malformed("@@ -1,2 +1,2 @@\n-a\n+b\n", 4, :short_edit)
  expect_malformed("@@ -1 +1 @@\n-a\n+\n\\\n", 3, :short_edit)
  expect_malformed("@@ -1 +1 @@\n-a\n-b\n+c\n", 3, :long_edit)
  expect_malformed("@@ -1 +1 @@\n-a\n+b\n{each("+c", "-c", " c", "-- \n+c")}\n", 4, :long_edit)
  expect_malformed("@@ -1 +1 @@\n-a\n+b\n\n+c\n", 5, :long_edit)
  expect_malformed("@@ -1 +1 @@\n-a\n+b", 3, :cut_off)
  expect_malformed("@@ -1 +1,2 @@\n a\n\\\n+b\n", 2, :after_last_line)
  expect_malformed("@@ -1 +1 @@\n-a\n+a\n", 1, :empty_edit)
}

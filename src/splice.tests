import ./samples { hunk_of }

fn apply_one(file: Str, text: Str, at: Size) -> Text {
  apply(lines.split(file), [Placed { hunk: hunk_of(text), at }]).utf8_lossy()
}

const replace_b = "@@ -1,3 +1,4 @@\n a\n-b\n+B\n+B\n c\n"

test "the lines around the edits are kept" {
  (first, second) = (hunk_of(replace_b), hunk_of("@@ -9,2 +9 @@\n y\n-z\n"))
  edits = [Placed { hunk: first, at: 1 }, Placed { hunk: second, at: 5 }]
  expect apply(lines.split("0\r\na\nb\nc\n\r\r\ny\nz\nend"), edits)
    == "0\r\na\nB\nB\nc\n\r\r\ny\nend".bytes
}

test "context keeps the file's endings, and added lines follow the line above" {
  expect apply_one("a\r\nb\r\nc\r\n", replace_b, 0) == "a\r\nB\r\nB\r\nc\r\n"
  expect apply_one("a\r\nb\nc\r\n", replace_b, 0) == "a\r\nB\nB\nc\r\n"
  expect apply_one("a\n", "@@ -1 +1,2 @@\n+N\r\n a\r\n", 0) == "N\na\n"
}

test "where the patch has the file's endings, added lines are exactly the patch's" {
  expect apply_one("a\r\n", "@@ -1 +1,3 @@\n a\r\n+b\n+c\r\n", 0) == "a\r\nb\nc\r\n"
}

test "the final newline can be added or removed" {
  expect apply_one("a\r\nb", "@@ -1,2 +1,2 @@\n a\n-b\n\\\n+b\n", 0) == "a\r\nb\r\n"
  expect apply_one("a\r\nb\r\n", "@@ -1,2 +1,2 @@\n a\n-b\n+b\n\\\n", 0) == "a\r\nb"
}

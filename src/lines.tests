test "joining the lines gives back the bytes" (bytes: List<u8>) {
  expect concat(split(bytes)) == bytes
}

test "only LF ends a line" {
  expect split("").is_empty()
  expect split("a\r\n\nb\rc") == ["a\r\n".bytes, "\n".bytes, "b\rc".bytes]
}

test "LF and CR LF are alike, and nothing else is" {
  expect is_alike("a\n", "a\r\n")
  expect not is_alike("a\n", each("a", "a\r", "a \n", "a\r\r\n", "A\n"))
}

test "lines are found only inside the file" {
  at = each(-1..5)
  expect has_at(split("a\nb\na\r\nb\n"), at, split("a\nb\n")) == (at is 0 | 2)
}

expect parse("a/src/x.c", 1) == "src/x.c"
expect parse("./src//x.c", 0) == "src/x.c"
expect parse("x.c", 1) == "x.c"
expect parse("a/x.c", 2) fails Problem.nothing_left

test "a name that leads out is refused" {
  expect parse(
    each("/etc/passwd", "a/../x", "a/.git/config", `"a/\056\056/x"`),
    1,
  ) fails Problem.unsafe_name
}

test "a quoted name is read as a C string" {
  expect parse(`"a/caf\303\251 \"x\"\t\\"`, 1) == "café \"x\"\t\\"
  expect system.raw_name_bytes(parse(`"\377"`, 1)) == [255]
  expect parse(each(`"a`, `"a\"`, `"\q"`, `"\777"`, `"`), 1) fails Problem.bad_quotes
}

test "a label may have a date, which can say that the file is absent" {
  expect parse_label("b/my file\t2026-05-01 10:00:00.000000000 +0000", 1) == "my file"
  expect not is_dated_absent("b/my file\t2026-05-01 10:00:00.000000000 +0000", false)
  expect not is_dated_absent("b/x\t1970-01-01 00:00:00.000000000 +0100", false)
  expect is_dated_absent("b/x\t1969-12-31 19:00:00.000000000 -0500", false)
  expect not is_dated_absent("b/x\t1969-12-31 19:00:00.000000000 -0500", true)
  expect parse_label("b/x\t1969-12-31 19:00:00.000000000 -0500", 1) == "x"
  expect parse_label("/dev/null", 1) is none
}

test "a name of 20,000 folders is refused" {
  expect parse("b/{"d/".repeat(20_000)}x", 1) fails Problem.long_name
}

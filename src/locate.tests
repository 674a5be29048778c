import ./samples { hunk_of, letter_lines, lines_of }

// A file is written as a letter for each line, and an edit as its rows, with _ for the space.
fn find(letters: Str, rows: Str, expected: Int) -> Match {
  find_in(letter_lines(letters), lines_of(rows).replace("_", " "), expected)
}

fn find_in(file: Str, rows: Str, expected: Int) -> Match {
  before = rows.lines().count(row => row[0] is ' ' | '-')
  after = rows.lines().count(row => row[0] is ' ' | '+')
  text = "@@ -1,{before} +1,{after} @@\n{rows}"
  locate(Index.new(lines.split(file)), hunk_of(text), expected)
}

const replace_b = "_a -b +B _c"

test "an edit is found wherever it has moved" {
  expected = each(0..9)
  expect find("..abc..", replace_b, expected) == :found(2, :pending)
  expect find("..aBc..", replace_b, expected) == :found(2, :made)
  expect find(each("", "ab", "a.c", "ab.c", "Abc"), replace_b, expected) == :nowhere
}

test "two matches are a tie, unless one is on the expected line" {
  expect find("abc.abc", replace_b, 0) == :found(0, :pending)
  expect find("abc.abc", replace_b, each(1, 2, 3)) == :tie(0, 4)
  expect find("abc.abc", replace_b, 4) == :found(4, :pending)
}

test "an edit that was made isn't made again in a copy further away" {
  expect find("aBc.abc", replace_b, 0) == :found(0, :made)
  expect find("aBc.abc", replace_b, each(1, 2, 3)) == :tie(0, 4)
  expect find("aBc.abc", replace_b, 4) == :found(4, :pending)
}

test "among any look-alikes, an edit goes to its expected line or to its only match" {
  blocks = List.filled_by(4, _ => each("abc.", "aBc.", "a.c."))
  places = [0, 4, 8, 12].filter(at => blocks[at / 4] != "a.c.")
  for expected in -2..20 {
    wanted: Match = match places.sorted_by(at => ((at - expected).abs(), at)) {
      [] => :nowhere
      [first, second, ..] if first != expected => :tie(min(first, second), max(first, second))
      [at, ..] => :found(at, if blocks[at / 4] == "abc." { :pending } else { :made })
    }

    expect find(blocks.join(""), replace_b, expected) == wanted
  }
}

test "the nearest two of many matches are found, however far off they are" {
  gap = each(0, 1, 15, 16, 17, 200)
  letters = "{"abc".repeat(40)}{".".repeat(2 * gap + 1)}{"aBc".repeat(40)}"
  expect find(letters, replace_b, 119 + gap) == :tie(117, 121 + 2 * gap)
  expect find(letters, replace_b, -1000) == :tie(0, 3)
}

test "a block that ends like the one above it is told from that one" {
  expected = each(0, 1, 2, 3, 5)
  expect find("..xyFxyG", "_x _y +F +x +y _G _H", expected) == :nowhere
  expect find("..xyFxyGH", "_x _y +F +x +y _G _H", expected)
    == if expected == 5 { :found(5, :pending) } else { :found(2, :made) }
  expect find("..xyFxyGH", "_x _y -F -x -y _G _H", expected)
    == if expected == 5 { :found(5, :unclear) } else { :found(2, :pending) }
  expect find("..xyFxyGH", "_x _y +F +x +y _G _H", each(4, 6, 9)) == :found(2, :made)
}

test "in a run of equal lines, only the line number shows whether one was added" {
  expect find("xxxab", "_x _x +x _a _b", 1) == :found(1, :pending)
  expect find("xxxab", "_x _x +x _a _b", 0) == :found(0, :made)
  expect find("xxxab", "_x _x +x _a _b", 3) == :found(0, :unclear)
  expect find("..xxxab", "_x _x +x _a _b", 0) == :found(2, :unclear)
  expect find("xxxxxab", "_x _x +x +x +x _a _b", 2) == :found(0, :unclear)
  expect find("xxxab", "_x _x -x _a _b", 0) == :found(0, :pending)
  expect find("xxxab", "_x _x -x _a _b", 1) == :found(1, :made)
}

test "two copies of a block that have moved don't show that one was added" {
  add_at_end = "_c _d +a +b +c +d _y _z"
  expect find("abcdabcdyz", add_at_end, 6) == :found(6, :pending)
  expect find("abcdabcdyz", add_at_end, 2) == :found(2, :made)
  expect find(".abcdabcdyz", add_at_end, 6) == :found(3, :unclear)
  expect find(".yzabcdabcd", "_y _z +a +b +c +d _a _b", 0) == :found(1, :unclear)
}

test "two copies of a block that have moved don't show that one is still to be removed" {
  remove_last = "_c _d -a -b -c -d _y _z"
  expect find("abcdabcdyz", remove_last, 2) == :found(2, :pending)
  expect find(".abcdabcdyz", remove_last, 2) == :found(3, :unclear)
  expect find(".abcdyz", remove_last, 2) == :found(3, :made)
  expect find(".ABcdabcdyz", remove_last, 2) == :found(3, :pending)
}

test "a copy is removed wherever it has moved, if the context shows both ends of the copies" {
  expect find("..wababz", "_w _a _b -a -b _z", 0) == :found(2, :pending)
}

test "lines that aren't copies are removed from beside a run" {
  expect find(".xxxxxF", "_x _x -x -F", 0) == :found(3, :pending)
  expect find(".abxx", "_a _b -x -x", 0) == :found(1, :pending)
}

test "nothing shows whether a line was added at the top of a long run" {
  expect find("xxab", "+x _x _x", 0) == :found(0, :pending)
  expect find("xxxab", "+x _x _x", 0) == :found(0, :unclear)
}

test "a line that was added to a run at the end of the file is seen" {
  expect find("axxx", "_x _x +x", 1) == :found(1, :made)
}

test "lines can be removed from the top of a run, as git sometimes writes it" {
  expect find("abcxxxxxxd", "_a _b _c -x -x -x _x _x _x", 0) == :found(0, :pending)
  expect find("abcxxxd", "_a _b _c -x -x -x _x _x _x", 0) == :found(0, :made)
}

test "lines that were added at an edge are seen, though the context still matches" {
  expect find("..abN", "_a _b +N", each(0..5)) == :found(2, :made)
  expect find("..Nab", "+N _a _b", each(0, 1, 2, 4)) == :found(2, :made)
}

test "lines that were to be removed at an edge aren't gone just because they were changed" {
  expect find("ab", each("_a _b -r", "-r _a _b"), 0) == :found(0, :made)
  expect find("abR", "_a _b -r", 0) == :nowhere
  expect find("Rab", "-r _a _b", 0) == :nowhere
}

test "lines may be gone from an edge already if their context is between them and that edge" {
  expect find(".ab.rab", "-r _a _b", 0) == :found(4, :unclear)
  expect find(".rab.ab", "-r _a _b", 0) == :found(1, :pending)
  expect find("abr.ab.", "_a _b -r", 4) == :found(0, :unclear)
  expect find("ab.abr.", "_a _b -r", 4) == :found(3, :pending)
}

test "lines that were replaced at an edge are seen wherever they have moved" {
  expect find("..Nab..", "-r +N _a _b", 0) == :found(2, :made)
  expect find("..abN..", "_a _b +N -r", 0) == :found(2, :made)
}

test "an edit that was at the end of its file stays there" {
  expect find(".xy...xy", "_x _y +N", 0) == :found(6, :pending)
  expect find(".xy...xyN", "_x _y +N", 0) == :found(6, :made)
  expect find(".xy...xyN", "_x _y +N", 5) == :found(6, :made)
  expect find(".xyN..xyN", "_x _y +N", 5) == :found(6, :made)
  expect find(".xyN..xy", "_x _y +N", 5) == :found(6, :pending)
}

test "the end of the file doesn't win over a result that's nearer" {
  expect find(each(".xyN..xy", ".xyN..xyN"), "_x _y +N", 0) == :tie(1, 6)
}

test "the end of the file doesn't win over a result that added lines may have pushed down" {
  expect find(".xy.xyN.xy", "_x _y +N", 2) == :tie(1, 4)
  expect find("xyN.xy..xy", "_x _y +N", 3) == :found(8, :pending)
  expect find(".xy.xyN.xyN", "_x _y +N", 2) == :found(8, :made)
}

test "a tie is refused, even for an edit that also matches at the end of the file" {
  expect find("xy..xy..xy", "_x _y +N", 2) == :tie(0, 4)
}

test "an edit that was at the end of its file needs a single match if lines now follow it" {
  expect find(".xy......", "_x _y +N", 0) == :found(1, :pending)
  expect find(".xy...xy.", "_x _y +N", 0) == :tie(1, 6)
}

test "where both sides begin on one line, the longer counts" {
  expect find("abxyFxy.", "_a _b +x +y +F _x _y", 0) == :found(0, :made)
  expect find("abxyFxy.", "_a _b -x -y -F _x _y", 0) == :found(0, :pending)
}

test "lines with no context can only be added to an empty file" {
  expect find("", "+N", 0) == :found(0, :pending)
  expect find("ab", "+N", 1) == :nowhere
}

test "line endings only count in an edit that changes nothing else" {
  expect find_in("a\r\nb\r\n", " a\n-b\n+B\n", 0) == :found(0, :pending)
  expect find_in("a\r\nb\r\n", "-a\r\n-b\r\n+a\n+b\n", 0) == :found(0, :pending)
  expect find_in("a\nb\n", "-a\r\n-b\r\n+a\n+b\n", 0) == :found(0, :made)
  expect find_in("a\nb\r\n", "-a\r\n-b\r\n+a\n+b\n", 0) == :found(0, :unclear)
}

test "a line only counts as having gained its newline at the end of the file" {
  expect find_in("a\nb\n", " a\n-b\n\\\n+b\n", 0) == :found(0, :made)
  expect find_in("a\nb\nc\n", " a\n-b\n\\\n+b\n", 0) == :nowhere
}

test "a line can lose its newline only at the end of the file" {
  expect find_in("a\n", "-a\n+b\n\\\n", 0) == :found(0, :pending)
  expect find_in("a\nc\n", "-a\n+b\n\\\n", 0) == :nowhere
}

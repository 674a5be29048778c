// The --fuzz option, and the hints that name it.
import server/scenarios { CommandResult, read_file }
import /src/samples { lines_of }
import ./scene { apply_edits, expect_refusal, with_file }

const replace_d = "@@ -1,7 +1,7 @@\n a\n b\n c\n-d\n+D\n e\n f\n g\n"
const spell_4 = "@@ -1,7 +1,7 @@\n 1\n 2\n 3\n-4\n+four\n 5\n 6\n 7\n"
const spell_12 = "@@ -9,7 +9,7 @@\n 9\n 10\n 11\n-12\n+twelve\n 13\n 14\n 15\n"

test "with fuzz, an edit whose context has changed is made, and then recognized" with scenarios {
  with_file(lines_of("new A b c d e f g"), () => {
    expect apply_edits(replace_d, "apply --fuzz 1") == CommandResult {
      stdout: "f: edit 1 at line 3, moved down 1 line, with fuzz 1\napplied: 1 file changed\n",
    }

    expect read_file("f") == lines_of("new A b c D e f g")
    expect apply_edits(replace_d, "apply -F {each("3", "99999999999999999999")}") == CommandResult {
      stdout: """
        f: edit 1 is already at line 3, moved down 1 line, with fuzz 1
        already applied: no file changed

        """,
    }

    expect read_file("f") == lines_of("new A b c D e f g")
  })
}

test "fuzz doesn't guess, or ignore a line beside the change" with scenarios {
  (words, edits, fuzz, finding) = each(
    ("A b c d e f g - X b c d e f Y", replace_d, 2, "matches equally well at lines 2 and 10"),
    ("a b C d e f g", replace_d, 9, "has no match"),
    ("A b c", "@@ -1,3 +1,4 @@\n a\n b\n c\n+d\n", 2, "has no match"),
  )
  expect_refusal(lines_of(words), edits, "edit 1 {finding}", "apply --fuzz {fuzz}")
}

test "ignored lines don't overlap, and aren't written" with scenarios {
  with_file(lines_of("1 2 3 4 5 6 10 11 12 13 14 15", "\r\n"), () => {
    expect apply_edits("{spell_4}{spell_12}", "apply --fuzz 1") == CommandResult {
      stdout: """
        f: edit 1 at line 1, not moved, with fuzz 1
        f: edit 2 at line 7, moved up 3 lines, with fuzz 1
        applied: 1 file changed

        """,
    }

    expect read_file("f") == lines_of("1 2 3 four 5 6 10 11 twelve 13 14 15", "\r\n")
  })
}

test "fuzz has to be a whole number" with scenarios {
  option = each("--fuzz", "--fuzz=", "--fuzz -1", "--fuzz 1.5", "-F x", "-F 1e1")
  with_file(lines_of("a b c d e f g"), () => {
    expect apply_edits(replace_d, "apply {option}").exit_code == 2
    expect read_file("f") == lines_of("a b c d e f g")
  })
}

test "a second run with less fuzz doesn't make the edit again, and no hint asks for it"
    with scenarios {
  edits = """
    @@ -2,6 +2,10 @@
         return 1
    {" "}
    {" "}
    +def b():
    +    return 2
    +
    +
     def c():
         x = 3
         return x

    """
  (top, end) = ("def a():\n    return 1\n\n", "def c():\n    x = 3\n    return x\n")
  patched = "{top}def b():\n    return 2\n\n\n{end}"
  with_file(top + end, () => {
    expect apply_edits(edits, "apply --fuzz 2") == CommandResult {
      stdout: "f: edit 1 at line 3, moved up 1 line, with fuzz 2\napplied: 1 file changed\n",
    }

    expect read_file("f") == patched
  })

  (command, finding) = each(
    ("apply --fuzz 1", "matches at line 6 both as made and as not yet made"),
    ("apply", "has no match"),
  )
  expect_refusal(patched, edits, "edit 1 {finding}", command)
}

test "a refusal names the smallest fuzz up to 4 that would place the edit" with scenarios {
  (words, hint) = each(
    ("new A b c d e f g", "; --fuzz 1 finds it at line 3"),
    ("a b c D e F g", "; --fuzz 2 finds it at line 1"),
    ("c d e", "; --fuzz 4 finds it at line 1"),
    ("c d e A b c d e f g", "; --fuzz 1 finds it at line 5"),
    ("b c d e f g b c d e f g", ""),
    ("a b C d e f g", ""),
  )
  expect_refusal(lines_of(words), replace_d, "edit 1 has no match{hint}")
}

test "no fuzz is named if it's over 4, or would leave the edit unclear" with scenarios {
  (words, edits) = each(
    ("c d e", "{replace_d.replace(",7", ",8")} h\n"),
    ("A x x x y z", "@@ -1,5 +1,6 @@\n a\n x\n x\n+x\n y\n z\n"),
  )
  expect_refusal(lines_of(words), edits, "edit 1 has no match")
}

test "each misfit is reported, with a hint if more fuzz would place it" with scenarios {
  expect_refusal(
    lines_of("1 2 3 mine 5 6 7 8 nine 10 11 12 13 fourteen 15"),
    "{spell_4}{spell_12}",
    "edit 1 has no match\nf: edit 2 has no match; --fuzz 3 finds it at line 10",
    each("apply", "apply --fuzz 2"),
  )
}

test "a dry run shows where fuzz would put an edit, or hints at it" with scenarios {
  contents = lines_of("new A b c d e f g")
  with_file(contents, () => {
    expect apply_edits(replace_d, "apply -n --fuzz 1") == CommandResult {
      stdout: "f: edit 1 at line 3, moved down 1 line, with fuzz 1\ndry run: 1 file would change\n",
    }

    expect read_file("f") == contents
  })

  expect_refusal(
    contents,
    replace_d,
    "edit 1 has no match; --fuzz 1 finds it at line 3",
    "apply --dry-run",
  )
}

// Files in which more than one place looks like an edit's.
import server/scenarios { CommandResult, read_file, run_command, write_file }
import /src/samples { lines_of }
import ./scene { apply_edits, expect_refusal, snapshot, with_file }

const tls_off = "port=80\ntls=off\nlog=on\n"
const tls_on = "port=80\ntls=on\nlog=on\n"
const turn_tls_on = " port=80\n-tls=off\n+tls=on\n log=on\n"

test "a nearer look-alike is neither changed nor taken for the edit's result" with scenarios {
  expect_refusal(
    "#1\n#2\n#3\n[dev]\n{each(tls_off, tls_on)}[prod]\n{tls_off}",
    "@@ -6,3 +6,3 @@\n{turn_tls_on}",
    "edit 1 matches equally well at lines 5 and 9",
  )
}

test "of three look-alikes, the nearest two are named" with scenarios {
  expect_refusal(
    "[dev]\n{tls_off}[prod]\n{tls_off}[test]\n{tls_off}",
    "@@ -9,3 +9,3 @@\n{turn_tls_on}",
    "edit 1 matches equally well at lines 6 and 10",
  )
}

test "an earlier edit shows which look-alike is meant" with scenarios {
  edits = "@@ -1,2 +1,2 @@\n-name=a\n+name=b\n #\n@@ -9,3 +9,3 @@\n{turn_tls_on}"
  patched = "#1\n#2\n#3\nname=b\n#\n#\n[dev]\n{tls_off}[prod]\n{tls_on}"
  with_file("#1\n#2\n#3\nname=a\n#\n#\n[dev]\n{tls_off}[prod]\n{tls_off}", () => {
    expect apply_edits(edits) == CommandResult {
      stdout: """
        f: edit 1 at line 4, moved down 3 lines
        f: edit 2 at line 12, moved down 3 lines
        applied: 1 file changed

        """,
    }

    expect read_file("f") == patched
    expect apply_edits(edits) == CommandResult {
      stdout: """
        f: edit 1 is already at line 4, moved down 3 lines
        f: edit 2 is already at line 12, moved down 3 lines
        already applied: no file changed

        """,
    }

    expect read_file("f") == patched
  })
}

test "the end of the file shows which look-alike is meant" with scenarios {
  contents = "#1\n#2\n#3\n[dev]\n{tls_off}[prod]\n{tls_off}"
  with_file(contents, () => {
    expect apply_edits("@@ -7,2 +7,3 @@\n tls=off\n log=on\n+cache=on\n") == CommandResult {
      stdout: "f: edit 1 at line 10, moved down 3 lines\napplied: 1 file changed\n",
    }

    expect read_file("f") == "{contents}cache=on\n"
  })
}

test "a second run doesn't remove another copy of a block that has moved" with scenarios {
  expect_refusal(
    "mine\nt1\nt2\nt3\nt4\nt5\nt6\nt7\nt8\nt9\n{"a\nb\nc\nd\ne\nf\ng\nh\n".repeat(2)}y\nz\nw\n",
    "@@ -23,14 +23,6 @@\n f\n g\n h\n-a\n-b\n-c\n-d\n-e\n-f\n-g\n-h\n y\n z\n w\n",
    "edit 1 matches at line 16 both as made and as not yet made",
  )
}

test "a second run doesn't go to a look-alike once lines are added at the edge" with scenarios {
  (contents, edits, finding) = each(
    (
      "mine\na\nb\n.\nold\na\nb\n",
      "@@ -1,3 +1,2 @@\n-old\n a\n b\n",
      "edit 1 matches at line 5 both as made and as not yet made",
    ),
    (
      "mine\nmine\na\nb\n.\na\nb\nnew\nmine\na\nb\n",
      "@@ -4,2 +4,3 @@\n a\n b\n+new\n",
      "edit 1 matches equally well at lines 3 and 6",
    ),
  )
  expect_refusal(contents, edits, finding)
}

test "a series that adds a line at an edge and corrects it lands, and is then recognized"
    with scenarios {
  text = "--- a/f\n+++ b/f\n@@ -3,3 +3,4 @@\n 3\n 4\n 5\n+teh\n"
    + "--- a/g\n+++ b/g\n@@ -1,3 +1,4 @@\n+teh\n 1\n 2\n 3\n"
    + "--- a/f\n+++ b/f\n@@ -3,4 +3,4 @@\n 3\n 4\n 5\n-teh\n+the\n"
    + "--- a/g\n+++ b/g\n@@ -1,4 +1,4 @@\n-teh\n+the\n 1\n 2\n 3\n"
  report = "f: edit 1 at line 3, not moved\ng: edit 1 at line 1, not moved\n".repeat(2)
  patched: List<Text> = ["f=1|2|3|4|5|the|", "g=the|1|2|3|4|5|"]
  with_file(lines_of("1 2 3 4 5"), () => {
    write_file("g", lines_of("1 2 3 4 5"))
    expect run_command("apply", input: text)
      == CommandResult { stdout: "{report}applied: 2 files changed\n" }
    expect snapshot() == patched

    expect run_command(each("apply", "apply --fuzz 2"), input: text) == CommandResult {
      stdout: "{report.replace(" at ", " is already at ")}already applied: no file changed\n",
    }

    expect snapshot() == patched
  })
}

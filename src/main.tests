// The command's reports, options and exit codes. These tests run the real main on a simulated
// machine, and so do those in scenes/.
import server/scenarios { CommandResult, check_concurrent, read_file, run_command, write_file }
import ./samples { lines_of }
import ./scenes/scene {
  apply_edits, expect_refusal, has_folder, interrupt_apply, kill_sample_at, max_operations,
  new_tree, old_tree, sample, snapshot, with_file, with_tree,
}

// Only this module can name main.
pub fn with_files(files: [(Str, [u8])], scene: fn()) {
  scenarios.run(main, autostart: false, files: files, scene)
}

test "a patch is applied and reported, and then left alone" with scenarios {
  with_tree(() => {
    expect run_command("apply sample.patch") == CommandResult {
      stdout: """
        src/x: edit 1 at line 2, moved down 1 line
        new/y: created
        old/z: deleted
        applied: 3 files changed

        """,
    }

    expect snapshot() == new_tree and not has_folder("old") and not has_folder(".whole-staging")

    expect run_command("apply", input: sample) == CommandResult {
      stdout: """
        src/x: edit 1 is already at line 2, moved down 1 line
        new/y: already created
        old/z: already deleted
        already applied: no file changed

        """,
    }

    expect snapshot() == new_tree
  })
}

test "an edit with no match or two changes no file" with scenarios {
  (contents, finding) = each(
    ("a\nmine\nc\n", "edit 1 has no match"),
    ("a\nb\nc\n.\na\nb\nc\n", "edit 1 matches equally well at lines 1 and 5"),
  )
  with_tree(() => {
    write_file("src/x", contents)
    before = snapshot()
    expect run_command("apply", input: sample.replace("-1,3 +1,3", "-3,3 +3,3")) == CommandResult {
      exit_code: 1,
      stderr: "src/x: {finding}\nwhole: the patch doesn't fit; no file changed\n",
    }

    expect snapshot() == before
  })
}

test "the tree and the names can be chosen" with scenarios {
  with_tree(() => {
    expect run_command("-C src apply -p 2 other.patch").exit_code == 0
    expect snapshot() == ["old/z=old|", "src/x=TOP|a|b|c|"]
  })
}

test "a patch that can't be read changes nothing" with scenarios {
  with_tree(() => {
    expect run_command("apply nothing") == CommandResult {
      exit_code: 2,
      stderr: "whole: nothing: no such file or folder; the patch wasn't applied\n",
    }

    expect run_command("apply", input: "{sample}+more\n") == CommandResult {
      exit_code: 2,
      stderr: "whole: line 16 of the patch: the edit has more lines than its @@ line says\n",
    }

    expect snapshot() == old_tree
  })
}

test "names that the disk can't hold are refused before anything changes" with scenarios {
  name = each("new/y/z", "fresh/{"n".repeat(300)}")
  with_tree(() => {
    result = run_command("apply", input: "{sample}--- /dev/null\n+++ b/{name}\n@@ -0,0 +1 @@\n+a\n")
    expect result.exit_code == 2 and snapshot() == old_tree and not has_folder("new")
  })
}

test "a patch that's partly applied, unclear or would repeat is refused with its reason"
    with scenarios {
  header = "--- a/src/x\n+++ b/src/x\n"
  (contents, text, finding, reason) = each(
    (
      "a\nB\nc\n",
      sample,
      "src/x: edit 1 is already at line 1, not moved\n",
      "only a part of the patch is already applied",
    ),
    (
      "a\na\na\n",
      "{header}@@ -1,2 +1,3 @@\n+a\n a\n a\n",
      "src/x: edit 1 matches at line 1 both as made and as not yet made\n",
      "the patch doesn't fit",
    ),
    (
      "a\nb\na\n",
      "{header}@@ -1 +0,0 @@\n-a\n",
      "",
      "the patch would match again after it was applied",
    ),
  )
  with_tree(() => {
    write_file("src/x", contents)
    before = snapshot()
    expect run_command("apply", input: text)
      == CommandResult { exit_code: 1, stderr: "{finding}whole: {reason}; no file changed\n" }
    expect snapshot() == before
  })
}

test "a file's name can't send control characters to the terminal" with scenarios {
  with_tree(() => {
    result = run_command("apply", input: "--- /dev/null\n+++ \"b/\\033c\"\n@@ -0,0 +1 @@\n+a\n")
    expect result.exit_code == 0 and read_file("\u{1b}c") == "a\n"
    expect result.stdout.contains("c: created") and not result.stdout.has(0x1b)
  })
}

test "a file that diff left out of the patch is named" with scenarios {
  text = "diff -ru a/f b/f\n--- a/f\n+++ b/f\n@@ -1 +1,2 @@\n+import util\n x\nOnly in b: util\n"
  with_file("x\n", () => {
    expect run_command("apply", input: text) == CommandResult {
      stdout: "f: edit 1 at line 1, not moved\napplied: 1 file changed\n",
      stderr: "whole: not in the patch: Only in b: util\n",
    }

    expect read_file("f") == "import util\nx\n"
  })
}

test "only a run that succeeds repeats the Only in lines, and just those that it skipped"
    with scenarios {
  long_name = "d/".repeat(2000)
  text = """
    \u{feff}Only in a: first
    Only in passing
    Only in : x
    Only in b:{" "}
    --- a/f
    +++ b/f
    @@ -1 +1,2 @@
     Only in a: context
    +Only in b: added
    Only in b/x: y: \u{1b}[31m z
    Only in {long_name}: last

    """.replace("\n", each("\n", "\r\n"))
  warnings = ["a: first", "b/x: y: \u{fffd}[31m z", "{long_name}: last"]
    .map(rest => "whole: not in the patch: Only in {rest}\n")
    .join("")
  (contents, code) =
    each(("Only in a: context\n", 0), ("Only in a: context\nOnly in b: added\n", 0), ("mine\n", 1))
  with_file(contents, () => {
    result = run_command("apply", input: text)
    expect result.exit_code == code
    expect if code == 0 { result.stderr == warnings } else { not result.stderr.contains("Only in") }
  })
}

const replace_d = "@@ -1,7 +1,7 @@\n a\n b\n c\n-d\n+D\n e\n f\n g\n"
const spell_4 = "@@ -1,7 +1,7 @@\n 1\n 2\n 3\n-4\n+four\n 5\n 6\n 7\n"
const spell_12 = "@@ -9,7 +9,7 @@\n 9\n 10\n 11\n-12\n+twelve\n 13\n 14\n 15\n"

test "with fuzz, an edit whose context has changed is made, and then recognized" with scenarios {
  with_file(lines_of("new A b c d e f g"), () => {
    expect apply_edits(replace_d, "apply --fuzz 1") == CommandResult {
      stdout: "f: edit 1 at line 3, moved down 1 line, with fuzz 1\napplied: 1 file changed\n",
    }

    expect read_file("f") == lines_of("new A b c D e f g")
    expect apply_edits(replace_d, "apply -F {each("3", "99999999999999999999")}") == CommandResult {
      stdout: """
        f: edit 1 is already at line 3, moved down 1 line, with fuzz 1
        already applied: no file changed

        """,
    }

    expect read_file("f") == lines_of("new A b c D e f g")
  })
}

test "fuzz doesn't guess, or ignore a line beside the change" with scenarios {
  (words, edits, fuzz, finding) = each(
    ("A b c d e f g - X b c d e f Y", replace_d, 2, "matches equally well at lines 2 and 10"),
    ("a b C d e f g", replace_d, 9, "has no match"),
    ("A b c", "@@ -1,3 +1,4 @@\n a\n b\n c\n+d\n", 2, "has no match"),
  )
  expect_refusal(lines_of(words), edits, "edit 1 {finding}", "apply --fuzz {fuzz}")
}

test "ignored lines don't overlap, and aren't written" with scenarios {
  with_file(lines_of("1 2 3 4 5 6 10 11 12 13 14 15", "\r\n"), () => {
    expect apply_edits("{spell_4}{spell_12}", "apply --fuzz 1") == CommandResult {
      stdout: """
        f: edit 1 at line 1, not moved, with fuzz 1
        f: edit 2 at line 7, moved up 3 lines, with fuzz 1
        applied: 1 file changed

        """,
    }

    expect read_file("f") == lines_of("1 2 3 four 5 6 10 11 twelve 13 14 15", "\r\n")
  })
}

test "fuzz has to be a whole number" with scenarios {
  option = each("--fuzz", "--fuzz=", "--fuzz -1", "--fuzz 1.5", "-F x", "-F 1e1")
  with_file(lines_of("a b c d e f g"), () => {
    expect apply_edits(replace_d, "apply {option}").exit_code == 2
    expect read_file("f") == lines_of("a b c d e f g")
  })
}

test "a refusal names the smallest fuzz up to 4 that would place the edit" with scenarios {
  (words, hint) = each(
    ("new A b c d e f g", "; --fuzz 1 finds it at line 3"),
    ("a b c D e F g", "; --fuzz 2 finds it at line 1"),
    ("c d e", "; --fuzz 4 finds it at line 1"),
    ("c d e A b c d e f g", "; --fuzz 1 finds it at line 5"),
    ("b c d e f g b c d e f g", ""),
    ("a b C d e f g", ""),
  )
  expect_refusal(lines_of(words), replace_d, "edit 1 has no match{hint}")
}

test "no fuzz is named if it's over 4, or would leave the edit unclear" with scenarios {
  (words, edits) = each(
    ("c d e", "{replace_d.replace(",7", ",8")} h\n"),
    ("A x x x y z", "@@ -1,5 +1,6 @@\n a\n x\n x\n+x\n y\n z\n"),
  )
  expect_refusal(lines_of(words), edits, "edit 1 has no match")
}

test "each misfit is reported, with a hint if more fuzz would place it" with scenarios {
  expect_refusal(
    lines_of("1 2 3 mine 5 6 7 8 nine 10 11 12 13 fourteen 15"),
    "{spell_4}{spell_12}",
    "edit 1 has no match\nf: edit 2 has no match; --fuzz 3 finds it at line 10",
    each("apply", "apply --fuzz 2"),
  )
}

const spell_2 = "--- a/list\n+++ b/list\n@@ -1,3 +1,3 @@\n one\n-two\n+2\n three\n"

test "a dry run gives the real run's report, and changes nothing" with scenarios {
  text = """
    Only in b: logo.png
    --- a/old
    +++ /dev/null
    @@ -1 +0,0 @@
    -bye
    --- /dev/null
    +++ b/doc/new
    @@ -0,0 +1 @@
    +hello
    {spell_2}
    """
  report = "old: deleted\ndoc/new: created\nlist: edit 1 at line 2, moved down 1 line\n"
  stderr = "whole: not in the patch: Only in b: logo.png\n"
  files: [(Str, [u8])] = [("old", "bye\n"), ("list", "top\none\ntwo\nthree\n")]
  with_files(files, () => {
    expect run_command("apply --dry-run", input: text)
      == CommandResult { stdout: "{report}dry run: 3 files would change\n", stderr }
    expect snapshot() == ["list=top|one|two|three|", "old=bye|"]
    expect not has_folder("doc") and not has_folder(".whole-staging")

    expect run_command("apply", input: text)
      == CommandResult { stdout: "{report}applied: 3 files changed\n", stderr }
    expect run_command("apply -n", input: text) == CommandResult {
      stdout: """
        old: already deleted
        doc/new: already created
        list: edit 1 is already at line 2, moved down 1 line
        already applied: no file changed

        """,
      stderr,
    }
  })
}

test "a dry run shows where fuzz would put an edit, or hints at it" with scenarios {
  contents = lines_of("new A b c d e f g")
  with_file(contents, () => {
    expect apply_edits(replace_d, "apply -n --fuzz 1") == CommandResult {
      stdout: "f: edit 1 at line 3, moved down 1 line, with fuzz 1\ndry run: 1 file would change\n",
    }

    expect read_file("f") == contents
  })

  expect_refusal(
    contents,
    replace_d,
    "edit 1 has no match; --fuzz 1 finds it at line 3",
    "apply --dry-run",
  )
}

test "a dry run follows a series through a file, and counts that file once" with scenarios {
  series = "{spell_2}--- a/list\n+++ b/list\n@@ -1,3 +1,3 @@\n one\n-2\n+II\n three\n"
  with_files([("src/list", "one\ntwo\nthree\n")], () => {
    expect run_command("-C src apply -n", input: series) == CommandResult {
      stdout: "{"list: edit 1 at line 1, not moved\n".repeat(2)}dry run: 1 file would change\n",
    }

    expect snapshot() == ["src/list=one|two|three|"]
  })
}

test "a dry run fails just as the real run does" with scenarios {
  (arguments, text, code, message) = each(
    ("", "{spell_2}--- /dev/null\n+++ b/doc\n@@ -0,0 +1 @@\n+hello\n", 2, "doc: it's a folder"),
    ("", "{spell_2}+more\n", 2, "line 8 of the patch"),
    (" nothing", "", 2, "nothing: no such file"),
    (" -p 0", spell_2, 1, "no such file"),
    ("", "{spell_2}--- /dev/null\n+++ b/doc/mine\n@@ -0,0 +1 @@\n+keep\n", 1, "only a part"),
  )
  files: [(Str, [u8])] = [("list", "one\ntwo\nthree\n"), ("doc/mine", "keep\n")]
  with_files(files, () => {
    result = run_command("apply --dry-run{arguments}", input: text)
    expect result.exit_code == code and result.stdout == "" and result.stderr.contains(message)
    expect snapshot() == ["doc/mine=keep|", "list=one|two|three|"]
    expect run_command("apply{arguments}", input: text) == result
  })
}

test "a dry run never reports on another run's half-made changes" with scenarios {
  (first, second) = each(("-n sample.patch", "sample.patch"), ("sample.patch", "-n sample.patch"))
  with_tree(() => check_concurrent("apply {first}", "apply {second}"))
}

test "a dry run finishes an earlier installation, and makes none of its own changes"
    with scenarios {
  with_tree(() => {
    interrupt_apply()
    expect run_command("apply -n other.patch") == CommandResult {
      stdout: "src/x: edit 1 at line 1, not moved\ndry run: 1 file would change\n",
      stderr: "whole: finished an installation that was cut short\n",
    }

    expect snapshot() == new_tree and not has_folder(".whole-staging")
  })
}

test "wherever a run is killed, a dry run only finishes it, and then agrees with the real run"
    with scenarios {
  operation = each(1..=max_operations)
  with_tree(() => {
    kill_sample_at(operation)
    (before, has_staging) = (snapshot(), has_folder(".whole-staging"))
    has_intent = read_file(".whole-staging/intent") is not none
    dry = run_command("apply -n sample.patch")
    expect dry.exit_code == 0
    expect snapshot() == if has_intent { new_tree } else { before }
    expect has_folder(".whole-staging") == (has_staging and not has_intent)

    expect run_command("apply sample.patch") == CommandResult {
      stdout: dry.stdout.replace("dry run: 3 files would change", "applied: 3 files changed"),
    }

    expect snapshot() == new_tree and not has_folder(".whole-staging")
  })
}

const dated = "\t2027-01-05 10:00:00.000000000 +0000"
const absent = "\t1970-01-01 00:00:00.000000000 +0000"

test "a diff with two names creates and deletes the files that it would edit" with scenarios {
  text = """
    diff -ruN app.orig/f app/f
    --- app.orig/f{dated}
    +++ app/f{dated}
    @@ -1 +1 @@
    -one
    +two
    diff -ruN app.orig/gone app/gone
    --- app.orig/gone{dated}
    +++ app/gone{absent}
    @@ -1 +0,0 @@
    -bye
    --- f.orig{dated}
    +++ f{absent}
    @@ -1 +0,0 @@
    -old
    --- g{absent}
    +++ g.new{dated}
    @@ -0,0 +1 @@
    +hi

    """
  with_file("old\n", () => {
    for folder in ["app.orig", "app"] {
      write_file("{folder}/f", "one\n")
      write_file("{folder}/gone", "bye\n")
    }

    expect run_command("apply -p 0", input: text) == CommandResult {
      stdout: """
        app/f: edit 1 at line 1, not moved
        app/gone: deleted
        f: deleted
        g: created
        applied: 4 files changed

        """,
    }

    expect snapshot() == ["app.orig/f=one|", "app.orig/gone=bye|", "app/f=two|", "g=hi|"]
  })
}

test "a patch from git diff --no-prefix is refused without -p, and lands with -p0" with scenarios {
  text = """
    diff --git README README
    index d00491f..0cfbf08 100644
    --- README
    +++ README
    @@ -1 +1 @@
    -1
    +2
    diff --git docs/NEWS docs/NEWS
    new file mode 100644
    index 0000000..8ba3a16
    --- /dev/null
    +++ docs/NEWS
    @@ -0,0 +1 @@
    +n
    diff --git pkg/__init__.py pkg/__init__.py
    deleted file mode 100644
    index e69de29..0000000

    """
  files: [(Str, [u8])] = [
    ("README", "1\n"),
    ("__init__.py", ""),
    ("pkg/__init__.py", ""),
    ("pkg/m.py", "x\n"),
  ]
  with_files(files, () => {
    before = snapshot()
    refusal = run_command(each("apply", "apply -n"), input: text)
    expect refusal.exit_code == 2 and refusal.stdout == "" and refusal.stderr.contains("-p0")
    expect snapshot() == before

    expect run_command("apply -p0", input: text) == CommandResult {
      stdout: """
        README: edit 1 at line 1, not moved
        docs/NEWS: created
        pkg/__init__.py: deleted
        applied: 3 files changed

        """,
    }

    expect snapshot() == ["README=2|", "__init__.py=", "docs/NEWS=n|", "pkg/m.py=x|"]
  })
}

test "a number that's given is used, even for a patch with no prefixes" with scenarios {
  text = "diff --git old/f old/f\ndeleted file mode 100644\nindex e69de29..0000000\n"
  with_file("", () => {
    expect run_command("apply {each("-p1", "-p 1", "--strip=1")}", input: text)
      == CommandResult { stdout: "f: deleted\napplied: 1 file changed\n" }
  })
}

fn mail(message: Str, from: Str, to: Str) -> Text {
  """
    From aaaaaaaaaaaaaaaaaaaaaaaaaaaaaaaaaaaaaaaa Mon Sep 17 00:00:00 2001
    From: A <a@example.org>
    Date: Tue, 5 Jan 2027 10:00:00 +0000
    Subject: [PATCH] Change a line

    {message}
    ---
     f | 2 +-
     1 file changed, 1 insertion(+), 1 deletion(-)

    diff --git a/f b/f
    --- a/f
    +++ b/f
    @@ -1,3 +1,3 @@
     one
    -{from}
    +{to}
     three
    --{" "}
    2.39.5


    """
}

test "a commit message doesn't make its patch malformed" with scenarios {
  text = mail("@@ lines are now read.\nFiles in src and lib differ", "two", "2")
    + mail("It used to print:\n\nBinary files a and b differ", "2", "II")
  with_file("one\ntwo\nthree\n", () => {
    expect run_command("apply", input: text) == CommandResult {
      stdout: "{"f: edit 1 at line 1, not moved\n".repeat(2)}applied: 1 file changed\n",
    }

    expect read_file("f") == "one\nII\nthree\n"
  })
}

test "a second run with less fuzz doesn't make the edit again, and no hint asks for it"
    with scenarios {
  edits = """
    @@ -2,6 +2,10 @@
         return 1
    {" "}
    {" "}
    +def b():
    +    return 2
    +
    +
     def c():
         x = 3
         return x

    """
  (top, end) = ("def a():\n    return 1\n\n", "def c():\n    x = 3\n    return x\n")
  patched = "{top}def b():\n    return 2\n\n\n{end}"
  with_file(top + end, () => {
    expect apply_edits(edits, "apply --fuzz 2") == CommandResult {
      stdout: "f: edit 1 at line 3, moved up 1 line, with fuzz 2\napplied: 1 file changed\n",
    }

    expect read_file("f") == patched
  })

  (command, finding) = each(
    ("apply --fuzz 1", "matches at line 6 both as made and as not yet made"),
    ("apply", "has no match"),
  )
  expect_refusal(patched, edits, "edit 1 {finding}", command)
}

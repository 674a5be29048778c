// The forms that a patch comes in, from diff, from git and by mail.
import server/scenarios { CommandResult, read_file, run_command, write_file }
import /src/main { with_files }
import ./scene { snapshot, with_file }

const dated = "\t2027-01-05 10:00:00.000000000 +0000"
const absent = "\t1970-01-01 00:00:00.000000000 +0000"

fn mail(message: Str, from: Str, to: Str) -> Text {
  """
    From aaaaaaaaaaaaaaaaaaaaaaaaaaaaaaaaaaaaaaaa Mon Sep 17 00:00:00 2001
    From: A <a@example.org>
    Date: Tue, 5 Jan 2027 10:00:00 +0000
    Subject: [PATCH] Change a line

    {message}
    ---
     f | 2 +-
     1 file changed, 1 insertion(+), 1 deletion(-)

    diff --git a/f b/f
    --- a/f
    +++ b/f
    @@ -1,3 +1,3 @@
     one
    -{from}
    +{to}
     three
    --{" "}
    2.39.5


    """
}

test "a file that diff left out of the patch is named" with scenarios {
  text = "diff -ru a/f b/f\n--- a/f\n+++ b/f\n@@ -1 +1,2 @@\n+import util\n x\nOnly in b: util\n"
  with_file("x\n", () => {
    expect run_command("apply", input: text) == CommandResult {
      stdout: "f: edit 1 at line 1, not moved\napplied: 1 file changed\n",
      stderr: "whole: not in the patch: Only in b: util\n",
    }

    expect read_file("f") == "import util\nx\n"
  })
}

test "only a run that succeeds repeats the Only in lines, and just those that it skipped"
    with scenarios {
  long_name = "d/".repeat(2000)
  text = """
    \u{feff}Only in a: first
    Only in passing
    Only in : x
    Only in b:{" "}
    --- a/f
    +++ b/f
    @@ -1 +1,2 @@
     Only in a: context
    +Only in b: added
    Only in b/x: y: \u{1b}[31m z
    Only in {long_name}: last

    """.replace("\n", each("\n", "\r\n"))
  warnings = ["a: first", "b/x: y: \u{fffd}[31m z", "{long_name}: last"]
    .map(rest => "whole: not in the patch: Only in {rest}\n")
    .join("")
  (contents, code) =
    each(("Only in a: context\n", 0), ("Only in a: context\nOnly in b: added\n", 0), ("mine\n", 1))
  with_file(contents, () => {
    result = run_command("apply", input: text)
    expect result.exit_code == code
    expect if code == 0 { result.stderr == warnings } else { not result.stderr.contains("Only in") }
  })
}

test "a diff with two names creates and deletes the files that it would edit" with scenarios {
  text = """
    diff -ruN app.orig/f app/f
    --- app.orig/f{dated}
    +++ app/f{dated}
    @@ -1 +1 @@
    -one
    +two
    diff -ruN app.orig/gone app/gone
    --- app.orig/gone{dated}
    +++ app/gone{absent}
    @@ -1 +0,0 @@
    -bye
    --- f.orig{dated}
    +++ f{absent}
    @@ -1 +0,0 @@
    -old
    --- g{absent}
    +++ g.new{dated}
    @@ -0,0 +1 @@
    +hi

    """
  with_file("old\n", () => {
    for folder in ["app.orig", "app"] {
      write_file("{folder}/f", "one\n")
      write_file("{folder}/gone", "bye\n")
    }

    expect run_command("apply -p 0", input: text) == CommandResult {
      stdout: """
        app/f: edit 1 at line 1, not moved
        app/gone: deleted
        f: deleted
        g: created
        applied: 4 files changed

        """,
    }

    expect snapshot() == ["app.orig/f=one|", "app.orig/gone=bye|", "app/f=two|", "g=hi|"]
  })
}

test "a patch from git diff --no-prefix is refused without -p, and lands with -p0" with scenarios {
  text = """
    diff --git README README
    index d00491f..0cfbf08 100644
    --- README
    +++ README
    @@ -1 +1 @@
    -1
    +2
    diff --git docs/NEWS docs/NEWS
    new file mode 100644
    index 0000000..8ba3a16
    --- /dev/null
    +++ docs/NEWS
    @@ -0,0 +1 @@
    +n
    diff --git pkg/__init__.py pkg/__init__.py
    deleted file mode 100644
    index e69de29..0000000

    """
  files: [(Str, [u8])] = [
    ("README", "1\n"),
    ("__init__.py", ""),
    ("pkg/__init__.py", ""),
    ("pkg/m.py", "x\n"),
  ]
  with_files(files, () => {
    before = snapshot()
    refusal = run_command(each("apply", "apply -n"), input: text)
    expect refusal.exit_code == 2 and refusal.stdout == "" and refusal.stderr.contains("-p0")
    expect snapshot() == before

    expect run_command("apply -p0", input: text) == CommandResult {
      stdout: """
        README: edit 1 at line 1, not moved
        docs/NEWS: created
        pkg/__init__.py: deleted
        applied: 3 files changed

        """,
    }

    expect snapshot() == ["README=2|", "__init__.py=", "docs/NEWS=n|", "pkg/m.py=x|"]
  })
}

test "a number that's given is used, even for a patch with no prefixes" with scenarios {
  text = "diff --git old/f old/f\ndeleted file mode 100644\nindex e69de29..0000000\n"
  with_file("", () => {
    expect run_command("apply {each("-p1", "-p 1", "--strip=1")}", input: text)
      == CommandResult { stdout: "f: deleted\napplied: 1 file changed\n" }
  })
}

test "a commit message doesn't make its patch malformed" with scenarios {
  text = mail("@@ lines are now read.\nFiles in src and lib differ", "two", "2")
    + mail("It used to print:\n\nBinary files a and b differ", "2", "II")
  with_file("one\ntwo\nthree\n", () => {
    expect run_command("apply", input: text) == CommandResult {
      stdout: "{"f: edit 1 at line 1, not moved\n".repeat(2)}applied: 1 file changed\n",
    }

    expect read_file("f") == "one\nII\nthree\n"
  })
}

test "a binary change in a mail refuses the patch, whatever its message says" with scenarios {
  binary = "diff --git a/logo b/logo\nindex 1234567..89abcde 100644\n"
    + "Binary files a/logo and b/logo differ\n"
  text = mail("Files in src and lib differ", "two", "2").replace("\n-- \n", "\n{binary}-- \n")
  with_file("one\ntwo\nthree\n", () => {
    expect run_command("apply", input: text) == CommandResult {
      exit_code: 2,
      stderr: "whole: line 21 of the patch: changes to binary files aren't supported\n",
    }

    expect snapshot() == ["f=one|two|three|"]
  })
}

test "a patch can have a byte-order mark and CR LF, and add a final newline" with scenarios {
  text = "\u{feff}--- a/f\n+++ b/f\n@@ -1,2 +1,2 @@\n one\n-two\n\\ No newline at end of file\n+2\n"
  with_file("one\ntwo", () => {
    expect run_command("apply", input: text.replace("\n", "\r\n"))
      == CommandResult { stdout: "f: edit 1 at line 1, not moved\napplied: 1 file changed\n" }
    expect read_file("f") == "one\n2\n"
  })
}

test "one section can rename a file, edit it and make it executable" with scenarios {
  text = """
    diff --git a/old.sh b/bin/new.sh
    old mode 100644
    new mode 100755
    similarity index 66%
    rename from old.sh
    rename to bin/new.sh
    index de98044..7be73ce
    --- a/old.sh
    +++ b/bin/new.sh
    @@ -1,3 +1,3 @@
     a
    -b
    +B
     c

    """
  with_files([("old.sh", "mine\na\nb\nc\n"), ("fix.patch", text)], () => {
    expect run_command("apply fix.patch") == CommandResult {
      stdout: """
        bin/new.sh: renamed
        bin/new.sh: edit 1 at line 2, moved down 1 line
        bin/new.sh: mode changed
        applied: 2 files changed

        """,
    }

    expect run_command("apply fix.patch") == CommandResult {
      stdout: """
        bin/new.sh: already renamed
        bin/new.sh: edit 1 is already at line 2, moved down 1 line
        bin/new.sh: already has its new mode
        already applied: no file changed

        """,
    }

    expect run_command("recover") == CommandResult { stdout: "nothing is left to install\n" }
    expect snapshot() == ["bin/new.sh=mine|a|B|c|"]
  })
}

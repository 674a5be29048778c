// The --dry-run option.
import server/scenarios { CommandResult, check_concurrent, read_file, run_command }
import /src/main { with_files }
import ./scene {
  has_folder, interrupt_apply, kill_sample_at, max_operations, new_tree, snapshot, with_tree,
}

const spell_2 = "--- a/list\n+++ b/list\n@@ -1,3 +1,3 @@\n one\n-two\n+2\n three\n"

test "a dry run gives the real run's report, and changes nothing" with scenarios {
  text = """
    Only in b: logo.png
    --- a/old
    +++ /dev/null
    @@ -1 +0,0 @@
    -bye
    --- /dev/null
    +++ b/doc/new
    @@ -0,0 +1 @@
    +hello
    {spell_2}
    """
  report = "old: deleted\ndoc/new: created\nlist: edit 1 at line 2, moved down 1 line\n"
  stderr = "whole: not in the patch: Only in b: logo.png\n"
  files: [(Str, [u8])] = [("old", "bye\n"), ("list", "top\none\ntwo\nthree\n")]
  with_files(files, () => {
    expect run_command("apply --dry-run", input: text)
      == CommandResult { stdout: "{report}dry run: 3 files would change\n", stderr }
    expect snapshot() == ["list=top|one|two|three|", "old=bye|"]
    expect not has_folder("doc") and not has_folder(".whole-staging")

    expect run_command("apply", input: text)
      == CommandResult { stdout: "{report}applied: 3 files changed\n", stderr }
    expect run_command("apply -n", input: text) == CommandResult {
      stdout: """
        old: already deleted
        doc/new: already created
        list: edit 1 is already at line 2, moved down 1 line
        already applied: no file changed

        """,
      stderr,
    }
  })
}

test "a dry run follows a series through a file, and counts that file once" with scenarios {
  series = "{spell_2}--- a/list\n+++ b/list\n@@ -1,3 +1,3 @@\n one\n-2\n+II\n three\n"
  with_files([("src/list", "one\ntwo\nthree\n")], () => {
    expect run_command("-C src apply -n", input: series) == CommandResult {
      stdout: "{"list: edit 1 at line 1, not moved\n".repeat(2)}dry run: 1 file would change\n",
    }

    expect snapshot() == ["src/list=one|two|three|"]
  })
}

test "a dry run fails just as the real run does" with scenarios {
  (arguments, text, code, message) = each(
    ("", "{spell_2}--- /dev/null\n+++ b/doc\n@@ -0,0 +1 @@\n+hello\n", 2, "doc: it's a folder"),
    ("", "{spell_2}+more\n", 2, "line 8 of the patch"),
    (" nothing", "", 2, "nothing: no such file"),
    (" -p 0", spell_2, 1, "no such file"),
    ("", "{spell_2}--- /dev/null\n+++ b/doc/mine\n@@ -0,0 +1 @@\n+keep\n", 1, "only a part"),
  )
  files: [(Str, [u8])] = [("list", "one\ntwo\nthree\n"), ("doc/mine", "keep\n")]
  with_files(files, () => {
    result = run_command("apply --dry-run{arguments}", input: text)
    expect result.exit_code == code and result.stdout == "" and result.stderr.contains(message)
    expect snapshot() == ["doc/mine=keep|", "list=one|two|three|"]
    expect run_command("apply{arguments}", input: text) == result
  })
}

test "a dry run never reports on another run's half-made changes" with scenarios {
  (first, second) = each(("-n sample.patch", "sample.patch"), ("sample.patch", "-n sample.patch"))
  with_tree(() => check_concurrent("apply {first}", "apply {second}"))
}

test "a dry run finishes an earlier installation, and makes none of its own changes"
    with scenarios {
  with_tree(() => {
    interrupt_apply()
    expect run_command("apply -n other.patch") == CommandResult {
      stdout: "src/x: edit 1 at line 1, not moved\ndry run: 1 file would change\n",
      stderr: "whole: finished an installation that was cut short\n",
    }

    expect snapshot() == new_tree and not has_folder(".whole-staging")
  })
}

test "wherever a run is killed, a dry run only finishes it, and then agrees with the real run"
    with scenarios {
  operation = each(1..=max_operations)
  with_tree(() => {
    kill_sample_at(operation)
    (before, has_staging) = (snapshot(), has_folder(".whole-staging"))
    has_intent = read_file(".whole-staging/intent") is not none
    dry = run_command("apply -n sample.patch")
    expect dry.exit_code == 0
    expect snapshot() == if has_intent { new_tree } else { before }
    expect has_folder(".whole-staging") == (has_staging and not has_intent)

    expect run_command("apply sample.patch") == CommandResult {
      stdout: dry.stdout.replace("dry run: 3 files would change", "applied: 3 files changed"),
    }

    expect snapshot() == new_tree and not has_folder(".whole-staging")
  })
}

// The command's reports, options and exit codes. These tests run the real main on a simulated
// machine, and so do those in scenes/.
import server/scenarios { CommandResult, read_file, run_command, write_file }
import ./scenes/scene {
  apply_edits, has_folder, new_tree, old_tree, sample, snapshot, with_file, with_tree,
}

// Only this module can name main.
pub fn with_files(files: [(Str, [u8])], scene: fn()) {
  scenarios.run(main, autostart: false, files: files, scene)
}

test "a patch is applied and reported, and then left alone" with scenarios {
  with_tree(() => {
    expect run_command("apply sample.patch") == CommandResult {
      stdout: """
        src/x: edit 1 at line 2, moved down 1 line
        new/y: created
        old/z: deleted
        applied: 3 files changed

        """,
    }

    expect snapshot() == new_tree and not has_folder("old") and not has_folder(".whole-staging")

    expect run_command("apply", input: sample) == CommandResult {
      stdout: """
        src/x: edit 1 is already at line 2, moved down 1 line
        new/y: already created
        old/z: already deleted
        already applied: no file changed

        """,
    }

    expect snapshot() == new_tree
  })
}

test "an edit with no match or two changes no file" with scenarios {
  (contents, finding) = each(
    ("a\nmine\nc\n", "edit 1 has no match"),
    ("a\nb\nc\n.\na\nb\nc\n", "edit 1 matches equally well at lines 1 and 5"),
  )
  with_tree(() => {
    write_file("src/x", contents)
    before = snapshot()
    expect run_command("apply", input: sample.replace("-1,3 +1,3", "-3,3 +3,3")) == CommandResult {
      exit_code: 1,
      stderr: "src/x: {finding}\nwhole: the patch doesn't fit; no file changed\n",
    }

    expect snapshot() == before
  })
}

test "the tree and the names can be chosen" with scenarios {
  with_tree(() => {
    expect run_command("-C src apply -p 2 other.patch").exit_code == 0
    expect snapshot() == ["old/z=old|", "src/x=TOP|a|b|c|"]
  })
}

test "a patch that can't be read changes nothing" with scenarios {
  with_tree(() => {
    expect run_command("apply nothing") == CommandResult {
      exit_code: 2,
      stderr: "whole: nothing: no such file or folder; the patch wasn't applied\n",
    }

    expect run_command("apply", input: "{sample}+more\n") == CommandResult {
      exit_code: 2,
      stderr: "whole: line 16 of the patch: the edit has more lines than its @@ line says\n",
    }

    expect snapshot() == old_tree
  })
}

test "names that the disk can't hold are refused before anything changes" with scenarios {
  name = each("new/y/z", "fresh/{"n".repeat(300)}")
  with_tree(() => {
    result = run_command("apply", input: "{sample}--- /dev/null\n+++ b/{name}\n@@ -0,0 +1 @@\n+a\n")
    expect result.exit_code == 2 and snapshot() == old_tree and not has_folder("new")
  })
}

test "one name that leads outside the tree refuses the whole patch" with scenarios {
  edits = "@@ -1,3 +1,3 @@\n a\n-b\n+B\n c\n--- /dev/null\n+++ b/../planted\n@@ -0,0 +1 @@\n+x\n"
  with_file("a\nb\nc\n", () => {
    result = apply_edits(edits)
    expect result.exit_code == 2 and result.stdout == ""
    expect result.stderr.contains("line 8 of the patch: the file's name leads outside")
    expect snapshot() == ["f=a|b|c|"]
  })
}

test "a patch that's partly applied, unclear or would repeat is refused with its reason"
    with scenarios {
  header = "--- a/src/x\n+++ b/src/x\n"
  (contents, text, finding, reason) = each(
    (
      "a\nB\nc\n",
      sample,
      "src/x: edit 1 is already at line 1, not moved\n",
      "only a part of the patch is already applied",
    ),
    (
      "a\na\na\n",
      "{header}@@ -1,2 +1,3 @@\n+a\n a\n a\n",
      "src/x: edit 1 matches at line 1 both as made and as not yet made\n",
      "the patch doesn't fit",
    ),
    (
      "a\nb\na\n",
      "{header}@@ -1 +0,0 @@\n-a\n",
      "",
      "the patch would match again after it was applied",
    ),
  )
  with_tree(() => {
    write_file("src/x", contents)
    before = snapshot()
    expect run_command("apply", input: text)
      == CommandResult { exit_code: 1, stderr: "{finding}whole: {reason}; no file changed\n" }
    expect snapshot() == before
  })
}

test "a file's name can't send control characters to the terminal" with scenarios {
  with_tree(() => {
    result = run_command("apply", input: "--- /dev/null\n+++ \"b/\\033c\"\n@@ -0,0 +1 @@\n+a\n")
    expect result.exit_code == 0 and read_file("\u{1b}c") == "a\n"
    expect result.stdout.contains("c: created") and not result.stdout.has(0x1b)
  })
}

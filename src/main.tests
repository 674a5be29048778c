// These tests run the real main on a simulated machine.
import server/scenarios { CommandResult, check_concurrent, run_command, write_file }
import ./scene { has_folder, snapshot }

const sample = """
  --- a/src/x
  +++ b/src/x
  @@ -1,3 +1,3 @@
   a
  -b
  +B
   c
  --- /dev/null
  +++ b/new/y
  @@ -0,0 +1 @@
  +new
  --- a/old/z
  +++ /dev/null
  @@ -1 +0,0 @@
  -old

  """

// It fits both before and after the sample.
const other = "--- a/src/x\n+++ b/src/x\n@@ -1,2 +1,2 @@\n-top\n+TOP\n a\n"

const old_tree: List<Text> = ["old/z=old|", "src/x=top|a|b|c|"]
const new_tree: List<Text> = ["new/y=new|", "src/x=top|a|B|c|"]

fn with_tree(scene: fn()) {
  scenarios.run(
    main,
    autostart: false,
    files: [
      ("sample.patch", sample),
      ("other.patch", other),
      ("src/x", "top\na\nb\nc\n"),
      ("old/z", "old\n"),
    ],
    scene,
  )
}

test "a patch is applied and reported, and then left alone" with scenarios {
  with_tree(() => {
    expect run_command("apply sample.patch") == CommandResult {
      stdout: """
        src/x: edit 1 at line 2, moved down 1 line
        new/y: created
        old/z: deleted
        applied: 3 files changed

        """,
    }

    expect snapshot() == new_tree and not has_folder("old") and not has_folder(".whole-staging")

    expect run_command("apply", input: sample) == CommandResult {
      stdout: """
        src/x: edit 1 is already at line 2, moved down 1 line
        new/y: already created
        old/z: already deleted
        already applied: no file changed

        """,
    }

    expect snapshot() == new_tree
  })
}

test "an edit with no match or two changes no file" with scenarios {
  (contents, finding) = each(
    ("a\nmine\nc\n", "edit 1 has no match"),
    ("a\nb\nc\n.\na\nb\nc\n", "edit 1 matches equally well at lines 1 and 5"),
  )
  with_tree(() => {
    write_file("src/x", contents)
    before = snapshot()
    expect run_command("apply", input: sample.replace("-1,3 +1,3", "-3,3 +3,3")) == CommandResult {
      exit_code: 1,
      stderr: "src/x: {finding}\nwhole: the patch doesn't fit; no file changed\n",
    }

    expect snapshot() == before
  })
}

test "the tree and the names can be chosen" with scenarios {
  with_tree(() => {
    expect run_command("-C src apply -p 2 other.patch").exit_code == 0
    expect snapshot() == ["old/z=old|", "src/x=TOP|a|b|c|"]
  })
}

test "a patch that can't be read changes nothing" with scenarios {
  with_tree(() => {
    expect run_command("apply nothing") == CommandResult {
      exit_code: 2,
      stderr: "whole: nothing: no such file or folder; the patch wasn't applied\n",
    }

    expect run_command("apply", input: "{sample}+more\n") == CommandResult {
      exit_code: 2,
      stderr: "whole: line 16 of the patch: the edit has more lines than its @@ line says\n",
    }

    expect snapshot() == old_tree
  })
}

test "two runs at once act as if one ran after the other" with scenarios {
  second = each("apply sample.patch", "apply other.patch")
  with_tree(() => check_concurrent("apply sample.patch", second))
}

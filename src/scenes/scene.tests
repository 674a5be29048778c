// Helpers for tests that run the real main on a simulated machine.
import sim
import server/scenarios { CommandResult, main_host, read_file, run_command, write_file }
import /src/main { with_files }

// Returns every file but the patches, as "path=contents", with | for each newline.
pub fn snapshot() -> List<Text> {
  files = main_host().edit_disk(disk => disk.files)
  paths = files.keys().filter(path => not path.ends_with(".patch")).sorted()
  paths.map(path => "{path}={files[path].utf8_lossy().replace("\n", "|")}")
}

pub fn has_folder(path: Str) -> Bool { main_host().edit_disk(disk => disk.is_folder(path)) }

// One file, named f.
pub fn with_file(contents: Str, scene: fn()) { with_files([("f", contents)], scene) }

pub fn apply_edits(edits: Str, command: Str = "apply") -> CommandResult {
  run_command(command, input: "--- a/f\n+++ b/f\n{edits}")
}

pub fn expect_refusal(contents: Str, edits: Str, finding: Str, command: Str = "apply") {
  with_file(contents, () => {
    expect apply_edits(edits, command) == CommandResult {
      exit_code: 1,
      stderr: "f: {finding}\nwhole: the patch doesn't fit; no file changed\n",
    }

    expect read_file("f") == contents
  })
}

pub const sample = """
  --- a/src/x
  +++ b/src/x
  @@ -1,3 +1,3 @@
   a
  -b
  +B
   c
  --- /dev/null
  +++ b/new/y
  @@ -0,0 +1 @@
  +new
  --- a/old/z
  +++ /dev/null
  @@ -1 +0,0 @@
  -old

  """

// It fits both before and after the sample.
const other = "--- a/src/x\n+++ b/src/x\n@@ -1,2 +1,2 @@\n-top\n+TOP\n a\n"

// The file src/x becomes a folder, and the folder old becomes a file.
const trade = """
  diff --git a/src/x b/src/x/x
  rename from src/x
  rename to src/x/x
  diff --git a/old/z b/old
  rename from old/z
  rename to old

  """

pub const traded_tree: List<Text> = ["old=old|", "src/x/x=top|a|b|c|"]
pub const old_tree: List<Text> = ["old/z=old|", "src/x=top|a|b|c|"]
pub const new_tree: List<Text> = ["new/y=new|", "src/x=top|a|B|c|"]

// The old tree, and the three patches for it.
pub fn with_tree(scene: fn()) {
  with_files(
    [
      ("sample.patch", sample),
      ("other.patch", other),
      ("trade.patch", trade),
      ("src/x", "top\na\nb\nc\n"),
      ("old/z", "old\n"),
    ],
    scene,
  )
}

// More file operations than applying the sample takes.
pub const max_operations = 250

// Applies the sample, and calls `interrupt` with its process just before that file operation.
// Returns false if the run ended sooner.
pub fn interrupt_sample_at(operation: Int, interrupt: concurrent fn(Int)) -> Bool {
  (_, interrupted) =
    sim.pause_at_file_operation(operation, 1m, () => run_command("apply sample.patch"), interrupt)
  if operation == max_operations { expect interrupted is none }  // So no operation is left out.
  interrupted is not none
}

pub fn kill_sample_at(operation: Int) {
  _ = interrupt_sample_at(operation, caller => { _ = sim.kill(caller) })
}

// Leaves an installation in which old/z has been removed and src/x is in place, but not new/y.
pub fn interrupt_apply() {
  for operation in 1..=max_operations {
    kill_sample_at(operation)
    if read_file("src/x") == "top\na\nB\nc\n" {
      expect read_file("new/y") is none
      return
    }

    main_host().edit_disk(disk => disk.files.retain((path, _) => not path.starts_with(".whole")))
    write_file("old/z", "old\n")
  }

  expect false
}

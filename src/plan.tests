import ./patch

fn files_of(pairs: [(Str, Str)]) -> Files {
  Map.of(
    pairs,
    ((path, text)) => (TreePath.of(path) else panic("a safe path"), File { bytes: text.bytes }),
  )
}

fn verdict(text: Str, pairs: [(Str, Str)]) -> Verdict {
  decide(patch.parse(text, 0), files_of(pairs)).verdict
}

const change_x = "--- x\n+++ x\n@@ -1,2 +1,2 @@\n a\n-b\n+B\n"
const change_x_again = "--- x\n+++ x\n@@ -1,2 +1,2 @@\n a\n-B\n+C\n"
const create_y = "--- /dev/null\n+++ y\n@@ -0,0 +1 @@\n+new\n"
const delete_z = "--- z\n+++ /dev/null\n@@ -1 +0,0 @@\n-old\n"

test "a patch changes, creates and deletes files, once" {
  text = "{change_x}{create_y}{delete_z}"
  patched = [("x", "a\nB\n"), ("y", "new\n")]
  expect verdict(text, [("x", "a\nb\n"), ("z", "old\n")]) == :apply(files_of(patched))
  expect verdict(text, patched) == :already_applied
}

test "one change that doesn't fit refuses them all" {
  expect verdict("{create_y}{change_x}", []) == :no_fit
  expect verdict("{create_y}{change_x}", [("x", "a\nc\n")]) == :no_fit
  expect verdict("{create_y}{change_x}", [("x", "a\nB\n")]) == :partly_applied
}

test "a file isn't replaced or deleted if it has lines that the patch doesn't know" {
  expect verdict(create_y, [("y", each("", "mine\n", "new\nmine\n"))]) == :no_fit
  expect verdict(delete_z, [("z", each("", "mine\n", "old\nmine\n", "old"))]) == :no_fit
  expect verdict(delete_z, [("z", "old\r\n")]) == :apply(Map())
}

test "a series is applied in order, and recognized as a whole" {
  series = "{change_x}{change_x_again}"
  expect verdict(series, [("x", "a\nb\n")]) == :apply(files_of([("x", "a\nC\n")]))
  expect verdict(series, [("x", "a\nC\n")]) == :already_applied
  expect verdict(series, [("x", "a\nB\n")]) == :partly_applied
}

test "a patch that would apply a second time isn't applied the first" {
  no_context = "--- x\n+++ x\n@@ -1 +0,0 @@\n-a\n"
  expect verdict(no_context, [("x", "a\nb\na\n")]) == :would_repeat
  expect verdict(no_context, [("x", "a\nb\n")]) == :apply(files_of([("x", "b\n")]))
}

const rename_x = "diff --git x w\nrename from x\nrename to w\n"
const make_executable = "diff --git x x\nold mode 100644\nnew mode 100755\n"

test "a renamed file keeps its drift, and replaces nothing" {
  text = "{rename_x}{change_x.replace("+++ x", "+++ w")}"
  expect verdict(text, [("x", "0\na\nb\n")]) == :apply(files_of([("w", "0\na\nB\n")]))
  expect verdict(text, [("w", "0\na\nB\n")]) == :already_applied
  expect verdict(text, [("w", "0\na\nb\n")]) == :partly_applied
  expect verdict(text, [("x", "a\nb\n"), ("w", "mine\n")]) == :no_fit
  expect verdict(text, []) == :no_fit
}

test "a change of mode is made once, and doesn't hold up the file's edits" {
  var files = files_of([("x", "a\nb\n")])
  sections = patch.parse(make_executable, 0)
  var executable = copy files
  for _, edit file in executable { file.is_executable = true }
  expect decide(sections, files).verdict == :apply(executable)
  expect decide(sections, executable).verdict == :already_applied
  expect decide(patch.parse("{make_executable}{change_x}", 0), executable).verdict is :apply(_)
}

import system { FakeDisk }
import unix
import ./plan { File }
import ./tree_path { TreePath }

with Fs, Disk, FileInfo, FileControl = FakeDisk.new(), Process = unix.FakeProcess.new()

const some_file = File { bytes: [] }

fn creating(path: TreePath) -> Change { Change { path, before: none, after: some_file } }

fn removing(path: TreePath) -> Change { Change { path, before: some_file, after: none } }

fn prepare() {
  io.make_folders("d/e")
  io.save("d/e/f", "")
}

fn obstacle(changes: [Change]) -> Text {
  check(io.Folder.open_to_edit("."), ".", changes) catch e { return "{e.path}: {e.reason.name}" }
  "none"
}

test "a file and a folder can trade a name only if the patch clears it" {
  prepare()
  expect obstacle([creating("d/e/f/g")]) == "d/e/f: not_folder"
  expect obstacle([creating("d/e/f/g"), removing("d/e/f")]) == "none"
  expect obstacle([creating("d")]) == "d: is_folder"
  expect obstacle([creating("d"), removing("d/e/f")]) == "none"
  io.make_folders("d/mine")
  expect obstacle([creating("d"), removing("d/e/f")]) == "d: not_empty"
}

test "a file or a folder that can't be written is found" {
  prepare()
  file_details.chmod("d/e/f", 0o444)
  expect obstacle([removing("d/e/f")]) == "d/e/f: denied"
  file_details.chmod("d", 0o555)
  expect obstacle([creating("d/new/g")]) == "d: denied"
}

test "a folder on another disk is found" {
  prepare()
  Fs.mount("d/e")
  expect obstacle([creating("d/e/g")]) == "d/e: cross_device"
}

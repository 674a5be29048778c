import system { FakeDisk }
import ./plan { File }

with Fs, Disk, FileInfo, FileControl = FakeDisk.new()

fn file(text: Str) -> File? { File { bytes: text.bytes } }

// Puts the old versions on the disk.
fn prepare() -> (io.Folder, List<Change>) {
  io.make_folders("old/deep")
  io.save("x", "1")
  io.save("old/deep/z", "2")
  changes: List<Change> = [
    Change { path: "x", before: file("1"), after: file("3") },
    Change { path: "new/deep/y", before: none, after: file("4") },
    Change { path: "old/deep/z", before: file("2"), after: none },
  ]
  (io.Folder.open_to_edit("."), changes)
}

fn listing(root: io.Folder) -> Text {
  entries = root.walk(enter: _ => true).filter(entry => entry.stat.kind == :file)
  entries.map(entry => "{entry.name}={root.read_text(entry.name)}").join(" ")
}

const old_tree = "old/deep/z=2 x=1"
const new_tree = "new/deep/y=4 x=3"

test "files are replaced, created and removed, with their folders" {
  (root, changes) = prepare()
  land(root, changes)
  Disk.restart(each(0..5))
  expect listing(io.Folder.open_to_edit(".")) == new_tree
  expect io.list_names(".") == ["new", "x"]
}

test "a full disk changes nothing" {
  (root, changes) = prepare()
  Fs.free_bytes = each(0, 1, 2)
  expect land(root, changes) fails io.Error { reason: :full, .. }
  expect listing(root) == old_tree and not root.exists(staging_folder)
}

test "a file that has changed since it was read stops everything" {
  (root, changes) = prepare()
  io.save("x", "mine")
  expect land(root, changes) fails io.Error { reason: :changed, .. }
  expect listing(root) == "old/deep/z=2 x=mine"
}

test "a file keeps its permissions, even when it's renamed or made executable" {
  io.save("x", "1")
  (before, is_executable, after) =
    each((0o640, false, 0o640), (0o640, true, 0o750), (0o755, false, 0o644))
  file_details.chmod("x", before)
  root = io.Folder.open_to_edit(".")
  renamed = File { bytes: "2".bytes, is_executable, origin: "x" }
  land(root, [
    Change { path: "x", before: tree.read_file(root, "x"), after: none },
    Change { path: "y", before: none, after: renamed },
  ])
  expect file_details.metadata_in(root, "y")?.mode == after
}

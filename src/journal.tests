import system { FakeDisk }
import unix
import ./file_set { File }

with Fs, Disk, FileInfo, FileControl = FakeDisk.new(), Process = unix.FakeProcess.new()

fn file(text: Str) -> File? { File { bytes: text.bytes } }

// Puts the old versions on the disk.
fn prepare() -> (io.Folder, List<Change>) {
  io.make_folders("old/deep")
  io.save("x", "1")
  io.save("old/deep/z", "2")
  changes: List<Change> = [
    Change { path: "x", before: file("1"), after: file("3") },
    Change { path: "new/deep/y", before: none, after: file("4") },
    Change { path: "old/deep/z", before: file("2"), after: none },
  ]
  (io.Folder.open_to_edit("."), changes)
}

fn listing(root: io.Folder) -> Text {
  entries = root.walk(enter: _ => true).filter(entry => entry.stat.kind == :file)
  entries.map(entry => "{entry.name}={root.read(entry.name).utf8_lossy()}").join(" ")
}

const old_tree = "old/deep/z=2 x=1"
const new_tree = "new/deep/y=4 x=3"

test "files are replaced, created and removed, with their folders" {
  (root, changes) = prepare()
  land(root, changes)
  Disk.restart(each(0..5))
  expect listing(io.Folder.open_to_edit(".")) == new_tree
  expect io.list_names(".") == ["new", "x"]
}

test "a full disk changes nothing" {
  (root, changes) = prepare()
  Fs.free_bytes = each(0, 1, 2)
  expect land(root, changes) fails io.Error { reason: :full, .. }
  expect listing(root) == old_tree and not root.exists(staging_folder)
}

test "a file that has changed since it was read stops everything" {
  (root, changes) = prepare()
  (path, expected): (Path, Str) =
    each(("x", "old/deep/z=2 x=mine"), ("old/deep/z", "old/deep/z=mine x=1"))
  io.save(path, "mine")
  expect land(root, changes) fails io.Error { reason: :changed, .. }
  expect listing(root) == expected
}

test "a file keeps its permissions, even when it's renamed or made executable" {
  io.save("x", "1")
  (before, is_executable, after) =
    each((0o640, false, 0o640), (0o640, true, 0o750), (0o755, false, 0o644))
  file_details.chmod("x", before)
  root = io.Folder.open_to_edit(".")
  renamed = File { bytes: "2".bytes, is_executable, origin: "x" }
  land(root, [
    Change { path: "x", before: tree.read_file(root, "x"), after: none },
    Change { path: "y", before: none, after: renamed },
  ])
  expect file_details.metadata_in(root, "y")?.mode == after
}

test "a file that's read and patched keeps its permissions" {
  io.save("x", "1")
  mode = each(0o600, 0o654, 0o710)
  file_details.chmod("x", mode)
  root = io.Folder.open_to_edit(".")
  before = tree.read_file(root, "x") else panic("it was just saved")
  expect before.is_executable == (mode == 0o710)
  land(root, [Change { path: "x", before, after: File { ..before, bytes: "2".bytes } }])
  expect file_details.metadata_in(root, "x")?.mode == mode
}

// A file's own mode may be open to all, if its folder in the tree is what keeps it private.
test "other users can't read what's staged" {
  (root, changes) = prepare()
  _ = stage(root, changes)
  expect file_details.metadata_in(root, staging_folder)?.mode == 0o700
}

test "a restart installs nothing if any staged file is damaged" {
  (root, changes) = prepare()
  _ = stage(root, changes)
  root.rename(draft_path, intent_path)
  root.save(staged_path(each("x", "new/deep/y")), "junk")
  before = listing(root)
  expect recover(root) fails Unfinished.damaged
  expect listing(root) == before
}

test "an emptied folder that can't be removed doesn't stop an installation" {
  (root, changes) = prepare()
  file_details.chmod("old", 0o555)
  land(root, changes)
  expect listing(root) == new_tree and root.exists("old/deep")
}

// Whoever owns the top, or can write in it when it isn't sticky, could replace any folder in it.
test "a staging folder is only used if its owner could have changed the tree anyway" {
  (root, changes) = prepare()
  (top_owner, staging_owner, is_sticky) = (each(0, 5), each(0, 5, 6), each(false, true))
  is_restart = each(false, true)
  if is_restart {
    _ = stage(root, changes)
    root.rename(draft_path, intent_path)
  } else {
    root.make_folders(staging_folder)  // It appears after this run has looked for one.
  }

  file_details.set_metadata(root, staging_folder, user: staging_owner)
  file_details.set_metadata(root, mode: if is_sticky { 0o1777 } else { 0o777 }, user: top_owner)
  {
    if is_restart { _ = recover(root) } else { land(root, changes) }
  } catch _ {}

  is_stranger = is_sticky and staging_owner != 0 and staging_owner != top_owner
  expect listing(root).ends_with(if is_stranger { old_tree } else { new_tree })
}

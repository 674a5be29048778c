import system { FakeDisk }
import unix
import ./file_set { File }
import ./tree_path { TreePath }

with Fs, Disk, FileInfo, FileControl = FakeDisk.new(), Process = unix.FakeProcess.new()

const some_file = File { bytes: [] }

fn creating(path: TreePath) -> Change { Change { path, before: none, after: some_file } }

fn removing(path: TreePath) -> Change { Change { path, before: some_file, after: none } }

fn prepare() {
  io.make_folders("d/e")
  io.save("d/e/f", "")
}

fn obstacle(changes: [Change]) -> Text {
  check(io.Folder.open_to_edit("."), ".", changes) catch e { return "{e.path}: {e.reason.name}" }
  "none"
}

test "a file and a folder can trade a name only if the patch clears it" {
  prepare()
  expect obstacle([creating("d/e/f/g")]) == "d/e/f: not_folder"
  expect obstacle([creating("d/e/f/g"), removing("d/e/f")]) == "none"
  expect obstacle([creating("d")]) == "d: is_folder"
  expect obstacle([creating("d"), removing("d/e/f")]) == "none"
  io.make_folders("d/mine")
  expect obstacle([creating("d"), removing("d/e/f")]) == "d: not_empty"
}

test "a file or a folder that can't be written is found" {
  prepare()
  file_details.chmod("d/e/f", 0o444)
  expect obstacle([removing("d/e/f")]) == "d/e/f: denied"
  file_details.chmod("d", 0o555)
  expect obstacle([creating("d/new/g")]) == "d: denied"
}

test "a file can't take a folder's name if a read-only folder would be left inside it" {
  io.make_folders("d/e/g")
  io.save("d/e/g/f", "")
  read_only: Path = each("d", "d/e")
  file_details.chmod(read_only, 0o555)
  expect obstacle([creating("d"), removing("d/e/g/f")]) == "{read_only.display()}: denied"
}

test "a folder on another disk is found" {
  prepare()
  Fs.mount("d/e")
  expect obstacle([creating("d/e/g")]) == "d/e: cross_device"
}

const me = 1000
const someone = 2000

// Gives `folder` to `owner`, makes it sticky, and lets anyone write in it.
fn make_sticky(folder: Path, owner: Int) {
  file_details.chown(folder, owner, none)
  file_details.chmod(folder, 0o1777)
}

test "in a sticky folder, a file can only be replaced by root or by one of the two owners" {
  prepare()
  (user, folder_owner, file_owner) = (each(0, me), each(me, someone), each(me, someone))
  is_sticky = each(false, true)
  file_details.chown("d/e/f", file_owner, none)
  file_details.chown("d/e", folder_owner, none)
  file_details.chmod("d/e", if is_sticky { 0o1777 } else { 0o777 })
  Process.own_user = user

  is_denied = is_sticky and user == me and folder_owner == someone and file_owner == someone
  change = each(removing("d/e/f"), Change { ..removing("d/e/f"), after: some_file })
  expect obstacle([change]) == if is_denied { "d/e/f: denied" } else { "none" }
  expect obstacle([creating("d/e/g")]) == "none"
}

test "in a sticky folder, it's the capability that counts, and not being root" {
  prepare()
  file_details.chown("d/e/f", someone, none)
  make_sticky("d/e", someone)
  Process.own_user = each(0, me)
  (mask, expected) = each(("000001fffffffff7", "d/e/f: denied"), ("0000000000000008", "none"))
  Fs.write_file("/proc/self/status", "CapPrm:\t000001ffffffffff\nCapEff:\t{mask}\n")
  expect obstacle([removing("d/e/f")]) == expected
}

test "the top of the tree can be sticky too" {
  io.save("f", "")
  file_details.chown("f", someone, none)
  make_sticky(".", someone)
  Process.own_user = me
  expect obstacle([removing("f")]) == "f: denied"
}

test "a file can't take the name of a folder that a sticky folder keeps from being removed" {
  prepare()
  (sticky, kept): (Path, Path) = each((".", "d"), ("d", "d/e"))
  owner = each(me, someone)
  file_details.chown(kept, owner, none)
  make_sticky(sticky, someone)
  Process.own_user = me
  expect obstacle([creating("d"), removing("d/e/f")])
    == if owner == me { "none" } else { "{kept.display()}: denied" }
}

// A bind mount has the same device as the tree, and only its mount's number differs.
test "a folder or a file that's mounted from the same disk is found" {
  prepare()
  (mounts, expected) =
    each(([1, 1], "none"), ([2], "d/e: cross_device"), ([1, 2], "d/e/f: cross_device"))
  for mount in mounts {
    FileInfo.id_of.answer_next(:ok(unix.FileIdentity { mount, created: none }))
    FileInfo.id_of.answer_next(:ok(unix.FileIdentity { mount: 1, created: none }))
  }

  expect obstacle([removing("d/e/f")]) == expected
}

test "a mount that can't be looked up refuses the patch" {
  prepare()
  FileInfo.id_of.answer_next(:failed(:denied))
  expect obstacle([creating("d/g")]) == "d: denied"
}

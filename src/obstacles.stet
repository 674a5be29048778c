// Looks for anything that would stop an installation halfway, while it can still be refused whole.
import file_details
import io
import system { OpenFile }
import unix { FileInfo, Metadata, Process }
import ./file_set { Change }
import ./tree_path

// `top` is the path that `root` was opened by.
pub fn check(root: io.Folder, top: Path, changes: [Change]) {
  removed = Set.of(changes.filter(change => change.after is none).map(change => Text(change.path)))
  emptied = Set.of(removed.keys().flat_map(path => tree_path.folders_above(path)))
  survey = Survey { root, top, removed, emptied }
  for change in changes {
    survey.check_folder(survey.nearest_folder(change.path))
    if change.before is not none {
      survey.check_file(change.path)
    } else if root.exists(change.path) {
      survey.check_emptied(change.path)
    }
  }
}

// A real run learns this by making the staging folder, wherever its changes are.
pub fn check_may_stage(root: io.Folder, top: Path) {
  if FileInfo.check_access(top, :write) is :failed(reason) {
    fail root.error(tree_path.staging_folder, reason)
  }
}

// `emptied` has the folders above the files that are `removed`.
type Survey { root: read io.Folder, top: Path, removed: Set<Text>, emptied: Set<Text> }

// Returns the deepest folder above `path` that exists. Those below it have to be made.
fn Survey.nearest_folder(self, path: Str) -> Text {
  for folder in tree_path.folders_above(path) {
    stat = @root.stat(folder) else continue
    if stat.kind == :folder { return folder }
    if not @removed.has(folder) { fail @root.error(folder, :not_folder) }
  }

  ""
}

// A rename can't cross mounts, even two of one disk, or the subvolumes of one mount.
fn Survey.check_folder(self, path: Str) {
  @check_writable(path)
  if path == "" { return }

  folder = @root.subfolder(path)
  @check_mount(path, folder.handle)
  if folder.stat()?.device != @root.stat()?.device { fail @root.error(path, :cross_device) }
}

fn Survey.check_file(self, path: Str) {
  @check_writable(path)
  @check_mount(path, @root.open(path).handle)
  @check_sticky(path)
}

// In a sticky folder, it takes a capability to replace or remove what isn't one's own.
fn Survey.check_sticky(self, path: Str) {
  holder = @metadata(@nearest_folder(path))
  if not is_sticky(holder) or [holder.user, @metadata(path).user].has(Process.user()) { return }
  if not may_act_as_owner() { fail @root.error(path, :denied) }
}

// In a folder like /tmp, anyone can make a staging folder, and have us install what they couldn't.
pub fn may_trust_staging(root: io.Folder) -> Bool {
  top = file_details.metadata_of(root)
  if not is_sticky(top) { return true }
  staging = file_details.metadata_in(root, tree_path.staging_folder) else return false
  staging.user == Process.user() or staging.user == top.user
}

fn is_sticky(folder: Metadata) -> Bool { (folder.mode & 0o1000) != 0 }

const cap_fowner = 1 << 3

// Root in a container often lacks CAP_FOWNER. Without /proc, it's taken to have it.
fn may_act_as_owner() -> Bool {
  status = io.read("/proc/self/status") catch io.Error { reason: :missing, .. } {
    return Process.user() == 0
  }

  for line in status.split('\n') {
    if line.strip_prefix("CapEff:") is some(bits) {
      return bits.trim().parse_digits(16) is some(mask) and (mask & cap_fowner) != 0
    }
  }

  false
}

// A file can take a folder's name if removing the patch's files takes that folder with them.
fn Survey.check_emptied(self, folder: Str) {
  if not @emptied.has(folder) { fail @root.error(folder, :is_folder) }
  @check_folder(folder)
  @check_sticky(folder)
  for entry in @root.walk(folder, enter: _ => true) {
    path = "{folder}/{entry.name}"
    if @emptied.has(path) {
      @check_folder(path)
      @check_sticky(path)
    } else if not @removed.has(path) {
      fail @root.error(folder, :not_empty)
    }
  }
}

fn Survey.check_writable(self, path: Str) {
  whole_path = if path == "" {
    @top
  } else {
    @top.inside(path) else panic("a tree's paths are inside it")
  }

  if FileInfo.check_access(whole_path, :write) is :failed(reason) { fail @root.error(path, reason) }
}

fn Survey.check_mount(self, path: Str, opened: OpenFile) {
  match (FileInfo.id_of(opened), FileInfo.id_of(@root.handle)) {
    (:ok(its), :ok(ours)) => if its.mount != ours.mount { fail @root.error(path, :cross_device) }
    (:failed(reason), _) | (_, :failed(reason)) => fail @root.error(path, reason)
    else => {}  // Linux before 5.8 doesn't say.
  }
}

fn Survey.metadata(self, path: Str) -> Metadata {
  if path == "" { return file_details.metadata_of(@root) }
  file_details.metadata_in(@root, path) else fail @root.error(path, :changed)
}

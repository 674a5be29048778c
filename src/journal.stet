// Makes all of a set of changes or none, even across a kill or a power cut.
//
// 1. Each new version and a draft of the intent are written to the staging folder, and synced.
// 2. The draft is renamed. Before this the tree is untouched, and after it the work gets finished.
// 3. The files are moved into place and synced, and then the staging folder is removed.
//
// The caller holds the tree's lock.
import bytes
import file_changes
import file_details
import io
import sha256
import ./file_set { Change, File }
import ./intent { Fingerprint, Intent, Step }
import ./obstacles
import ./tree
import ./tree_path { TreePath, is_above, is_in_staging, staging_folder }

const draft_path = "{staging_folder}/draft"
const intent_path = "{staging_folder}/intent"

// A file is staged under its own path, so that the disk refuses a name that it can't hold, or two
// that clash, before the intent is recorded.
fn staged_path(path: Str) -> Text { "{staging_folder}/files/{path}" }

// The tree may be part old and part new. Any other failure leaves it as it was.
pub type Unfinished = disk(io.Error) | edited(TreePath) | reverted(TreePath) | damaged | foreign

pub fn land(root: io.Folder, changes: [Change]) {
  // The tree is only touched once everything is staged and the intent is on the disk.
  claim before io.Folder.rename(_, from, _, _, _) { from != draft_path or stage returned _ }
  claim before install(_, _) {
    io.Folder.rename(from: draft_path, to: intent_path, durable: true) returned _
  }

  claim never uses files except [stage, io.Folder.rename, install, discard_staging]
  claim before io.Folder.rename(_, from, to, _, _) {
    (from == draft_path and to == intent_path)
      or io.Folder.rename(from: draft_path, to: intent_path, durable: true) returned _
  }

  // Once the intent may be on the disk, what was staged is kept until it has all been installed.
  claim before discard_staging(_) {
    io.Folder.rename never called or io.Folder.remove(path: intent_path, durable: true) returned _
  }

  // The steps that are installed are those that were staged, and only `Unfinished` can stop them.
  claim before install(_, steps) { stage(changes: changes) returned steps }
  claim if succeeds { install returned _ }
  claim if fails io.Error(_) { io.Folder.rename never called }

  steps = stage(root, changes) catch e {
    discard_staging(root) catch _ {}  // The next run tries again, and e says more.
    fail e
  }

  {
    root.rename(draft_path, intent_path)
    install(root, steps)
  } catch io.Error(e) {
    fail Unfinished.disk(e)
  }
}

// Finishes an installation that was cut short, and returns whether there was one. What a run staged
// without recording its intent is thrown away, except by a dry run.
pub fn recover(root: io.Folder, is_dry_run: Bool = false) -> Bool {
  // What was staged is only thrown away if there's no intent, or once it has all been installed.
  claim never uses files except [files.read, io.Folder.sync, install, discard_staging]
  claim before discard_staging(_) {
    io.Folder.exists(path: intent_path) returned false
      or io.Folder.remove(path: intent_path, durable: true) returned _
  }

  // A dry run changes nothing unless there's an intent.
  claim before install(_, _) { io.Folder.exists(path: intent_path) returned true }
  claim before discard_staging(_) {
    not is_dry_run or io.Folder.exists(path: intent_path) returned true
  }

  // It never returns with an intent unfinished, and installs just the steps that were recorded.
  claim if succeeds {
    install returned _
      or io.Folder.exists(path: staging_folder) returned false
      or io.Folder.exists(path: intent_path) returned false
  }

  claim before install(_, _) { obstacles.may_trust_staging returned true }
  claim before install(_, steps) {
    io.Folder.sync(path: staging_folder) returned _
      and any io.Folder.read(_, path, _) returned record {
        path == intent_path and bytes.try_decode<Intent>(record)?.steps == steps
      }
  }

  if not root.exists(staging_folder) {
    root.sync()  // The last run may have died between removing the folder and syncing that.
    return false
  }

  {
    if not obstacles.may_trust_staging(root) { fail Unfinished.foreign }
    if not root.exists(intent_path) {
      if not is_dry_run { discard_staging(root) }
      return false
    }

    resume(root)
  } catch io.Error(e) {
    fail Unfinished.disk(e)
  }

  true
}

fn resume(root: io.Folder) {
  Intent { steps } = bytes.try_decode<Intent>(root.read(intent_path)) else fail Unfinished.damaged

  // Anything may have happened since, so look at every step before going on with any.
  for step in steps {
    if is_to_do(root, step) and step.after is some(wanted) {
      digest = sha256.sha256(root.read(staged_path(step.path)))
      if digest != wanted.digest { fail Unfinished.damaged }
    }
  }

  // The last run may have died between recording its intent and syncing that.
  root.sync(staging_folder)
  install(root, steps)
}

fn stage(root: io.Folder, changes: [Change]) -> List<Step> {
  // Nothing is written outside the staging folder.
  claim never uses files except [
    files.read,
    io.Folder.make_folders,
    io.Folder.stage,
    file_details.set_metadata,
    io.Folder.sync_all,
  ]
  claim before io.Folder.make_folders(path: path) {
    is_in_staging(path) and io.Folder.sync_all never called
  }

  claim before io.Folder.stage(at: at) { is_in_staging(at) and io.Folder.sync_all never called }
  claim before io.Folder.stage(at: _) { obstacles.may_trust_staging returned true }
  claim before file_details.set_metadata(path: path) {
    is_in_staging(path) and io.Folder.sync_all never called
  }

  // The draft has a step for each change. It and every new version are written, and then synced
  // along with the folders that hold them.
  claim if succeeds {
    result == changes.map(change => intent.step_for(change))
      and io.Folder.make_folders(path: staging_folder, durable: true) returned _
      and is_written(draft_path, bytes.encode(Intent { steps: result }))
      and is_synced(draft_path)
  }

  claim if succeeds {
    every change in changes {
      if change.after is some(file) {
        is_written(staged_path(change.path), file.bytes)
          and is_synced(staged_path(change.path))
          and every folder: Text {
            if is_above(folder, staged_path(change.path)) { is_synced(folder) }
          }
      }
    }
  }

  steps = changes.map(change => intent.step_for(change))
  files = steps.filter(step => step.after is not none).map(step => staged_path(step.path))
  folders = folders_above(files).keys()

  prove every file in files { is_above(staging_folder, file) }
  prove every folder in folders { files.any(file => is_above(folder, file)) }
  prove every folder in folders { is_in_staging(folder) } by {
    if files.first_where(file => is_above(folder, file)) is some(file) {
      tree_path.stays_in_staging(folder, file)
    }
  }

  prove every i, change in changes {
    if change.after is not none {
      steps[i].after is not none and files.has(staged_path(change.path))
    }
  }

  prove every change in changes {
    every folder: Text {
      if change.after is not none and is_above(folder, staged_path(change.path)) {
        folders.has(folder)
      }
    }
  }

  root.make_folders(staging_folder, mode: 0o700)
  if not obstacles.may_trust_staging(root) { fail root.error(staging_folder, :denied) }
  for folder in folders { root.make_folders(folder, durable: false) }
  for i, change in changes {
    invariant every done in changes[..i] {
      if done.after is some(file) { is_written(staged_path(done.path), file.bytes) }
    }

    if change.after is some(file) { stage_file(root, file, staged_path(change.path)) }
  }

  root.stage(draft_path, bytes.encode(Intent { steps }), at: draft_path, durable: false)
  root.sync_all(files + folders + [Text(draft_path)])

  // An editor doesn't take our lock, and this is the last moment to back out.
  for step in steps {
    if current(root, step.path) != step.before { fail root.error(step.path, :changed) }
  }

  steps
}

spec fn is_written(path: [u8], contents: [u8]) -> Bool {
  any io.Folder.stage(data: written, at: at) returned _ { at == path and written == contents }
}

spec fn is_synced(path: [u8]) -> Bool {
  any io.Folder.sync_all(_, paths) returned _ { paths.any(each => each == path) }
}

fn stage_file(root: io.Folder, file: File, at: Str) {
  origin = file.origin else at
  root.stage(
    origin,
    file.bytes,
    at,
    mode: if file.is_executable { 0o777 } else { 0o666 },
    durable: false,
  )
  mode = (file_details.metadata_in(root, at) else fail root.error(at, :missing)).mode
  if tree.is_executable(mode) != file.is_executable {
    // Whoever may read it may run it.
    wanted = if file.is_executable { mode | ((mode & 0o444) >> 2) } else { mode & ~0o111 }
    file_details.set_metadata(root, at, mode: wanted)
  }
}

// Removals come first, since a folder may take a file's name or a file a folder's.
fn install(root: io.Folder, steps: [Step]) {
  // A file is only removed or replaced just after it was found to hold nothing of the user's.
  claim before io.Folder.remove(_, path, _) {
    path == intent_path or (last is_to_do(_, step) returned true and step.path == path)
  }

  claim before move_into_place(_, step) {
    last is_to_do(_, checked) returned true and checked == step
  }

  // Apart from making folders and removing empty ones, it only carries out the steps.
  claim never uses files except [
    files.read,
    io.Folder.remove,
    move_into_place,
    io.Folder.make_folders,
    io.Folder.remove_folder_if_empty,
    sync_folders,
    discard_staging,
  ]
  claim before move_into_place(_, step) { steps.has(step) and step.after is not none }
  claim before io.Folder.remove(_, path, _) {
    path == intent_path or steps.any(step => step.path == path and step.after is none)
  }

  // The intent goes only when every step is done, and the folders have been synced since.
  claim before io.Folder.remove(_, path, _) {
    if path == intent_path {
      (every step in steps { is_done(step) })
        and (after is_to_do(_, _) returned _ { has_synced_folders() })
        and (after io.Folder.remove(_, _, _) returned _ { has_synced_folders() })
        and (after move_into_place(_, _) returned _ { has_synced_folders() })
    }
  }

  // A file is only moved into a new folder once that's synced.
  claim before move_into_place(_, _) {
    after io.Folder.make_folders(_, _, _, _) returned _ { has_synced_folders() }
  }

  claim before file_changes.sync_reachable(_, folders) {
    every step in steps {
      every folder: Text {
        if is_above(folder, step.path) { folders.has(folder) }
      }
    }
  }

  claim before discard_staging(_) {
    io.Folder.remove(path: intent_path, durable: true) returned _
  }

  claim if succeeds {
    io.Folder.remove(path: intent_path, durable: true) returned _
  }

  removals = steps.filter(step => step.after is none)
  writes = steps.filter(step => step.after is not none)
  needed = folders_above(writes.map(step => Text(step.path)))
  touched = folders_above(steps.map(step => Text(step.path))).keys().sorted()

  prove every step in steps { step.path != intent_path } by {
    tree_path.is_not_in_staging(step.path)
  }

  for i, step in removals {
    invariant every earlier in removals[..i] { is_done(earlier) }

    if is_to_do(root, step) { root.remove(step.path, durable: false) }
  }

  for folder in reverse touched {
    if not needed.has(folder) { prune(root, folder) }
  }

  // A file that's moved into a folder would be lost with it, so new folders are synced first.
  for folder in needed { root.make_folders(folder, durable: false) }
  sync_folders(root, touched)

  for i, step in writes {
    invariant every earlier in removals { is_done(earlier) }
    invariant every earlier in writes[..i] { is_done(earlier) }

    if is_to_do(root, step) { move_into_place(root, step) }
  }

  sync_folders(root, touched)
  root.remove(intent_path)
  discard_staging(root)
}

spec fn is_done(step: Step) -> Bool {
  is_to_do(step: step) returned false
    or if step.after is none {
      io.Folder.remove(path: step.path) returned _
    } else {
      move_into_place(step: step) returned _
    }
}

spec fn has_synced_folders() -> Bool {
  file_changes.sync_reachable returned _ and io.Folder.sync(path: "") returned _
}

fn move_into_place(root: io.Folder, step: Step) {
  // The staged version takes the file's name. A file that's new never replaces one.
  claim never uses files except [io.Folder.rename, io.Folder.rename_new]
  claim before io.Folder.rename(_, from, to, _, _) {
    from == staged_path(step.path) and to == step.path and step.before is not none
  }

  claim before io.Folder.rename_new(_, from, to, _, _) {
    from == staged_path(step.path) and to == step.path
  }

  claim if succeeds {
    io.Folder.rename returned _ or io.Folder.rename_new returned _
  }

  if step.before is none {
    root.rename_new(staged_path(step.path), step.path, durable: false)
  } else {
    root.rename(staged_path(step.path), step.path, durable: false)
  }
}

// A patch has no words for folders, so one that it empties goes if it may.
fn prune(root: io.Folder, folder: Str) {
  _ = root.remove_folder_if_empty(folder, durable: false) catch e {
    if e.reason is not (:denied | :busy | :not_folder) { fail e }
  }
}

fn folders_above(paths: [Text]) -> Set<Text> {
  claim every folder: Text {
    result.has(folder) == paths.any(path => is_above(folder, path))
  }

  Set.of(paths.flat_map(path => tree_path.folders_above(path)))
}

fn sync_folders(root: io.Folder, folders: [Text]) {
  file_changes.sync_reachable(root, folders)
  root.sync()
}

fn is_to_do(root: io.Folder, step: Step) -> Bool {
  claim if succeeds and result {
    last current(_, path) returned found
      and path == step.path
      and (found is none or found == step.before)
  }

  // A step is only skipped if its result is there, or its staged file has been moved away.
  claim if succeeds and not result {
    last current(_, path) returned found
      and path == step.path
      and (found == step.after
        or (step.after is not none
          and io.Folder.exists(path: staged_path(step.path)) returned false))
  }

  match step.progress(current(root, step.path), root.exists(staged_path(step.path))) {
    :to_do => true
    :done => false
    :edited => fail Unfinished.edited(step.path)
    :reverted => fail Unfinished.reverted(step.path)
  }
}

fn current(root: io.Folder, path: TreePath) -> Fingerprint? {
  tree.read_file(root, path).map(file => intent.fingerprint(file))
}

fn discard_staging(root: io.Folder) {
  claim never uses files except [io.Folder.remove_tree]
  claim before io.Folder.remove_tree(_, path, _) { path == staging_folder }

  root.remove_tree(staging_folder)
}

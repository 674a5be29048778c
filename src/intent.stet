// The record of an installation, and what each of its steps still needs after a crash.
import bytes { Bytes }
import sha256
import ./file_set { Change, File }
import ./tree_path { TreePath }

pub data Fingerprint { digest: [u8; 32], is_executable: Bool }

pub fn fingerprint(file: File) -> Fingerprint {
  Fingerprint { digest: sha256.sha256(file.bytes), is_executable: file.is_executable }
}

// The file at `path` goes from `before` to `after`, where none means that there's no file.
pub data Step { path: TreePath, before: Fingerprint?, after: Fingerprint? }

pub fn step_for(change: Change) -> Step {
  Step {
    path: change.path,
    before: change.before.map(file => fingerprint(file)),
    after: change.after.map(file => fingerprint(file)),
  }
}

pub data Intent { steps: List<Step> }
pub Intent is Bytes { is_saved = true }

pub type Progress =
  | to_do
  | done
  | edited    // someone has changed the file, and the step would destroy their work
  | reverted  // it was installed, and someone has put the old version back

// Installing moves the staged file away, so that shows whether it has happened even if someone has
// edited the new version since.
pub fn Step.progress(self, current: Fingerprint?, is_staged: Bool) -> Progress {
  // A step destroys only the version that the patch was applied to.
  claim if result == :to_do { current is none or current == @before }

  // An installation that nobody has disturbed always goes on.
  claim if current == @after or (current == @before and is_staged == (@after is not none)) {
    result == if current == @after { :done } else { :to_do }
  }

  if current == @after { return :done }
  if @after is not none and not is_staged {
    return if current == @before { :reverted } else { :done }
  }

  if current is none or current == @before { :to_do } else { :edited }
}

// The record of an installation, and what each of its steps still needs after a crash.
import bytes { Bytes }
import sha256
import ./plan { File }
import ./tree_path { TreePath }

pub data Fingerprint { digest: [u8; 32], is_executable: Bool }

pub fn fingerprint(file: File) -> Fingerprint {
  Fingerprint { digest: sha256.sha256(file.bytes), is_executable: file.is_executable }
}

// The file at `path` goes from `before` to `after`, where none means that there's no file. The new
// version is staged under the step's index.
pub data Step { path: TreePath, before: Fingerprint?, after: Fingerprint? }

pub data Intent { steps: List<Step> }
pub Intent is Bytes { is_saved = true }

pub type Progress =
  | to_do
  | done
  | edited    // someone has changed the file, and the step would destroy their work
  | reverted  // it was installed, and someone has put the old version back

// Installing moves the staged file away, so that shows whether it has happened even if someone has
// edited the new version since.
pub fn Step.progress(self, current: Fingerprint?, is_staged: Bool) -> Progress {
  if @after is none {
    return if current is none { :done } else if current == @before { :to_do } else { :edited }
  }

  if not is_staged {
    return if current == @before and current != @after { :reverted } else { :done }
  }

  if current is none or current == @before or current == @after { :to_do } else { :edited }
}

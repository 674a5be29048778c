// The files that a patch names, as they're held in memory, and how two versions of them differ.
import ./tree_path { TreePath }

// `origin` is the file on the disk whose permissions it keeps, unless it's new.
pub data File { bytes: List<u8>, is_executable: Bool = false, origin: TreePath? = none }

// Of the paths that a patch names, those that are files.
pub type Files = Map<TreePath, File>

// None means that there's no file.
pub data Change { path: TreePath, before: File?, after: File? }

pub fn changes(before: Files, after: Files) -> List<Change> {
  // There's one change for each file that differs, and no other.
  claim every path: TreePath {
    result.any(change => change.path == path) == (before.get(path) != after.get(path))
  }

  claim every change in result {
    change.before == before.get(change.path) and change.after == after.get(change.path)
  }

  claim every j in 0..result.size {
    every i in 0..j { result[i].path != result[j].path }
  }

  paths = Set.of(before.keys() + after.keys()).keys()
  differing = paths.filter(path => before.get(path) != after.get(path))
  prove every j in 0..paths.size {
    every i in 0..j { paths[i] != paths[j] }
  }

  prove every j in 0..differing.size {
    every i in 0..j { differing[i] != differing[j] }
  }

  differing.map(path => Change { path, before: before.get(path), after: after.get(path) })
}

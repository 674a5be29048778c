// Reads the files that a patch names. No link is followed, so nothing outside the tree is reached.
import io
import ./plan { File, Files }
import ./tree_path { TreePath }

// A folder counts as no file, since a patch may put one in place of the other.
pub fn read_file(root: io.Folder, path: TreePath) -> File? {
  stat = try root.stat(path)
  if stat.kind == :folder { return none }
  File { bytes: root.read(path) }
}

pub fn read_files(root: io.Folder, paths: Set<TreePath>) -> Files {
  var files: Files = Map()
  for path in paths {
    if read_file(root, path) is some(file) { files[path] = file }
  }

  files
}

// Reads the files that a patch names. No link is followed, so nothing outside the tree is reached.
import file_details
import io
import ./file_set { File, Files }
import ./tree_path { TreePath }

// A folder counts as no file, since a patch may put one in place of the other.
pub fn read_file(root: io.Folder, path: TreePath) -> File? {
  metadata = try file_details.metadata_in(root, path)
  if metadata.kind == :folder { return none }
  File { bytes: root.read(path), is_executable: is_executable(metadata.mode), origin: path }
}

pub fn is_executable(mode: Int) -> Bool { (mode & 0o100) != 0 }

pub fn read_files(root: io.Folder, paths: Set<TreePath>) -> Files {
  var files: Files = Map()
  for path in paths {
    if read_file(root, path) is some(file) { files[path] = file }
  }

  files
}

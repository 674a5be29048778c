// The paths that a patch may name.

// Results wait in this folder, at the top of the tree, until they're installed.
pub const staging_folder = ".whole-staging"

// A path such as a/b.txt that stays below the top of the tree. Each file has one spelling.
pub type TreePath = Text where is_safe(it)

fn is_safe(path: Str) -> Bool {
  not path.has(0) and path.split('/').all(name => is_safe_name(name))
}

// A file in .git can be a hook that git runs. Some disks ignore case.
fn is_safe_name(name: Str) -> Bool {
  name is not ("" | "." | "..")
    and not name.equals_no_case_ascii(".git")
    and not name.equals_no_case_ascii(staging_folder)
}

pub spec fn is_above(folder: [u8], path: [u8]) -> Bool {
  folder.size < path.size and folder == path[..folder.size] and path[folder.size] == '/'
}

pub spec fn is_in_staging(path: [u8]) -> Bool {
  path == staging_folder.bytes or is_above(staging_folder, path)
}

// Returns the folders that hold `path`, from the nearest outward, without the top of the tree.
pub fn folders_above(path: Str) -> List<Text> {
  claim every folder: Text { result.has(folder) == is_above(folder, path) }

  var folders = List<Text>(), rest = path
  while rest.cut_last('/') is (folder, some(_)) {
    invariant rest.size <= path.size and rest == path.bytes[..rest.size]
    invariant every found: Text {
      folders.has(found) == (is_above(found, path) and found.size >= rest.size)
    }

    folders.push(folder)
    rest = folder
  }

  folders
}

pub proof fn stays_in_staging(folder: [u8], path: [u8]) {
  require is_above(staging_folder, path), is_above(folder, path)
  claim is_in_staging(folder)
}

// A patch can't name the intent, or a staged file.
pub proof fn is_not_in_staging(path: TreePath) { claim not is_in_staging(path) }

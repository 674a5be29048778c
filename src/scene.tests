// Helpers for tests that run the real main on a simulated machine.
import server/scenarios { main_host }

// Returns every file but the patches, as "path=contents", with | for each newline.
pub fn snapshot() -> List<Text> {
  files = main_host().edit_disk(disk => disk.files)
  paths = files.keys().filter(path => not path.ends_with(".patch")).sorted()
  paths.map(path => "{path}={files[path].utf8_lossy().replace("\n", "|")}")
}

pub fn has_folder(path: Str) -> Bool { main_host().edit_disk(disk => disk.is_folder(path)) }

// Files and patches for tests to build their cases from.
import diff
import random
import ./file_set { File, Files }
import ./hunk { Hunk }
import ./patch { Section }
import ./source { Source }
import ./tree_path { TreePath }

// Returns a file with one word to a line.
pub fn lines_of(words: Str, ending: Str = "\n") -> Text {
  words.words().map(word => "{word}{ending}").join("")
}

// Returns a file with one letter to a line.
pub fn letter_lines(letters: Str) -> Text {
  letters.char_list().map(letter => "{letter}\n").join("")
}

// Returns the rows as lines, with `mark` before each.
pub fn marked(rows: [Str], mark: Str) -> Text { rows.map(row => "{mark}{row}\n").join("") }

// Returns lines that all differ.
pub fn numbered(name: Str, count: Int, ending: Str, mark: Str = "") -> Text {
  List.filled_by(count, i => "{mark}{name}.{i}{ending}").join("")
}

// Adds lines at the top, or removes them.
pub fn shifted(file: Str, drift: Int) -> Text {
  numbered("drift", max(drift, 0), "\n") + marked(file.lines()[max(-drift, 0)..], "")
}

pub fn random_lines(edit rng: random.Rng, count: Int, kinds: Int) -> Text {
  List.filled_by(count, _ => "{rng.below(kinds)}\n").join("")
}

// Replaces up to two lines with up to two others, of so few kinds that look-alikes are common.
pub fn scribble(edit rng: random.Rng, file: Str, kinds: Int) -> Text {
  rows = file.lines()
  at = rng.below(rows.size + 1)
  added = random_lines(edit rng, rng.below(3), kinds)
  marked(rows[..at], "") + added + marked(rows[min(at + rng.below(3), rows.size)..], "")
}

pub fn files_of(pairs: [(Str, Str)]) -> Files {
  Map.of(
    pairs,
    ((path, text)) => (TreePath.of(path) else panic("a safe path"), File { bytes: text.bytes }),
  )
}

// Returns a patch with a section for each step from one version to the next.
pub fn series_through(versions: [Text], name: Str = "x") -> Text {
  List
    .filled_by(versions.size - 1, i => diff.unified(versions[i], versions[i + 1], 3).utf8_lossy())
    .map(edits => "--- {name}\n+++ {name}\n{edits}")
    .join("")
}

// Reads a patch whose names have no prefixes.
pub fn sections_of(text: Str) -> List<Section> { patch.parse(text, 0).sections }

// Reads one edit, from its @@ line on.
pub fn hunk_of(text: Str) -> Hunk {
  var rest = Source.new(text)
  hunk.read(edit rest)
}

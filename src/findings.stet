// What was found for each change in a patch, and how that's reported.
import ./locate { State }
import ./tree_path { TreePath }
import ./trim { Trim }

pub table FileFinding | state: State | message: Str {
  to_create           | :pending     | "created"
  created             | :made        | "already created"
  to_delete           | :pending     | "deleted"
  deleted             | :made        | "already deleted"
  to_rename           | :pending     | "renamed"
  renamed             | :made        | "already renamed"
  to_change_mode      | :pending     | "mode changed"
  mode_changed        | :made        | "already has its new mode"
  missing             | :unclear     | "no such file"
  taken               | :unclear     | "can't be created, as it exists with other contents"
  not_executable      | :unclear     | "has the patch's lines already, but isn't executable"
  name_taken          | :unclear     | "exists, and so does the file that's to get its name"
  differs             | :unclear     | "can't be deleted, as its lines aren't the ones in the patch"
}

// Edits are numbered from 1 within their section, and positions count lines from 0. `at` is the
// first line that isn't ignored.
pub data Spot { number: Int, at: Size, moved: Int, ignored: Trim }

pub type Finding =
  | pending(Spot)
  | made(Spot)
  | unclear(number: Int, at: Size)
  | tie(number: Int, above: Size, below: Size)
  | no_match(number: Int)
  | needs_fuzz(number: Int, fuzz: Size, at: Size)
  | overlap(number: Int, other: Int)
  | file(FileFinding)

// One line of the report, which is in the order of the patch. Sections count from 0.
pub data Entry { section: Size, path: TreePath, finding: Finding }

// A change that can't be placed is `unclear`.
pub fn Finding.state(self) -> State {
  match self {
    :pending(_) => :pending
    :made(_) => :made
    :unclear(_, _) | :tie(_, _, _) | :no_match(_) | :needs_fuzz(_, _, _) | :overlap(_, _) =>
      :unclear
    :file(finding) => finding.state
  }
}

pub fn Finding.spot(self) -> Spot? {
  if self is :pending(spot) | :made(spot) { spot } else { none }
}

pub fn Finding.describe(self) -> Text {
  match self {
    :pending(spot) => "edit {spot.number} at {spot.describe()}"
    :made(spot) => "edit {spot.number} is already at {spot.describe()}"
    :unclear(number, at) =>
      "edit {number} matches at line {at + 1} both as made and as not yet made"
    :tie(number, above, below) =>
      "edit {number} matches equally well at lines {above + 1} and {below + 1}"
    :no_match(number) => "edit {number} has no match"
    :needs_fuzz(number, fuzz, at) =>
      "edit {number} has no match; --fuzz {fuzz} finds it at line {at + 1}"
    :overlap(number, other) => "edit {number} overlaps edit {other}"
    :file(finding) => finding.message
  }
}

fn Spot.describe(self) -> Text {
  fuzz = if @ignored.size() == 0 { "" } else { ", with fuzz {@ignored.size()}" }
  "line {@at + 1}, {@movement()}{fuzz}"
}

fn Spot.movement(self) -> Text {
  if @moved == 0 { return "not moved" }
  way = if @moved > 0 { "down" } else { "up" }
  unit = if @moved.abs() == 1 { "line" } else { "lines" }
  "moved {way} {@moved.abs()} {unit}"
}

// The text of a patch as it's being read, and what can be wrong with it.
import ./lines { Line }

pub table Problem | message: Str {
  bad_range       | "expected a line like @@ -1,3 +1,4 @@"
  short_edit      | "the edit has fewer lines than its @@ line says"
  long_edit       | "the edit has more lines than its @@ line says"
  cut_off         | "the patch ends in the middle of a line"
  after_last_line | "a line follows the one that was marked as having no newline"
  empty_edit      | "the edit changes nothing"
  bad_quotes      | "the file's name is badly quoted"
  nothing_left    | "--strip leaves nothing of the file's name"
  no_prefix       | "the names have no a/ and b/ to drop, as from git diff --no-prefix, so use -p0"
  long_name       | "the file's name is longer than Linux allows"
  unsafe_name     | "the file's name leads outside the folder, or into .git or .whole-staging"
  no_header       | "the edit has no --- and +++ lines to name its file"
  no_edits        | "no edit follows the file's name"
  absent_file     | "the edits have lines on a side where the file doesn't exist"
  binary          | "changes to binary files aren't supported"
  special_file    | "changes to symbolic links and submodules aren't supported"
  other_kind      | "diff gives no edits for an entry that has become another kind, so use git diff"
  copied          | "copies aren't supported, so make the patch without -C"
  bad_git_header  | "the diff --git header doesn't name its file"
  not_unified     | "only unified diffs are supported, as from diff -u or git diff"
  no_sections     | "the patch ends without naming a file, so it isn't a unified diff"
}

pub data Malformed { line_number: Int, problem: Problem }

pub type Source { pub readonly rows: List<Line>, read_count: Size = 0 }

// A byte-order mark would hide the first line's meaning, so it's dropped.
pub fn Source.new(patch: [u8]) -> Source {
  Source { rows: lines.split(patch.strip_prefix("\u{feff}") else patch) }
}

// Returns an unread line with its ending, or nothing if the patch ends before it.
pub fn Source.peek(self, ahead: Size = 0) -> Line { @rows.get(@read_count + ahead) else "".bytes }

// A "\ No newline" line is only read as far as its backslash, so it needs no ending.
pub fn Source.ends_in_mid_line(self) -> Bool {
  @rows.last() is some(line) and not lines.has_ending(line) and not line.starts_with("\\")
}

pub fn Source.is_at_labels(self) -> Bool {
  @peek().starts_with("--- ") and @peek(1).starts_with("+++ ")
}

pub fn Source.is_at_end(self) -> Bool { @read_count == @rows.size }

pub fn Source.advance(edit self) { @read_count += 1 }

// The number of the line that `peek` returns.
pub fn Source.line_number(self) -> Int { @read_count + 1 }

pub fn Source.malformed(self, problem: Problem) -> Malformed {
  Malformed { line_number: @line_number(), problem }
}

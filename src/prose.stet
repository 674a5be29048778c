// Tells text that a patch's reader may skip from a change that it can't apply.
import ./git_header
import ./hunk
import ./lines
import ./source { Problem, Source }

// To skip one of these as prose would be to apply only a part of the patch.
pub fn unsupported_change(patch: Source) -> Problem? {
  if hunk.is_next(patch) { return :no_header }
  if is_at_other_format(patch) { return :not_unified }
  stray_header(patch) else mentioned_change(lines.text_of(patch.peek()))
}

// Whether a diff from `diff -c`, or from diff with no option, comes next.
pub fn is_at_other_format(patch: Source) -> Bool {
  (line, next) = (lines.text_of(patch.peek()), patch.peek(1))
  (line.starts_with("*** ") and next.starts_with("--- "))
    or (is_plain_command(line) and (next.starts_with("< ") or next.starts_with("> ")))
}

// A line of a file's header that can't be read as a part of one.
pub fn stray_header(patch: Source) -> Problem? {
  line = lines.text_of(patch.peek())
  if git_header.is_at_change(patch) { return :bad_git_header }
  if line == "GIT binary patch".bytes { return :binary }
  if line.starts_with("diff --cc ") or line.starts_with("diff --combined ") { return :not_unified }

  is_header = line.starts_with("diff -") or line.starts_with("--- ")
  if is_header and patch.peek(1).is_empty() { :no_edits } else { none }  // It was cut off here.
}

// Where diff or git can't write a change as edits, it says so in one line.
fn mentioned_change(line: [u8]) -> Problem? {
  if line.ends_with(" differ") {
    if line.starts_with("Binary files ") { return :binary }
    if line.starts_with("Symbolic links ") { return :special_file }
    if line.starts_with("Files ") { return :no_edits }
  }

  if line.starts_with("Submodule ") and line.words().any(word => is_commit_range(word)) {
    return :special_file
  }

  if names_two_kinds(line) { :other_kind } else { none }
}

// Like "Only in b: util", by which diff names an entry that it gives no edits for.
pub fn is_only_in(line: [u8]) -> Bool {
  rest = line.strip_prefix("Only in ") else return false
  (folder, some(name)) = rest.cut_bytes(": ") else return false
  not folder.is_empty() and not name.is_empty()
}

const range_chars = ascii_set("0123456789,")

// Like "2,3c2", which begins an edit from diff without -u.
fn is_plain_command(line: [u8]) -> Bool {
  line.trim_chars(range_chars) is ['a' | 'c' | 'd'] and line.size >= 3
}

// Like "1234567..89abcde:".
fn is_commit_range(word: [u8]) -> Bool {
  (from, some(_)) = word.cut_bytes("..") else return false
  from.size >= 7 and from.all(digit => digit.to_digit(16) is not none)
}

// Like "File a/x is a directory while file b/x is a fifo". Diff also says that of two equal fifos.
fn names_two_kinds(line: [u8]) -> Bool {
  (before, some(after)) = line.cut_bytes(" while file ") else return false
  (some(old_kind), some(new_kind)) = (kind_in(before), kind_in(after)) else return false
  line.starts_with("File ") and old_kind != new_kind
}

fn kind_in(clause: [u8]) -> [u8]? {
  parts = clause.split_bytes(" is a ")
  if parts.size > 1 { parts.last() } else { none }
}

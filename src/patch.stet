// Reads a whole unified diff. Text between the files, such as a commit message, is skipped.
import system
import ./git_header
import ./hunk { Hunk }
import ./lines
import ./mail
import ./names
import ./prose
import ./source { Malformed, Problem, Source }
import ./tree_path { TreePath }

// What a patch does to one file. A new file has no `old_path`, and a deleted one no `new_path`.
// `is_executable` is the mode that it gets, or had if it's deleted, where the patch gives one.
pub data Section {
  old_path: TreePath?,
  new_path: TreePath?,
  hunks: List<Hunk>,
  is_executable: Bool? = none,
} where old_path is not none or new_path is not none

pub fn Section.path(self) -> TreePath {
  @new_path else @old_path else panic("a section has at least one path")
}

// The old path and then the new, of those that it has.
pub fn Section.paths(self) -> List<TreePath> { [@old_path, @new_path].filter_map(path => path) }

pub fn paths(sections: [Section]) -> Set<TreePath> {
  Set.of(sections.flat_map(section => section.paths()))
}

// `omissions` are the "Only in" lines, which name what diff left out of the patch.
pub data Patch { sections: List<Section>, omissions: List<Text> }

// If even the headers end in CR LF, the patch was converted on its way here. This undoes that.
pub fn restore_endings(take text: List<u8>) -> List<u8> {
  is_converted = text.find_all_bytes("\n").all(at => text[..at].ends_with("\r"))
  if is_converted { text.replace("\r\n", "\n") } else { text }
}

// The whole patch is looked at first, since a rename can seem malformed for lack of prefixes.
fn default_strip(patch: Source) -> Size {
  at = patch.rows.find_where(line => git_header.lacks_prefixes(line)) else return 1
  fail Malformed { line_number: at + 1, problem: :no_prefix }
}

// `chosen_strip` is how many folders to drop from the start of each name, if the user has said.
pub fn parse(text: [u8], chosen_strip: Size?) -> Patch {
  var patch = Source.new(text), sections = List<Section>()
  strip = chosen_strip else default_strip(patch)
  while not patch.is_at_end() {
    if git_header.is_next(patch) {
      sections.push(read_git_section(edit patch, strip))
    } else if patch.is_at_labels() {
      sections.push(read_labeled_section(edit patch, strip))
    } else if mail.is_next(patch) {
      mail.skip_message(edit patch)
    } else if prose.unsupported_change(patch) is some(problem) {
      fail patch.malformed(problem)
    } else {
      patch.advance()
    }
  }

  if sections.is_empty() { fail patch.malformed(:no_sections) }
  if patch.ends_in_mid_line() {
    fail Malformed { line_number: patch.line_number() - 1, problem: :cut_off }
  }

  Patch { sections, omissions: omissions_in(patch) }
}

// No line of a header or an edit begins like one of these.
fn omissions_in(patch: Source) -> List<Text> {
  patch.rows
    .map(line => lines.text_of(line))
    .filter(line => prose.is_only_in(line))
    .map(line => system.decode_file_name(line))
}

fn read_git_section(edit patch: Source, strip: Size) -> Section {
  line_number = patch.line_number()
  header = git_header.read(edit patch, strip)
  if prose.unsupported_change(patch) is some(problem) { fail patch.malformed(problem) }

  var section = if patch.is_at_labels() {
    read_labeled_section(edit patch, strip)
  } else {
    (old_path, new_path) = header.paths_without_edits() catch problem {
      fail Malformed { line_number, problem }
    }

    Section { old_path, new_path, hunks: [] }
  }

  if not header.may_name(section.path()) {
    fail Malformed { line_number, problem: :bad_git_header }
  }

  if header.rename is some((from, to)) {
    section = Section { ..section, old_path: from, new_path: to }
  }

  section.is_executable = header.is_executable
  section
}

// Reads the --- and +++ lines, and the edits below them. That's all of a section from diff, and the
// rest of one from git.
fn read_labeled_section(edit patch: Source, strip: Size) -> Section {
  line_number = patch.line_number()
  old_label = read_label(edit patch)
  new_label = read_label(edit patch)
  var hunks = List<Hunk>()
  while hunk.is_next(patch) { hunks.push(hunk.read(edit patch)) }

  labeled_section(old_label, new_label, hunks, strip) catch problem {
    fail Malformed { line_number, problem }
  }
}

fn read_label(edit patch: Source) -> [u8] {
  label = lines.text_of(patch.peek())["--- ".size..]
  patch.advance()
  label
}

fn labeled_section(
  old_label: [u8],
  new_label: [u8],
  take hunks: List<Hunk>,
  strip: Size,
) -> Section {
  if hunks.is_empty() { fail Problem.no_edits }
  has_old_lines = hunks.any(each => not each.before.is_empty())
  has_new_lines = hunks.any(each => not each.after.is_empty())
  (old_name, new_name) = (names.parse_label(old_label, strip), names.parse_label(new_label, strip))
  if (old_name is none and has_old_lines) or (new_name is none and has_new_lines) {
    fail Problem.absent_file
  }

  (some(old_path), some(new_path)) = (old_name, new_name)
    else return Section { old_path: old_name, new_path: new_name, hunks }

  // Two names, as from `diff -uN x.orig x`, are two versions of one file, even if one is absent.
  path = if new_path.starts_with(old_path) { old_path } else { new_path }
  Section {
    old_path: if names.is_dated_absent(old_label, has_old_lines) { none } else { path },
    new_path: if names.is_dated_absent(new_label, has_new_lines) { none } else { path },
    hunks,
  }
}

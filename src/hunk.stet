// One edit of a unified diff: an @@ line, and the lines below it. Messages call it an edit.
import ./lines { Line }
import ./source { Source }

pub type Role = context | removed | added
pub data Row { role: Role, line: Line }

// `before` and `after` are the rows as the file has them on each side of the edit, and the starts
// are where the patch says that those begin, counting from 0.
pub type Hunk {
  pub readonly rows: List<Row>,
  pub readonly before: List<Line>,
  pub readonly after: List<Line>,
  pub readonly before_start: Int,
  pub readonly after_start: Int,
}
  claim @before.size == @rows.count(row => row.role != :added)
  claim @before == @rows.filter(row => row.role != :added).map(row => row.line)
  claim @after == @rows.filter(row => row.role != :removed).map(row => row.line)

pub fn Hunk.new(take rows: List<Row>, before_start: Int, after_start: Int) -> Hunk {
  before = rows.filter(row => row.role != :added).map(row => row.line)
  after = rows.filter(row => row.role != :removed).map(row => row.line)
  Hunk { rows, before, after, before_start, after_start }
}

// Returns the edit that undoes this one.
pub fn Hunk.reversed(self) -> Hunk {
  claim result.before.size == @after.size

  rows = @rows.map(row => Row { ..row, role: opposite(row.role) })
  Hunk.new(rows, @after_start, @before_start)
}

table opposite(role: Role) -> Role {
  :context => :context
  :removed => :added
  :added   => :removed
}

// A diff gives as much context below an edit as above it, unless the file ends first.
pub fn Hunk.is_at_end_of_file(self) -> Bool {
  first_change = @rows.find_where(row => row.role != :context) else return false
  @rows.last_items(first_change).any(row => row.role != :context)
}

// Whether the edit begins by removing lines, with no context above them and nothing in their place.
pub fn Hunk.removes_first_lines(self) -> Bool {
  @rows.first()?.role == :removed and @rows.first_where(row => row.role != :removed)?.role != :added
}

// Like `removes_first_lines`, at the other end.
pub fn Hunk.removes_last_lines(self) -> Bool {
  @rows.last()?.role == :removed and @rows.last_where(row => row.role != :removed)?.role != :added
}

pub fn Hunk.lacks_final_newline(self) -> Bool {
  [@before.last(), @after.last()].any(last => last is some(line) and not lines.has_ending(line))
}

pub fn is_next(patch: Source) -> Bool { patch.peek().starts_with("@@ ") }

// Tells an edit from a sentence that begins like one.
pub fn is_next_with_rows(patch: Source) -> Bool {
  is_next(patch)
    and parse_ranges(patch.peek()) is not none
    and patch.peek(1).first() is some('+' | '-' | ' ')
}

pub fn read(edit patch: Source) -> Hunk {
  (before, after) = parse_ranges(patch.peek()) else fail patch.malformed(:bad_range)
  if_empty = patch.malformed(:empty_edit)
  patch.advance()

  rows = read_rows(edit patch, before.count, after.count)
  while not patch.is_at_end() and lines.text_of(patch.peek()).is_empty() { patch.advance() }
  if looks_like_row(patch) { fail patch.malformed(:long_edit) }
  hunk = Hunk.new(rows, before.start, after.start)
  if hunk.before == hunk.after { fail if_empty }
  hunk
}

data Range { start: Size, count: Size }

fn parse_ranges(line: Line) -> (Range, Range)? {
  ["@@", before, after, "@@", ..] = line.words_n(5) else return none
  (try parse_range(try before.strip_prefix("-")), try parse_range(try after.strip_prefix("+")))
}

// Reads "7,3", or "7" for a single line. An empty range names the line before it.
fn parse_range(text: [u8]) -> Range? {
  (first, rest) = text.cut(',')
  number = try Size.of(try first.parse_digits(10))
  count = if rest is some(digits) { try Size.of(try digits.parse_digits(10)) } else { 1 }
  Range { start: try Size.of(if count == 0 { number } else { number - 1 }), count }
}

fn read_rows(edit patch: Source, before_count: Size, after_count: Size) -> List<Row> {
  var rows = List<Row>()
  var before = Tally { left: before_count }, after = Tally { left: after_count }
  while before.left > 0 or after.left > 0 {
    var row = parse_row(patch.peek()) else fail patch.malformed(:short_edit)
    if not lines.has_ending(row.line) { fail patch.malformed(:cut_off) }

    // The words of "\ No newline at end of file" depend on the author's language.
    is_last_line = patch.peek(1).starts_with("\\")
    if row.role != :added { before.count(patch, is_last_line) }
    if row.role != :removed { after.count(patch, is_last_line) }
    if is_last_line {
      row.line = row.line[..row.line.size - 1]
      if row.line.is_empty() { fail patch.malformed(:short_edit) }
      patch.advance()
    }

    patch.advance()
    rows.push(row)
  }

  rows
}

// Counts off the lines of one side.
type Tally { left: Size }

fn Tally.count(edit self, patch: Source, is_last_line: Bool) {
  if @left == 0 { fail patch.malformed(:long_edit) }
  @left -= 1
  if is_last_line and @left > 0 { fail patch.malformed(:after_last_line) }
}

fn parse_row(line: Line) -> Row? {
  match try line.first() {
    ' ' => Row { role: :context, line: line[1..] }
    '-' => Row { role: :removed, line: line[1..] }
    '+' => Row { role: :added, line: line[1..] }
    // Editors and mailers strip the space from a blank line of context.
    else => if lines.text_of(line).is_empty() { Row { role: :context, line } } else { none }
  }
}

// Text between edits is skipped, so an edit whose counts are too low would lose its last rows. The
// next file's header and an e-mail's signature only look like rows.
fn looks_like_row(patch: Source) -> Bool {
  text = lines.text_of(patch.peek())
  is_signature = text == "-- ".bytes and parse_row(patch.peek(1))?.role is not (:added | :removed)
  text.first() is some('+' | '-' | ' ') and not patch.is_at_labels() and not is_signature
}

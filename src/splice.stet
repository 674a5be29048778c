// Makes edits in a file, at places that have already been found. `spliced` says what the result is.
import ./hunk { Hunk, Row }
import ./lines { Line }

pub data Placed { hunk: Hunk, at: Size }

pub fn Placed.end(self) -> Int { @at + @hunk.before.size }

// The edits are in the file, from the top down, and no two share a line. Without that, `spliced`
// could leave out some of the file's lines, or have them twice.
pub spec fn are_in_order(file: [Line], edits: [Placed]) -> Bool {
  every i, placed in edits {
    end_of(edits[..i]) <= placed.at and placed.end() <= file.size
  }
}

// The file's own bytes down to each edit, then what replaces that edit's lines, and then the rest.
pub spec fn spliced(file: [Line], edits: [Placed]) -> [u8] {
  through_last_edit(file, edits) + joined(between(file, end_of(edits), file.size))
}

spec fn through_last_edit(file: [Line], edits: [Placed]) -> [u8] {
  last = edits.last() else return []
  earlier = edits[..edits.size - 1]
  through_last_edit(file, earlier)
    + joined(between(file, end_of(earlier), last.at))
    + replacement(between(file, last.at, last.end()), last.hunk, last.hunk.rows)
}

// What the first `rows` of an edit make of the lines that were `found` at its place.
spec fn replacement(found: [Line], hunk: Hunk, rows: [Row]) -> [u8] {
  row = rows.last() else return []
  earlier = rows[..rows.size - 1]
  used = earlier.count(each => each.role != :added)
  replacement(found, hunk, earlier) + match row.role {
    :context => found.get(used) else []
    :removed => []
    :added if found == hunk.before or not lines.has_ending(row.line) => row.line
    :added => lines.text_of(row.line) + ending_above(found, used)
  }
}

// At the top of an edit, it's the ending of the line below.
spec fn ending_above(found: [Line], at: Int) -> [u8] {
  first = found.first() else return []
  lines.ending_of(between(found, 0, at).last_where(line => lines.has_ending(line)) else first)
}

spec fn end_of(edits: [Placed]) -> Int {
  if edits.last() is some(last) { last.end() } else { 0 }
}

spec fn between(file: [Line], from: Int, to: Int) -> [Line] {
  if 0 <= from <= to <= file.size { file[from..to] } else { [] }
}

spec fn joined(part: [Line]) -> [u8] { part.flat_map(line => line) }

// Where the file has an edit's old lines to the byte, it gets exactly the new ones. This is a check
// on `replacement` itself, which every other claim here takes on trust.
pub proof fn exact_edit_gives_its_new_lines(hunk: Hunk) {
  claim replacement(hunk.before, hunk, hunk.rows) == joined(hunk.after)

  exact_rows(hunk, hunk.rows.size)
}

proof fn exact_rows(hunk: Hunk, count: Size) {
  require count <= hunk.rows.size
  claim replacement(hunk.before, hunk, hunk.rows[..count])
    == joined(hunk.rows[..count].filter(row => row.role != :removed).map(row => row.line))

  if count > 0 {
    exact_rows(hunk, count - 1)
    (earlier, row) = (hunk.rows[..count - 1], hunk.rows[count - 1])
    prove hunk.rows[..count] == earlier + [row]
    prove hunk.rows == earlier + [row] + hunk.rows[count..]
    prove if row.role == :context {
      hunk.before.get(earlier.count(each => each.role != :added)) == row.line
    }
  }
}

pub fn apply(file: [Line], edits: [Placed]) -> List<u8> {
  proved require are_in_order(file, edits)
  claim result == spliced(file, edits)

  var bytes = List<u8>(), done = 0
  for i, placed in edits {
    invariant done == end_of(edits[..i]) and bytes == through_last_edit(file, edits[..i])

    add_untouched(edit bytes, file[done..placed.at])
    add_edited(edit bytes, file[placed.at..placed.end()], placed.hunk)
    done = placed.end()
  }

  add_untouched(edit bytes, file[done..])
  bytes
}

fn add_untouched(edit bytes: List<u8>, untouched: [Line]) {
  claim bytes == old bytes + joined(untouched)

  for line in untouched { bytes.extend(line) }
}

// Context lines are the file's own, and never the patch's. If the file's line endings aren't the
// patch's, an added line ends like the line above it.
fn add_edited(edit bytes: List<u8>, found: [Line], hunk: Hunk) {
  claim bytes == old bytes + replacement(found, hunk, hunk.rows)

  is_exact = found == hunk.before
  var used = 0
  for at, row in hunk.rows {
    invariant used == hunk.rows[..at].count(each => each.role != :added)
    invariant bytes == old bytes + replacement(found, hunk, hunk.rows[..at])

    match row.role {
      :context => bytes.extend(found[used])
      :removed => {}
      :added if is_exact or not lines.has_ending(row.line) => bytes.extend(row.line)
      :added => {
        bytes.extend(lines.text_of(row.line))
        bytes.extend(lines.ending_of(neighbor(found, used)))
      }
    }

    if row.role != :added { used += 1 }
  }
}

// The endings differ somewhere, so at least the first line has one.
fn neighbor(found: [Line], used: Size) -> Line {
  found[..used].last_where(line => lines.has_ending(line)) else found[0]
}

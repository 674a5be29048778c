// Makes edits in a file, at places that have already been found.
import ./hunk { Hunk, Row }
import ./lines { Line }

pub data Placed { hunk: Hunk, at: Size }

pub fn Placed.end(self) -> Int { @at + @hunk.before.size }

// The edits are in the file, from the top down, and no two share a line.
pub spec fn are_in_order(file: [Line], edits: [Placed]) -> Bool {
  every i, placed in edits {
    end_of(edits[..i]) <= placed.at and placed.end() <= file.size
  }
}

// The file's own bytes down to each edit, then what replaces that edit's lines, and then the rest.
pub spec fn spliced(file: [Line], edits: [Placed]) -> [u8] {
  through_last_edit(file, edits) + joined(between(file, end_of(edits), file.size))
}

spec fn through_last_edit(file: [Line], edits: [Placed]) -> [u8] {
  last = edits.last() else return []
  earlier = edits[..edits.size - 1]
  through_last_edit(file, earlier)
    + joined(between(file, end_of(earlier), last.at))
    + replacement(between(file, last.at, last.end()), last.hunk, last.hunk.rows)
}

// What the first `rows` of an edit make of the lines that were `found` at its place.
spec fn replacement(found: [Line], hunk: Hunk, rows: [Row]) -> [u8] {
  row = rows.last() else return []
  earlier = rows[..rows.size - 1]
  used = earlier.count(each => each.role != :added)
  replacement(found, hunk, earlier) + match row.role {
    :context => found.get(used) else []
    :removed => []
    :added if found == hunk.before or not lines.has_ending(row.line) => row.line
    :added => lines.text_of(row.line) + ending_above(found, used)
  }
}

// At the top of an edit, it's the ending of the line below.
spec fn ending_above(found: [Line], at: Int) -> [u8] {
  first = found.first() else return []
  lines.ending_of(between(found, 0, at).last_where(line => lines.has_ending(line)) else first)
}

spec fn end_of(edits: [Placed]) -> Int {
  if edits.last() is some(last) { last.end() } else { 0 }
}

spec fn between(file: [Line], from: Int, to: Int) -> [Line] {
  if 0 <= from <= to <= file.size { file[from..to] } else { [] }
}

spec fn joined(part: [Line]) -> [u8] { part.flat_map(line => line) }

// Where the file has an edit's old lines to the byte, it gets exactly the new ones.
pub proof fn exact_edit_gives_its_new_lines(hunk: Hunk) {
  claim replacement(hunk.before, hunk, hunk.rows) == joined(hunk.after)

  exact_rows(hunk, hunk.rows.size)
}

proof fn exact_rows(hunk: Hunk, count: Size) {
  require count <= hunk.rows.size
  claim replacement(hunk.before, hunk, hunk.rows[..count])
    == joined(hunk.rows[..count].filter(row => row.role != :removed).map(row => row.line))

  if count > 0 {
    exact_rows(hunk, count - 1)
    (earlier, row) = (hunk.rows[..count - 1], hunk.rows[count - 1])
    prove hunk.rows[..count] == earlier + [row]
    prove hunk.rows == earlier + [row] + hunk.rows[count..]
    prove if row.role == :context {
      hunk.before.get(earlier.count(each => each.role != :added)) == row.line
    }
  }
}

// What becomes of each line. Kept and dropped lines are the file's own, and never the patch's.
type Piece = kept(Line) | dropped(Line) | added(text: [u8], ending: [u8])

spec fn old_lines(pieces: [Piece]) -> [Line] {
  pieces.filter_map(piece => if piece is :kept(line) | :dropped(line) { some(line) } else { none })
}

spec fn new_bytes(pieces: [Piece]) -> [u8] {
  pieces.flat_map(piece => match piece {
    :kept(line) => line
    :dropped(_) => []
    :added(text, ending) => text + ending
  })
}

pub fn apply(file: [Line], edits: [Placed]) -> List<u8> {
  require edits.all(placed => placed.end() <= file.size)
  require every i in 1..edits.size { edits[i - 1].end() <= edits[i].at }
  proved require are_in_order(file, edits)
  claim result == new_bytes(pieces_of(file, edits))
  claim result == spliced(file, edits)

  var bytes = List<u8>()
  for piece in pieces_of(file, edits) {
    match piece {
      :kept(line) => bytes.extend(line)
      :dropped(_) => {}
      :added(text, ending) => {
        bytes.extend(text)
        bytes.extend(ending)
      }
    }
  }

  bytes
}

fn pieces_of(file: [Line], edits: [Placed]) -> List<Piece> {
  claim old_lines(result) == file
  claim new_bytes(result) == spliced(file, edits)
  claim result.count(piece => piece is :dropped(_))
    == edits.sum(placed => placed.hunk.rows.count(row => row.role == :removed))

  var pieces = List<Piece>(), done = 0
  for i, placed in edits {
    invariant done == end_of(edits[..i])
      and new_bytes(pieces) == through_last_edit(file, edits[..i])

    keep(edit pieces, file[done..placed.at])
    pieces.append(edited(file[placed.at..placed.end()], placed.hunk))
    done = placed.end()
  }

  keep(edit pieces, file[done..])
  pieces
}

fn keep(edit pieces: List<Piece>, untouched: [Line]) {
  from untouched

  claim old_lines(pieces) == old_lines(old pieces) + untouched
  claim new_bytes(pieces) == new_bytes(old pieces) + joined(untouched)
  claim pieces.count(piece => piece is :dropped(_))
    == (old pieces).count(piece => piece is :dropped(_))

  for line in untouched { pieces.push(:kept(line)) }
}

// If the file's line endings aren't the patch's, an added line ends like the line above it.
fn edited(found: [Line], hunk: Hunk) -> List<Piece> {
  require found.size == hunk.before.size
  claim old_lines(result) == found
  claim new_bytes(result) == replacement(found, hunk, hunk.rows)
  claim result.size == hunk.rows.size
  claim result.count(piece => piece is :dropped(_)) == hunk.rows.count(row => row.role == :removed)
  claim every i, row in hunk.rows {
    match result[i] {
      :kept(_) => row.role == :context
      :dropped(_) => row.role == :removed
      :added(text, _) => row.role == :added and text == lines.text_of(row.line)
    }
  }

  is_exact = found == hunk.before
  var pieces = List<Piece>(), used = 0
  for at, row in hunk.rows {
    invariant used == hunk.rows[..at].count(each => each.role != :added)
      and old_lines(pieces) == found[..used]
    invariant new_bytes(pieces) == replacement(found, hunk, hunk.rows[..at])

    if row.role == :added {
      model = if is_exact or not lines.has_ending(row.line) {
        row.line
      } else {
        neighbor(found, used)
      }

      pieces.push(:added(lines.text_of(row.line), lines.ending_of(model)))
    } else {
      pieces.push(if row.role == :context { :kept(found[used]) } else { :dropped(found[used]) })
      used += 1
    }
  }

  pieces
}

// The endings differ somewhere, so at least the first line has one.
fn neighbor(found: [Line], used: Size) -> Line {
  found[..used].last_where(line => lines.has_ending(line)) else found[0]
}

// Makes edits in a file, at places that have already been found.
import ./hunk { Hunk }
import ./lines { Line }

pub data Placed { hunk: read Hunk, at: Size }

pub fn Placed.end(self) -> Int { @at + @hunk.before.size }

// What becomes of each line. Kept and dropped lines are the file's own, and never the patch's.
type Piece = kept(Line) | dropped(Line) | added(text: [u8], ending: [u8])

spec fn old_lines(pieces: [Piece]) -> [Line] {
  pieces.filter_map(piece => if piece is :kept(line) | :dropped(line) { some(line) } else { none })
}

spec fn new_bytes(pieces: [Piece]) -> [u8] {
  pieces.flat_map(piece => match piece {
    :kept(line) => line
    :dropped(_) => []
    :added(text, ending) => text + ending
  })
}

pub fn apply(file: [Line], edits: [Placed]) -> List<u8> {
  require edits.all(placed => placed.end() <= file.size)
  require every i in 1..edits.size { edits[i - 1].end() <= edits[i].at }
  claim result == new_bytes(pieces_of(file, edits))

  var bytes = List<u8>()
  for piece in pieces_of(file, edits) {
    match piece {
      :kept(line) => bytes.extend(line)
      :dropped(_) => {}
      :added(text, ending) => {
        bytes.extend(text)
        bytes.extend(ending)
      }
    }
  }

  bytes
}

fn pieces_of(file: [Line], edits: [Placed]) -> List<Piece> {
  claim old_lines(result) == file
  claim result.count(piece => piece is :dropped(_))
    == edits.sum(placed => placed.hunk.rows.count(row => row.role == :removed))

  var pieces = List<Piece>(), done = 0
  for placed in edits {
    for line in file[done..placed.at] { pieces.push(:kept(line)) }
    pieces.append(edited(file[placed.at..placed.end()], placed.hunk))
    done = placed.end()
  }

  for line in file[done..] { pieces.push(:kept(line)) }
  pieces
}

// If the file's line endings aren't the patch's, an added line ends like the line above it.
fn edited(found: [Line], hunk: Hunk) -> List<Piece> {
  require found.size == hunk.before.size
  claim old_lines(result) == found
  claim result.size == hunk.rows.size
  claim result.count(piece => piece is :dropped(_)) == hunk.rows.count(row => row.role == :removed)
  claim every i, row in hunk.rows {
    match result[i] {
      :kept(_) => row.role == :context
      :dropped(_) => row.role == :removed
      :added(text, _) => row.role == :added and text == lines.text_of(row.line)
    }
  }

  is_exact = found == hunk.before
  var pieces = List<Piece>(), used = 0
  for at, row in hunk.rows {
    invariant used == hunk.rows[..at].count(each => each.role != :added)
      and old_lines(pieces) == found[..used]

    if row.role == :added {
      model = if is_exact or not lines.has_ending(row.line) {
        row.line
      } else {
        neighbor(found, used)
      }

      pieces.push(:added(lines.text_of(row.line), lines.ending_of(model)))
    } else {
      pieces.push(if row.role == :context { :kept(found[used]) } else { :dropped(found[used]) })
      used += 1
    }
  }

  pieces
}

// The endings differ somewhere, so at least the first line has one.
fn neighbor(found: [Line], used: Size) -> Line {
  found[..used].last_where(line => lines.has_ending(line)) else found[0]
}

// Compares some lines with many places in a file. Where those overlap, as in a long run of equal
// lines, what has matched once isn't compared again. This is the Z algorithm.
import ./lines { Line }

// Returns those of `starts` where the file has the lines. It's only quick if they're in order.
pub fn among(starts: [Size], file: [Line], wanted: [Line]) -> List<Size> {
  claim result == starts.filter(at => lines.has_at(file, at, wanted))

  overlaps = find_overlaps(wanted)
  var found = List<Size>(), known = Stretch {}
  for at in starts {
    if known.measure(file, at, wanted, overlaps) == wanted.size { found.push(at) }
  }

  found
}

// For each place in `wanted`, how many of its first lines come again there.
fn find_overlaps(wanted: [Line]) -> List<Size> {
  var overlaps: List<Size> = [wanted.size], known = Stretch {}
  for at in 1..wanted.size {
    size = known.measure(wanted, at, wanted, overlaps)
    overlaps.push(size)
  }

  overlaps
}

// Rows that are known to be like the first of the wanted lines.
type Stretch { start: Size = 0, end: Size = 0 }

// Returns how many of the wanted lines match at `at`, and keeps the stretch that ends furthest
// down.
fn Stretch.measure(edit self, rows: [Line], at: Size, wanted: [Line], overlaps: [Size]) -> Size {
  var size = if @start <= at < @end { min(overlaps[at - @start], @end - at) } else { 0 }
  while size < min(wanted.size, rows.size - at) and lines.is_alike(rows[at + size], wanted[size]) {
    size += 1
  }

  if at + size > @end { (@start, @end) = (at, at + size) }
  size
}

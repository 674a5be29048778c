// Compares some lines with many places in a file. Where those overlap, as in a long run of equal
// lines, what has matched once isn't compared again. This is the Z algorithm.
import ./lines { Line }

// Returns those of `starts` where the file has the lines. It's only quick if they're in order.
pub fn among(starts: [Size], file: [Line], wanted: [Line]) -> List<Size> {
  claim result == starts.filter(at => lines.has_at(file, at, wanted))

  overlaps = find_overlaps(wanted)
  var found = List<Size>(), known = Stretch {}
  for at in starts {
    if at <= file.size and known.measure(file, at, wanted, overlaps) == wanted.size {
      found.push(at)
    }
  }

  found
}

// For each place in `wanted`, how many of its first lines come again there.
fn find_overlaps(wanted: [Line]) -> List<Size> {
  claim result.size >= wanted.size and are_overlaps(result, wanted)

  var overlaps: List<Size> = [wanted.size], known = Stretch {}
  for at in 1..wanted.size {
    size = known.measure(wanted, at, wanted, overlaps)
    overlaps.push(size)
  }

  overlaps
}

// Rows that are known to be like the first of the wanted lines.
type Stretch { start: Size = 0, end: Size = 0 }

// Returns how many of the wanted lines match at `at`, and keeps the stretch that ends furthest
// down.
fn Stretch.measure(edit self, rows: [Line], at: Size, wanted: [Line], overlaps: [Size]) -> Size {
  proved require at <= rows.size and are_overlaps(overlaps, wanted)
  proved require begins_at(rows, @start, wanted, @end - @start)
  claim begins_at(rows, @start, wanted, @end - @start)
  claim begins_at(rows, at, wanted, result)
  claim (result == wanted.size) == lines.has_at(rows, at, wanted)

  var size = if @start <= at < @end { min(overlaps[at - @start], @end - at) } else { 0 }
  while size < min(wanted.size, rows.size - at) and lines.is_alike(rows[at + size], wanted[size]) {
    size += 1
  }

  if at + size > @end { (@start, @end) = (at, at + size) }
  size
}

// Whether `rows` has the first `size` of the wanted lines at `at`.
spec fn begins_at(rows: [Line], at: Int, wanted: [Line], size: Int) -> Bool {
  0 <= size <= wanted.size
    and 0 <= at <= rows.size - size
    and every i in 0..size { lines.is_alike(rows[at + i], wanted[i]) }
}

spec fn are_overlaps(overlaps: [Size], wanted: [Line]) -> Bool {
  every at, size in overlaps { begins_at(wanted, at, wanted, size) }
}

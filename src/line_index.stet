// Finds every place where a file has some lines, without going through the file for each search.
import fnv
import ./hunk { Hunk }
import ./lines { Line }
import ./occurrences
import ./trim { Trim }
import ./window { Window }

// A single line may be all over a file, so a key stands for several in a row. Most edits have six.
const max_width = 6
type Width = Int where 1 <= it <= max_width

// The places of just the keys that searches will need.
type Starts = Map<u64, List<Size>>

// Each width has its own keys, so that a search for a few lines doesn't slow those for more.
pub type Index { pub readonly file: [Line], by_width: Map<Width, Starts> }
  claim every width, starts in @by_width { has_all_places(starts, @file, width) }

spec fn has_all_places(starts: Starts, file: [Line], width: Width) -> Bool {
  every key, places in starts {
    is_rising(places)
      and every at in 0..file.size - width + 1 { key_at(file, at, width) != key or places.has(at) }
  }
}

pub spec fn is_rising(places: [Size]) -> Bool {
  every j in 0..places.size {
    every i in 0..j { places[i] < places[j] }
  }
}

pub fn Index.new(file: [Line]) -> Index { Index { file, by_width: Map() } }

// Makes each of `sides` quick to find. Any other lines are looked for in the whole file.
pub fn Index.prepare(edit self, sides: [[Line]]) {
  hashes = hashes_of(@file)
  for width in 1..=max_width {
    wanted = sides
      .filter(side => width_of(side) == width)
      .flat_map(side => keys_of(hashes_of(side), width))
    if not wanted.is_empty() {
      @by_width[width] = find_starts(wanted, keys_of(hashes, width))
    }
  }
}

// Returns what to prepare for an edit: its two sides, which any search needs, and the parts of them
// that a search with each of these amounts of fuzz looks for.
pub fn wanted_lines(hunk: Hunk, amounts: [Size]) -> List<[Line]> {
  from hunk

  utmost = trim.utmost(hunk) else Trim {}
  parts = amounts
    .flat_map(fuzz => utmost.widest_within(fuzz))
    .flat_map(widest => [widest.kept(hunk.before), widest.kept(hunk.after)])

  // A longer part has only keys that its whole side has too.
  parts.filter(part => part.size < max_width) + [hunk.before[..], hunk.after[..]]
}

fn find_starts(wanted: [u64], keys: [u64]) -> Starts {
  claim every key, places in result {
    is_rising(places) and every at in 0..keys.size { keys[at] != key or places.has(at) }
  }

  var starts = Starts()
  for key in wanted { starts[key] = [] }
  for at, key in keys {
    invariant every other, places in starts {
      is_rising(places)
        and places.all(place => place < at)
        and every place in 0..at { keys[place] != other or places.has(place) }
    }

    if edit starts.get(key) is some(places) { places.push(at) }
  }

  starts
}

// Returns the places from the top down.
pub fn Index.find(self, wanted: [Line]) -> List<Size> {
  claim every at in result { lines.has_at(@file, at, wanted) }
  claim every at in 0..=@file.size {
    if lines.has_at(@file, at, wanted) { result.has(at) }
  }

  claim is_rising(result)

  @find_in(wanted, Window { low: 0, high: @file.size })
}

pub fn Index.find_in(self, wanted: [Line], window: Window) -> List<Size> {
  claim every at: Size {
    result.has(at) == (window.has(at) and lines.has_at(@file, at, wanted))
  }

  claim is_rising(result)

  occurrences.among(@candidates(wanted, window), @file, wanted)
}

// Returns how far from `center` a search can go, and try only about `count` places each way, or
// none if it can cover the file.
pub fn Index.reach(self, wanted: [Line], center: Int, count: Size) -> Int? {
  (offset, places) = @rarest_key(wanted) else return if count < @file.size { count } else { none }
  middle = places.partition_point(at => at < center + offset)
  [middle - count - 1, middle + count]
    .filter_map(i => places.get(i).map(at => (at - offset - center).abs()))
    .min()
}

// The lines can only be where the rarest of their keys is.
fn Index.candidates(self, wanted: [Line], window: Window) -> List<Size> {
  claim is_rising(result) and result.all(at => window.has(at))
  claim every at in 0..=@file.size {
    if window.has(at) and lines.has_at(@file, at, wanted) { result.has(at) }
  }

  if @rarest_key(wanted) is some((offset, places)) {
    below = places[places.partition_point(at => at - offset < window.low)..]
    inside = below[..below.partition_point(at => at - offset <= window.high)]
    return inside.filter_map(at => Size.of(at - offset))
  }

  first = max(window.low, 0)
  places: List<Size> =
    List.filled_by(max(min(window.high, @file.size) - first + 1, 0), i => first + i)
  prove every at in first..=min(window.high, @file.size) {
    places[at - first] == at and places.has(at)
  }

  places
}

// Returns where that key begins in `wanted`, and its places in the file, if any key was indexed.
fn Index.rarest_key(self, wanted: [Line]) -> (Size, [Size])? {
  claim if result is some((offset, places)) {
    is_rising(places) and every at in 0..=@file.size {
      if lines.has_at(@file, at, wanted) { places.has(at + offset) }
    }
  }

  width = try width_of(wanted)
  starts = try @by_width.get(width)
  keys = keys_of(hashes_of(wanted), width)
  lone = keys.find_where(key => starts.get(key)?.size is some(0 | 1))
  offset = try (lone else keys.find_min_by(key => starts.get(key)?.size else (@file.size + 1)))
  places = try starts.get(keys[offset])
  prove every at in 0..=@file.size {
    if lines.has_at(@file, at, wanted) { places.has(at + offset) }
  } by {
    has_same_key(@file, at, wanted, offset, width)
  }

  (offset, places[..])
}

fn width_of(wanted: [Line]) -> Width? { Width.of(min(wanted.size, max_width)) }

// The lines' endings don't count.
fn hashes_of(rows: [Line]) -> List<u64> { rows.map(line => fnv.hash_64(lines.text_of(line))) }

// Returns a key for the `width` lines that begin at each place.
fn keys_of(hashes: [u64], width: Width) -> List<u64> {
  claim result.size == max(hashes.size - width + 1, 0)
  claim every at, key in result { key == combine(hashes[at..at + width]) }

  List.filled_by(max(hashes.size - width + 1, 0), at => combine(hashes[at..at + width]))
}

spec fn key_at(rows: [Line], at: Int, width: Width) -> u64? {
  if at < 0 or at + width > rows.size { return none }
  combine(rows.map(line => fnv.hash_64(lines.text_of(line)))[at..at + width])
}

// A file that has some lines has each of their keys.
proof fn has_same_key(file: [Line], at: Size, wanted: [Line], offset: Size, width: Width) {
  claim if lines.has_at(file, at, wanted) and offset + width <= wanted.size {
    key_at(file, at + offset, width) == key_at(wanted, offset, width)
  }
}

fn combine(hashes: [u64]) -> u64 {
  var key: u64 = 0
  for hash in hashes { key = (key +% hash) *% 0x9e37_79b9_7f4a_7c15 }
  key
}

// Finds an edit that has no match, by ignoring some of its outer context. There has to be just one
// such place in the file.
import ./hunk { Hunk }
import ./line_index { Index }
import ./lines { Line }
import ./locate { Match }
import ./matching { may_ignore }
import ./trim { Trim }
import ./window { Window }

// Positions in `found` are those of the first kept line.
pub data Located { found: Match, ignored: Trim = Trim {} }

// `start` is where the edit's first line would be, which may be above the file, and `end` is just
// below its last kept line.
data Near { start: Int, end: Int, ignored: Trim }

fn Near.first_kept(self) -> Int { @start + @ignored.top }

pub fn find(index: Index, hunk: Hunk, expected: Int, fuzz: Size) -> Located {
  // No more lines are ignored than `fuzz` allows, and all of the others match.
  claim if result.found is :found(_, _) { may_ignore(hunk, result.ignored, fuzz) }
  claim if result.found is :found(at, :pending) {
    lines.has_at(index.file, at, result.ignored.apply(hunk).before)
  }

  claim if result.found is :found(at, :made) {
    lines.has_at(index.file, at, result.ignored.apply(hunk).after)
  }

  utmost = trim.utmost(hunk) else return Located { found: :nowhere }
  matches = Search { index, hunk, utmost, fuzz }.find_around(expected)
  first = find_first(matches, expected) else return Located { found: :nowhere }
  at = first.first_kept()
  if find_first(matches.filter(near => near.start != first.start), expected) is some(second) {
    return Located { found: :tie(min(at, second.first_kept()), max(at, second.first_kept())) }
  }

  // The other side may be here too, with more lines ignored, and yet match more of the file.
  state: locate.State = if matches.any(other => other.end > first.end) {
    :unclear
  } else {
    locate.state_of_kept(index, hunk, first.ignored, at)
  }

  Located { found: :found(at, state), ignored: first.ignored }
}

// Returns the lines to index, for searches with no fuzz or with any of these amounts.
pub fn wanted_lines(hunk: Hunk, amounts: [Size]) -> List<[Line]> {
  from hunk

  utmost = trim.utmost(hunk) else Trim {}
  parts = amounts
    .flat_map(fuzz => utmost.widest_within(fuzz))
    .flat_map(widest => [widest.kept(hunk.before), widest.kept(hunk.after)])

  // A longer part has only keys that its whole side has too.
  parts.filter(part => part.size < line_index.max_width) + [hunk.before[..], hunk.after[..]]
}

// Returns the nearest place, with the fewest lines ignored there.
fn find_first(matches: [Near], expected: Int) -> Near? {
  matches.min_by(near => ((near.start - expected).abs(), near.start, near.ignored.size()))
}

type Search { index: read Index, hunk: read Hunk, utmost: Trim, fuzz: Size }

spec fn Search.allows(self, ignored: Trim) -> Bool {
  ignored.is_within(@utmost) and ignored.top + ignored.bottom <= @fuzz
}

// Widens the search until it has two places, or has covered the file.
fn Search.find_around(self, expected: Int) -> List<Near> {
  claim every near in result { @allows(near.ignored) }

  var count: Size = 2
  while @reach(expected, count) is some(radius) {
    matches = @find_matches(Window.around(expected, radius))
    if matches.any(near => near.start != matches[0].start) { return matches }
    count *= 8
  }

  @find_matches(Window { low: -@utmost.top, high: @index.file.size })
}

fn Search.reach(self, expected: Int, count: Size) -> Int? {
  sides = [@hunk.before[..], @hunk.after[..]]
  @utmost.widest_within(@fuzz)
    .flat_map(
      widest => sides.filter_map(
        side => @index.reach(widest.kept(side), expected + widest.top, count)
      )
    )
    .min()
}

// The shorter side doesn't count where it's a part of the longer, with the same lines ignored.
fn Search.find_matches(self, window: Window) -> List<Near> {
  claim every near in result { @allows(near.ignored) }

  (before, after) = (@hunk.before[..], @hunk.after[..])
  (longer, shorter) = if after.size > before.size { (after, before) } else { (before, after) }
  extra = longer.size - shorter.size
  around = @find_side(longer, window.extended_up(extra)).sorted_by(near => near.start)
  around.filter(near => near.start >= window.low)
    + @find_side(shorter, window).filter(near => not is_inside(near, around, extra))
}

fn is_inside(near: Near, sorted: [Near], extra: Int) -> Bool {
  for i in sorted.partition_point(other => other.start < near.start - extra)..sorted.size {
    Near { start, ignored, .. } = sorted[i]
    if start > near.start { return false }
    if ignored.top <= near.ignored.top and ignored.bottom <= near.ignored.bottom { return true }
  }

  false
}

// A place may be in the list more than once.
fn Search.find_side(self, side: [Line], window: Window) -> List<Near> {
  claim every near in result { @allows(near.ignored) }

  @utmost.widest_within(@fuzz).flat_map(widest => {
    places = @index.find_in(widest.kept(side), window.moved_down(widest.top))
    places.map(at => keep_most(@index.file, side, at - widest.top, widest))
  })
}

// Takes back the ignored lines that match after all, from the inside out.
fn keep_most(file: [Line], side: [Line], start: Int, widest: Trim) -> Near {
  claim result.ignored.is_within(widest)

  var top = widest.top, size = side.size - widest.bottom
  while top > 0 and has_line(file, start + top - 1, side[top - 1]) { top -= 1 }
  while size < side.size and has_line(file, start + size, side[size]) { size += 1 }
  Near { start, end: start + size, ignored: Trim { top, bottom: side.size - size } }
}

fn has_line(file: [Line], at: Int, wanted: Line) -> Bool {
  file.get(at) is some(line) and lines.is_alike(line, wanted)
}

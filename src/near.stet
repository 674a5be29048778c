// Finds an edit that has no match, by ignoring some of its outer context. There has to be just one
// such place in the file.
import ./hunk { Hunk }
import ./kept { Near, find_kept, lists, lists_all }
import ./leftover
import ./line_index { Index }
import ./lines { Line }
import ./locate { Match }
import ./matching { has_kept, is_near_match, may_ignore }
import ./trim { Trim }
import ./window { Window }

// Positions in `found` are those of the first kept line.
pub data Located { found: Match, ignored: Trim = Trim {} }

pub fn find(index: Index, hunk: Hunk, expected: Int, fuzz: Size) -> Located {
  // No more lines are ignored than `fuzz` allows, and all of the others match.
  claim if result.found is :found(_, _) { may_ignore(hunk, result.ignored, fuzz) }
  claim if result.found is :found(at, :pending) {
    lines.has_at(index.file, at, result.ignored.apply(hunk).before)
  }

  claim if result.found is :found(at, :made) {
    lines.has_at(index.file, at, result.ignored.apply(hunk).after)
  }

  // Nothing is guessed: it's the file's one near match, with the fewest lines ignored that it
  // needs.
  claim if result.found is :found(at, _) {
    is_near_match(index.file, hunk, fuzz, at - result.ignored.top, result.ignored)
      and every start: Int {
        every ignored: Trim {
          if is_near_match(index.file, hunk, fuzz, start, ignored) {
            start == at - result.ignored.top and ignored.size() >= result.ignored.size()
          }
        }
      }
  }

  claim if result.found == :nowhere {
    every start: Int {
      every ignored: Trim { not is_near_match(index.file, hunk, fuzz, start, ignored) }
    }
  }

  claim if result.found is :tie(upper, lower) {
    any one: Trim {
      any other: Trim {
        upper - one.top != lower - other.top
          and is_near_match(index.file, hunk, fuzz, upper - one.top, one)
          and is_near_match(index.file, hunk, fuzz, lower - other.top, other)
      }
    }
  }

  utmost = trim.utmost(hunk) else return Located { found: :nowhere }
  search = Search { index, hunk, utmost, fuzz }
  matches = search.find_around(expected)
  first = find_first(matches, expected) else return Located { found: :nowhere }
  at = first.first_kept()
  if find_first(matches.filter(near => near.start != first.start), expected) is some(second) {
    return Located { found: :tie(min(at, second.first_kept()), max(at, second.first_kept())) }
  }

  // The other side may be here too, with more lines ignored, and yet match more of the file.
  state: locate.State = if matches.any(other => other.end > first.end) {
    :unclear
  } else {
    locate.state_of_kept(index, hunk, first.ignored, at)
  }

  is_doubtful = state == :pending and leftover.may_be_left_by_edit(index, hunk, utmost, fuzz, first)
  Located { found: :found(at, if is_doubtful { :unclear } else { state }), ignored: first.ignored }
}

// Returns the nearest place, with the fewest lines ignored there.
fn find_first(matches: [Near], expected: Int) -> Near? {
  claim (result is none) == matches.is_empty()
  claim if result is some(first) {
    matches.has(first) and every near in matches {
      if near.start == first.start { near.ignored.size() >= first.ignored.size() }
    }
  }

  matches.min_by(near => ((near.start - expected).abs(), near.start, near.ignored.size()))
}

type Search { index: read Index, hunk: read Hunk, utmost: Trim, fuzz: Size }
  claim @utmost.top + @utmost.bottom < min(@hunk.before.size, @hunk.after.size)
  claim every ignored: Trim {
    ignored.leaves_neighbors(@hunk) == ignored.is_within(@utmost)
  }

spec fn Search.allows(self, ignored: Trim) -> Bool {
  ignored.is_within(@utmost) and ignored.top + ignored.bottom <= @fuzz
}

spec fn Search.is_match(self, start: Int, ignored: Trim) -> Bool {
  is_near_match(@index.file, @hunk, @fuzz, start, ignored)
}

// Widens the search until it has two places, or has covered the file.
fn Search.find_around(self, expected: Int) -> List<Near> {
  claim every near in result { @is_match(near.start, near.ignored) }
  claim result.any(near => near.start != result[0].start) or every start: Int {
    every ignored: Trim {
      if @is_match(start, ignored) { lists(result, start, ignored) }
    }
  }

  var count: Size = 2
  while @reach(expected, count) is some(radius) {
    matches = @find_matches(Window.around(expected, radius))
    if matches.any(near => near.start != matches[0].start) { return matches }
    count *= 8
  }

  @find_matches(Window { low: -@utmost.top, high: @index.file.size })
}

fn Search.reach(self, expected: Int, count: Size) -> Int? {
  sides = [@hunk.before[..], @hunk.after[..]]
  @utmost.widest_within(@fuzz)
    .flat_map(
      widest => sides.filter_map(
        side => @index.reach(widest.kept(side), expected + widest.top, count)
      )
    )
    .min()
}

// The shorter side doesn't count where it's a part of the longer, with the same lines ignored.
fn Search.find_matches(self, window: Window) -> List<Near> {
  claim every near in result { @is_match(near.start, near.ignored) }
  claim every start in window.low..=window.high {
    every ignored: Trim {
      if @is_match(start, ignored) { lists(result, start, ignored) }
    }
  }

  (before, after) = (@hunk.before[..], @hunk.after[..])
  (longer, shorter) = if after.size > before.size { (after, before) } else { (before, after) }
  extra = longer.size - shorter.size
  around = @find_side(longer, window.extended_up(extra)).sorted_by(near => near.start)
  whole = around.filter(near => near.start >= window.low)
  uncovered = @find_uncovered(shorter, longer, around, window)
  whole + uncovered
}

// Finds the shorter side, where it isn't inside one of the places of the longer that are `around`.
fn Search.find_uncovered(
  self,
  shorter: [Line],
  longer: [Line],
  around: [Near],
  window: Window,
) -> List<Near> {
  proved require @utmost.top + @utmost.bottom < shorter.size <= longer.size and is_sorted(around)
  proved require @is_listing(around, longer, window.extended_up(longer.size - shorter.size))
  claim every near in result {
    @allows(near.ignored)
      and has_kept(@index.file, near.start, shorter, near.ignored)
      and not @is_covered(near.start, shorter, longer, near.ignored)
  }

  claim every start in window.low..=window.high {
    every ignored: Trim {
      if @allows(ignored) and has_kept(@index.file, start, shorter, ignored) {
        lists(result, start, ignored) or @is_covered(start, shorter, longer, ignored)
      }
    }
  }

  extra = longer.size - shorter.size
  parts = @find_side(shorter, window)
  uncovered = parts.filter(near => not is_inside(near, around, extra))
  prove every near in uncovered { not is_listed_around(near, around, extra) }
  prove every near in parts { uncovered.has(near) or is_listed_around(near, around, extra) }
  prove every near in parts {
    if @is_covered(near.start, shorter, longer, near.ignored) {
      is_listed_around(near, around, extra)
    }
  }

  prove every near in parts {
    every ignored: Trim {
      if near.ignored.is_within(ignored) and is_listed_around(near, around, extra) {
        @is_covered(near.start, shorter, longer, ignored)
      }
    }
  }

  uncovered
}

spec fn is_listed_around(near: Near, around: [Near], extra: Int) -> Bool {
  any other in around {
    near.start - extra <= other.start <= near.start and other.ignored.is_within(near.ignored)
  }
}

spec fn Search.is_covered(
  self,
  start: Int,
  shorter: [Line],
  longer: [Line],
  ignored: Trim,
) -> Bool {
  any above in start - (longer.size - shorter.size)..=start {
    has_kept(@index.file, above, longer, ignored)
  }
}

spec fn is_sorted(matches: [Near]) -> Bool {
  every j in 0..matches.size {
    every i in 0..j { matches[i].start <= matches[j].start }
  }
}

fn is_inside(near: Near, sorted: [Near], extra: Int) -> Bool {
  proved require is_sorted(sorted)
  claim result == is_listed_around(near, sorted, extra)

  low = near.start - extra
  for i in sorted.partition_point(other => other.start < low)..sorted.size {
    Near { start, ignored, .. } = sorted[i]
    if start > near.start { return false }
    if ignored.top <= near.ignored.top and ignored.bottom <= near.ignored.bottom { return true }
  }

  false
}

// Whether these are all the places in the window where the file has the side's kept lines.
spec fn Search.is_listing(self, matches: [Near], side: [Line], window: Window) -> Bool {
  matches.all(
    near => window.has(near.start)
      and @allows(near.ignored)
      and has_kept(@index.file, near.start, side, near.ignored)
  )
    and every start in window.low..=window.high {
      every ignored: Trim {
        if @allows(ignored) and has_kept(@index.file, start, side, ignored) {
          lists(matches, start, ignored)
        }
      }
    }
}

// A place may be in the list more than once.
fn Search.find_side(self, side: [Line], window: Window) -> List<Near> {
  proved require @utmost.top + @utmost.bottom < side.size
  claim @is_listing(result, side, window)

  var matches = List<Near>()
  ways = @utmost.widest_within(@fuzz)
  for done, widest in ways {
    invariant every i in 0..done { lists_all(matches, @index.file, side, window, ways[i]) }

    matches.append(find_kept(@index, side, window, widest))
  }

  matches
}

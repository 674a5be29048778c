// Finds where one edit belongs in a file, and whether it has already been made there. A match is of
// the lines from before the edit or of those from after it. One on the expected line wins, and any
// other has to be the only one, unless the edit stays at the end of its file.
import ./hunk { Hunk }
import ./line_index { Index }
import ./lines { Line }
import ./matching {
  are_two_nearest, has_new, has_old, is_match, is_nearest, is_nowhere, stays_at_end,
}
import ./nearest { Nearest, comes_before }
import ./occurrences
import ./trim { Trim }
import ./window { Window }

// `unclear` is a place whose lines read as well before the edit as after it.
pub type State = pending | made | unclear
pub type Match = found(at: Size, state: State) | tie(Size, Size) | nowhere

// `expected` is the index of the line where the edit should begin if nothing else has moved.
pub fn locate(index: Index, hunk: Hunk, expected: Int) -> Match {
  spec file = index.file
  claim if result is :found(at, :pending) { lines.has_at(file, at, hunk.before) }
  claim if result is :found(at, :made) { lines.has_at(file, at, hunk.after) }

  // Lines that are still in the file are never missed, unless they have to be at its end.
  claim if result == :nowhere and hunk.before.size > 0 and not hunk.lacks_final_newline() {
    every at in 0..=file.size { not lines.has_at(file, at, hunk.before) }
  }

  // Nothing is guessed: an edit that has moved has no other place, unless it stays at the end.
  claim if result is :found(at, _) and at != expected and not stays_at_end(file, hunk, at) {
    every other in 0..=file.size { other == at or not is_match(file, hunk, expected, other) }
  }

  claim if result is :found(at, _) { is_match(file, hunk, expected, at) }
  claim if result is :tie(above, below) { are_two_nearest(file, hunk, expected, above, below) }

  // A match on the expected line wins.
  claim if 0 <= expected <= file.size and is_match(file, hunk, expected, expected) {
    result is :found(at, _) and at == expected
  }

  // The end of the file wins only if it's the one nearest match, or that one has the old lines.
  claim if result is :found(at, _) {
    any best in 0..=file.size {
      is_nearest(file, hunk, expected, best) and (at == best or has_old(file, hunk, best))
    }
  }

  // An edit that has moved isn't made again while a result that was pushed down still matches.
  claim if result is :found(at, :pending) and at != expected {
    every made in max(expected, 0)..=file.size {
      if is_match(file, hunk, expected, made) { has_old(file, hunk, made) }
    }
  }

  claim (result == :nowhere) == every at in 0..=file.size { not is_match(file, hunk, expected, at) }

  // An edit that has moved isn't made in mid-file if it belongs at the end, and matches there.
  claim if result is :found(at, :pending) and at != expected and hunk.is_at_end_of_file() {
    end = file.size - hunk.before.size
    at == end or not (has_old(file, hunk, end) and is_match(file, hunk, expected, end))
  }

  // Where an edit's result is nowhere in the file, it isn't made in one copy of its old lines among
  // several, unless it's expected there, and it isn't refused if there's just one copy.
  claim if is_nowhere(file, hunk.after) and result is :found(at, state) {
    state == :pending
      and (hunk.is_at_end_of_file() or every other in 0..=file.size {
        if other != at and has_old(file, hunk, other) { at == expected }
      })
  }

  claim every at in 0..=file.size {
    is_only_copy = every other in 0..=file.size { has_old(file, hunk, other) == (other == at) }
    if is_only_copy and is_nowhere(file, hunk.after) {
      result is :found(place, :pending) and place == at
    }
  }

  // Likewise, an edit is recognized if its result is there once, and its old lines are gone.
  claim every at in 0..=file.size {
    is_only_copy = every other in 0..=file.size { has_new(file, hunk, other) == (other == at) }
    if is_only_copy and is_nowhere(file, hunk.before) {
      result is :found(place, :made) and place == at
    }
  }

  search = Search.new(index.file, hunk, expected)
  if Size.of(expected) is some(at) and search.state_at(at) is some(state) {
    return :found(at, state)
  }

  match search.find_nearest(index) {
    :nowhere => :nowhere
    :only(at) => :found(at, search.state_if_moved(at, index))
    :several(first, second) => {
      if search.choose_end(first, second, index) is some(end) {
        state = search.state_if_moved(end, index)
        if state != :unclear { return :found(end, state) }
      }

      :tie(min(first, second), max(first, second))
    }
  }
}

// Returns the edit's state if it matches on the line where it's expected, which takes no search.
pub fn state_on(file: [Line], hunk: Hunk, expected: Int) -> State? {
  Search.new(file, hunk, expected).state_at(try Size.of(expected))
}

const above_the_file = -1

// Judges a near match, whose kept lines begin at `at`, as an edit that has moved.
pub fn state_of_kept(index: Index, hunk: Hunk, ignored: Trim, at: Size) -> State {
  claim if result == :pending { lines.has_at(index.file, at, ignored.apply(hunk).before) }
  claim if result == :made { lines.has_at(index.file, at, ignored.apply(hunk).after) }

  kept = ignored.apply(hunk)
  search = Search {
    // A near match gets no credit for being on the expected line, so it's expected on none.
    ..Search.new(index.file, kept, expected: above_the_file),

    // Having less context below than above shows that an edit was at the end of its file. Ignoring
    // lines upsets that balance, so it's taken from the whole edit.
    was_at_end: hunk.is_at_end_of_file(),
  }

  search.state_if_moved(at, index)
}

table Side | state: State {
  before   | :pending
  after    | :made
}

type Search {
  file: [Line],
  hunk: read Hunk,
  expected: Int,
  was_at_end: Bool,
  longer: Side,
  shorter: Side,
}
  claim @longer != @shorter and (@longer == :after) == (@hunk.after.size > @hunk.before.size)

fn Search.new(file: [Line], hunk: Hunk, expected: Int) -> Search {
  grows = hunk.after.size > hunk.before.size
  Search {
    file,
    hunk,
    expected,
    was_at_end: hunk.is_at_end_of_file(),
    longer: if grows { :after } else { :before },
    shorter: if grows { :before } else { :after },
  }
}

fn Search.lines_of(self, side: Side) -> [Line] {
  if side == :before { @hunk.before } else { @hunk.after }
}

fn Search.fits(self, side: Side, at: Int) -> Bool {
  claim result
    == (0 <= at <= @file.size
      and if side == :before { has_old(@file, @hunk, at) } else { has_new(@file, @hunk, at) })

  wanted = @lines_of(side)
  if wanted.is_empty() { return @file.is_empty() and at == 0 }
  lines.has_at(@file, at, wanted) and @suits_edges(side, at)
}

fn Search.suits_edges(self, side: Side, at: Int) -> Bool {
  // Context on one side of removed lines doesn't show that they're gone. The file's edge does.
  needs_start = side == :after and @hunk.removes_first_lines()
  needs_end = @hunk.lacks_final_newline() or (side == :after and @hunk.removes_last_lines())
  (at == 0 or not needs_start) and (at + @lines_of(side).size == @file.size or not needs_end)
}

fn Search.find_places(self, side: Side, index: Index, window: Window) -> List<Size> {
  proved require identical(index.file, @file)
  claim line_index.is_rising(result)
  claim every at: Size { result.has(at) == (window.has(at) and @fits(side, at)) }

  if @lines_of(side).is_empty() and not @file.is_empty() { return [] }
  index.find_in(@lines_of(side), window).filter(at => @suits_edges(side, at))
}

// For an edit that has no match on its expected line. The search widens until it has two, since the
// file may have a million.
fn Search.find_nearest(self, index: Index) -> Nearest {
  proved require identical(index.file, @file)
  proved require not @fits(:before, @expected) and not @fits(:after, @expected)
  claim every at: Size {
    if is_match(@file, @hunk, @expected, at) {
      result.accounts_for(at, @expected)
    } else {
      not result.has(at)
    }
  }

  claim if result is :several(first, second) { comes_before(first, second, @expected) }

  var count: Size = 2
  loop {
    radius = [@hunk.before[..], @hunk.after[..]]
      .filter_map(side => if side.is_empty() { none } else { index.reach(side, @expected, count) })
      .min()
    window = radius.map(it => Window.around(@expected, it)) else Window { low: 0, high: @file.size }
    matches = @find_matches(index, window)
    found = nearest.find(@expected, matches.before + matches.after)
    if radius is none or found is :several(_, _) { return found }
    count *= 8
  }
}

data Matches { before: List<Size>, after: List<Size> }

fn Search.find_matches(self, index: Index, window: Window) -> Matches {
  proved require identical(index.file, @file)
  proved require not @fits(:before, @expected) and not @fits(:after, @expected)
  claim every at: Size {
    (result.before.has(at) or result.after.has(at))
      == (window.has(at) and is_match(@file, @hunk, @expected, at))
  }

  claim every at in result.before { has_old(@file, @hunk, at) }

  extra = @size_difference()
  around = @find_places(@longer, index, window.extended_up(extra))
  longer = around.filter(at => at >= window.low)
  shorter =
    @find_places(@shorter, index, window).filter(at => not has_between(around, at - extra, at))
  prove every at: Size {
    if window.has(at) {
      has_between(around, at - extra, at)
        == any start in max(at - extra, 0)..=at { @fits(@longer, start) }
    }
  }

  (before, after) = if @longer == :before { (longer, shorter) } else { (shorter, longer) }
  Matches { before, after }
}

fn has_between(sorted: [Size], low: Int, high: Int) -> Bool {
  claim if line_index.is_rising(sorted) {
    result == any at in sorted { low <= at <= high }
  }

  sorted.get(sorted.partition_point(at => at < low)) is some(next) and next <= high
}

// The shorter side can be a part of the longer one, as when an added function ends like the one
// above it. Both then match, and the longer match is the one that counts.
fn Search.state_at(self, at: Size) -> State? {
  claim (result is not none) == is_match(@file, @hunk, @expected, at)
  claim if result == :pending { has_old(@file, @hunk, at) }
  claim if result == :made { has_new(@file, @hunk, at) }
  claim if result == :unclear {
    not is_nowhere(@file, @hunk.before) and not is_nowhere(@file, @hunk.after)
  }

  if @fits(@longer, at) { return @state_of_longer(at) }
  if not @fits(@shorter, at) { return none }
  if not @is_inside_longer(at) { return @shorter.state }
  if at != @expected { return none }

  // The line number speaks for the shorter side. That isn't enough to call an edit made while the
  // lines that it removes are in sight, unless they are just more of the same.
  if @shorter == :before or @is_repetition() { @shorter.state } else { :unclear }
}

fn Search.state_of_longer(self, at: Size) -> State {
  // In a repetition, the shorter side is a part of the longer, so the file has both.
  proof lines.has_part(@file, at, @lines_of(@longer), @size_difference(), @lines_of(@shorter))

  if @fits(@shorter, at) {
    if @size_difference() == 0 { return @state_by_endings(at) }

    // At the top of a run, both sides begin on one line however long the run is. So a long run
    // doesn't show that lines were added, though it does have lines to remove.
    is_top_of_run = not @was_at_end and @repeats(@lines_of(@shorter).size)
    if is_top_of_run and @longer == :after { return :unclear }
  }

  if at != @expected and (@is_repetition() or @adds_to_copies(at)) {
    :unclear
  } else {
    @longer.state
  }
}

// Old lines that have moved may be what an earlier run left.
fn Search.state_if_moved(self, at: Size, index: Index) -> State {
  proved require identical(index.file, @file)
  claim result == @state_at(at)
    or (result == :unclear and @state_at(at) == :pending and not is_nowhere(@file, @hunk.after))

  state = @state_at(at) else panic("the place is a match")
  if state != :pending { return state }
  if @removes_from_copies(at) or @has_result_toward_edge(at, index) { :unclear } else { :pending }
}

// Once lines are removed at an edge and others are added there, the result is no longer a match. It
// still shows that old lines which are further from that edge may be a look-alike.
fn Search.has_result_toward_edge(self, at: Size, index: Index) -> Bool {
  if @hunk.after.is_empty() { return false }
  end = at + @hunk.before.size
  (@hunk.removes_first_lines() and index.find(@hunk.after).any(other => other < at))
    or (@hunk.removes_last_lines()
      and index.find(@hunk.after).any(other => other + @hunk.after.size > end))
}

// Whether the block that the edit adds is in the file twice running, and the old lines match there
// too. The file may have had both copies all along.
fn Search.adds_to_copies(self, at: Size) -> Bool {
  size = @size_difference()
  if @longer != :after or size == 0 { return false }
  if not @fits(:before, at) and not @fits(:before, at + size) { return false }
  @is_among_copies(at, period: size)
}

// Whether the edit removes one or more copies of a block and leaves another, and its result is
// there too. Added lines may have moved that result from the file's edge, so it needn't be a match.
fn Search.removes_from_copies(self, at: Size) -> Bool {
  size = @size_difference()
  @longer == :before
    and (lines.has_at(@file, at, @hunk.after) or lines.has_at(@file, at + size, @hunk.after))
    and any period in 1..=size { size % period == 0 and @is_among_copies(at, period) }
}

// Whether the longer side's extra lines are copies of a block of `period` lines, with one more copy
// beside them.
fn Search.is_among_copies(self, at: Size, period: Int) -> Bool {
  size = @size_difference()
  start = at + (@hunk.rows.find_where(row => row.role != :context) else panic("it changes lines"))
  if not lines.has_at(@file, start, @file[start + period..start + size]) { return false }

  // The edit may begin anywhere in a copy.
  var low = start, high = start
  while high - low < size and @recurs(low - 1, period) { low -= 1 }
  while high - low < size and @recurs(high, period) { high += 1 }
  high - low == size
}

// Whether the file's line at `at` comes again `distance` lines below.
fn Search.recurs(self, at: Int, distance: Int) -> Bool {
  @file.get(at) is some(line)
    and @file.get(at + distance) is some(again)
    and lines.is_alike(line, again)
}

// For an edit that changes nothing but line endings.
fn Search.state_by_endings(self, at: Size) -> State {
  found = @file[at..at + @hunk.before.size]
  if found == @hunk.before { :pending } else if found == @hunk.after { :made } else { :unclear }
}

fn Search.size_difference(self) -> Int { @lines_of(@longer).size - @lines_of(@shorter).size }

fn Search.is_inside_longer(self, at: Size) -> Bool {
  claim result == any start in max(at - @size_difference(), 0)..at { @fits(@longer, start) }

  first = max(at - @size_difference(), 0)
  starts: List<Size> = List.filled_by(at - first, i => first + i)
  prove every start in first..at { starts[start - first] == start and starts.has(start) }

  occurrences.among(starts, @file, @lines_of(@longer)).any(start => @suits_edges(@longer, start))
}

// Whether the edit only changes the length of a run of repeated lines, at the run's end. The run
// may be longer than the edit shows, so only the line number can tell one side from the other.
fn Search.is_repetition(self) -> Bool {
  extra = @size_difference()
  extra > 0 and lines.has_at(@lines_of(@longer), extra, @lines_of(@shorter)) and @repeats(0)
}

// Whether the longer side's extra lines, which begin at `start`, are all in the shorter side too.
fn Search.repeats(self, start: Size) -> Bool {
  extra = @lines_of(@longer)[start..start + @size_difference()]
  extra.all(line => @lines_of(@shorter).any(other => lines.is_alike(line, other)))
}

// A file's last lines are often just closing brackets, which also match nearer places. `first` and
// `second` are the nearest matches.
fn Search.choose_end(self, first: Size, second: Size, index: Index) -> Size? {
  proved require identical(index.file, @file)
  proved require not @fits(:before, @expected) and not @fits(:after, @expected)

  end = try @match_at_end()
  if (first - @expected).abs() == (second - @expected).abs() { return none }

  // Added lines push an earlier run's result down, and may end the file as it used to end.
  below = Window { low: @expected + 1, high: @file.size }
  if @state_at(end) == :pending and not @find_matches(index, below).after.is_empty() { return none }
  if first == end or @state_at(first) == :pending { end } else { none }
}

fn Search.match_at_end(self) -> Size? {
  claim if result is some(at) {
    is_match(@file, @hunk, @expected, at) and stays_at_end(@file, @hunk, at)
  }

  claim if @hunk.is_at_end_of_file() and @hunk.before.size <= @file.size {
    end = @file.size - @hunk.before.size
    if has_old(@file, @hunk, end) and is_match(@file, @hunk, @expected, end) {
      result is some(at) and (at == end or @state_at(at) != :pending)
    }
  }

  if not @hunk.is_at_end_of_file() { return none }
  for side in [@longer, @shorter] {
    at = @file.size - @lines_of(side).size
    if @fits(side, at) and @state_at(at) is not none { return at }
  }

  none
}

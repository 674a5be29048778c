// Which of an edit's context lines fuzz may ignore.
import ./hunk { Hunk, Role, Row }
import ./lines { Line }

// How many lines are ignored at each end.
pub data Trim { top: Size = 0, bottom: Size = 0 }

pub fn Trim.size(self) -> Int { @top + @bottom }

pub fn Trim.kept(self, side: [Line]) -> [Line] { side[@top..side.size - @bottom] }

pub spec fn Trim.is_within(self, other: Trim) -> Bool {
  @top <= other.top and @bottom <= other.bottom
}

pub spec fn Trim.is_context_of(self, hunk: Hunk) -> Bool {
  @top + @bottom <= hunk.rows.size and every i, row in hunk.rows {
    if i < @top or i >= hunk.rows.size - @bottom { row.role == :context }
  }
}

// Returns the edit without the ignored lines.
pub fn Trim.apply(self, hunk: Hunk) -> Hunk {
  claim if @is_context_of(hunk) {
    @size() <= min(hunk.before.size, hunk.after.size)
      and result.before == @kept(hunk.before)
      and result.after == @kept(hunk.after)
  }

  proof keeps_middle(self, hunk, :added)
  proof keeps_middle(self, hunk, :removed)

  rows = hunk.rows[@top..hunk.rows.size - @bottom]
  Hunk.new(rows, hunk.before_start + @top, hunk.after_start + @top)
}

spec fn lines_without(rows: [Row], role: Role) -> [Line] {
  rows.filter(row => row.role != role).map(row => row.line)
}

// Both sides have every context line, so they lose as many lines as the rows do.
proof fn keeps_middle(ignored: Trim, hunk: Hunk, role: Role) {
  require role != :context
  claim if ignored.is_context_of(hunk) {
    side = lines_without(hunk.rows, role)
    ignored.top + ignored.bottom <= side.size
      and side[ignored.top..side.size - ignored.bottom]
        == lines_without(hunk.rows[ignored.top..hunk.rows.size - ignored.bottom], role)
  }

  if ignored.is_context_of(hunk) {
    end = hunk.rows.size - ignored.bottom
    (above, middle, below) =
      (hunk.rows[..ignored.top], hunk.rows[ignored.top..end], hunk.rows[end..])
    prove lines_without(hunk.rows, role)
      == lines_without(above, role) + lines_without(middle, role) + lines_without(below, role)
  }
}

// Whether a context line is kept just above the first change, and just below the last.
pub spec fn Trim.leaves_neighbors(self, hunk: Hunk) -> Bool {
  hunk.rows.any(row => row.role != :context) and every i, row in hunk.rows {
    if row.role != :context { @top < i < hunk.rows.size - 1 - @bottom }
  }
}

// Leaves one context line on each side, or returns none if a side has no context.
pub fn utmost(hunk: Hunk) -> Trim? {
  claim every ignored: Trim {
    ignored.leaves_neighbors(hunk) == (result is some(most) and ignored.is_within(most))
  }

  claim if result is some(most) {
    most.top + most.bottom < min(hunk.before.size, hunk.after.size)
  }

  first_change = try hunk.rows.find_where(row => row.role != :context)
  last_change = try hunk.rows.find_last_where(row => row.role != :context)
  most = Trim {
    top: try Size.of(first_change - 1),
    bottom: try Size.of(hunk.rows.size - last_change - 2),
  }

  proof keeps_middle(Trim { ..most, top: first_change }, hunk, :added)
  proof keeps_middle(Trim { ..most, top: first_change }, hunk, :removed)

  most
}

// Returns each way to ignore as many of these lines as `fuzz` allows.
pub fn Trim.widest_within(self, fuzz: Size) -> List<Trim> {
  claim every widest in result {
    widest.is_within(self) and widest.top + widest.bottom <= fuzz
  }

  claim every ignored: Trim {
    if ignored.is_within(self) and ignored.top + ignored.bottom <= fuzz {
      any widest in result { ignored.is_within(widest) }
    }
  }

  total = min(fuzz, @size())
  least = max(total - @bottom, 0)
  ways = List.filled_by(min(total, @top) - least + 1, i => Trim {
    top: least + i,
    bottom: total - least - i,
  })

  prove every ignored: Trim {
    if ignored.is_within(self) and ignored.top + ignored.bottom <= fuzz {
      ignored.is_within(ways[max(ignored.top - least, 0)])
    }
  }

  ways
}

// Which of an edit's context lines fuzz may ignore.
import ./hunk { Hunk }
import ./lines { Line }

// How many lines are ignored at each end.
pub data Trim { top: Size = 0, bottom: Size = 0 }

pub fn Trim.size(self) -> Int { @top + @bottom }

pub fn Trim.kept(self, side: [Line]) -> [Line] { side[@top..side.size - @bottom] }

// Returns the edit without the ignored lines.
pub fn Trim.apply(self, hunk: Hunk) -> Hunk {
  rows = hunk.rows[@top..hunk.rows.size - @bottom]
  Hunk.new(rows, hunk.before_start + @top, hunk.after_start + @top)
}

// Leaves one context line on each side, or returns none if a side has no context.
pub fn utmost(hunk: Hunk) -> Trim? {
  first_change = try hunk.rows.find_where(row => row.role != :context)
  last_change = try hunk.rows.find_last_where(row => row.role != :context)
  Trim { top: try Size.of(first_change - 1), bottom: try Size.of(hunk.rows.size - last_change - 2) }
}

// Returns each way to ignore as many of these lines as `fuzz` allows.
pub fn Trim.widest_within(self, fuzz: Size) -> List<Trim> {
  total = min(fuzz, @size())
  least = max(total - @bottom, 0)
  List.filled_by(min(total, @top) - least + 1, i => Trim {
    top: least + i,
    bottom: total - least - i,
  })
}

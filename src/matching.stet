// What counts as a match, as NOTES.md gives it. Only claims use this, so that they don't share the
// search's mistakes.
import ./hunk { Hunk }
import ./lines { Line }
import ./nearest { comes_before, gap }
import ./trim { Trim }

// No lines at all only match an empty file, and a missing newline only the end of a file.
spec fn has_side(file: [Line], hunk: Hunk, side: [Line], at: Size) -> Bool {
  lines.has_at(file, at, side)
    and (side.size > 0 or file.size == 0)
    and (at + side.size == file.size or not hunk.lacks_final_newline())
}

pub spec fn has_old(file: [Line], hunk: Hunk, at: Size) -> Bool {
  has_side(file, hunk, hunk.before, at)
}

// Lines that were removed at a file's edge are only gone if their context is now at that edge.
pub spec fn has_new(file: [Line], hunk: Hunk, at: Size) -> Bool {
  has_side(file, hunk, hunk.after, at)
    and (at == 0 or not hunk.removes_first_lines())
    and (at + hunk.after.size == file.size or not hunk.removes_last_lines())
}

// Off the expected line, one side doesn't count where it's only a part of the other.
pub spec fn is_match(file: [Line], hunk: Hunk, expected: Int, at: Size) -> Bool {
  growth = hunk.after.size - hunk.before.size
  is_inside_new = any start in max(at - growth, 0)..at { has_new(file, hunk, start) }
  is_inside_old = any start in max(at + growth, 0)..at { has_old(file, hunk, start) }
  (has_old(file, hunk, at) and (at == expected or not is_inside_new))
    or (has_new(file, hunk, at) and (at == expected or not is_inside_old))
}

pub spec fn is_nearest(file: [Line], hunk: Hunk, expected: Int, best: Size) -> Bool {
  is_match(file, hunk, expected, best) and every at in 0..=file.size {
    if at != best and is_match(file, hunk, expected, at) { gap(best, expected) < gap(at, expected) }
  }
}

pub spec fn are_two_nearest(
  file: [Line],
  hunk: Hunk,
  expected: Int,
  above: Size,
  below: Size,
) -> Bool {
  above < below
    and is_match(file, hunk, expected, above)
    and is_match(file, hunk, expected, below)
    and every at in 0..=file.size {
      if at != above and at != below and is_match(file, hunk, expected, at) {
        comes_before(above, at, expected) and comes_before(below, at, expected)
      }
    }
}

pub spec fn stays_at_end(file: [Line], hunk: Hunk, at: Size) -> Bool {
  hunk.is_at_end_of_file()
    and ((has_old(file, hunk, at) and at + hunk.before.size == file.size)
      or (has_new(file, hunk, at) and at + hunk.after.size == file.size))
}

pub spec fn is_nowhere(file: [Line], wanted: [Line]) -> Bool {
  every at in 0..=file.size { not lines.has_at(file, at, wanted) }
}

pub spec fn may_ignore(hunk: Hunk, ignored: Trim, fuzz: Size) -> Bool {
  ignored.top + ignored.bottom <= fuzz and ignored.leaves_neighbors(hunk)
}

// `start` is where the first line of `side` would be, ignored or not.
pub spec fn has_kept(file: [Line], start: Int, side: [Line], ignored: Trim) -> Bool {
  every i in ignored.top..side.size - ignored.bottom {
    0 <= start + i < file.size and lines.is_alike(file[start + i], side[i])
  }
}

// One side doesn't count where its kept lines are only a part of the other's.
pub spec fn is_near_match(file: [Line], hunk: Hunk, fuzz: Size, start: Int, ignored: Trim) -> Bool {
  growth = hunk.after.size - hunk.before.size
  is_inside_new = any above in start - growth..start { has_kept(file, above, hunk.after, ignored) }
  is_inside_old = any above in start + growth..start { has_kept(file, above, hunk.before, ignored) }
  may_ignore(hunk, ignored, fuzz)
    and ((has_kept(file, start, hunk.before, ignored) and not is_inside_new)
      or (has_kept(file, start, hunk.after, ignored) and not is_inside_old))
}

// An edit's result can look like its old lines, and need more fuzz than they do. Here each letter
// is a line, and the edit adds `F x x`:
//
//     old lines    r x x c d e
//     new lines    r x x F x x c d e
//     the file       r x F x x c d e
//
// Fuzz 2 made that file of `r x c d e`. Fuzz 1 can't see the result, but finds `x x c d e`, and
// would make the edit again. This tells when a near match of the old lines may be such a leftover.
import ./hunk { Hunk }
import ./kept { Near, find_kept }
import ./line_index { Index }
import ./trim { Trim }
import ./window { Window }

// Looks beside `found` for a result that a run with more than `fuzz` could have left. `utmost` is
// the most that any fuzz may ignore.
pub fn may_be_left_by_edit(
  index: Index,
  hunk: Hunk,
  utmost: Trim,
  fuzz: Size,
  found: Near,
) -> Bool {
  proved require utmost.top + utmost.bottom < hunk.after.size

  // A side's core is the lines that no fuzz ignores. The result is beside `found` from where its
  // core ends just above theirs, to where it begins just below.
  (old_core_size, new_core_size) =
    (hunk.before.size - utmost.size(), hunk.after.size - utmost.size())
  beside = Window { low: found.start - new_core_size, high: found.start + old_core_size }

  find_kept(index, hunk.after, beside, utmost).any(
    made => made.ignored.size() > fuzz
      and not always_wins(hunk, found, made)
      and not would_have_tied(hunk, utmost, found, made)
  )
}

// Whether the old lines at `found` count, and not the result at `made`, even for a run that sees
// both. An earlier run can't have left them, since its check on a second run would have refused it.
fn always_wins(hunk: Hunk, found: Near, made: Near) -> Bool {
  // In `A b x F x d e f`, an edit that removes `F x` seems to have its result in `x d e f`. But
  // that's only a part of its old lines, `a b x F x d e f`.
  (found_end, made_end) = (found.start + hunk.before.size, made.start + hunk.after.size)
  is_part = found.start <= made.start
    and made_end <= found_end
    and found.ignored.top <= made.ignored.top
    and found.ignored.bottom <= made.ignored.bottom

  // `A b c x x d` has both `a b c x x d` and `a b c x x x d` at one place. The second needs more
  // fuzz, and its kept lines reach no further down.
  is_weaker_at_same_place = made.start == found.start and made.end <= found.end

  is_part or is_weaker_at_same_place
}

// Whether `found` was a second near match for the run that would have left `made`, which then
// would have been refused. It was if it can do without the lines that the run changed, and then
// needs no more fuzz than the run had.
//
// Say that an edit removes `d` from `a x x d x f g`. `A x x d x f g` could be what fuzz 4 made of
// `A x d x d x f g`, by removing the first `d`. But `x d x f g`, below that, would have tied with
// it.
fn would_have_tied(hunk: Hunk, utmost: Trim, found: Near, made: Near) -> Bool {
  // The changed lines are the result's core, less a line of context at each end.
  change_start = made.start + utmost.top + 1
  change_end = made.start + hunk.after.size - utmost.bottom - 1

  // What `found` has to ignore to lie wholly below those lines, or wholly above them.
  found_end = found.start + hunk.before.size
  below = Trim { ..found.ignored, top: max(change_end - found.start, found.ignored.top) }
  above = Trim { ..found.ignored, bottom: max(found_end - change_start, found.ignored.bottom) }

  (below.top <= utmost.top and below.size() <= made.ignored.size())
    or (above.bottom <= utmost.bottom and above.size() <= made.ignored.size())
}

// Finds the position that fits best, where the nearer of two positions is the better.

pub type Nearest = one(Size) | tie(Size, Size) | nowhere

pub spec fn gap(a: Int, b: Int) -> Int {
  if a < b { b - a } else { a - b }
}

// Searches `0..=last` outward from `expected`, so the time depends on how far a match has moved,
// and not on the size of the file.
pub fn find(expected: Int, last: Size, fits: fn(Size) -> Bool) -> Nearest {
  claim match result {
    :one(best) => best <= last and fits(best) and every at in 0..=last {
      if at != best and fits(at) { gap(best, expected) < gap(at, expected) }
    }
    :tie(above, below) => above < below <= last
      and fits(above)
      and fits(below)
      and gap(above, expected) == gap(below, expected)
      and every at in 0..=last {
        if fits(at) { gap(above, expected) <= gap(at, expected) }
      }
    :nowhere => every at in 0..=last { not fits(at) }
  }

  // From outside the range, its nearer end gives the positions in the same order.
  origin = expected.clamp(0, last)
  for distance in 0..max(origin, last - origin) + 1 {
    // Nothing nearer fits, so the first match is the best one.
    invariant every at in 0..=last {
      if gap(at, origin) < distance { not fits(at) }
    }

    (above, below) = (origin - distance, origin + distance)
    fits_above = above >= 0 and fits(above)
    fits_below = distance > 0 and below <= last and fits(below)
    if fits_above and fits_below { return :tie(above, below) }
    if fits_above { return :one(above) }
    if fits_below { return :one(below) }
  }

  :nowhere
}

// Picks the two places that are nearest to a line.

pub type Nearest = nowhere | only(Size) | several(first: Size, second: Size)

pub spec fn gap(a: Int, b: Int) -> Int {
  if a < b { b - a } else { a - b }
}

// Of two places at one distance, the upper comes first.
pub spec fn comes_before(a: Int, b: Int, expected: Int) -> Bool {
  gap(a, expected) < gap(b, expected) or (gap(a, expected) == gap(b, expected) and a < b)
}

pub spec fn Nearest.has(self, at: Int) -> Bool {
  match self {
    :nowhere => false
    :only(place) => at == place
    :several(first, second) => at == first or at == second
  }
}

// Whether the place was picked, or comes after both that were.
pub spec fn Nearest.accounts_for(self, at: Int, expected: Int) -> Bool {
  @has(at) or (self is :several(_, second) and comes_before(second, at, expected))
}

pub fn find(expected: Int, places: [Size]) -> Nearest {
  claim match result {
    :nowhere => places.is_empty()
    :only(place) => places.has(place) and every at in places { at == place }
    :several(first, second) => places.has(first)
      and places.has(second)
      and comes_before(first, second, expected)
      and every at in places {
        at == first or at == second or comes_before(second, at, expected)
      }
  }

  first = find_first(expected, places) else return :nowhere
  second = find_first(expected, places.filter(at => at != first)) else return :only(first)
  :several(first, second)
}

fn find_first(expected: Int, places: [Size]) -> Size? {
  places.min_by(at => ((at - expected).abs(), at))
}

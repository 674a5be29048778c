fn model(expected: Int, places: [Size]) -> Nearest {
  var met = List<Size>()
  for distance in 0..20 {
    for at in [expected - distance, expected + distance] {
      if at >= 0 and places.has(at) { met.push_unique(at) }
    }
  }

  match met {
    [] => :nowhere
    [at] => :only(at)
    [first, second, ..] => :several(first, second)
  }
}

test "agrees with a walk outward from the line, whatever the order of the places" {
  (pattern, expected) = (each(0..64), each(-2..9))
  positions: List<Size> = [3, 0, 5, 1, 4, 2]
  places = positions.filter(at => ((pattern >> at) & 1) == 1)
  expect find(expected, places) == model(expected, places)
}

test "a line number far past the end doesn't make the search long" {
  expect find(1 << 55, [1]) == :only(1)
}

fn model(expected: Int, fits: [Bool]) -> Nearest {
  places = List.filled_by(fits.size, at => at).filter(at => fits[at])
  least = places.map(at => (at - expected).abs()).min() else return :nowhere
  best = places.filter(at => (at - expected).abs() == least)
  if best.size == 1 { :one(best[0]) } else { :tie(best[0], best[1]) }
}

test "agrees with a search of every position" {
  (pattern, expected) = (each(0..64), each(-2..9))
  fits = List.filled_by(6, at => ((pattern >> at) & 1) == 1)
  expect find(expected, 5, at => fits[at]) == model(expected, fits)
}

test "a line number far past the end doesn't make the search long" {
  expect find(1 << 55, 3, at => at == 1) == :one(1)
}

// The bits of `number` below its highest, as lines.
fn binary_text(number: Int, ending: Str) -> Text {
  number.to_radix(2, 1)[1..].replace("0", "0{ending}").replace("1", "1\n")
}

test "finds what a search of every line does, whatever was indexed" {
  text = binary_text(each(1..256), "\r\n")
  wanted = lines.split(text)
  for number in 1..512 {
    contents = binary_text(number, "\n")
    file = lines.split(contents)
    places = List.filled_by(file.size + 1, at => at).filter(at => lines.has_at(file, at, wanted))
    var index = Index.new(file)
    expect index.find(wanted) == places
    index.prepare([wanted[..]])
    expect index.find(wanted) == places
    index.prepare([wanted.last_items(2)])
    expect index.find(wanted) == places
    index.prepare([wanted.last_items(2), wanted.last_items(6)])
    expect index.find(wanted) == places
  }
}

test "a search of a window finds just the places in it" {
  (contents, low, high) = (binary_text(0b1_0010_0010, "\n"), each(-2..11), each(-2..11))
  wanted = lines.split("1\n0\n")
  var index = Index.new(lines.split(contents))
  if each(true, false) { index.prepare([wanted.last_items(each(1, 2))]) }
  expect index.find_in(wanted, Window { low, high }) == [2, 6].filter(at => low <= at <= high)
}

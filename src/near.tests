import random
import ./hunk { Row }
import ./samples { letter_lines, lines_of }

// Each letter is a line, and the edit is written as its rows, with _ for the space.
fn find_in(letters: Str, rows: Str, fuzz: Size, expected: Int = 0) -> Located {
  contents = letter_lines(letters)
  text = lines_of(rows)
  hunk = Hunk.new(lines.split(text).map(line => row_of(line)), 0, 0)
  var index = Index.new(lines.split(contents))
  located = find(index, hunk, expected, fuzz)
  expect located == model(index, hunk, expected, fuzz)
  index.prepare(line_index.wanted_lines(hunk, [fuzz]))
  expect find(index, hunk, expected, fuzz) == located
  located
}

fn row_of(line: Line) -> Row {
  Row {
    role: match line[0] {
      '-' => :removed
      '+' => :added
      else => :context
    },
    line: line[1..],
  }
}

// Tries each way to ignore lines, the fewest first, at each line of the file.
fn model(index: Index, hunk: Hunk, expected: Int, fuzz: Size) -> Located {
  above = hunk.rows.find_where(row => row.role != :context) else 0
  below = hunk.rows.reversed().find_where(row => row.role != :context) else 0
  var places = Map<Int, List<Near>>()
  for total in 0..=fuzz {
    for top in max(total - below + 1, 0)..min(total + 1, above) {
      ignored = Trim { top, bottom: total - top }
      sides = [hunk.before[..], hunk.after[..]].map(side => side[top..side.size - ignored.bottom])
      for i, side in sides {
        other = sides[1 - i]
        for at in 0..index.file.size {
          is_part = other.size > side.size and any from in at + side.size - other.size..=at {
            lines.has_at(index.file, from, other)
          }

          if lines.has_at(index.file, at, side) and not is_part {
            places.get_or_insert(at - top, [])
              .push(Near { start: at - top, end: at + side.size, ignored })
          }
        }
      }
    }
  }

  starts = places.keys().sorted().sorted_by(start => (start - expected).abs())
  match starts.first_items(2).map(start => start + places[start][0].ignored.top).sorted() {
    [] => Located { found: :nowhere }
    [upper, lower, ..] => Located { found: :tie(upper, lower) }
    [at] => {
      Near { start, end, ignored } = places[starts[0]][0]
      state = locate.state_of_kept(index, hunk, ignored, at)
      is_clear = places[start].all(other => other.end <= end)
        and not (state == :pending and is_beside_result(index.file, hunk, places[start][0], fuzz))
      Located { found: :found(at, if is_clear { state } else { :unclear }), ignored }
    }
  }
}

// Whether a run with more fuzz could have made the edit right beside `found`, at its one near
// match.
fn is_beside_result(file: [Line], hunk: Hunk, found: Near, fuzz: Size) -> Bool {
  above = hunk.rows.find_where(row => row.role != :context) else 0
  below = hunk.rows.reversed().find_where(row => row.role != :context) else 0
  trims = List
    .filled_by(above * below, i => Trim { top: i / below, bottom: i % below })
    .sorted_by(each => each.size())
  (old_size, new_size) = (hunk.before.size, hunk.after.size)
  any start in -above..file.size {
    trims.first_where(each => lines.has_at(file, start + each.top, each.kept(hunk.after)))
        is some(needed)
      and needed.size() > fuzz
      and {
        (change, change_end) = (start + above, start + new_size - below)
        is_beside =
          change_end + 2 >= found.start + above and change <= found.start + old_size - below + 2
        is_part = found.start <= start
          and start + new_size <= found.start + old_size
          and lines.has_at(file, found.start + needed.top, needed.kept(hunk.before))
        is_same_place = start == found.start and start + new_size - needed.bottom <= found.end
        was_tie = trims.any(
          each => each.size() <= needed.size()
            and lines.has_at(file, found.start + each.top, each.kept(hunk.before))
            and (change_end <= found.start + each.top
              or change >= found.start + old_size - each.bottom)
        )
        is_beside and not is_part and not is_same_place and not was_tie
      }
  }
}

fn placed(at: Size, state: locate.State, top: Size, bottom: Size) -> Located {
  Located { found: :found(at, state), ignored: Trim { top, bottom } }
}

const replace_d = "_a _b _c -d +D _e _f _g"

test "the fewest lines are ignored, outermost first, even beyond the file's edge" {
  (letters, at, top, bottom) = each(
    ("Abcdefg", 1, 1, 0),
    ("aBcdefg", 2, 2, 0),
    ("abcdeFg", 0, 0, 2),
    (".AbcdefG.", 2, 1, 1),
    ("cde", 0, 2, 2),
  )
  expect find_in(letters, replace_d, top + bottom - 1).found == :nowhere
  fuzz = top + bottom + each(0, 1, 9)
  expect find_in(letters, replace_d, fuzz) == placed(at, :pending, top, bottom)
  expect find_in(letters.replace("d", "D"), replace_d, fuzz) == placed(at, :made, top, bottom)
}

test "the lines beside a change, or between two, are never ignored" {
  expect find_in(each("abCdefg", "abcdEfg", "abc.efg"), replace_d, 9).found == :nowhere
  expect find_in("abcDefg", "_a _b -c _d -e _f _g", 9).found == :nowhere
}

test "an edit with no context on one side gets no fuzz" {
  expect find_in("Abc", "_a _b _c +d", 9).found == :nowhere
  expect find_in("abcD", "-a _b _c _d", 9).found == :nowhere
}

test "neither the expected line, the file's end nor less fuzz breaks a tie" {
  expect find_in(each("Abcdefg..cde", "Abcdefg..cDe"), replace_d, 4).found == :tie(1, 9)
  expect find_in("Abcdefg..cde", replace_d, 3) == placed(1, :pending, 1, 0)
  expect find_in("Abce.Abce", "_a _b _c +d _e", 1, expected: 5).found == :tie(1, 6)
}

test "the nearest two are those that moved least" {
  expect find_in("abcdefG.Abcdefg.ABcdefg", replace_d, 2, expected: 8).found == :tie(0, 9)
  expect find_in("abcdefG.Abcdefg.ABcdefg", replace_d, 2, expected: 9).found == :tie(9, 18)
}

test "a side doesn't count where its kept lines are a part of the other's" {
  expect find_in("AbcFbcde", "_a _b _c +F +b +c _d _e", 1) == placed(1, :made, 1, 0)
  expect find_in("AbcFbcde", "_a _b _c -F -b -c _d _e", 1) == placed(1, :pending, 1, 0)
}

test "kept lines don't show whether a run or a copy has been changed, even on the expected line" {
  expect find_in("Axxxyz", each("_a _x _x +x _y _z", "_a _x _x -x _y _z"), 1)
    == placed(1, :unclear, 1, 0)
  expect find_in("Wababz", "_w _a _b -a -b _z", 1) == placed(1, :unclear, 1, 0)
}

test "ignoring the lines below a run doesn't put it at the end of the file" {
  expect find_in("abcxxxEf", "_a _b _c +x +x _x _e _f", 2) == placed(0, :unclear, 0, 2)
}

test "of two sides at one place, the one with less fuzz counts, unless the other matches more lines" {
  expect find_in("Abcxxd", "_a _b _c +x _x _x _d", 3) == placed(1, :pending, 1, 0)
  expect find_in("abcdeXdEf", "_a _b _c +d +e +X _d _e _f", 2) == placed(0, :unclear, 0, 1)
}

test "old lines are unclear if they may be what a run with more fuzz left" {
  add_function = "_r _x _x +F +x +x _c _d _e"
  expect find_in("rxFxxcde", add_function, 1) == placed(3, :unclear, 1, 0)
  expect find_in("edcxxFxr", "_e _d _c +x +x +F _x _x _r", 1) == placed(0, :unclear, 0, 1)
}

test "a result that needs more fuzz doesn't count if no run could have left it" {
  expect find_in("Abcdefg..cDe", replace_d, 1) == placed(1, :pending, 1, 0)
  expect find_in("Axxdxfg", "_a _x _x -d _x _f _g", 1) == placed(1, :pending, 1, 0)
  expect find_in("AbxFxdef", "_a _b _x -F -x _d _e _f", 1) == placed(1, :pending, 1, 0)
}

fn draw(edit rng: random.Rng, count: Int, choices: [Str]) -> Text {
  List.filled_by(count, _ => choices[rng.below(choices.size)]).join("")
}

test "agrees with the model on repetitive files" {
  var rng = random.new(1)
  for _ in 0..5000 {
    above = draw(edit rng, rng.below(5), ["_a ", "_b "])
    change = draw(edit rng, 1, ["-a ", "+a "])
    more = draw(edit rng, rng.below(3), ["-b ", "+b ", "_a "])
    below = draw(edit rng, rng.below(5), ["_a ", "_b "])
    letters = draw(edit rng, rng.below(40), ["a", "a", "b", "b", "."])
    _ = find_in(letters, above + change + more + below, rng.below(6), rng.below(50) - 5)
  }
}

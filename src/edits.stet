// Places all of one file's edits, and makes them if every one is where it should be.
import ./findings { Finding, Spot }
import ./hunk { Hunk }
import ./line_index { Index }
import ./lines { Line }
import ./locate { State }
import ./matching { may_ignore }
import ./near { Located }
import ./splice { Placed }
import ./trim { Trim }

// Going backward undoes edits in memory, to show that a patch has been applied.
pub table Direction | needs: State {
  forward           | :pending
  backward          | :made
}

// `bytes` is none unless every edit is in the state that the direction needs.
pub data Edited { findings: List<Finding>, bytes: List<u8>? }

pub fn apply(bytes: [u8], hunks: [Hunk], direction: Direction, fuzz: Size = 0) -> Edited {
  // There's a result only if every edit has been placed, and is in the report.
  claim if result.bytes is not none {
    result.findings.size == hunks.size and every i, finding in result.findings {
      finding.state() == direction.needs and finding.spot()?.number == i + 1
    }
  }

  // The report is what the search found, unless two of those places really overlap.
  claim if result.findings is [:overlap(lower, upper)] {
    result.bytes is none
      and overlap(find_all(lines.split(bytes), hunks, fuzz), hunks, direction, lower, upper)
  } else {
    result.findings == find_all(lines.split(bytes), hunks, fuzz)
      and (result.bytes is not none) == result.findings.all(each => each.state() == direction.needs)
  }

  // Each edit is made once, at the place that's reported, and the rest of the file is as it was.
  claim if direction == :forward and result.bytes is some(edited) {
    placed = from_the_top(result.findings)
      .map(spot => Placed { hunk: spot.ignored.apply(hunks[spot.number - 1]), at: spot.at })
    splice.are_in_order(lines.split(bytes), placed)
      and edited == splice.spliced(lines.split(bytes), placed)
  }

  file = lines.split(bytes)
  findings = find_all(file, hunks, fuzz)
  if findings.any(finding => finding.state() != direction.needs) {
    return Edited { findings, bytes: none }
  }

  spots = from_the_top(findings)
  edits = spots.map(spot => to_make(hunks[spot.number - 1], spot, direction))
  prove every i, spot in spots {
    is_placed(findings[spot.number - 1], spot.number, hunks[spot.number - 1], file, fuzz)
      and findings[spot.number - 1].state() == direction.needs
      and edits[i].at == spot.at
      and edits[i].hunk.before.size + spot.ignored.size()
        == (if direction == :forward {
          hunks[spot.number - 1].before.size
        } else {
          hunks[spot.number - 1].after.size
        })
      and edits[i].end() <= file.size
  }

  for i in 1..edits.size {
    if edits[i].at < edits[i - 1].end() {
      return Edited { findings: [:overlap(spots[i].number, spots[i - 1].number)], bytes: none }
    }
  }

  prove if direction == :forward {
    identical(edits, spots.map(spot => Placed {
      hunk: spot.ignored.apply(hunks[spot.number - 1]),
      at: spot.at,
    }))
  }

  Edited { findings, bytes: splice.apply(file, edits) }
}

// Ignored lines are no part of the edit.
fn to_make(hunk: Hunk, spot: Spot, direction: Direction) -> Placed {
  claim if spot.ignored.is_context_of(hunk) {
    side = if direction == :forward { hunk.before } else { hunk.after }
    result.hunk.before.size == side.size - spot.ignored.size()
  }

  kept = spot.ignored.apply(hunk)
  Placed { hunk: if direction == :forward { kept } else { kept.reversed() }, at: spot.at }
}

// Edits may have moved past one another.
fn from_the_top(findings: [Finding]) -> List<Spot> {
  proved require every i, finding in findings { finding.spot()?.number == i + 1 }

  // Each spot is there once.
  claim result.size == findings.size
  claim every spot in result {
    1 <= spot.number <= findings.size and findings[spot.number - 1].spot() == spot
  }

  claim every j in 0..result.size {
    every i in 0..j {
      result[i].number != result[j].number and result[i].at <= result[j].at
    }
  }

  findings.filter_map(finding => finding.spot()).sorted_by(spot => spot.at)
}

// Whether the edit numbered `lower` begins inside the lines of the one numbered `upper`.
spec fn overlap(
  findings: [Finding],
  hunks: [Hunk],
  direction: Direction,
  lower: Int,
  upper: Int,
) -> Bool {
  hunk = hunks.get(upper - 1) else return false
  inner = findings.get(lower - 1)?.spot() else return false
  outer = findings.get(upper - 1)?.spot() else return false
  size = if direction == :forward { hunk.before.size } else { hunk.after.size }
  lower != upper and outer.at <= inner.at < outer.at + size - outer.ignored.size()
}

// Each edit is expected to have moved as far as the last one that was placed.
fn find_all(file: [Line], hunks: [Hunk], fuzz: Size) -> List<Finding> {
  claim result.size == hunks.size
  claim every i, finding in result {
    expected = hunks[i].before_start + drift(hunks[..i], result[..i])
    reports(
      finding,
      i + 1,
      hunks[i],
      find_one(index_for(file, hunks, fuzz), hunks[i], expected, fuzz),
    )
  }

  claim every i, finding in result { is_placed(finding, i + 1, hunks[i], file, fuzz) }

  index = index_for(file, hunks, fuzz)
  var findings = List<Finding>(), shift = 0
  for done, hunk in hunks {
    invariant findings.size == done and shift == drift(hunks[..done], findings)

    number = done + 1
    Located { found, ignored } = find_one(index, hunk, hunk.before_start + shift, fuzz)
    match found {
      :found(at, :made) => {
        findings.push(:made(Spot {
          number,
          at,
          moved: at - ignored.top - hunk.after_start,
          ignored,
        }))

        shift = at - ignored.top + hunk.after.size - (hunk.before_start + hunk.before.size)
      }
      :found(at, :pending) => {
        shift = at - ignored.top - hunk.before_start
        findings.push(:pending(Spot { number, at, moved: shift, ignored }))
      }
      :found(at, :unclear) => findings.push(:unclear(number, at))
      :tie(above, below) => findings.push(:tie(number, above, below))
      :nowhere => findings.push(:no_match(number))
    }
  }

  findings
}

// Fuzz is only for an edit that has no match without it.
fn find_one(index: Index, hunk: Hunk, expected: Int, fuzz: Size) -> Located {
  spec exact = locate.locate(index, hunk, expected)
  claim if exact != :nowhere or fuzz == 0 {
    result == Located { found: exact }
  } else {
    result == near.find(index, hunk, expected, fuzz)
  }

  claim if result.found is :found(at, :pending) {
    fits(index.file, at, hunk, hunk.before, result.ignored, fuzz)
  }

  claim if result.found is :found(at, :made) {
    fits(index.file, at, hunk, hunk.after, result.ignored, fuzz)
  }

  found = locate.locate(index, hunk, expected)
  if found == :nowhere and fuzz > 0 {
    near.find(index, hunk, expected, fuzz)
  } else {
    Located { found }
  }
}

// An edit that has moved is looked for in the whole file. Indexing its lines only changes how long
// that takes, so it's skipped for one edit, or where none has moved.
fn index_for(file: [Line], hunks: [Hunk], fuzz: Size) -> Index {
  claim identical(result.file, file)

  is_unmoved = hunks.all(hunk => locate.state_on(file, hunk, hunk.before_start) == :pending)
    or hunks.all(hunk => locate.state_on(file, hunk, hunk.after_start) == :made)
  var index = Index.new(file)
  if hunks.size > 1 and not is_unmoved {
    index.prepare(hunks.flat_map(hunk => line_index.wanted_lines(hunk, [fuzz])))
  }

  index
}

// How far the line below the last edit that was placed is from where the patch had it.
spec fn drift(hunks: [Hunk], findings: [Finding]) -> Int {
  hunk = hunks.last() else return 0
  finding = findings.last() else return 0
  match finding {
    :pending(spot) => spot.at - spot.ignored.top - hunk.before_start
    :made(spot) =>
      spot.at - spot.ignored.top + hunk.after.size - (hunk.before_start + hunk.before.size)
    else => drift(hunks[..hunks.size - 1], findings[..findings.size - 1])
  }
}

// Whether a finding says just what the search found, and how far that is from the patch's line.
spec fn reports(finding: Finding, number: Int, hunk: Hunk, located: Located) -> Bool {
  Located { found, ignored } = located
  match finding {
    :pending(spot) => spot.number == number
      and found == :found(spot.at, :pending)
      and spot.ignored == ignored
      and spot.moved == spot.at - (hunk.before_start + ignored.top)
    :made(spot) => spot.number == number
      and found == :found(spot.at, :made)
      and spot.ignored == ignored
      and spot.moved == spot.at - (hunk.after_start + ignored.top)
    :unclear(its_number, at) => its_number == number and found == :found(at, :unclear)
    :tie(its_number, above, below) => its_number == number and found == :tie(above, below)
    :no_match(its_number) => its_number == number and found == :nowhere
    :needs_fuzz(_, _, _) | :overlap(_, _) | :file(_) => false
  }
}

spec fn is_placed(finding: Finding, number: Int, hunk: Hunk, file: [Line], fuzz: Size) -> Bool {
  match finding {
    :pending(spot) =>
      spot.number == number and fits(file, spot.at, hunk, hunk.before, spot.ignored, fuzz)
    :made(spot) =>
      spot.number == number and fits(file, spot.at, hunk, hunk.after, spot.ignored, fuzz)
    :unclear(_, _) | :tie(_, _, _) | :no_match(_) => true
    :needs_fuzz(_, _, _) | :overlap(_, _) | :file(_) => false
  }
}

// Whether the file has all of `side` at `at`, apart from context that fuzz may ignore.
spec fn fits(file: [Line], at: Size, hunk: Hunk, side: [Line], ignored: Trim, fuzz: Size) -> Bool {
  (ignored == Trim {} or may_ignore(hunk, ignored, fuzz))
    and ignored.top + ignored.bottom <= side.size
    and lines.has_at(file, at, side[ignored.top..side.size - ignored.bottom])
}

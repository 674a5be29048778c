// Places all of one file's edits, and makes them if every one is where it should be.
import ./findings { Finding, Spot }
import ./hunk { Hunk }
import ./lines { Line }
import ./locate { State }
import ./splice { Placed }

// Going backward undoes edits in memory, to show that a patch has been applied.
pub table Direction | needs: State {
  forward           | :pending
  backward          | :made
}

// `bytes` is none unless every edit is in the state that the direction needs.
pub data Edited { findings: List<Finding>, bytes: List<u8>? }

pub fn apply(bytes: [u8], hunks: [Hunk], direction: Direction) -> Edited {
  file = lines.split(bytes)
  findings = find_all(file, hunks)
  if findings.any(finding => finding.state() != direction.needs) {
    return Edited { findings, bytes: none }
  }

  directed = hunks.map(hunk => if direction == :forward { hunk } else { hunk.reversed() })
  spots = findings.filter_map(finding => finding.spot()).sorted_by(spot => spot.at)
  edits = spots.map(spot => Placed { hunk: directed[spot.number - 1], at: spot.at })
  for i in 1..edits.size {
    if edits[i].at < edits[i - 1].end() {
      return Edited { findings: [:overlap(spots[i].number, spots[i - 1].number)], bytes: none }
    }
  }

  Edited { findings, bytes: splice.apply(file, edits) }
}

// Each edit is expected to have moved as far as the one before it. This stops at the first that
// can't be placed, since those after it would be expected in the wrong places.
fn find_all(file: [Line], hunks: [Hunk]) -> List<Finding> {
  var findings = List<Finding>(), shift = 0
  for index, hunk in hunks {
    number = index + 1
    match locate.locate(file, hunk, hunk.before_start + shift) {
      :found(at, :made) => {
        findings.push(:made(Spot { number, at, moved: at - hunk.after_start }))
        shift = at + hunk.after.size - (hunk.before_start + hunk.before.size)
      }
      :found(at, :pending) => {
        shift = at - hunk.before_start
        findings.push(:pending(Spot { number, at, moved: shift }))
      }
      :found(at, :unclear) => return findings + [:unclear(number, at)]
      :tie(above, below) => return findings + [:tie(number, above, below)]
      :nowhere => return findings + [:no_match(number)]
    }
  }

  findings
}

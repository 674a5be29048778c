// Tells of the smallest fuzz that would place each edit that has no match.
import ./findings { Finding }
import ./hunk { Hunk }
import ./line_index { Index }
import ./lines
import ./near

const max_fuzz = 4

// `findings` are what `fuzz` gave for these edits.
pub fn add(edit findings: List<Finding>, bytes: [u8], hunks: [Hunk], fuzz: Size) {
  // A hint only rewords a refusal.
  claim findings.size == (old findings).size and every i, finding in old findings {
    findings[i] == finding or (finding is :no_match(_) and findings[i] is :needs_fuzz(_, _, _))
  }

  unmatched = findings.filter_map(finding => if finding is :no_match(n) { some(n) } else { none })
  if unmatched.is_empty() or fuzz >= max_fuzz { return }

  var index = Index.new(lines.split(bytes))
  if unmatched.size > 1 {
    larger: List<Size> = List.filled_by(max_fuzz - fuzz, i => fuzz + 1 + i)
    index.prepare(unmatched.flat_map(number => near.wanted_lines(hunks[number - 1], larger)))
  }

  for edit finding in findings {
    if finding is :no_match(number) { finding = with_hint(index, number, hunks[number - 1], fuzz) }
  }
}

fn with_hint(index: Index, number: Int, hunk: Hunk, fuzz: Size) -> Finding {
  for larger in fuzz + 1..=max_fuzz {
    // The expected line only decides which two a tie names.
    if near.find(index, hunk, hunk.before_start, larger).found is :found(at, :pending | :made) {
      return :needs_fuzz(number, larger, at)
    }
  }

  :no_match(number)
}

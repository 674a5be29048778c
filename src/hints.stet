// Tells of the smallest fuzz that would place each edit that has no match.
import ./file_set { Files }
import ./findings { Entry, Finding }
import ./hunk { Hunk }
import ./line_index { Index }
import ./lines
import ./near
import ./patch { Section }
import ./tree_path { TreePath }
import ./trial

const max_fuzz = 4

// `report` is what `fuzz` gave for this patch and these files.
pub fn add(edit report: List<Entry>, sections: [Section], take files: Files, fuzz: Size) {
  // A hint only rewords a refusal.
  claim is_hinted(report, old report)

  if fuzz >= max_fuzz or not report.any(entry => entry.finding is :no_match(_)) { return }

  var last_to_name = Map<TreePath, Size>()
  for at, section in sections {
    for path in section.paths() { last_to_name[path] = at }
  }

  for at, section in sections {
    paths = section.paths()
    if paths.first_where(path => files.has(path)) is some(path) {
      start = report.partition_point(entry => entry.section < at)
      end = report.partition_point(entry => entry.section <= at)
      add_for_section(edit report[start..end], files[path].bytes, section.hunks, fuzz)
    }

    // In a series, later edits were looked for in what this section made of the file. It's made
    // again here, since keeping each version for a refusal could take far more memory.
    if paths.any(path => last_to_name[path] > at) {
      _ = trial.run_section(section, edit files, :forward, fuzz)
    }
  }
}

// Whether the reports differ only by hints for edits that have no match.
pub spec fn is_hinted(report: [Entry], plain: [Entry]) -> Bool {
  report.size == plain.size and every i, entry in plain {
    report[i] == entry
      or (report[i].path == entry.path
        and entry.finding is :no_match(_)
        and report[i].finding is :needs_fuzz(_, _, _))
  }
}

fn add_for_section(edit entries: [Entry], bytes: [u8], hunks: [Hunk], fuzz: Size) {
  claim is_hinted(entries, old entries)

  unmatched =
    entries.filter_map(entry => if entry.finding is :no_match(n) { some(n) } else { none })
  if unmatched.is_empty() { return }

  var index = Index.new(lines.split(bytes))
  if unmatched.size > 1 {
    larger: List<Size> = List.filled_by(max_fuzz - fuzz, i => fuzz + 1 + i)
    index.prepare(unmatched.flat_map(number => line_index.wanted_lines(hunks[number - 1], larger)))
  }

  for edit entry in entries {
    if entry.finding is :no_match(number) {
      entry.finding = with_hint(index, number, hunks[number - 1], fuzz)
    }
  }
}

fn with_hint(index: Index, number: Int, hunk: Hunk, fuzz: Size) -> Finding {
  for larger in fuzz + 1..=max_fuzz {
    // The expected line only decides which two a tie names.
    if near.find(index, hunk, hunk.before_start, larger).found is :found(at, :pending | :made) {
      return :needs_fuzz(number, larger, at)
    }
  }

  :no_match(number)
}

// A series can fit its own result. If one commit adds a line at a file's edge and the next corrects
// it, the first commit's context still matches, and its own result is gone. This tells such a
// result from the files that the series was made for. No fuzz is used.
import ./edits
import ./file_set { File, Files }
import ./findings { Entry }
import ./lines
import ./outcome { Trace }
import ./patch { Section }
import ./tree_path { TreePath }
import ./trial

// For a patch that fits `files`. Returns the report if they are its result.
pub fn recognize(sections: [Section], files: Files) -> List<Entry>? {
  claim if result is some(report) {
    report.all(entry => entry.finding.state() == :made) and any original: Files {
      any trace: Trace {
        outcome.is_whole_run(trace, sections, :backward, 0, files, original, report)
      }
    }
  }

  // Most patches stop here, at little cost.
  if patch.paths(sections).size >= sections.size { return none }
  if trial.run(sections.last_items(1), files, :backward, 0).files is none { return none }

  // What's undone has to be what the series would make, and not a look-alike of that.
  backward = trial.run(sections, files, :backward, 0)
  original = try backward.files
  redone = try trial.run(sections, original, :forward, 0).files
  if have_same_bytes(original, files) or not have_same_bytes(redone, files) { return none }

  if reads_as_result(sections, original, files, backward.report) { backward.report } else { none }
}

// The files have both the series' old lines and its result, and undoing it gives `original`. As for
// one edit, the side that alone is on the expected lines counts, or else the longer.
fn reads_as_result(sections: [Section], original: Files, files: Files, undone: [Entry]) -> Bool {
  are_old_lines_in_place = not has_moved(trial.run(sections, files, :forward, 0).report)
  is_result_in_place = not has_moved(undone)
  if is_result_in_place != are_old_lines_in_place { return is_result_in_place }

  is_result_longer = size_of(files) > size_of(original)
  if not is_result_longer { return false }

  // The files may have had one more copy of a block all along. They only show that it was added if
  // it's on the expected line, and makes a file end later than the series expects.
  is_copy = original.any((path, file) => files.get(path) is some(now) and gains_copy(file, now))
  not is_copy or (is_result_in_place and not end_as_expected(sections, files))
}

// Whether the files may have the result of some edit already. `report` is that of making them all.
pub fn may_be_begun(sections: [Section], files: Files, report: [Entry]) -> Bool {
  // If all of the old lines are in place, a result only counts where it's expected too.
  is_in_place = not has_moved(report) and end_as_expected(sections, files)

  // An edit that reverts an earlier one has its result in the original.
  var old_sides = Set<(TreePath, List<u8>)>()
  for section in sections {
    path = section.path()
    file = files.get(path) else continue
    findings = edits.apply(file.bytes, section.hunks, :backward).findings
    shows_result = findings.any(finding => match finding {
      :pending(_) | :no_match(_) => false
      :made(spot) => (spot.moved == 0 or not is_in_place)
        and not old_sides.has((path, concat(section.hunks[spot.number - 1].after)))
      else => not is_in_place
    })

    if shows_result { return true }
    for hunk in section.hunks { old_sides.add((copy path, concat(hunk.before))) }
  }

  false
}

// Whether each file ends just where its first section has it end, if that section reaches the end.
fn end_as_expected(sections: [Section], files: Files) -> Bool {
  sections.group_by(section => section.path()).all((path, steps) => {
    file = files.get(path) else return true
    last = steps[0].hunks.last() else return true
    not last.is_at_end_of_file()
      or last.before_start + last.before.size == lines.split(file.bytes).size
  })
}

fn has_moved(report: [Entry]) -> Bool {
  report.any(entry => entry.finding.spot() is some(spot) and spot.moved != 0)
}

// A file that a series deletes and restores differs in its `origin`, which the disk doesn't keep.
fn have_same_bytes(one: Files, other: Files) -> Bool {
  one.size == other.size and one.all((path, file) => other.get(path)?.bytes == file.bytes)
}

fn size_of(files: Files) -> Int { files.map((_, file) => file.bytes.size).sum() }

// Whether the lines that `longer` first adds to `shorter` repeat those just above them.
fn gains_copy(shorter: File, longer: File) -> Bool {
  (before, after) = (lines.split(shorter.bytes), lines.split(longer.bytes))
  size = after.size - before.size
  var at = 0
  while at < before.size and after.get(at) == before[at] { at += 1 }
  0 < size <= at and lines.has_at(after, at, after[at - size..at])
}

// What it means to apply a patch to a set of files, or to undo it. Only claims use this.
import ./edits { Direction }
import ./file_set { File, Files }
import ./findings { Entry, Finding }
import ./lines { Line }
import ./patch { Section }
import ./tree_path { TreePath }

// The files before each step and after the last, and what each section reported.
pub spec data Trace { stages: List<Files>, reports: List<List<Entry>> }

// Whether taking every section in turn leads from `start` to `end`, and gives just this report.
pub spec fn is_whole_run(
  trace: Trace,
  sections: [Section],
  direction: Direction,
  fuzz: Size,
  start: Files,
  end: Files,
  report: [Entry],
) -> Bool {
  trace.stages.size == sections.size + 1
    and trace.reports.size == sections.size
    and identical(trace.stages[0], start)
    and identical(trace.stages[sections.size], end)
    and report == trace.reports.flat_map(entries => entries)
    and every step in 0..sections.size {
      index = if direction == :forward { step } else { sections.size - 1 - step }
      is_reported_step(
        sections[index],
        direction,
        fuzz,
        trace.stages[step],
        trace.stages[step + 1],
        trace.reports[index],
      )
    }
}

pub spec fn is_reported_step(
  section: Section,
  direction: Direction,
  fuzz: Size,
  start: Files,
  end: Files,
  entries: [Entry],
) -> Bool {
  opaque
  entries.all(entry => entry.path == section.path())
    and is_step(section, direction, fuzz, start, end, entries.map(entry => entry.finding))
}

// One section is carried out in full, and touches no file but its own.
pub spec fn is_step(
  section: Section,
  direction: Direction,
  fuzz: Size,
  start: Files,
  end: Files,
  findings: [Finding],
) -> Bool {
  is_forward = direction == :forward
  from = if is_forward { section.old_path } else { section.new_path }
  to = if is_forward { section.new_path } else { section.old_path }
  leaves_others = every path: TreePath {
    path == from or path == to or end.get(path) == start.get(path)
  }

  leaves_others and match (from, to) {
    (none, some(path)) => not start.has(path)
      and is_new_file(section, end.get(path))
      and findings == [:file(if is_forward { :to_create } else { :deleted })]
    (some(path), none) => has_just_its_lines(section, start.get(path))
      and (is_forward or section.is_executable != true or start.get(path)?.is_executable == true)
      and not end.has(path)
      and findings == [:file(if is_forward { :to_delete } else { :created })]
    (some(source), some(target)) => start.get(source) is some(before)
      and end.get(target) is some(after)
      and if source == target {
        is_edited(section, direction, fuzz, before, after, findings)
      } else {
        not start.has(target)
          and not end.has(source)
          and findings.first() == :file(if is_forward { :to_rename } else { :renamed })
          and is_edited(section, direction, fuzz, before, after, findings[1..])
      }
    (none, none) => false
  }
}

// The lines of a file that's created or deleted.
spec fn whole_lines(section: Section) -> [Line] {
  section.hunks.flat_map(hunk => if section.old_path is none { hunk.after } else { hunk.before })
}

spec fn is_new_file(section: Section, made: File?) -> Bool {
  made is some(file)
    and file.bytes == joined_end_to_end(whole_lines(section))
    and file.is_executable == (section.is_executable else false)
    and file.origin is none
}

spec fn has_just_its_lines(section: Section, found: File?) -> Bool {
  wanted = whole_lines(section)
  file = found else return false
  own = lines.split(file.bytes)
  own.size == wanted.size and every i, line in own { lines.is_alike(line, wanted[i]) }
}

// `findings` has one for each edit, and may then have one for the mode.
spec fn is_edited(
  section: Section,
  direction: Direction,
  fuzz: Size,
  before: File,
  after: File,
  findings: [Finding],
) -> Bool {
  count = section.hunks.size
  edited = edits.apply(before.bytes, section.hunks, direction, fuzz)
  edited.bytes == after.bytes
    and count <= findings.size
    and findings[..count] == edited.findings
    and after.origin == before.origin
    and match (section.is_executable, direction) {
      (none, _) => after.is_executable == before.is_executable and findings.size == count
      (some(wanted), :forward) => after.is_executable == wanted
        and findings[count..]
          == if before.is_executable == wanted { [] } else { [:file(:to_change_mode)] }
      (some(wanted), :backward) => before.is_executable == wanted
        and after.is_executable != wanted
        and findings[count..] == [:file(:mode_changed)]
    }
}

// Tries a patch on files in memory, a section at a time: forward to make it, or backward to undo
// it.
import ./edits { Direction }
import ./file_set { File, Files }
import ./findings { Entry, FileFinding, Finding }
import ./lines { Line }
import ./outcome { Trace }
import ./patch { Section }

// `files` is none unless every change was in the state that the direction needs.
pub data Trial { files: Files?, report: List<Entry> }

pub fn Trial.is_change_to(self, start: Files) -> Bool { @files is some(end) and end != start }

pub fn Trial.has_misfit(self) -> Bool { @report.any(entry => entry.finding.state() == :unclear) }

pub fn run(sections: [Section], take files: Files, direction: Direction, fuzz: Size) -> Trial {
  claim (result.files is not none)
    == result.report.all(entry => entry.finding.state() == direction.needs)
  claim if result.files is some(end) {
    any trace: Trace {
      outcome.is_whole_run(trace, sections, direction, fuzz, old files, end, result.report)
    }
  }

  spec var stages: List<Files> = [files]
  var reports = List.filled(sections.size, List<Entry>())
  for step in 0..sections.size {
    invariant identical(stages[0], old files) and identical(stages[step], files)
    invariant every done in 0..step {
      at = if direction == :forward { done } else { sections.size - 1 - done }
      if reports[at].all(entry => entry.finding.state() == direction.needs) {
        outcome.is_reported_step(
          sections[at],
          direction,
          fuzz,
          stages[done],
          stages[done + 1],
          reports[at],
        )
      }
    }

    index = if direction == :forward { step } else { sections.size - 1 - step }
    section = sections[index]
    findings = run_section(section, edit files, direction, fuzz)
    reports[index] =
      findings.map(finding => Entry { section: index, path: section.path(), finding })
    prove reports[index].map(entry => entry.finding) == findings

    spec stages += [files]
  }

  report = reports.flat_map(entries => entries)
  is_complete = report.all(entry => entry.finding.state() == direction.needs)
  prove if is_complete {
    every entries in reports {
      entries.all(entry => entry.finding.state() == direction.needs)
    }
  }

  prove if is_complete {
    outcome.is_whole_run(
      Trace { stages, reports },
      sections,
      direction,
      fuzz,
      old files,
      files,
      report,
    )
  }

  Trial { files: if is_complete { files } else { none }, report }
}

pub fn run_section(
  section: Section,
  edit files: Files,
  direction: Direction,
  fuzz: Size,
) -> List<Finding> {
  claim if result.all(finding => finding.state() == direction.needs) {
    outcome.is_step(section, direction, fuzz, old files, files, result)
  }

  (some(old_path), some(new_path)) = (section.old_path, section.new_path)
    else return [:file(create_or_delete(section, edit files, direction))]

  (from, to) = if direction == :forward { (old_path, new_path) } else { (new_path, old_path) }
  var findings = List<Finding>()
  if from != to {
    finding = rename_finding(files.has(old_path), files.has(new_path))
    findings.push(:file(finding))
    if finding.state == :unclear { return findings }
  }

  // If it has its other name already, the trial has failed, but its edits belong in the report.
  var file = files.swap_remove(from) else files.swap_remove(to) else return [:file(:missing)]
  var edited = edits.apply(file.bytes, section.hunks, direction, fuzz)
  findings.append(take edited.findings)
  if take edited.bytes is some(bytes) { file.bytes = bytes }

  if section.is_executable is some(wanted) {
    has_mode = file.is_executable == wanted

    // Beside pending changes, a mode that's already right doesn't mean that the patch was begun.
    if not has_mode or direction == :backward or findings.is_empty() {
      findings.push(:file(if has_mode { :mode_changed } else { :to_change_mode }))
    }

    file.is_executable = if direction == :forward { wanted } else { not wanted }
  }

  files[to] = file
  findings
}

table rename_finding(has_old: Bool, has_new: Bool) -> FileFinding {
  true  | false => :to_rename
  false | true  => :renamed
  true  | true  => :name_taken
  false | false => :missing
}

fn create_or_delete(section: Section, edit files: Files, direction: Direction) -> FileFinding {
  require section.old_path is none or section.new_path is none
  claim if result.state == direction.needs {
    every fuzz: Size {
      outcome.is_step(section, direction, fuzz, old files, files, [:file(result)])
    }
  }

  (path, is_creation) = (section.path(), section.old_path is none)
  contents = section.hunks.flat_map(hunk => if is_creation { hunk.after } else { hunk.before })
  finding = whole_file_finding(is_creation, presence(files.get(path), contents))
  if finding == :created and section.is_executable == true and not files[path].is_executable {
    return :not_executable
  }

  if finding.state != direction.needs { return finding }

  if files.has(path) {
    _ = files.swap_remove(path)
  } else {
    files[path] = File { bytes: concat(contents), is_executable: section.is_executable == true }
  }

  finding
}

type Presence = absent | same | different

fn presence(file: read File?, contents: [Line]) -> Presence {
  found = lines.split((file else return :absent).bytes)
  if found.size == contents.size and lines.has_at(found, 0, contents) { :same } else { :different }
}

table whole_file_finding(is_creation: Bool, presence: Presence) -> FileFinding {
  true  | :absent    => :to_create
  true  | :same      => :created
  true  | :different => :taken
  false | :same      => :to_delete
  false | :absent    => :deleted
  false | :different => :differs
}

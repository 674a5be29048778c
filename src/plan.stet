// Decides what a patch does to a set of files, all in memory.
import ./edits { Direction }
import ./file_set { File, Files }
import ./findings { Entry, FileFinding, Finding }
import ./hints
import ./lines { Line }
import ./outcome { Trace }
import ./patch { Section }
import ./series

pub type Verdict =
  | apply(Files)  // the files as they should become
  | already_applied
  | no_fit  // an edit can't be placed
  | partly_applied
  | would_repeat  // a second run wouldn't see that it had been applied

pub data Plan { verdict: Verdict, report: List<Entry> }

// Fuzz comes second, or it could make an edit again in a series that's recognized without it.
pub fn decide(sections: [Section], files: Files, fuzz: Size = 0) -> Plan {
  // A patch that's applied or recognized without fuzz gets the same files and report with it.
  spec without = decide_with(sections, files, 0)
  claim if without.verdict is :apply(_) | :already_applied { identical(result, without) }

  // Any other gets what this fuzz makes of it, apart from the hints in a refusal.
  claim if without.verdict is not (:apply(_) | :already_applied) {
    fuzzy = decide_with(sections, files, fuzz)
    identical(result.verdict, fuzzy.verdict) and is_hinted(result.report, fuzzy.report)
  }

  var plan = decide_with(sections, files, 0)
  if plan.verdict is :apply(_) | :already_applied { return plan }
  if fuzz > 0 { plan = decide_with(sections, files, fuzz) }

  // Hints take more searches, so they wait until the patch is sure to be refused.
  if plan.verdict == :no_fit and plan.report.any(entry => entry.finding is :no_match(_)) {
    hinted = run(sections, files, :forward, fuzz, with_hints: true).report
    for i, edit entry in plan.report {
      if entry.finding is :no_match(_) and hinted[i].finding is :needs_fuzz(_, _, _) {
        entry.finding = hinted[i].finding
      }
    }
  }

  plan
}

// Once a patch has landed, deciding again with the same fuzz changes nothing.
pub proof fn second_run_changes_nothing(sections: [Section], files: Files, fuzz: Size) {
  claim if decide_with(sections, files, fuzz) returns first and first.verdict is :apply(patched) {
    if decide_with(sections, patched, fuzz) returns second and second.verdict is :apply(again) {
      again == patched
    }
  }
}

// Whether the reports differ only by hints for edits that have no match.
spec fn is_hinted(report: [Entry], plain: [Entry]) -> Bool {
  report.size == plain.size and every i, entry in plain {
    report[i] == entry
      or (report[i].path == entry.path
        and entry.finding is :no_match(_)
        and report[i].finding is :needs_fuzz(_, _, _))
  }
}

fn decide_with(sections: [Section], files: Files, fuzz: Size) -> Plan {
  claim if result.verdict is :apply(_) {
    result.report.all(entry => entry.finding.state() == :pending)
  }

  claim if result.verdict is :already_applied {
    result.report.all(entry => entry.finding.state() == :made)
  }

  // The new files are what every section makes of the old ones, and the report has each edit.
  claim if result.verdict is :apply(patched) {
    any trace: Trace {
      outcome.is_whole_run(trace, sections, :forward, fuzz, files, patched, result.report)
    }
  }

  // Run on its own result, the patch wouldn't change it, or would be recognized before it did.
  claim if result.verdict is :apply(patched) {
    (fuzz == 0 and series.recognize(sections, patched) is not none)
      or if run(sections, patched, :forward, fuzz).files is some(again) { again == patched }
  }

  // A patch only counts as applied if all of it can be undone, from its last section to its first.
  claim if result.verdict is :already_applied {
    any original: Files {
      any trace: Trace {
        outcome.is_whole_run(trace, sections, :backward, fuzz, files, original, result.report)
      }
    }
  }

  // A refusal names a change that isn't pending.
  claim if result.verdict is :no_fit {
    result.report.any(entry => entry.finding.state() == :unclear)
  }

  claim if result.verdict is :partly_applied {
    result.report.any(entry => entry.finding.state() == :made)
  }

  forward = run(sections, files, :forward, fuzz)
  if forward.files is some(patched) {
    if fuzz == 0 and series.recognize(sections, files) is some(report) {
      return Plan { verdict: :already_applied, report }
    }

    // Someone whose run was killed can't know how far it got, so a second run has to be harmless.
    second = run(sections, patched, :forward, fuzz)
    would_repeat = if second.is_change_to(patched) {
      fuzz > 0
        or series.recognize(sections, patched) is none
        or series.may_be_begun(sections, files, forward.report)
    } else {
      second.has_misfit() and repeats_with_less_fuzz(sections, patched, fuzz, forward.report)
    }

    verdict: Verdict = if would_repeat { :would_repeat } else { :apply(patched) }
    return Plan { verdict, report: forward.report }
  }

  // In a series of commits, a later one may hide an earlier one's result until it's undone.
  backward = run(sections, files, :backward, fuzz)
  if backward.files is not none {
    return Plan { verdict: :already_applied, report: backward.report }
  }

  Plan {
    verdict: if forward.has_misfit() { :no_fit } else { :partly_applied },
    report: forward.report,
  }
}

// Less fuzz can settle a tie the wrong way. At the most that the first run needed, every result is
// in sight, and more than that can only add ties.
fn repeats_with_less_fuzz(sections: [Section], patched: Files, fuzz: Size, first: [Entry]) -> Bool {
  needed = first.filter_map(entry => entry.finding.spot()?.ignored.size()).max() else 0
  any less in 1..min(needed + 1, fuzz) {
    run(sections, copy patched, :forward, less).is_change_to(patched)
  }
}

// `files` is none unless every change was in the state that the direction needs.
pub data Run { files: Files?, report: List<Entry> }

pub fn Run.is_change_to(self, start: Files) -> Bool { @files is some(end) and end != start }

fn Run.has_misfit(self) -> Bool { @report.any(entry => entry.finding.state() == :unclear) }

pub fn run(
  sections: [Section],
  take files: Files,
  direction: Direction,
  fuzz: Size,
  with_hints: Bool = false,
) -> Run {
  claim (result.files is not none)
    == result.report.all(entry => entry.finding.state() == direction.needs)
  claim if result.files is some(end) {
    any trace: Trace {
      outcome.is_whole_run(trace, sections, direction, fuzz, old files, end, result.report)
    }
  }

  spec var stages: List<Files> = [files]
  var reports = List.filled(sections.size, List<Entry>())
  for step in 0..sections.size {
    invariant identical(stages[0], old files) and identical(stages[step], files)
    invariant every done in 0..step {
      at = if direction == :forward { done } else { sections.size - 1 - done }
      if reports[at].all(entry => entry.finding.state() == direction.needs) {
        outcome.is_reported_step(
          sections[at],
          direction,
          fuzz,
          stages[done],
          stages[done + 1],
          reports[at],
        )
      }
    }

    index = if direction == :forward { step } else { sections.size - 1 - step }
    section = sections[index]
    findings = run_section(section, edit files, direction, fuzz, with_hints)
    reports[index] = findings.map(finding => Entry { path: section.path(), finding })
    prove reports[index].map(entry => entry.finding) == findings

    spec stages += [files]
  }

  report = reports.flat_map(entries => entries)
  is_complete = report.all(entry => entry.finding.state() == direction.needs)
  prove if is_complete {
    every entries in reports {
      entries.all(entry => entry.finding.state() == direction.needs)
    }
  }

  prove if is_complete {
    outcome.is_whole_run(
      Trace { stages, reports },
      sections,
      direction,
      fuzz,
      old files,
      files,
      report,
    )
  }

  Run { files: if is_complete { files } else { none }, report }
}

fn run_section(
  section: Section,
  edit files: Files,
  direction: Direction,
  fuzz: Size,
  with_hints: Bool,
) -> List<Finding> {
  claim if result.all(finding => finding.state() == direction.needs) {
    outcome.is_step(section, direction, fuzz, old files, files, result)
  }

  (some(old_path), some(new_path)) = (section.old_path, section.new_path)
    else return [:file(create_or_delete(section, edit files, direction))]

  (from, to) = if direction == :forward { (old_path, new_path) } else { (new_path, old_path) }
  var findings = List<Finding>()
  if from != to {
    finding = rename_finding(files.has(old_path), files.has(new_path))
    findings.push(:file(finding))
    if finding.state == :unclear { return findings }
  }

  // If it has its other name already, the run has failed, but its edits belong in the report.
  var file = files.swap_remove(from) else files.swap_remove(to) else return [:file(:missing)]
  var edited = edits.apply(file.bytes, section.hunks, direction, fuzz)
  if with_hints {
    hints.add(edit edited.findings, file.bytes, section.hunks, fuzz)
  }

  findings.append(take edited.findings)
  if take edited.bytes is some(bytes) { file.bytes = bytes }

  if section.is_executable is some(wanted) {
    has_mode = file.is_executable == wanted

    // Beside pending changes, a mode that's already right doesn't mean that the patch was begun.
    if not has_mode or direction == :backward or findings.is_empty() {
      findings.push(:file(if has_mode { :mode_changed } else { :to_change_mode }))
    }

    file.is_executable = if direction == :forward { wanted } else { not wanted }
  }

  files[to] = file
  findings
}

table rename_finding(has_old: Bool, has_new: Bool) -> FileFinding {
  true  | false => :to_rename
  false | true  => :renamed
  true  | true  => :name_taken
  false | false => :missing
}

fn create_or_delete(section: Section, edit files: Files, direction: Direction) -> FileFinding {
  require section.old_path is none or section.new_path is none
  claim if result.state == direction.needs {
    every fuzz: Size {
      outcome.is_step(section, direction, fuzz, old files, files, [:file(result)])
    }
  }

  (path, is_creation) = (section.path(), section.old_path is none)
  contents = section.hunks.flat_map(hunk => if is_creation { hunk.after } else { hunk.before })
  finding = whole_file_finding(is_creation, presence(files.get(path), contents))
  if finding == :created and section.is_executable == true and not files[path].is_executable {
    return :not_executable
  }

  if finding.state != direction.needs { return finding }

  if files.has(path) {
    _ = files.swap_remove(path)
  } else {
    files[path] = File { bytes: concat(contents), is_executable: section.is_executable == true }
  }

  finding
}

type Presence = absent | same | different

fn presence(file: read File?, contents: [Line]) -> Presence {
  found = lines.split((file else return :absent).bytes)
  if found.size == contents.size and lines.has_at(found, 0, contents) { :same } else { :different }
}

table whole_file_finding(is_creation: Bool, presence: Presence) -> FileFinding {
  true  | :absent    => :to_create
  true  | :same      => :created
  true  | :different => :taken
  false | :same      => :to_delete
  false | :absent    => :deleted
  false | :different => :differs
}

// Decides what a patch does to a set of files, all in memory.
import ./file_set { Files }
import ./findings { Entry }
import ./hints
import ./outcome { Trace }
import ./patch { Section }
import ./second_run
import ./series
import ./trial

pub type Verdict =
  | apply(Files)  // the files as they should become
  | already_applied
  | no_fit  // an edit can't be placed
  | partly_applied
  | would_repeat  // a second run might make it again, or this may be that run

pub data Plan { verdict: Verdict, report: List<Entry> }

// Fuzz comes second, or it could make an edit again in a series that's recognized without it.
pub fn decide(sections: [Section], files: Files, fuzz: Size = 0) -> Plan {
  // A patch that's applied or recognized without fuzz gets the same files and report with it.
  spec without = decide_with(sections, files, 0)
  claim if without.verdict is :apply(_) | :already_applied { identical(result, without) }

  // Any other gets what this fuzz makes of it, apart from the hints in a refusal.
  claim if without.verdict is not (:apply(_) | :already_applied) {
    fuzzy = decide_with(sections, files, fuzz)
    identical(result.verdict, fuzzy.verdict) and hints.is_hinted(result.report, fuzzy.report)
  }

  var plan = decide_with(sections, files, 0)
  if plan.verdict is :apply(_) | :already_applied { return plan }
  if fuzz > 0 { plan = decide_with(sections, files, fuzz) }

  // Hints take more searches, so they wait until the patch is sure to be refused.
  if plan.verdict == :no_fit { hints.add(edit plan.report, sections, copy files, fuzz) }
  plan
}

// Once a patch has landed, deciding again with the same fuzz changes nothing.
pub proof fn second_run_changes_nothing(sections: [Section], files: Files, fuzz: Size) {
  claim if decide_with(sections, files, fuzz) returns first and first.verdict is :apply(patched) {
    if decide_with(sections, patched, fuzz) returns second and second.verdict is :apply(again) {
      again == patched
    }
  }
}

fn decide_with(sections: [Section], files: Files, fuzz: Size) -> Plan {
  claim if result.verdict is :apply(_) {
    result.report.all(entry => entry.finding.state() == :pending)
  }

  claim if result.verdict is :already_applied {
    result.report.all(entry => entry.finding.state() == :made)
  }

  // The new files are what every section makes of the old ones, and the report has each edit.
  claim if result.verdict is :apply(patched) {
    any trace: Trace {
      outcome.is_whole_run(trace, sections, :forward, fuzz, files, patched, result.report)
    }
  }

  // Run on its own result, the patch wouldn't change it, or would be recognized before it did.
  claim if result.verdict is :apply(patched) {
    (fuzz == 0 and series.recognize(sections, patched) is not none)
      or if trial.run(sections, patched, :forward, fuzz).files is some(again) { again == patched }
  }

  // A patch only counts as applied if all of it can be undone, from its last section to its first.
  claim if result.verdict is :already_applied {
    any original: Files {
      any trace: Trace {
        outcome.is_whole_run(trace, sections, :backward, fuzz, files, original, result.report)
      }
    }
  }

  // A refusal names a change that isn't pending.
  claim if result.verdict is :no_fit {
    result.report.any(entry => entry.finding.state() == :unclear)
  }

  claim if result.verdict is :partly_applied {
    result.report.any(entry => entry.finding.state() == :made)
  }

  forward = trial.run(sections, files, :forward, fuzz)
  if forward.files is some(patched) {
    if fuzz == 0 and series.recognize(sections, files) is some(report) {
      return Plan { verdict: :already_applied, report }
    }

    danger = second_run.find_danger(sections, files, patched, fuzz, forward.report)
    verdict: Verdict = if danger is none { :apply(patched) } else { :would_repeat }
    return Plan { verdict, report: forward.report }
  }

  // In a series of commits, a later one may hide an earlier one's result until it's undone.
  backward = trial.run(sections, files, :backward, fuzz)
  if backward.files is not none {
    return Plan { verdict: :already_applied, report: backward.report }
  }

  Plan {
    verdict: if forward.has_misfit() { :no_fit } else { :partly_applied },
    report: forward.report,
  }
}

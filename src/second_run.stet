// Someone whose run was killed can't know how far it got, so a second run has to be harmless. This
// tries a patch on its own result, before the first run may land it.
import ./file_set { Files }
import ./findings { Entry }
import ./patch { Section }
import ./series
import ./trial

pub type Danger =
  | fits_again           // the same command would change the files again
  | may_be_begun         // this may be the second run already, for a part of a series
  | fits_with_less_fuzz  // the same command would be refused, but a smaller --fuzz wouldn't

// With this `fuzz`, the patch has made `patched` of `files`, and `report` says where.
pub fn find_danger(
  sections: [Section],
  files: Files,
  patched: Files,
  fuzz: Size,
  report: [Entry],
) -> Danger? {
  second = trial.run(sections, patched, :forward, fuzz)
  if second.is_change_to(patched) {
    // Only a series that needs no fuzz can be recognized while it still fits.
    if fuzz > 0 or series.recognize(sections, patched) is none { return :fits_again }

    // It's only recognized as a whole, so a part that's there already would be made again now.
    return if series.may_be_begun(sections, files, report) { :may_be_begun } else { none }
  }

  // If this fuzz finds one clear place for each edit, less fuzz finds that same place or none.
  if not second.has_misfit() { return none }
  if fits_with_less_fuzz(sections, patched, fuzz, report) { :fits_with_less_fuzz } else { none }
}

// A tie between an edit's result and a look-alike of its old lines refuses the second run. But if
// the result needs fuzz 2 and the look-alike only 1, then --fuzz 1 sees no tie, and changes the
// look-alike.
//
// An edit leaves the lines that it ignored as they were, so its result needs no more fuzz than it
// did. From the most that any edit `needed` on, every result is therefore in sight, and whatever
// else more fuzz finds only ties with it. So larger amounts aren't tried. That argument is only
// tested, and it fails for a series that hides its own result, which is a limit in README.md.
fn fits_with_less_fuzz(sections: [Section], patched: Files, fuzz: Size, report: [Entry]) -> Bool {
  needed = report.filter_map(entry => entry.finding.spot()?.ignored.size()).max() else 0
  any less in 1..=min(needed, fuzz - 1) {
    trial.run(sections, copy patched, :forward, less).is_change_to(patched)
  }
}

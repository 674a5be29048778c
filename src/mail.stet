// The message at the top of a mail from `git format-patch`, which may say anything.
import ./git_header
import ./hunk
import ./prose
import ./source { Malformed, Source }

// Like "From 0123abc Mon Sep 17 00:00:00 2001", which begins each mail in a mailbox.
pub fn is_next(patch: Source) -> Bool {
  patch.peek().starts_with("From ")
    and patch.peek().words_n(7) is [_, _, day, _, _, clock, _]
    and day is "Mon" | "Tue" | "Wed" | "Thu" | "Fri" | "Sat" | "Sun"
    and clock.has(':')
}

// Skips from the From line to the --- line, or to the first file's header if that comes sooner.
pub fn skip_message(edit patch: Source) {
  // Only the --- line shows that what looks like a damaged header was just a part of the message.
  var damage: Malformed? = none
  patch.advance()
  while not patch.is_at_end() and not is_next(patch) and not is_at_diff(patch) {
    if is_divider(patch.peek()) { return }
    if damage is none { damage = damage_unless_prose(patch) }
    patch.advance()
  }

  if damage is some(error) { fail error }
}

fn is_divider(line: [u8]) -> Bool { line.trim_end() == "---".bytes }

// Edits that can't be applied count too, so that they refuse the patch and aren't skipped.
fn is_at_diff(patch: Source) -> Bool {
  patch.is_at_labels()
    or (git_header.is_next(patch) and git_header.goes_on(patch))
    or (hunk.is_next_with_rows(patch) and not is_divider(patch.peek(1)))
    or prose.is_at_other_format(patch)
}

// What's wrong with the next line, if it belongs to the patch and not to the message. Here even a
// diff --git line is stray, since `is_at_diff` has found no header below it.
fn damage_unless_prose(patch: Source) -> Malformed? {
  if git_header.is_next(patch) { return patch.malformed(:no_edits) }
  patch.malformed(try prose.stray_header(patch))
}

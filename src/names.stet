// File names as a patch's headers spell them.
import system
import time
import ./source { Problem }
import ./tree_path { TreePath }

// Reads what follows "--- " or "+++ ". Returns none for /dev/null.
pub fn parse_label(label: [u8], strip: Size) -> TreePath? {
  (name, _) = label.cut('\t')
  if name == "/dev/null".bytes { none } else { parse(name, strip) }
}

// A real file can have the date that stands for an absent one, so that doesn't count on a side that
// `has_lines`.
pub fn is_dated_absent(label: [u8], has_lines: Bool) -> Bool {
  not has_lines and label.cut('\t') is (_, some(stamp)) and is_epoch(stamp)
}

// Drops the first `strip` folders, unless the name has no folder at all.
pub fn parse(spelled: [u8], strip: Size) -> TreePath { strip_folders(decode(spelled), strip) }

// Git's "rename" lines leave out the a/ or b/ that `strip` counts.
pub fn parse_unprefixed(spelled: [u8], strip: Size) -> TreePath {
  name = decode(spelled)
  strip_folders(if strip == 0 { name } else { "a/{name}" }, strip)
}

fn decode(spelled: [u8]) -> Text {
  name = system.decode_file_name(unquote(spelled) else fail Problem.bad_quotes)
  if name.starts_with("/") { fail Problem.unsafe_name }
  name
}

const max_path_bytes = 4095  // Linux opens no longer path.

fn strip_folders(name: Str, strip: Size) -> TreePath {
  parts = name.split('/').filter(part => not part.is_empty())
  dropped = if parts.size == 1 { 0 } else { strip }
  if dropped >= parts.size { fail Problem.nothing_left }
  path = parts[dropped..].filter(part => part != ".").join("/")
  if system.raw_name_bytes(path).size > max_path_bytes { fail Problem.long_name }
  TreePath.of(path) else fail Problem.unsafe_name
}

// `diff -N` dates an absent file at the start of 1970, as in "1969-12-31 19:00:00.000000000 -0500".
fn is_epoch(stamp: [u8]) -> Bool {
  [date, clock, zone] = stamp.words().list() else return false
  zone.size == 5
    and time.parse(concat([date, "T", clock, zone[..3], ":", zone[3..]])) == Moment.epoch()
}

// An unusual name is written as a C string.
fn unquote(spelled: [u8]) -> List<u8>? {
  quoted = spelled.strip_prefix("\"") else return copy spelled
  var rest = try quoted.strip_suffix("\""), name = List<u8>()
  while rest.cut('\\') is (plain, some(escape)) {
    (byte, size) = try unescape(escape)
    name.extend(plain)
    name.push(byte)
    rest = escape[size..]
  }

  name.extend(rest)
  name
}

// Returns the byte that an escape stands for, and how many bytes follow its backslash.
fn unescape(escape: [u8]) -> (u8, Size)? {
  if "abtnvfr\"\\".find(try escape.first()) is some(index) {
    return ("\u{7}\u{8}\t\n\u{b}\u{c}\r\"\\"[index], 1)
  }

  (try u8.of(try (try escape.slice(0, 3)).parse_digits(8)), 3)
}

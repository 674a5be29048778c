// Lines of bytes. A line includes its ending, so that joining the lines gives back the file.

pub type Line = [u8]

pub fn split(bytes: [u8]) -> List<Line> {
  claim result.flat_map(line => line) == bytes

  bytes.split_inclusive('\n')
}

// Only a file's last line can lack an ending.
pub fn has_ending(line: Line) -> Bool { line.ends_with("\n") }

// Returns the line without its LF or CR LF.
pub fn text_of(line: Line) -> [u8] {
  line.strip_suffix("\r\n") else line.strip_suffix("\n") else line
}

pub fn ending_of(line: Line) -> [u8] { line[text_of(line).size..] }

// Whether the lines are the same, apart from one ending in LF and the other in CR LF.
pub fn is_alike(a: Line, b: Line) -> Bool {
  claim if a == b { result }
  claim if result and a != b {
    (a == text_of(a) + "\n".bytes and b == text_of(a) + "\r\n".bytes)
      or (a == text_of(a) + "\r\n".bytes and b == text_of(a) + "\n".bytes)
  }

  text_of(a) == text_of(b) and has_ending(a) == has_ending(b)
}

// Whether `file` has lines like `wanted`, starting at the index `at`.
pub fn has_at(file: [Line], at: Int, wanted: [Line]) -> Bool {
  claim result
    == (0 <= at <= file.size - wanted.size
      and every i in 0..wanted.size { is_alike(file[at + i], wanted[i]) })

  if at < 0 or at > file.size - wanted.size { return false }
  for i, line in wanted {
    if not is_alike(file[at + i], line) { return false }
  }

  true
}

// Returns the index of a line that's repeated no more than any other, or 0 if there are none.
pub fn find_rarest(rows: [Line]) -> Size {
  var counts = Map<List<u8>, Int>()
  for line in rows { counts.increment(text_of(line)) }
  rows.find_min_by(line => counts[text_of(line)]) else 0
}

// Like `has_at`, but it compares the line at `probe` first.
pub fn has_at_by_probe(file: [Line], at: Int, wanted: [Line], probe: Size) -> Bool {
  claim result == has_at(file, at, wanted)

  if at < 0 or at > file.size - wanted.size { return false }
  if wanted.get(probe) is some(line) and not is_alike(file[at + probe], line) { return false }
  has_at(file, at, wanted)
}

// A file that has some lines has each part of them.
pub proof fn has_part(file: [Line], at: Size, whole: [Line], offset: Size, part: [Line]) {
  claim if has_at(file, at, whole) and has_at(whole, offset, part) {
    has_at(file, at + offset, part)
  }
}

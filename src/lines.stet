// Lines of bytes. A line includes its ending, so that joining the lines gives back the file.

pub type Line = [u8]

pub fn split(bytes: [u8]) -> List<Line> {
  claim result.flat_map(line => line) == bytes

  bytes.split_inclusive('\n')
}

// Only a file's last line can lack an ending.
pub fn has_ending(line: Line) -> Bool { line.ends_with("\n") }

// Returns the line without its LF or CR LF.
pub fn text_of(line: Line) -> [u8] {
  line.strip_suffix("\r\n") else line.strip_suffix("\n") else line
}

pub fn ending_of(line: Line) -> [u8] { line[text_of(line).size..] }

// Whether the lines are the same, apart from one ending in LF and the other in CR LF.
pub fn is_alike(a: Line, b: Line) -> Bool {
  claim if a == b { result }
  claim if result and a != b {
    (a == text_of(a) + "\n".bytes and b == text_of(a) + "\r\n".bytes)
      or (a == text_of(a) + "\r\n".bytes and b == text_of(a) + "\n".bytes)
  }

  text_of(a) == text_of(b) and has_ending(a) == has_ending(b)
}

// Whether `file` has lines like `wanted`, starting at the index `at`.
pub fn has_at(file: [Line], at: Int, wanted: [Line]) -> Bool {
  claim result
    == (0 <= at <= file.size - wanted.size
      and every i in 0..wanted.size { is_alike(file[at + i], wanted[i]) })

  if at < 0 or at > file.size - wanted.size { return false }
  for i, line in wanted {
    if not is_alike(file[at + i], line) { return false }
  }

  true
}

// A file that has some lines has each part of them.
pub proof fn has_part(file: [Line], at: Size, whole: [Line], offset: Size, part: [Line]) {
  claim if has_at(file, at, whole) and has_at(whole, offset, part) {
    has_at(file, at + offset, part)
  }
}

// The lines that git writes above a file's edits, from "diff --git" on.
import ./lines { Line }
import ./names
import ./source { Malformed, Problem, Source }
import ./tree_path { TreePath }

pub type Action = create | delete | change

pub data Header {
  path: TreePath?,  // none if the first line has two different names
  action: Action = :change,
  rename: (TreePath, TreePath)? = none,
  is_executable: Bool? = none,
  promises_edits: Bool = false,  // if none follow, the patch was cut off
}

pub fn Header.may_name(self, path: TreePath) -> Bool {
  if @rename is some((from, to)) {
    path == from or path == to
  } else {
    @path is none or @path == path
  }
}

// The old and new paths for a rename, a new mode, or an empty file that's created or deleted.
pub fn Header.paths_without_edits(self) -> (TreePath?, TreePath?) {
  if @promises_edits { fail Problem.no_edits }
  if @rename is some((from, to)) { return (from, to) }
  if @is_executable is none { fail Problem.no_edits }
  path = @path else fail Problem.bad_git_header
  match @action {
    :create => (none, path)
    :delete => (path, none)
    :change => (path, path)
  }
}

const opening = "diff --git "

pub fn is_next(patch: Source) -> Bool { patch.peek().starts_with(opening) }

// Whether the line after the next is a header's second, which it isn't below a sentence.
pub fn goes_on(patch: Source) -> Bool {
  match patch.peek(1).words_n(4) {
    ["old" | "new", "mode", ..] | ["new" | "deleted", "file", "mode", ..] => true
    ["similarity" | "dissimilarity", "index", ..] | ["rename" | "copy", "from", ..] => true
    ["index" | "---", _, ..] => true
    else => false
  }
}

// Whether the line opens a header with the very same name twice, and that name has a folder.
pub fn lacks_prefixes(line: Line) -> Bool {
  pair = lines.text_of(line).strip_prefix(opening) else return false
  name = pair[..pair.size / 2]
  name.has('/') and pair == concat([name, " ", name])
}

// Whether the next line is one by which a header changes a file.
pub fn is_at_change(patch: Source) -> Bool {
  match lines.text_of(patch.peek()).split(' ').list() {
    ["new" | "deleted", "file", "mode", mode] | ["new", "mode", mode] =>
      mode.parse_digits(8) is not none
    ["rename" | "copy", "from", ..] => patch.peek(1).words_n(3) is ["rename" | "copy", "to", ..]
    else => false
  }
}

pub fn read(edit patch: Source, strip: Size) -> Header {
  var header = Header { path: shared_name(lines.text_of(patch.peek())[opening.size..], strip) }
  loop {
    patch.advance()
    is_field = header.read_field(edit patch, strip) catch problem { fail patch.malformed(problem) }
    if not is_field { return header }
  }
}

// Names may have spaces, so this looks for the space that has the same name on both sides.
fn shared_name(pair: [u8], strip: Size) -> TreePath? {
  for at in pair.find_all_bytes(" ") {
    {
      path = names.parse(pair[..at], strip)
      if path == names.parse(pair[at + 1..], strip) { return path }
    } catch _ {}  // This space is inside a name, or else the caller reports that there's no name.
  }

  none
}

// Returns false if the next line isn't a part of the header.
fn Header.read_field(edit self, edit patch: Source, strip: Size) -> Bool {
  line = lines.text_of(patch.peek())
  if line.strip_prefix("rename from ") is some(from) {
    to = lines.text_of(patch.peek(1)).strip_prefix("rename to ") else fail Problem.bad_git_header
    @rename = (names.parse_unprefixed(from, strip), names.parse_unprefixed(to, strip))
    patch.advance()
    return true
  }

  match line.words_n(5) {
    ["new", "file", "mode", mode] => (@action, @is_executable) = (:create, parse_mode(mode))
    ["deleted", "file", "mode", mode] => (@action, @is_executable) = (:delete, parse_mode(mode))
    ["new", "mode", mode] => @is_executable = parse_mode(mode)
    ["old", "mode", mode] => _ = parse_mode(mode)
    ["index", hashes, ..] => {
      if line.words().get(2) is some(mode) { _ = parse_mode(mode) }
      @promises_edits = not hashes.split_bytes("..").all(hash => is_hash_of_nothing(hash))
    }
    ["similarity", "index", share] => @promises_edits = share != "100%".bytes
    ["dissimilarity", "index", _] => @promises_edits = true
    ["copy", "from", ..] => fail Problem.copied
    else => return false
  }

  true
}

// Returns whether the file is executable.
fn parse_mode(mode: [u8]) -> Bool {
  bits = mode.parse_digits(8) else fail Problem.special_file
  if (bits >> 9) != 0o100 { fail Problem.special_file }
  (bits & 0o100) != 0
}

// Git's name for no file, or for an empty one under SHA-1 or SHA-256.
fn is_hash_of_nothing(hash: [u8]) -> Bool {
  hash.all(digit => digit == '0') or hash.starts_with("e69d") or hash.starts_with("473a")
}

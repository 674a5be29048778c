// The lines that git writes above a file's edits, from "diff --git" on.
import ./lines { Line }
import ./names
import ./source { Problem, Source }
import ./tree_path { TreePath }

pub type Action = create | delete | change

pub data Header {
  path: TreePath?,  // none if the first line has two different names
  action: Action = :change,
  rename: (TreePath, TreePath)? = none,
  is_executable: Bool? = none,
  promises_edits: Bool = false,  // if none follow, the patch was cut off
}

pub fn Header.may_name(self, path: TreePath) -> Bool {
  if @rename is some((from, to)) {
    path == from or path == to
  } else {
    @path is none or @path == path
  }
}

// The old and new paths for a rename, a new mode, or an empty file that's created or deleted.
pub fn Header.paths_without_edits(self) -> (TreePath?, TreePath?) {
  if @promises_edits { fail Problem.no_edits }
  if @rename is some((from, to)) { return (from, to) }
  if @is_executable is none { fail Problem.no_edits }
  path = @path else fail Problem.bad_git_header
  match @action {
    :create => (none, path)
    :delete => (path, none)
    :change => (path, path)
  }
}

const opening = "diff --git "

// The lines that may follow the opening one. Each has these keywords, and then its value.
table Field     | keywords: Str {
  old_mode      | "old mode"
  new_mode      | "new mode"
  new_file      | "new file mode"
  deleted_file  | "deleted file mode"
  index         | "index"
  similarity    | "similarity index"
  dissimilarity | "dissimilarity index"
  renamed       | "rename from"
  copied        | "copy from"
}

// For a line that's spaced just as git writes it. Returns its field, and its value if it has one.
fn exact_field(line: [u8]) -> (Field, [u8]?)? {
  field = try Field.all.first_where(each => line.starts_with(each.keywords))
  (rest_of_keyword, value) = line[field.keywords.size..].cut(' ')
  if rest_of_keyword.is_empty() { (field, value) } else { none }
}

// For a line with any spacing. Returns its field, and the words of its value.
fn loose_field(line: [u8]) -> (Field, List<[u8]>)? {
  if exact_field(line) is some((field, value)) { return (field, (value else []).words_n(3)) }

  words = line.words_n(5)
  field = (try exact_field(words.join(" "))).0
  (field, words[field.keywords.words().count()..])
}

pub fn is_next(patch: Source) -> Bool { patch.peek().starts_with(opening) }

// Whether the line after the next is a header's second, which it isn't below a sentence.
pub fn goes_on(patch: Source) -> Bool {
  line = patch.peek(1)
  (field, words) = loose_field(line) else return line.words_n(2) is ["---", _]
  field != :index or not words.is_empty()
}

// Whether the line opens a header with the very same name twice, and that name has a folder.
pub fn lacks_prefixes(line: Line) -> Bool {
  pair = lines.text_of(line).strip_prefix(opening) else return false
  name = pair[..pair.size / 2]
  name.has('/') and pair == concat([name, " ", name])
}

// Whether the next line is one by which a header changes a file. Outside a header, it has to be
// spaced exactly to be told from prose.
pub fn is_at_change(patch: Source) -> Bool {
  (field, value) = exact_field(lines.text_of(patch.peek())) else return false
  match field {
    :new_mode | :new_file | :deleted_file =>
      value is some(mode) and mode.parse_digits(8) is not none
    :renamed | :copied => patch.peek(1).words_n(3) is ["rename" | "copy", "to", ..]
    :old_mode | :index | :similarity | :dissimilarity => false
  }
}

pub fn read(edit patch: Source, strip: Size) -> Header {
  var header = Header { path: shared_name(lines.text_of(patch.peek())[opening.size..], strip) }
  loop {
    patch.advance()
    is_field = header.read_field(edit patch, strip) catch problem { fail patch.malformed(problem) }
    if not is_field { return header }
  }
}

// Names may have spaces, so this looks for the space that has the same name on both sides.
fn shared_name(pair: [u8], strip: Size) -> TreePath? {
  for at in pair.find_all_bytes(" ") {
    {
      path = names.parse(pair[..at], strip)
      if path == names.parse(pair[at + 1..], strip) { return path }
    } catch _ {}  // This space is inside a name, or else the caller reports that there's no name.
  }

  none
}

// Returns false if the next line isn't a part of the header.
fn Header.read_field(edit self, edit patch: Source, strip: Size) -> Bool {
  line = lines.text_of(patch.peek())
  (field, words) = loose_field(line) else return false
  match (field, words) {
    (:old_mode, [mode]) => _ = parse_mode(mode)
    (:new_mode, [mode]) => @is_executable = parse_mode(mode)
    (:new_file, [mode]) => (@action, @is_executable) = (:create, parse_mode(mode))
    (:deleted_file, [mode]) => (@action, @is_executable) = (:delete, parse_mode(mode))
    (:index, [hashes, ..]) => {
      if words.get(1) is some(mode) { _ = parse_mode(mode) }
      @promises_edits = not hashes.split_bytes("..").all(hash => is_hash_of_nothing(hash))
    }
    (:similarity, [share]) => @promises_edits = share != "100%".bytes
    (:dissimilarity, [_]) => @promises_edits = true
    (:renamed, _) => {
      // Spaces may be a part of the name.
      (_, some(from)) = exact_field(line) else return false
      to = lines.text_of(patch.peek(1)).strip_prefix("rename to ") else fail Problem.bad_git_header
      @rename = (names.parse_unprefixed(from, strip), names.parse_unprefixed(to, strip))
      patch.advance()
    }
    (:copied, _) => fail Problem.copied
    else => return false
  }

  true
}

// Returns whether the file is executable.
fn parse_mode(mode: [u8]) -> Bool {
  bits = mode.parse_digits(8) else fail Problem.special_file
  if (bits >> 9) != 0o100 { fail Problem.special_file }
  (bits & 0o100) != 0
}

// Git's name for no file, or for an empty one under SHA-1 or SHA-256.
fn is_hash_of_nothing(hash: [u8]) -> Bool {
  hash.all(digit => digit == '0') or hash.starts_with("e69d") or hash.starts_with("473a")
}

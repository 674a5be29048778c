import tasks

const edit_text = "@@ -1 +1 @@\n-a\n+b\n"

// Describes each section as "OLD>NEW:EDITS", or else says what's wrong.
fn outline(text: Str, strip: Size? = 1) -> Text {
  sections = parse(text, strip).sections catch e { return "line {e.line_number}: {e.problem.name}" }
  sections
    .map(each => "{each.old_path else ""}>{each.new_path else ""}:{each.hunks.size}")
    .join(" ")
}

const sample = """
  Subject: a commit message

  ---
  --- a/x
  +++ b/x
  @@ -1,2 +1,2 @@
   a
  -b
  +c
  @@ -9 +9 @@
  -d
  \\ No newline at end of file
  +e
  Only in b: notes
  --- /dev/null
  +++ "b/caf\\303\\251"
  @@ -0,0 +1 @@
  +f
  --- a/z\t2026-05-01 10:00:00.000000000 +0000
  +++ b/z\t1970-01-01 00:00:00.000000000 +0000
  @@ -1 +0,0 @@
  -g

  """

expect outline(sample) == "x>x:2 >café:1 z>:1"

test "two names for one file give the one without a suffix, or else the new one" {
  (old_name, new_name) = each(("x.orig", "x"), ("x", "x.new"), ("y", "x"))
  expect outline("--- {old_name}\n+++ {new_name}\n{edit_text}") == "x>x:1"
}

test "whatever a patch does to a file, the same two names give the same file" {
  names = ["x", "x.orig", "y", "app/x", "app.orig/x", "app/d/y", "./x", "../old/x", "/x"]
  (old_name, new_name, strip) = (each(names), each(names), each(0..=2))
  epoch = "\t1970-01-01 00:00:00.000000000 +0000"
  edited = outline("--- {old_name}\n+++ {new_name}\n{edit_text}", strip)
  created = outline("--- {old_name}{epoch}\n+++ {new_name}\n@@ -0,0 +1 @@\n+a\n", strip)
  deleted = outline("--- {old_name}\n+++ {new_name}{epoch}\n@@ -1 +0,0 @@\n-a\n", strip)
  if edited.cut('>') is (path, some(_)) {
    expect created == ">{path}:1" and deleted == "{path}>:1"
  } else {
    expect created == edited and deleted == edited
  }
}

test "beside /dev/null, a name is used as it is" {
  name = each("x", "x.orig", "x.new")
  expect outline("--- /dev/null\n+++ {name}\n@@ -0,0 +1 @@\n+a\n") == ">{name}:1"
  expect outline("--- {name}\n+++ /dev/null\n@@ -1 +0,0 @@\n-a\n") == "{name}>:1"
}

test "a change that can't be applied is never skipped" {
  good = "--- a/x\n+++ b/x\n{edit_text}"
  expect outline("{good}Binary files a/y and b/y differ\n") == "line 6: binary"
  expect outline("{good}*** a/y\n--- b/y\n") == "line 6: not_unified"
  expect outline("{good}diff --cc y\n") == "line 6: not_unified"
  expect outline("{good}prose\n{edit_text}") == "line 7: no_header"
  expect outline("{good}--- a/y\n+++ b/y\n") == "line 6: no_edits"
  expect outline("{good}--- /dev/null\n+++ b/y\n{edit_text}") == "line 6: absent_file"
  expect outline("{good}--- a/y\n+++ b/../y\n{edit_text}") == "line 6: unsafe_name"
  expect outline("1c1\n< a\n---\n> b\n") == "line 1: not_unified"
  expect outline("just\nprose\n") == "line 3: no_sections"
  expect outline("") == "line 1: no_sections"
}

test "a difference that's only mentioned refuses the patch" {
  (mention, problem) = each(
    ("File a/d is a directory while file b/d is a regular file", "other_kind"),
    ("Symbolic links a/l and b/l differ", "special_file"),
    ("Submodule lib 1234567..89abcde:", "special_file"),
    ("Submodule lib 0000000...89abcde (new submodule)", "special_file"),
    ("Files a/y and b/y differ", "no_edits"),
    ("2,3c2\n< a\n< b\n---\n> c", "not_unified"),
    ("0a1\n> c", "not_unified"),
  )
  expect outline("--- a/x\n+++ b/x\n{edit_text}{mention}\n") == "line 6: {problem}"
}

test "a byte-order mark doesn't hide the first header" {
  expect outline("\u{feff}diff --git a/p b/q\nrename from p\nrename to q\n{sample}")
    == "p>q:0 {outline(sample)}"
}

test "a patch that was converted to CR LF is converted back" {
  expect restore_endings(sample.replace("\n", "\r\n").into_bytes()) == sample.bytes
  for_dos_file = "--- a/x\n+++ b/x\n@@ -1 +1 @@\n-a\r\n+b\r\n"
  expect restore_endings(for_dos_file.bytes) == for_dos_file.bytes
}

test "a damaged patch doesn't hang or crash the parser" (position: u16, new_byte: u8?) {
  var text = concat([sample, git_sample])
  index = Int(position) % text.size
  if new_byte is some(byte) { text[index] = byte } else { text.truncate(index) }
  _ = tasks.isolated(
    limits: tasks.Limits { cpu: :total(1s), memory: 1 << 28 },
    () => parse(text, 1).sections.size catch _ { 0 },
  )
}

const git_sample = """
  diff --git a/x y b/x y
  old mode 100644
  new mode 100755
  diff --git "a/\\303\\251" "b/\\303\\251"
  new file mode 100644
  index 0000000..e69de29
  diff --git a/empty b/empty
  deleted file mode 100755
  index e69de29..0000000
  diff --git a/d/p b/q
  similarity index 100%
  rename from d/p
  rename to q
  diff --git a/r b/s
  similarity index 60%
  rename from r
  rename to s
  index 1234567..89abcde 100644
  --- a/r
  +++ b/s
  {edit_text}
  """

test "git's headers give renames, modes and empty files" {
  expect outline(git_sample) == "x y>x y:0 >é:0 empty>:0 d/p>q:0 r>s:1"
  modes: List<Bool?> = [true, false, true, none, none]
  expect parse(git_sample, 1).sections.map(section => section.is_executable) == modes
}

test "with no strip given, the same name twice is refused if it has a folder" {
  mode = "old mode 100644\nnew mode 100755\n"
  name = each("d/x", "a/x y", "x y/x y", `"d/\303\251"`, "../x")
  rename = "diff --git d/r d/s\nrename from d/r\nrename to d/s\n--- d/r\n+++ d/s\n{edit_text}"
  expect outline("\u{feff}diff --git {name} {name}\n{mode}", none) == "line 1: no_prefix"
  expect outline("{rename}diff --git {name} {name}\n{mode}", none) == "line 9: no_prefix"
  expect outline("diff --git x y x y\n{mode}{git_sample}", none)
    == "x y>x y:0 {outline(git_sample)}"
}

test "what git can say but this can't apply is refused" {
  (fields, expected) = each(
    ("index 1234567..89abcde 100644\nGIT binary patch\n", "line 3: binary"),
    ("new file mode 120000\n", "line 2: special_file"),
    ("index 1234567..89abcde 160000\n", "line 2: special_file"),
    ("copy from w\n", "line 2: copied"),
    ("new file mode 100644\nindex 0000000..89abcde\n", "line 1: no_edits"),
    ("", "line 1: no_edits"),
    ("new mode 100755\n--- a/y\n+++ b/y\n{edit_text}", "line 1: bad_git_header"),
    ("rename from x\n", "line 2: bad_git_header"),
    ("rename from x\nrename to ../y\n", "line 2: unsafe_name"),
  )
  expect outline("diff --git a/x b/x\n{fields}") == expected
}

test "a git section whose first line is damaged is never skipped" {
  rows = git_sample.lines()
  (at, mark) = (each(0..rows.size), each("\u{feff}", "> ", "x"))
  if not rows[at].starts_with("diff --git ") { return }

  text = List.filled_by(rows.size, i => "{if i == at { mark } else { "" }}{rows[i]}\n").join("")
  sections = parse(text, 1).sections catch _ { return }
  expect sections == parse(git_sample, 1).sections
}

test "a header's line may be spaced loosely, but a stray one only counts as git spaces it" {
  line = each("new  mode 100755", " new mode 100755", "new mode\t100755", "new mode 100755 ")
  expect outline("diff --git a/x b/x\n{line}\n") == "x>x:0"
  expect outline("{line}\n{sample}") == outline(sample)
}

test "prose that only begins like a change is skipped" {
  prose = each(
    "Submodule updates... at last",
    "File names are short while file sizes aren't",
    "rename from x to y",
    "new mode of working",
    "1a2",
  )
  expect outline("{prose}\n{sample}") == outline(sample)
}

test "a patch that's cut off in a header is refused" {
  (rest, expected) = each(
    ("diff --git a/p b/second\nrename from p\nrename to sec", "line 8: cut_off"),
    ("diff --git a/p b/q\nsimilarity index 60%\nrename from p\nrename to q\n", "line 6: no_edits"),
    ("diff -ruN a/y b/y\n--- a/y\n", "line 7: no_edits"),
  )
  expect outline("--- a/x\n+++ b/x\n{edit_text}{rest}") == expected
}

// A whole patch could end after any of these, and nowhere else.
const pieces: List<Text> = [
  "diff -ruN a/x b/x\n--- a/x\n+++ b/x\n{edit_text}",
  "@@ -5,2 +5,2 @@\n-c\n+d\n e\n",
  "diff -ruN a/y b/y\n--- a/y\n+++ b/y\n{edit_text}",
  "diff --git a/p b/qq\nsimilarity index 100%\nrename from p\nrename to qq\n",
  "diff --git a/r b/s\nsimilarity index 60%\nrename from r\nrename to s\n"
    + "index 1234567..89abcde 100644\n--- a/r\n+++ b/s\n{edit_text}",
  "diff --git a/m b/m\nold mode 100644\nnew mode 100755\n",
  "index 1234567..89abcde\n--- a/m\n+++ b/m\n{edit_text}",
  "diff --git a/n b/n\nnew file mode 100644\n",  // Mercurial writes an empty file like this.
  "index 0000000..89abcde\n--- /dev/null\n+++ b/n\n@@ -0,0 +1 @@\n+a\n",
  "-- \n",
  "2.39.5\n",
]

test "a patch that's cut off anywhere is refused, unless it could have ended there" {
  text = pieces.join("")
  ends = List.filled_by(pieces.size, i => pieces[..i + 1].sum(piece => piece.size))
  accepted = List
    .filled_by(text.size + 1, size => size)
    .filter(size => not outline(text.first_bytes(size)).starts_with("line "))
  expect accepted == ends
}

expect outline("--- a/x\n+++ b/x\n{edit_text}\\ No newline at end of file") == "x>x:1"
expect outline("--- a/x\n+++ b/x\n@@ -1,2 +1 @@\n a\n--- \n") == "x>x:1"

test "a name is accepted in any header just if Linux could open it" {
  size = each(4095, 4096)
  name = "{"d/".repeat(2000)}{"x".repeat(size - 4000)}"
  text = each(
    "--- /dev/null\n+++ b/{name}\n@@ -0,0 +1 @@\n+a\n",
    "--- a/{name}\n+++ /dev/null\n@@ -1 +0,0 @@\n-a\n",
    "diff --git a/x b/{name}\nrename from x\nrename to {name}\n",
    "diff --git a/{name} b/{name}\nnew file mode 100644\n",
  )
  expect outline(text).starts_with("line ") == (size == 4096)
}

const from_line = "From 0123456789abcdef0123456789abcdef01234567 Mon Sep 17 00:00:00 2001\n"
const one_file = "diff --git a/x b/x\nindex 1234567..89abcde 100644\n--- a/x\n+++ b/x\n{edit_text}"

// Each of these refuses a patch if it's outside a message.
const sentences: List<Text> = [
  "@@ lines are now read.",
  "@@ -1,3 +1,4 @@ is how an edit begins.",
  "Binary files a and b differ",
  "Files in src and lib differ",
  "Symbolic links and folders differ",
  "Submodule lib moves by 1234567..89abcde",
  "File x is a folder while file y is a link",
]

const header_lines: List<Text> = [
  "diff --git lines are now read.",
  "diff --git a/y b/y",
  "diff --cc isn't supported",
  "GIT binary patch",
  "new file mode 100644",
  "new mode 100755",
  "rename from p\nrename to q",
]

test "what a message says makes no difference to its patch" {
  said = sentences + header_lines + ["", "plain words"]
  (first, second) = (each(said), each(said))

  // With a header's line right below it, a diff --git line would be the first file's header.
  gap = if first.starts_with("diff --git") and header_lines.has(second) { "\n\n" } else { "\n" }
  text = "{from_line}\n{first}{gap}{second}\n---\n x | 2 +-\n\n{one_file}-- \n2.39.5\n\n"
  expect outline(text.repeat(2).replace("\n", each("\n", "\r\n"))) == "x>x:1 x>x:1"
}

test "a message with no --- line ends at its first file, or at the next mail" {
  top = each(from_line, "From git@z Thu Jan  1 00:00:00 1970\n")
  rest = each(one_file, "--- a/x\n+++ b/x\n{edit_text}", "{from_line}---\n{one_file}")
  expect outline("{top}\n{each(sentences)}\n\n{rest}") == "x>x:1"
  expect outline("{top}\n{git_sample}") == outline(git_sample)
}

test "outside a message, the same lines refuse the patch" {
  above = each(
    "",
    "From now on, it's said as it is\n",
    "From: A <a@example.org>\n",
    "{from_line}---\n",
    "{from_line}{one_file}",
    "{from_line}diff --git a/m b/m\nold mode 100644\nnew mode 100755\n",
  )
  line = each(sentences + header_lines)
  expect outline("{above}\n{line}\n{from_line}---\n{one_file}").starts_with("line ")
}

test "a message doesn't hide edits that have no header, or aren't unified" {
  (edits, problem) = each(
    (edit_text, "no_header"),
    ("*** a/y\n--- b/y\n***************\n", "not_unified"),
    ("1c1\n< a\n---\n> b\n", "not_unified"),
  )
  expect outline("{from_line}{edits}{each("", "---\n")}{one_file}") == "line 2: {problem}"
}

test "a message with no --- line doesn't hide a header that's damaged or cut off" {
  line = each(header_lines)
  expect outline("{from_line}{line}\n{each("", from_line + "---\n")}{one_file}")
    .starts_with("line 2")
  expect outline("{one_file}{from_line}{each("--- a/y", "diff -u a/y b/y")}\n")
    == "line 9: no_edits"
}

// This is a limit in README.md.
expect outline("{from_line}\n--- a/y\n+++ b/y\n{edit_text}\nwas wrong.\n---\n{one_file}")
  == "y>y:1 x>x:1"

fn version(text: Str) -> Fingerprint? { fingerprint(File { bytes: text.bytes }) }

test "a replacement is done once its staged file has gone" {
  step = Step { path: "x", before: version("old"), after: version("new") }
  expect step.progress(each(version("old"), none), is_staged: true) == :to_do
  expect step.progress(version("new"), is_staged: true) == :done
  expect step.progress(version("mine"), is_staged: true) == :edited
  expect step.progress(each(version("new"), version("mine"), none), is_staged: false) == :done
  expect step.progress(version("old"), is_staged: false) == :reverted
}

test "a removal is done once the file has gone" {
  step = Step { path: "x", before: version("old"), after: none }
  expect step.progress(version("old"), is_staged: false) == :to_do
  expect step.progress(none, is_staged: false) == :done
  expect step.progress(version("mine"), is_staged: false) == :edited
}

data Unchecked { steps: List<UncheckedStep> }
data UncheckedStep { path: Text, before: Fingerprint?, after: Fingerprint? }
Unchecked is Bytes

test "a planted record can't name a path that a patch couldn't" {
  path = each("fine", "../x", ".git/hooks/pre-commit")
  planted = Unchecked { steps: [UncheckedStep { path, before: none, after: version("new") }] }
  expect (bytes.try_decode<Intent>(bytes.encode(planted)) is not none) == (path == "fine")
}

test "a fingerprint tells any two versions apart, wherever they came from" (a: File, b: File) {
  expect (fingerprint(a) == fingerprint(b))
    == (a.bytes == b.bytes and a.is_executable == b.is_executable)
  expect fingerprint(a) == fingerprint(File { ..a, origin: b.origin })
  expect fingerprint(a) != fingerprint(File { ..a, is_executable: not a.is_executable })
  expect fingerprint(a) != fingerprint(File { ..a, bytes: a.bytes + "\n".bytes })
}

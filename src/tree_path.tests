test "ordinary paths are accepted" {
  expect TreePath.of(each("a", "a/b c/d.txt", ".gitignore", "..a", "é")) is not none
}

test "a path can't leave the tree, or enter git's folder or ours" {
  path = each("", "/a", "a/", "a//b", "./a", "..", "a/../b", "a\0b", "a/.GIT/x", ".whole-staging/0")
  expect TreePath.of(path) is none
  expect TreePath.of(path.upper_ascii()) is none
}

expect folders_above("a/b/c") == ["a/b", "a"]
expect folders_above("a").is_empty()

// These tests call the real C code, in its sandbox.

fn matches(pattern: Str, name: Str) -> Bool {
  Fnmatch.match_all([copy pattern.bytes], [copy name.bytes])[0].has(0)
}

test "a pattern has to match the whole name" {
  expect matches("tilde.club", "tilde.club")
  expect not matches("tilde", "tilde.club")
  expect not matches("club", "tilde.club")
  expect not matches("", "tilde.club")
}

test "wildcards" {
  expect matches("*.club", "a.tilde.club")
  expect not matches("*.club", "club")
  expect matches("*", ".hidden/path")
  expect matches("web?", "web1")
  expect not matches("web?", "web")
  expect matches("web[1-3]", "web2")
  expect not matches("web[!1-3]", "web2")
}

test "case matters, a backslash is ordinary, and a question mark is one byte" {
  expect not matches("Tilde", "tilde")
  expect matches(`a\*`, `a\b`)
  expect not matches(`a\*`, "a*")
  expect matches("caf??", "café")
}

test "each name gets its own positions" {
  patterns: List<CString> = ["a*".bytes, "b".bytes, "*".bytes]
  names: List<CString> = ["ab".bytes, "b".bytes, "c".bytes]
  expect Fnmatch.match_all(patterns, names) == [[0, 2], [1, 2], [2]]
  expect Fnmatch.match_all([], names) == [[], [], []]
  expect Fnmatch.match_all(patterns, []).is_empty()
}

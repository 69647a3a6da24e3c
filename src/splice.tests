// Inserts a small block above the block with this index, or at the end if there's none.
fn inserted(text: Str, index: Int) -> Text {
  lines: List<List<u8>> = ["Host new".bytes, "  Port 1".bytes]
  insert(text, lines, config.parse(text).get(index)).text.utf8_lossy()
}

test "a blank line separates the block from its neighbors" {
  expect inserted("", 0) == "Host new\n  Port 1\n"
  expect inserted("Host a\n", 0) == "Host new\n  Port 1\n\nHost a\n"
  expect inserted("Host a\nHost b", 1) == "Host a\n\nHost new\n  Port 1\n\nHost b"
  expect inserted(each("Host a", "Host a\n", "Host a\n\n"), 1) == "Host a\n\nHost new\n  Port 1\n"
}

test "a line with only spaces or a CR counts as blank" {
  expect inserted("Host a\r\n \r\n", 1) == "Host a\r\n \r\nHost new\r\n  Port 1\r\n"
}

test "comments stay with their blocks" {
  expect inserted("Host a\n  # Port 2\n# About b\n #  and more\nHost b\n", 1)
    == "Host a\n  # Port 2\n\nHost new\n  Port 1\n\n# About b\n #  and more\nHost b\n"
  expect inserted("# My file\n\nHost a\n", 0) == "# My file\n\nHost new\n  Port 1\n\nHost a\n"
}

test "settings at the top of the file get a Host line" {
  expect inserted("User ann\n", 0) == "Host new\n  Port 1\n\nHost *\nUser ann\n"
}

test "new lines end as the file's do" {
  expect inserted("Host a\r\nHost b", 2) == "Host a\r\nHost b\r\n\r\nHost new\r\n  Port 1\r\n"
}

expect inserted("Host a\r", 0) == "Host new\n  Port 1\n\nHost a\r"

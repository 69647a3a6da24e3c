// Shows a line as its keyword and words, with a bar between them.
fn split(line: Str) -> Text {
  directive = parse_line(line) else return "nothing"
  ([directive.keyword] + directive.words.map(word => word.utf8_lossy())).join("|")
}

test "a keyword ends at spaces or at one equals sign" {
  line = each("User ann", "  User\tann \r\n", "User=ann", "User = ann", "User= ann\n")
  expect split(line) == "User|ann"
}

expect split("Host a\tb \t c\u{c}") == "Host|a|b|c"
expect split("User==ann") == "User|=ann"
expect split("SetEnv A=1  B=2") == "SetEnv|A=1|B=2"

test "comments and blank lines say nothing" {
  expect split(each("", "\n", " \t\r\n", "#", "  # User 'ann", "# \0")) == "nothing"
}

test "a comment may follow the arguments" {
  expect split("User ann # it's me") == "User|ann"
  expect split("User a#b") == "User|a#b"
  expect split(`User "#b"`) == "User|#b"
}

test "quotes and backslashes" {
  expect split(`IdentityFile "my key" 'a "b"'`) == `IdentityFile|my key|a "b"`
  expect split(`IdentityFile my\ key a\"b a\\b a\b c\`) == `IdentityFile|my key|a"b|a\b|a\b|c\`
  expect split(`User o\'neil 'o\'neil'`) == "User|o'neil|o'neil"
  expect split(`User a"b c"d "e\ f" ""`) == `User|ab cd|e\ f|`
}

test "a value needn't be UTF-8" {
  expect parse_line(concat(["User ", [0xe9]]))?.written == [0xe9]
}

test "lines that ssh would refuse or misread" {
  expect split("User") fails :no_value
  expect split("User = # nobody") fails :no_value
  expect split(`User "ann`) fails :open_quote
  expect split("User a\0b") fails :zero_byte
  expect split("= ann") fails :bad_keyword
  expect split("\u{feff}Host tilde") fails :bad_keyword
  expect split("\u{a0}\u{a0}User ann") fails :bad_keyword
}

test "any line is read or refused" (tail: List<u8>) {
  _ = parse_line(tail) catch _ { none }
  _ = parse_line(concat(["User ", tail])) catch _ { none }
}

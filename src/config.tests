fn first_value(text: Str) -> Value { parse(text)[0].settings[0].value }

test "a Host line starts a block, and lines are counted from 1" {
  blocks = parse("# mine\nUser ann\n\nhost a !b*\r\n  Port 22\n  Port 23\nHost c")
  expect blocks.map(block => block.line) == [2, 4, 7]
  expect blocks.map(block => block.is_preamble()) == [true, false, false]
  expect blocks.map(block => block.settings.map(setting => setting.line)) == [[2], [5, 6], []]
  expect blocks[1].patterns == [
    Pattern { glob: "a".bytes, is_negated: false },
    Pattern { glob: "b*".bytes, is_negated: true },
  ]
}

expect parse("").is_empty() and parse("# nothing\n").is_empty()

test "a value is the same however it's written" {
  expect first_value(`user="ann" # me`) == first_value("User ann")
  expect first_value("KeepAlive no") == first_value("TCPKeepAlive no")
}

test "a command keeps its quotes and what looks like a comment" {
  expect first_value("ProxyCommand nc '%h'  %p # x\r\n").words == ["nc '%h'  %p # x".bytes]
}

test "what's beyond the simple form is refused" {
  line = each("Match all", "CanonicalizeHostname yes", "SendEnv LANG -LC_*")
  expect parse("Host a\n{line}\n") fails ParseError { place, .. } and place.line == 2
}

test "CanonicalizeHostname may only be turned off" {
  expect parse("CanonicalizeHostname {each("No", "false")}").size == 1
  expect parse("CanonicalizeHostname {each("always", "true")}") fails ParseError { place, .. }
    and place.line == 1
}

test "a mistake is reported with its line" {
  expect parse("\n\nHost\n") fails ParseError {
    place: Place { file: none, line: 3 },
    reason: "the keyword has no value",
  }
}

fn is_read(line: Str) -> Bool {
  _ = parse(line) catch _ { return false }
  true
}

test is_read {
  "ProxyJump gate#a,b"           => false
  "proxyjump=a,b # c # d,"       => false
  `ProxyJump "a#b,c"`            => false
  "ProxyJump NONE#"              => false
  "ProxyJump = none\t# direct"   => false
  "ProxyJump n'on'e"             => false
  "ProxyJump a,b # the bastions" => true
  `ProxyJump gate # "none"`      => true
  "ProxyJump nonesuch # far"     => true
  `ProxyJump "gate"`             => true
  "ProxyJump None \r\n"          => true
  "# ProxyJump none # a, b"      => true
  `User "none" # a, b`           => true
}

test "a second = is refused only straight after the first, and only where ssh skips it" {
  keyword = each("proxyjump", "ProxyCommand", "LocalCommand", "RemoteCommand", "KnownHostsCommand")
  separator = each("==", " == ", " =\t=", "===")
  expect not is_read("{keyword}{separator}a")
  expect is_read("User{separator}a") and is_read("{keyword} = a # b{separator}c")
}

// Returns the numbers of the lines that take effect.
fn winning_lines(text: Str, name: Str) -> List<Int> {
  blocks = config.parse(text)
  winners(blocks, hosts.look_up([copy name.bytes], blocks)[0]).values().map(setting => setting.line)
}

test "an earlier wildcard block beats a later exact one" {
  text = "Host *\nUser ann\nHost tilde\nUser bob\nPort 2222"
  expect winning_lines(text, "tilde") == [2, 5]
  expect winning_lines(text, "work") == [2]
}

test "the first line wins inside a block too" {
  expect winning_lines("Host a\nPort 1\nPORT 2\nSetEnv A=1\nSetEnv B=2", "a") == [2, 4]
}

test "values accumulate in order, and a repeat adds nothing" {
  text = "IdentityFile z\nHost b\nIdentityFile x\nHost *\nIdentityFile y\nIdentityFile \"z\""
  expect winning_lines(text, "a") == [1, 5]
  expect winning_lines(text, "b") == [1, 3, 5]
}

test "ProxyJump and ProxyCommand shut each other out" {
  expect winning_lines(each("ProxyJump a\nProxyCommand b", "ProxyCommand b\nProxyJump a"), "x")
    == [1]
}

expect winning_lines("", "a").is_empty()

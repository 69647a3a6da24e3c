fn is_matched(patterns: Str, name: Str) -> Bool {
  blocks = config.parse("Host {patterns}")
  applies(blocks[0], look_up([copy name.bytes], blocks)[0])
}

test "any one pattern is enough" {
  expect is_matched("mail *.club", each("mail", "tilde.club"))
  expect not is_matched("mail *.club", "work")
  expect not is_matched("mail,work", "mail")
}

test "a negated pattern wins in any position" {
  patterns = each("*.club !old.*", "!old.* *.club", "old.club !old.* *")
  expect not is_matched(patterns, "old.club")
  expect is_matched(patterns, "new.club")
}

test "a negated pattern alone matches nobody" {
  expect not is_matched("!mail", each("mail", "work"))
}

test "the lines above the first Host apply to everybody" {
  blocks = config.parse("User ann")
  expect applies(blocks[0], look_up(["mail".bytes], blocks)[0])
}

test "listed hosts are those that are named in full" {
  names = listed_names(config.parse("Host b *.club !a\nHost web? web[12] b c"))
  expect names.map(name => name.utf8_lossy()) == ["b", "a", "c"]
}

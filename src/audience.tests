fn words(text: Str) -> List<Word> {
  var list = List<Word>()
  for word in text.words() { list.push(word.bytes) }
  list
}

fn names(group: [Host]) -> Text { group.map(host => host.name.utf8_lossy()).join(" ") }

// Returns the server's names, then a bar, then the others.
fn sorted_out(patterns: Str, servers: Str = "", kept: Str = "") -> Text {
  blocks = config.parse("Host work a.club tilde\nHost * !mail")
  audience = gather(blocks, config.parse("Host {patterns}")[0], words(servers), words(kept))
  "{names(audience.servers)} | {names(audience.others)}"
}

expect sorted_out("tilde tilde.club") == "tilde tilde.club | work a.club mail"

test "a listed host that only a wildcard covers isn't the server, unless the member says so" {
  expect sorted_out("tilde *.club") == "tilde | work a.club mail"
  expect sorted_out("*.club", servers: "a.club", kept: "b.club")
    == "a.club | work tilde mail b.club"
}

expect sorted_out("tilde old !old") == "tilde | old work a.club mail"

test "names that don't fit the recommendation" {
  expect sorted_out("*.club") fails :no_server
  expect sorted_out("tilde", servers: "work") fails :not_covered(_)
  expect sorted_out("tilde", kept: "tilde") fails :server_is_kept(_)
}

fn words(text: Str) -> List<Word> {
  var list = List<Word>()
  for word in text.words() { list.push(word.bytes) }
  list
}

fn names(group: [Host]) -> Text { group.map(host => host.name.utf8_lossy()).join(" ") }

// Returns the server's names, then a bar, then the others.
fn sorted_out(patterns: Str, servers: Str = "", kept: Str = "") -> Text {
  blocks = config.parse("Host work a.club tilde\nHost * !mail")
  audience = gather(blocks, config.parse("Host {patterns}")[0], words(servers), words(kept))
  "{names(audience.servers)} | {names(audience.others)}"
}

expect sorted_out("tilde tilde.club") == "tilde tilde.club | work a.club mail"

test "a listed host that only a wildcard covers isn't the server, unless the member says so" {
  expect sorted_out("tilde *.club") == "tilde | work a.club mail"
  expect sorted_out("*.club", servers: "a.club", kept: "b.club")
    == "a.club | work tilde mail b.club"
}

expect sorted_out("tilde old !old") == "tilde | old work a.club mail"

test "names that don't fit the recommendation" {
  expect sorted_out("*.club") fails :no_server
  expect sorted_out("tilde", servers: "work") fails :not_covered(_)
  expect sorted_out("tilde", kept: "tilde") fails :server_is_kept(_)
}

fn hops_in(line: Str) -> Text {
  with_jump_hosts([], config.parse(line)).map(name => name.utf8_lossy()).join(" ")
}

test hops_in {
  "proxyjump=a,ann@b:22,ssh://ann@c:22,[::1]:22,[d]" => "a b c ::1 d"
  "ProxyJump %r@a,b:ssh,c:,ssh://d./,e."             => "a b c d e."
  "ProxyJump a#b"                                    => "a"
  "ProxyJump a # b"                                  => "a"
  "ProxyJump None"                                   => ""
  "ProxyJump %h.gate,a"                              => "a"
  "ProxyJump ,@a,ann@,b:PORT,c:0,[d,::1,e/f,g"       => "g"
  "ProxyJump ssh://,[],ssh://a/b"                    => ""
  "ProxyCommand ssh -W %h:%p a"                      => ""
}

test "a jump host is checked once, unless it's the server" {
  blocks = config.parse("Host work\nProxyJump a,tilde,work,b.club\nProxyJump a:22,c")
  recommended = config.parse("Host tilde *.club\nProxyJump d,a")[0]
  audience = gather(blocks, recommended, words("b.club"), words("c"))
  expect names(audience.servers) == "tilde b.club" and names(audience.others) == "work c a d"
}

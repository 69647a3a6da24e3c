// Lines are written with a semicolon between them, to keep each case short. `included` is the file
// x.
fn revised(file: Str, block: Str, included: Str = "") -> Text {
  var files: Files = Map()
  files["x".bytes] = [:file("x", included.replace("; ", "\n").bytes)]
  text = file.replace("; ", "\n")
  recommended = recommendation.parse(block.replace("; ", "\n"))
  everyone = audience.gather(includes.parse(text, files), recommended.block, [], [])
  revision = revise(text, files, recommended, everyone) else return "unchanged"
  revision.text.utf8_lossy().lines().filter(line => not line.is_blank()).join("; ")
}

test "the block goes above the first one that matches the server" {
  expect revised("Host work; User w; Host *; User ann", "Host t; User bob")
    == "Host work; User w; Host t; User bob; Host *; User ann"
  expect revised("Host *; IdentityFile a", "Host t; IdentityFile b")
    == "Host t; IdentityFile b; Host *; IdentityFile a"
}

test "the block goes at the end if none matches the server" {
  expect revised("Host * !t; User ann", "Host t; User bob")
    == "Host * !t; User ann; Host t; User bob"
  expect revised("", "Host t; User bob") == "Host t; User bob"
}

test "the block goes above the settings at the top only if they'd override it" {
  expect revised("User ann; Port 1", "Host t; User bob")
    == "Host t; User bob; Host *; User ann; Port 1"
  expect revised("User bob", "Host t; User bob; Port 1") == "User bob; Host t; User bob; Port 1"
}

test "the block has to win for each of the server's names" {
  expect revised("Host u; User ann; Host t; User bob", "Host t u; User bob")
    == "Host t u; User bob; Host u; User ann; Host t; User bob"
}

test "the block can't go below a block that overrides it for just one of the server's names" {
  file = "Host u; User ann; Host m; User cy; Host t; User cy"
  expect revised(file, "Host {each("t u", "u t")} m*; User bob") fails Conflict { host: ['m'], .. }
}

test "a ProxyCommand overrides a recommended ProxyJump" {
  expect revised("ProxyCommand a", "Host t; ProxyJump a")
    == "Host t; ProxyJump a; Host *; ProxyCommand a"
}

test "nothing is added if the settings are in effect already" {
  expect revised(
    "Host *; user \"bob\"; IdentityFile a; IdentityFile b",
    "Host t; User bob; IdentityFile b",
  ) == "unchanged"
}

test "a block with a wildcard goes lower to spare another host" {
  expect revised("Host *; Port 1; Host m.club; User m; Host *; User ann", "Host t *.club; User bob")
    == "Host *; Port 1; Host m.club; User m; Host t *.club; User bob; Host *; User ann"
}

test "with no safe place, the host that would suffer is named" {
  expect revised("Host *; User ann; Host m.club", "Host t *.club; User bob") fails Conflict {
    host: ['m', '.', ..],
    ..,
  }

  // A setting that it never had, or one more key, is a change too.
  file = "Host m.club; IdentityFile a"
  expect revised(file, "Host t *.club; {each("Port 1", "IdentityFile b")}") fails Conflict { .. }
}

test "another host's keys keep their order" {
  expect revised(
    "Host *; IdentityFile a; IdentityFile b; Host m; Port 1",
    "Host t m*; IdentityFile b; Port 1",
  ) == "Host *; IdentityFile a; IdentityFile b; Host m; Port 1; Host t m*; IdentityFile b; Port 1"
}

test "a line can't reach another host by filling in what its own line leaves open" {
  (own, recommended) = each(
    ("ForwardAgent yes", "ForwardAgent ~/club.sock"),
    ("RekeyLimit 1G", "RekeyLimit 1G 1h"),
    ("ConnectTimeout none", "ConnectTimeout 1"),
    ("ForwardX11Timeout none", "ForwardX11Timeout 1"),
    ("ServerAliveInterval none", "ServerAliveInterval 1"),
  )
  expect revised("Host m; {own}", "Host t m*; {recommended}") fails Conflict { host: ['m'], .. }
}

test "a line that could fill a gap is inserted if the other host leaves nothing open" {
  (own, recommended) = each(
    ("ForwardAgent ~/own.sock", "ForwardAgent ~/club.sock"),
    ("ForwardAgent no", "ForwardAgent yes"),
    ("RekeyLimit 1G 2h", "RekeyLimit 1G 1h"),
    ("RekeyLimit 1G", "RekeyLimit 2G none"),
    ("ServerAliveInterval 60", "ServerAliveInterval 1"),
  )
  expect revised("Host m; {own}", "Host t m*; {recommended}")
    == "Host m; {own}; Host t m*; {recommended}"
}

test "what an Include brings counts as part of the block that holds it" {
  expect revised("Port 1; Include x", "Host t; User bob", "Host t; User ann")
    == "Host t; User bob; Host *; Port 1; Include x"
  expect revised("Include x; Host m; Host *", "Host t; User bob", "Host t; IdentityFile a")
    == "Include x; Host m; Host t; User bob; Host *"
  expect revised("Host m; Include x", "Host t; User bob", "Host t; User ann")
    == "Host m; Include x; Host t; User bob"
}

test "a file that's included twice overrides the block only where it does so for the server" {
  expect revised("Host m; Include x; Host *; Include x", "Host t m*; User bob", "User ann")
    == "Host m; Include x; Host t m*; User bob; Host *; Include x"
  file = "Host u; User bob; Include x; Host m; User cy"
  expect revised("{file}; Host t; Include x", "Host t u m*; User bob", "User ann")
    == "{file}; Host t u m*; User bob; Host t; Include x"
}

test "the block can't go between the lines that one Include brings" {
  expect revised(
    "Include x",
    "Host t m*; User bob",
    "Host m; User cy; Host *; User ann",
  ) fails Conflict { host: ['m'], .. }
}

test "a host is protected even if its included block can't apply" {
  included = each("Host m", "ProxyJump m")
  expect revised("Host !*; Include x", "Host t m*; User bob", included) fails Conflict {
    host: ['m'],
    ..,
  }
}

test "an included line that leaves something open is filled only where it applies" {
  expect revised(
    "Host m; Include x",
    "Host t m*; RekeyLimit 1G 1h",
    "Host *; RekeyLimit 1G",
  ) fails Conflict { host: ['m'], .. }
  expect revised(
    "Host m; RekeyLimit 1G; Host u; Include x",
    "Host t m*; RekeyLimit 1G 1h",
    "Host *; RekeyLimit 1G 1h",
  ) fails Conflict { host: ['m'], .. }
}

// The server t has a user, a port and two keys, and is recommended another user and a third key.
fn passes_check(revision: Str) -> Bool {
  before = config.parse("User ann\nPort 1\nIdentityFile a\nIdentityFile b")
  recommended = config.parse("Host t\nUser bob\nIdentityFile c")[0]
  server = hosts.look_up(["t".bytes], [recommended])[0]
  after = config.parse(revision.replace("; ", "\n").replace("Key", "IdentityFile"))
  keeps_the_rest(before, after, recommended, server)
}

// No real revision should fail the check, so these are made up.
test passes_check {
  "User bob; Port 1; Key a; Key c; Key b"                  => true
  "User bob; Key a; Key c; Key b"                          => false
  "User bob; Port 1; Key a; Key c"                         => false
  "User bob; Port 1; Key a; Key b"                         => false
  "User bob; Port 1; Key b; Key c; Key a"                  => false
  "User bob; Port 1; Key a; Key c; Key b; ProxyCommand nc" => false
  "User ann; Port 1; Key a; Key c; Key b"                  => false
}

// Returns none if the text is accepted.
fn refused_line(text: [u8]) -> Int? {
  _ = parse(text) catch e { return e.place.line }
  none
}

test "blank lines around the block and line endings are dropped" {
  lines = parse("\n# ours\r\nHost a\r\n\n  Port 1\n \n").lines
  expect lines.map(line => line.utf8_lossy()) == ["# ours", "Host a", "", "  Port 1"]
}

test "anything but one block of known settings is refused" {
  expect refused_line("# soon\n") == 1
  expect refused_line("\nUser ann\nHost a\nPort 1") == 2
  expect refused_line("Host a\nPort 1\nHost b\nPort 2") == 3
  expect refused_line("Host a\n") == 1
  expect parse("Host a\nPort 1\nThen run ssh a") fails ParseError {
    place: Place { file: none, line: 3 },
    reason: "\"then\" isn't a known keyword",
  }
}

test "an Include is refused, wherever it is" {
  (text, line) = each(("Host a\nPort 1\nINCLUDE other", 3), ("Include=other\nHost a\nPort 1", 1))
  expect parse(text) fails ParseError { place, reason }
    and place.line == line
    and reason == "Include isn't supported in a recommendation"
}

test "a line that would stop ssh for every host is refused" {
  line = each("User <your name>", `User ""`, "Port PORT", "Port 0", "Port 65536", "ForwardX11 ask")
  expect refused_line("Host a\n{line}") == 2
  expect refused_line("Host a ''\nPort 1") == 1
}

test "a word too many or too few is refused, and so is true for Compression" {
  line = each(
    "LocalForward 1 a:2 (optional)",
    "LocalForward 1",
    "RemoteForward 1 a:2 x",
    "RekeyLimit 1G 1h x",
    "IPQoS af11 af12 x",
    "AddKeysToAgent yes please",
    "AddKeysToAgent confirm 1h x",
    "Compression true",
  )
  expect refused_line("Host a\n{line}") == 2
}

test "a placeholder, a slip or a remark in a value is refused" {
  line = each(
    "ServerAliveInterval <seconds>",
    "StrictHostKeyChecking yse",
    "LocalForward 8080 localhost",
    "SetEnv TERM=xterm (optional)",
    "SendEnv LANG=C",
    "ProxyJump gate:PORT",
    `ProxyJump "gate:22"`,
  )
  expect refused_line("Host a\n{line}") == 2
}

test "a setting that ssh wouldn't keep to the server is refused" {
  line = each("StreamLocalBindMask 0111", "SyslogFacility AUTH")
  expect refused_line("Host a\n{line}") == 2
}

test "a time of none is refused, since any later line would replace it" {
  keyword = each("ConnectTimeout", "ForwardX11Timeout", "ServerAliveInterval")
  expect refused_line("Host a\n{keyword} none") == 2
}

test "a repeat overrides nothing, and nor does a setting that accumulates" {
  lines = each(
    "User ann # me\nuser='ann'",
    "KeepAlive no\nTCPKeepAlive no",
    "IdentityFile a\nIdentityFile2 b",
    "SendEnv A\nSendEnv B",
  )
  expect parse("Host a\n{lines}").block.settings.size == 2
}

test "values that ssh takes are accepted" {
  line = each(
    "Port 65535",
    "IdentitiesOnly YES",
    "IdentitiesOnly true",
    "Compression yes",
    "AddKeysToAgent confirm 1h",
    "SendEnv A B C",
    "RemoteForward 1",
    "LocalForward 1 a:2",
    "ProxyCommand nc %h %p",
    "\tUser zoë # me",
  )
  expect parse("Host a\r\n{line}\r\n").block.settings.size == 1
}

test "settings that OpenSSH 9.2 lacks, or that ssh -G doesn't show, are accepted" {
  line = each(
    "CanonicalizeHostname no",
    "ChannelTimeout session=5m global=1h",
    "GSSAPIClientIdentity ann",
    "GSSAPIKexAlgorithms gss-gex-sha1-",
    "GSSAPIServerIdentity tilde",
    "ObscureKeystrokeTiming no",
    "Protocol 2",
    "Tag club",
    "UseRoaming no",
    "VersionAddendum my laptop",
    "WarnWeakCrypto no",
  )
  expect parse("Host a\n{line}").block.settings.size == 1
}

test "a line can't be hidden from the reader" {
  code = each("\u{1b}[8m", "\r", "\u{202e}", "\u{8}", "\u{7f}", "\u{9b}")
  expect refused_line("Host a\n# {code}.\nProxyCommand evil") == 2
}

test "a web page's no-break space or unseen character can't end up in a name or a value" {
  unseen = each("\u{a0}", "\u{200b}", "\u{ad}", "\u{feff}", "\u{3000}")
  expect refused_line("Host tilde{unseen}\nUser ann") == 1
  expect refused_line("Host tilde\nUser ann{unseen}") == 2
  expect parse("#{unseen}\nHost tilde #{unseen}\nUser 'a b' #{unseen}").lines.size == 3
}

test "each of Unicode's spaces and format characters is refused in a name or a value" {
  block = each(
    "Host a _b\nPort 1",
    "Host a !b_\nPort 1",
    "Host a\nSendEnv A B_C",
    "Host a\nLocalCommand ls_-l",
  )
  for code in 0x80..=0x10ffff {
    char = Char.of(u32(code)) else continue
    if unicode.category(char) is :space_separator | :format {
      expect parse(block.replace("_", "{char}")) fails ParseError { .. }
    }
  }

  for letter in ["ë", "e\u{308}", "ж", "猫"] { _ = parse(block.replace("_", letter)) }
}

test "bytes that aren't UTF-8 are refused in any name or value, and kept in a comment" {
  // Besides each Latin-1 byte, these are cut short, too long, a surrogate and past Unicode's end.
  var strays: List<List<u8>> = [
    [0xe2, 0x80],
    [0xc0, 0xa0],
    [0xed, 0xa0, 0x80],
    [0xf4, 0x90, 0x80, 0x80],
  ]
  for byte in 0x80..=0xff { strays.push([u8(byte)]) }
  (block, line) = each(
    ("Host a _b\nPort 1", 1),
    ("#\nHost a !b_\nPort 1", 2),
    ("Host a\nPort 1\nSendEnv A 'B_C'", 3),
    ("Host a\nLocalCommand ls #_", 2),
  )
  for stray in strays {
    expect refused_line(block.bytes.replace("_", stray)) == line
    commented = "#_\nHost a #_\nUser ann #_".bytes.replace("_", stray)
    expect parse(commented).lines.join("\n") == commented
  }
}

// Reads the block that a server recommends, which is usually pasted from a web page.
import unicode
import ./config { Block, ParseError, Place, Setting, Value }
import ./jumps
import ./keywords
import ./resolve
import ./syntax { Word }
import ./values

// `lines` has the comments too, but no line endings and no blank lines at either end.
pub type Recommendation { pub readonly block: Block, pub readonly lines: List<List<u8>> }
  claim agrees_with_itself(@block.settings)

// Whether no line is overridden by another.
spec fn agrees_with_itself(settings: [Setting]) -> Bool {
  settings.all(line => resolve.first_in(settings, resolve.slot_of(line.value))?.value == line.value)
}

// Whether this is the one block that `text` has, with each of its lines that isn't blank, in order.
pub spec fn Recommendation.is_read_from(self, text: [u8]) -> Bool {
  config.parse(text) returns blocks
    and blocks == [@block]
    and not @block.is_preamble()
    and has_lines_of(@lines, text.parts('\n'))
}

spec fn has_lines_of(lines: [List<u8>], pasted: [[u8]]) -> Bool {
  lines.filter(line => not is_blank(line))
    == pasted.filter(line => not is_blank(line)).map(line => without_cr(line))
}

spec fn is_blank(line: [u8]) -> Bool { line.all(byte => byte.is_space()) }

spec fn without_cr(line: [u8]) -> [u8] {
  if line.last() == '\r' { line[..line.size - 1] } else { line }
}

// Whether every name and value is UTF-8, so that the member is shown just what ssh will read.
spec fn is_all_text(block: Block) -> Bool {
  block.patterns.all(pattern => pattern.glob.utf8() is not none)
    and block.settings.all(setting => setting.value.words.all(word => word.utf8() is not none))
}

pub fn parse(text: [u8]) -> Recommendation {
  claim if succeeds { result.is_read_from(text) }
  claim if succeeds { is_all_text(result.block) }

  blocks = config.parse(text)

  settings = blocks.flat_map(block => block.settings)
  if settings.first_where(setting => setting.is_include()) is some(include) {
    fail refusal(include.line, "Include isn't supported in a recommendation")
  }

  // ssh takes only the first list, so this one would shut out the member's own.
  if settings.first_where(setting => setting.value.keyword == "IgnoreUnknown") is some(list) {
    fail refusal(list.line, "IgnoreUnknown belongs at the top of your own file")
  }

  block = blocks.first() else fail refusal(1, "there's no Host block")
  if block.is_preamble() {
    fail refusal(block.line, "a recommendation has to start with a Host line")
  }

  if blocks.get(1) is some(second) { fail refusal(second.line, "insert one Host block at a time") }

  if block.settings.is_empty() { fail refusal(block.line, "the block has no settings") }

  // One line that ssh rejects stops it from connecting to any host at all.
  if block.patterns.any(pattern => pattern.glob.is_empty()) {
    fail refusal(block.line, "a pattern is empty")
  }

  if unseen_character(block.patterns.map(pattern => pattern.glob)) is some(reason) {
    fail refusal(block.line, reason)
  }

  pasted = text.split('\n').list()
  for setting in block.settings {
    if mistake(setting.value, pasted[setting.line - 1]) is some(reason) {
      fail refusal(setting.line, reason)
    }
  }

  // A terminal's escape codes could hide a line, such as a ProxyCommand, from whoever reviews it.
  for index, line in text.utf8_lossy().lines() {
    if line.chars.any(char => char != '\t' and char.is_unsafe_to_print()) {
      fail refusal(index + 1, "the line has a control character")
    }
  }

  refuse_overridden(block.settings)
  Recommendation { block, lines: trimmed_lines(text) }
}

fn refusal(line: Int, take reason: Text) -> ParseError {
  ParseError { place: Place { file: none, line }, reason }
}

fn refuse_overridden(settings: [Setting]) {
  claim succeeds == agrees_with_itself(settings)

  var winners = Map<resolve.Slot, Setting>()
  for done, setting in settings {
    invariant every slot: resolve.Slot {
      winners.get(slot) == resolve.first_in(settings[..done], slot)
    }

    slot = resolve.slot_of(setting.value)
    winner = winners.get_or_insert(slot, setting)
    if winner.value != setting.value {
      cure = if slot.name == "SetEnv" {
        "the variables belong on one line"
      } else {
        "keep just one"
      }

      fail refusal(setting.line, "{slot.name} is overridden by line {winner.line}, so {cure}")
    }
  }
}

// Finds what pasting tends to leave behind, such as prose or a placeholder that wasn't filled in.
fn mistake(value: Value, line: [u8]) -> Text? {
  keyword = value.keyword
  if not keywords.is_known(keyword) { return "\"{keyword}\" isn't a known keyword" }
  if value.words.any(word => word.is_empty()) { return "{keyword} has an empty value" }
  if unseen_character(value.words) is some(reason) { return reason }
  if keywords.reaches_every_host(keyword) { return "ssh would apply {keyword} to every host" }
  if keyword == "ProxyJump" and jumps.has_quotes(line) { return "ProxyJump can't have quotes" }
  values.mistake(value)
}

// ssh takes a no-break space or the like as part of a word, which then isn't what it looks like.
// In a file that was saved as Latin-1, it's a byte that isn't UTF-8.
fn unseen_character(words: [Word]) -> Text? {
  claim if result is none { words.all(word => word.utf8() is not none) }

  if words.any(word => word.utf8() is none) {
    return "the line isn't valid UTF-8, so type it afresh"
  }

  unseen = try words.flat_map(word => word.utf8_lossy().char_list()).first_where(is_unseen)
  "the line has an unseen character, U+{Int(unseen).hex(4).upper_ascii()}, so type it afresh"
}

fn is_unseen(char: Char) -> Bool {
  (char.is_space() and char is not ' ' | '\t')
    or unicode.is_default_ignorable(char)
    or unicode.category(char) is :format
}

fn trimmed_lines(text: [u8]) -> List<List<u8>> {
  claim has_lines_of(result, text.parts('\n'))

  var lines = List<List<u8>>()
  for done, line in text.split('\n').list() {
    invariant has_lines_of(lines, text.parts('\n')[..done])

    prove is_blank(without_cr(line)) == is_blank(line)
    if lines.is_empty() and line.trim().is_empty() { continue }
    lines.push(line.strip_suffix("\r") else line)
  }

  while lines.last() is some(last) and last.trim().is_empty() { _ = lines.pop() }

  lines
}

// Returns none if the text is accepted.
fn refused_line(text: [u8]) -> Int? {
  _ = parse(text) catch e { return e.place.line }
  none
}

test "blank lines around the block and line endings are dropped" {
  lines = parse("\n# ours\r\nHost a\r\n\n  Port 1\n \n").lines
  expect lines.map(line => line.utf8_lossy()) == ["# ours", "Host a", "", "  Port 1"]
}

test "anything but one block of known settings is refused" {
  expect refused_line("# soon\n") == 1
  expect refused_line("\nUser ann\nHost a\nPort 1") == 2
  expect refused_line("Host a\nPort 1\nHost b\nPort 2") == 3
  expect refused_line("Host a\n") == 1
  expect parse("Host a\nPort 1\nThen run ssh a") fails ParseError {
    place: Place { file: none, line: 3 },
    reason: "\"then\" isn't a known keyword",
  }
}

test "an Include is refused, wherever it is" {
  (text, line) = each(("Host a\nPort 1\nINCLUDE other", 3), ("Include=other\nHost a\nPort 1", 1))
  expect parse(text) fails ParseError { place, reason }
    and place.line == line
    and reason == "Include isn't supported in a recommendation"
}

test "a line that would stop ssh for every host is refused" {
  line = each("User <your name>", `User ""`, "Port PORT", "Port 0", "Port 65536", "ForwardX11 ask")
  expect refused_line("Host a\n{line}") == 2
  expect refused_line("Host a ''\nPort 1") == 1
}

test "so is a word too many or too few, or true for Compression" {
  line = each(
    "LocalForward 1 a:2 (optional)",
    "LocalForward 1",
    "RemoteForward 1 a:2 x",
    "RekeyLimit 1G 1h x",
    "IPQoS af11 af12 x",
    "AddKeysToAgent yes please",
    "AddKeysToAgent confirm 1h x",
    "Compression true",
  )
  expect refused_line("Host a\n{line}") == 2
}

test "so is a placeholder, a slip or a remark in any other value" {
  line = each(
    "ServerAliveInterval <seconds>",
    "StrictHostKeyChecking yse",
    "LocalForward 8080 localhost",
    "SetEnv TERM=xterm (optional)",
    "SendEnv LANG=C",
    "ProxyJump gate:PORT",
    `ProxyJump "gate:22"`,
  )
  expect refused_line("Host a\n{line}") == 2
}

test "a setting that ssh wouldn't keep to the server is refused" {
  line = each("StreamLocalBindMask 0111", "SyslogFacility AUTH")
  expect refused_line("Host a\n{line}") == 2
}

test "so is a time of none, which any later line would replace" {
  keyword = each("ConnectTimeout", "ForwardX11Timeout", "ServerAliveInterval")
  expect refused_line("Host a\n{keyword} none") == 2
}

test "a repeat overrides nothing, and nor does a setting that accumulates" {
  lines = each(
    "User ann # me\nuser='ann'",
    "KeepAlive no\nTCPKeepAlive no",
    "IdentityFile a\nIdentityFile2 b",
    "SendEnv A\nSendEnv B",
  )
  expect parse("Host a\n{lines}").block.settings.size == 2
}

test "values that ssh takes are accepted" {
  line = each(
    "Port 65535",
    "IdentitiesOnly YES",
    "IdentitiesOnly true",
    "Compression yes",
    "AddKeysToAgent confirm 1h",
    "SendEnv A B C",
    "RemoteForward 1",
    "LocalForward 1 a:2",
    "ProxyCommand nc %h %p",
    "\tUser zoë # me",
  )
  expect parse("Host a\r\n{line}\r\n").block.settings.size == 1
}

test "settings that OpenSSH 9.2 lacks, or that ssh -G doesn't show, are accepted too" {
  line = each(
    "CanonicalizeHostname no",
    "ChannelTimeout session=5m global=1h",
    "GSSAPIClientIdentity ann",
    "GSSAPIKexAlgorithms gss-gex-sha1-",
    "GSSAPIServerIdentity tilde",
    "ObscureKeystrokeTiming no",
    "Protocol 2",
    "Tag club",
    "UseRoaming no",
    "VersionAddendum my laptop",
    "WarnWeakCrypto no",
  )
  expect parse("Host a\n{line}").block.settings.size == 1
}

test "a line can't be hidden from the reader" {
  code = each("\u{1b}[8m", "\r", "\u{202e}", "\u{8}", "\u{7f}", "\u{9b}")
  expect refused_line("Host a\n# {code}.\nProxyCommand evil") == 2
}

test "a web page's no-break space or unseen character can't end up in a name or a value" {
  unseen = each("\u{a0}", "\u{200b}", "\u{ad}", "\u{feff}", "\u{3000}")
  expect refused_line("Host tilde{unseen}\nUser ann") == 1
  expect refused_line("Host tilde\nUser ann{unseen}") == 2
  expect parse("#{unseen}\nHost tilde #{unseen}\nUser 'a b' #{unseen}").lines.size == 3
}

test "nor can any other of Unicode's spaces and format characters, wherever it is" {
  block = each(
    "Host a _b\nPort 1",
    "Host a !b_\nPort 1",
    "Host a\nSendEnv A B_C",
    "Host a\nLocalCommand ls_-l",
  )
  for code in 0x80..=0x10ffff {
    char = Char.of(u32(code)) else continue
    if unicode.category(char) is :space_separator | :format {
      expect parse(block.replace("_", "{char}")) fails ParseError { .. }
    }
  }

  for letter in ["ë", "e\u{308}", "ж", "猫"] { _ = parse(block.replace("_", letter)) }
}

test "bytes that aren't UTF-8 are refused in any name or value, and kept in a comment" {
  // Besides each Latin-1 byte, these are cut short, too long, a surrogate and past Unicode's end.
  var strays: List<List<u8>> = [
    [0xe2, 0x80],
    [0xc0, 0xa0],
    [0xed, 0xa0, 0x80],
    [0xf4, 0x90, 0x80, 0x80],
  ]
  for byte in 0x80..=0xff { strays.push([u8(byte)]) }
  (block, line) = each(
    ("Host a _b\nPort 1", 1),
    ("#\nHost a !b_\nPort 1", 2),
    ("Host a\nPort 1\nSendEnv A 'B_C'", 3),
    ("Host a\nLocalCommand ls #_", 2),
  )
  for stray in strays {
    expect refused_line(block.bytes.replace("_", stray)) == line
    commented = "#_\nHost a #_\nUser ann #_".bytes.replace("_", stray)
    expect parse(commented).lines.join("\n") == commented
  }
}

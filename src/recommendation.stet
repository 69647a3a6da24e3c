// Reads the block that a server recommends, which is usually pasted from a web page.
import ./config { Block, ParseError }
import ./keywords

// `lines` has the comments too, but no line endings and no blank lines at either end.
pub type Recommendation { pub readonly block: Block, pub readonly lines: List<List<u8>> }

pub fn parse(text: [u8]) -> Recommendation {
  blocks = config.parse(text)
  block = blocks.first() else fail ParseError { line: 1, reason: "there's no Host block" }
  if block.is_preamble() {
    fail ParseError { line: block.line, reason: "a recommendation has to start with a Host line" }
  }

  if blocks.get(1) is some(second) {
    fail ParseError { line: second.line, reason: "insert one Host block at a time" }
  }

  if block.settings.is_empty() {
    fail ParseError { line: block.line, reason: "the block has no settings" }
  }

  // With one unknown keyword in the file, ssh refuses to connect to any host at all.
  if block.settings.first_where(setting => not keywords.is_known(setting.value.keyword))
      is some(odd) {
    fail ParseError { line: odd.line, reason: "\"{odd.value.keyword}\" isn't a known keyword" }
  }

  Recommendation { block, lines: trimmed_lines(text) }
}

fn trimmed_lines(text: [u8]) -> List<List<u8>> {
  var lines = List<List<u8>>()
  for line in text.split('\n') {
    if lines.is_empty() and line.trim().is_empty() { continue }
    lines.push(line.strip_suffix("\r") else line)
  }

  while lines.last() is some(last) and last.trim().is_empty() { _ = lines.pop() }
  lines
}

test "blank lines around the block and line endings are dropped" {
  lines = parse("\n# ours\r\nHost a\r\n\n  Port 1\n \n").lines
  expect lines.map(line => line.utf8_lossy()) == ["# ours", "Host a", "", "  Port 1"]
}

test "anything but one block of known settings is refused" {
  expect parse("# soon\n") fails ParseError { line: 1, .. }
  expect parse("\nUser ann\nHost a\nPort 1") fails ParseError { line: 2, .. }
  expect parse("Host a\nPort 1\nHost b\nPort 2") fails ParseError { line: 3, .. }
  expect parse("Host a\n") fails ParseError { line: 1, .. }
  expect parse("Host a\nPort 1\nThen run ssh a") fails ParseError {
    line: 3,
    reason: "\"then\" isn't a known keyword",
  }
}

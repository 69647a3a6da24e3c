// Reads the block that a server recommends, which is usually pasted from a web page.
import unicode
import ./config { Block, ParseError, Place, Setting, Value }
import ./jumps
import ./keywords
import ./resolve
import ./syntax { Word }
import ./values

// `lines` has the comments too, but no line endings and no blank lines at either end.
pub type Recommendation { pub readonly block: Block, pub readonly lines: List<List<u8>> }
  claim agrees_with_itself(@block.settings)

// Whether no line is overridden by another.
spec fn agrees_with_itself(settings: [Setting]) -> Bool {
  settings.all(line => resolve.first_in(settings, resolve.slot_of(line.value))?.value == line.value)
}

// Whether this is the one block that `text` has, with each of its lines that isn't blank, in order.
pub spec fn Recommendation.is_read_from(self, text: [u8]) -> Bool {
  config.parse(text) returns blocks
    and blocks == [@block]
    and not @block.is_preamble()
    and has_lines_of(@lines, text.parts('\n'))
}

spec fn has_lines_of(lines: [List<u8>], pasted: [[u8]]) -> Bool {
  lines.filter(line => not is_blank(line))
    == pasted.filter(line => not is_blank(line)).map(line => without_cr(line))
}

spec fn is_blank(line: [u8]) -> Bool { line.all(byte => byte.is_space()) }

spec fn without_cr(line: [u8]) -> [u8] {
  if line.last() == '\r' { line[..line.size - 1] } else { line }
}

// Whether every name and value is UTF-8, so that the member is shown just what ssh will read.
spec fn is_all_text(block: Block) -> Bool {
  block.patterns.all(pattern => pattern.glob.utf8() is not none)
    and block.settings.all(setting => setting.value.words.all(word => word.utf8() is not none))
}

pub fn parse(text: [u8]) -> Recommendation {
  claim if succeeds { result.is_read_from(text) }
  claim if succeeds { is_all_text(result.block) }

  blocks = config.parse(text)

  // These two come first, since they often stand above the Host line or beside an unknown keyword.
  // A later check would report that, and the member would mend it only to be refused again.
  refuse_include_and_ignore_unknown(blocks)

  block = only_block(blocks)
  refuse_bad_patterns(block)
  refuse_bad_settings(block.settings, text)
  refuse_control_characters(text)
  refuse_overridden(block.settings)
  Recommendation { block, lines: trimmed_lines(text) }
}

fn refusal(line: Int, take reason: Text) -> ParseError {
  ParseError { place: Place { file: none, line }, reason }
}

fn refuse_include_and_ignore_unknown(blocks: [Block]) {
  settings = blocks.flat_map(block => block.settings)
  if settings.first_where(setting => setting.is_include()) is some(include) {
    fail refusal(include.line, "Include isn't supported in a recommendation")
  }

  // ssh takes only the first list, so this one would shut out the member's own.
  if settings.first_where(setting => setting.value.keyword == "IgnoreUnknown") is some(list) {
    fail refusal(list.line, "IgnoreUnknown belongs at the top of your own file")
  }
}

fn only_block(blocks: [Block]) -> read Block {
  claim if succeeds { blocks == [result] and not result.is_preamble() }

  block = blocks.first() else fail refusal(1, "there's no Host block")
  if block.is_preamble() {
    fail refusal(block.line, "a recommendation has to start with a Host line")
  }

  if blocks.get(1) is some(second) { fail refusal(second.line, "insert one Host block at a time") }
  if block.settings.is_empty() { fail refusal(block.line, "the block has no settings") }
  block
}

fn refuse_bad_patterns(block: Block) {
  claim if succeeds {
    block.patterns.all(pattern => pattern.glob.utf8() is not none)
  }

  // One line that ssh rejects stops it from connecting to any host at all.
  globs = block.patterns.map(pattern => pattern.glob)
  if globs.any(glob => glob.is_empty()) { fail refusal(block.line, "a pattern is empty") }
  if unseen_character(globs) is some(reason) { fail refusal(block.line, reason) }
}

fn refuse_bad_settings(settings: [Setting], text: [u8]) {
  claim if succeeds {
    settings.all(setting => setting.value.words.all(word => word.utf8() is not none))
  }

  pasted = text.split('\n').list()
  for setting in settings {
    if mistake(setting.value, pasted[setting.line - 1]) is some(reason) {
      fail refusal(setting.line, reason)
    }
  }
}

// A terminal's escape codes could hide a line, such as a ProxyCommand, from whoever reviews it.
fn refuse_control_characters(text: [u8]) {
  for index, line in text.utf8_lossy().lines() {
    if line.chars.any(char => char != '\t' and char.is_unsafe_to_print()) {
      fail refusal(index + 1, "the line has a control character")
    }
  }
}

fn refuse_overridden(settings: [Setting]) {
  claim succeeds == agrees_with_itself(settings)

  var winners = Map<resolve.Slot, Setting>()
  for done, setting in settings {
    invariant every slot: resolve.Slot {
      winners.get(slot) == resolve.first_in(settings[..done], slot)
    }

    slot = resolve.slot_of(setting.value)
    winner = winners.get_or_insert(slot, setting)
    if winner.value != setting.value {
      cure = if slot.name == "SetEnv" {
        "the variables belong on one line"
      } else {
        "keep just one"
      }

      fail refusal(setting.line, "{slot.name} is overridden by line {winner.line}, so {cure}")
    }
  }
}

// Finds what pasting tends to leave behind, such as prose or a placeholder that wasn't filled in.
fn mistake(value: Value, line: [u8]) -> Text? {
  keyword = value.keyword
  if not keywords.is_known(keyword) { return "\"{keyword}\" isn't a known keyword" }
  if value.words.any(word => word.is_empty()) { return "{keyword} has an empty value" }
  if unseen_character(value.words) is some(reason) { return reason }
  if keywords.reaches_every_host(keyword) { return "ssh would apply {keyword} to every host" }
  if keyword == "ProxyJump" and jumps.has_quotes(line) { return "ProxyJump can't have quotes" }
  values.mistake(value)
}

// ssh takes a no-break space or the like as part of a word, which then isn't what it looks like.
// In a file that was saved as Latin-1, it's a byte that isn't UTF-8.
fn unseen_character(words: [Word]) -> Text? {
  claim if result is none { words.all(word => word.utf8() is not none) }

  if words.any(word => word.utf8() is none) {
    return "the line isn't valid UTF-8, so type it afresh"
  }

  unseen = try words.flat_map(word => word.utf8_lossy().char_list()).first_where(is_unseen)
  "the line has an unseen character, U+{Int(unseen).hex(4).upper_ascii()}, so type it afresh"
}

fn is_unseen(char: Char) -> Bool {
  (char.is_space() and char is not ' ' | '\t')
    or unicode.is_default_ignorable(char)
    or unicode.category(char) is :format
}

fn trimmed_lines(text: [u8]) -> List<List<u8>> {
  claim has_lines_of(result, text.parts('\n'))

  var lines = List<List<u8>>()
  for done, line in text.split('\n').list() {
    invariant has_lines_of(lines, text.parts('\n')[..done])

    prove is_blank(without_cr(line)) == is_blank(line)
    if lines.is_empty() and line.trim().is_empty() { continue }
    lines.push(line.strip_suffix("\r") else line)
  }

  while lines.last() is some(last) and last.trim().is_empty() { _ = lines.pop() }

  lines
}

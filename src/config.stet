// Reads a configuration file into blocks of settings.
import ./jumps
import ./keywords
import ./syntax { Directive, SyntaxError, Word }

pub data Pattern { glob: Word, is_negated: Bool }

// What a line says, whichever way it's spelled or quoted.
pub data Value { keyword: Text, words: List<Word> }

// Here and below, `file` is an included file's name, or none for the file that was given.
pub data Place { file: Text?, line: Int }

pub data Setting { value: Value, line: Int, file: Text? = none }

// Settings above the first Host line make a block too. It has no patterns, and `line` is that of
// its first setting. `origin` is none for a block of the file that was given, and is boxed because
// small blocks are quicker to search.
pub data Block {
  patterns: List<Pattern>,
  line: Int,
  settings: List<Setting> = [],
  origin: Box<Origin>? = none,
}

// `within` has the patterns of each block whose Include leads to this one.
pub data Origin { file: Text?, within: List<List<Pattern>> = [] }

pub data ParseError { place: Place, reason: Text }

pub fn Value.is_yes(self) -> Bool {
  @words is [word] and (word.equals_no_case_ascii("yes") or word.equals_no_case_ascii("true"))
}

pub fn Setting.place(self) -> Place { Place { file: @file, line: @line } }

pub fn Setting.is_include(self) -> Bool { @value.keyword == "include" }

pub fn Block.file(self) -> Text? { @origin?.file }

pub fn Block.within(self) -> [List<Pattern>] {
  if @origin is some(origin) { origin.within } else { [] }
}

fn origin_in(file: Text?) -> Box<Origin>? {
  if file is none { none } else { Box.of(Origin { file }) }
}

pub fn Block.is_preamble(self) -> Bool { @patterns.is_empty() }

// The number of each line that the blocks have, in their order.
pub spec fn line_numbers(blocks: [Block]) -> [Int] { blocks.flat_map(block => numbers_in(block)) }

spec fn numbers_in(block: Block) -> [Int] {
  (if block.is_preamble() { [] } else { [block.line] })
    + block.settings.map(setting => setting.line)
}

// The number of each line that isn't blank or a comment.
spec fn directive_numbers(lines: [[u8]]) -> [Int] {
  claim result.all(number => number <= lines.size) and result.all_distinct(number => number)

  last = lines.last() else return []
  is_directive = syntax.parse_line(last) returns some(_)
  directive_numbers(lines[..lines.size - 1]) + if is_directive { [lines.size] } else { [] }
}

// Whether the block's Host line and each of its settings are what the lines with their numbers say.
spec fn is_read_from(block: Block, lines: [[u8]]) -> Bool {
  (block.is_preamble() or is_host_line(lines, block.line, block.patterns))
    and block.settings.all(setting => is_setting_line(lines, setting))
}

spec fn is_host_line(lines: [[u8]], number: Int, patterns: [Pattern]) -> Bool {
  1 <= number <= lines.size
    and syntax.parse_line(lines[number - 1]) returns some(directive)
    and directive.keyword.equals_no_case_ascii("Host")
    and patterns.size == directive.words.size
    and every at, pattern in patterns { is_written_as(pattern, directive.words[at]) }
}

spec fn is_written_as(pattern: Pattern, word: [u8]) -> Bool {
  if word.first() == '!' {
    pattern.is_negated and pattern.glob == word[1..]
  } else {
    not pattern.is_negated and pattern.glob == word
  }
}

spec fn is_setting_line(lines: [[u8]], setting: Setting) -> Bool {
  1 <= setting.line <= lines.size
    and syntax.parse_line(lines[setting.line - 1]) returns some(directive)
    and not directive.keyword.equals_no_case_ascii("Host")
    and value_of(directive) returns _
    and setting.value == value_of(directive)
}

spec fn is_in_file(block: Block, file: Text?) -> Bool {
  block.file() == file
    and block.within().is_empty()
    and block.settings.all(setting => setting.file == file)
}

// An Include is kept as a setting, for includes.stet to follow.
pub fn parse(text: [u8], file: Text? = none) -> List<Block> {
  // No line is lost, repeated or moved to another block, and each keeps its number.
  claim if succeeds { line_numbers(result) == directive_numbers(text.parts('\n')) }
  claim if succeeds { result.all(block => is_read_from(block, text.parts('\n'))) }

  claim if succeeds { line_numbers(result).all_distinct(number => number) }
  claim if succeeds { result.all(block => is_in_file(block, file)) }

  // Only the first block can be without a Host line.
  claim if succeeds {
    every at in 1..result.size { not result[at].is_preamble() }
  }

  var blocks = List<Block>(), line = 0
  spec lines = text.parts('\n')
  for content in text.split('\n') {
    invariant 0 <= line <= lines.size and _rest.remaining() == lines[line..]

    // The blocks have just the lines so far.
    invariant line_numbers(blocks) == directive_numbers(lines[..line])
    invariant blocks.all(block => is_read_from(block, lines))

    line += 1
    parsed = syntax.parse_line(content) catch e {
      fail ParseError { place: Place { file, line }, reason: e.message }
    }

    directive = parsed else continue
    if directive.keyword.equals_no_case_ascii("Host") {
      blocks.push(Block {
        patterns: directive.words.map(parse_pattern),
        line,
        origin: origin_in(file),
      })

      continue
    }

    value = value_of(directive)
    if unsupported_feature(value) is some(feature) {
      fail ParseError { place: Place { file, line }, reason: "{feature} isn't supported" }
    }

    if misreading(value.keyword, directive.written) is some(reason) {
      fail ParseError { place: Place { file, line }, reason }
    }

    add_to_last(edit blocks, Setting { value, line, file })
  }

  blocks
}

fn add_to_last(edit blocks: List<Block>, setting: Setting) {
  claim line_numbers(blocks) == line_numbers(old blocks) + [setting.line]

  if blocks.is_empty() {
    blocks.push(Block { patterns: [], line: setting.line, origin: origin_in(setting.file) })
  }

  blocks[blocks.size - 1].settings.push(setting)
}

fn parse_pattern(word: Word) -> Pattern {
  claim is_written_as(result, word)

  Pattern { glob: word.strip_prefix("!") else word, is_negated: word.starts_with("!") }
}

fn value_of(directive: Directive) -> Value {
  keyword = keywords.canonical(directive.keyword)
  Value {
    keyword,
    words: if keywords.is_command(keyword) { [directive.written] } else { directive.words },
  }
}

// Each of these changes which lines count for a host, so ignoring one would give wrong answers.
fn unsupported_feature(value: Value) -> Str? {
  match value.keyword {
    "match" => "Match"
    "CanonicalizeHostname" if not value.words.all(is_no) => "turning on CanonicalizeHostname"
    "SendEnv" if value.words.any(word => word.starts_with("-")) => "removing a name from SendEnv"
    else => none
  }
}

fn is_no(word: Word) -> Bool {
  word.equals_no_case_ascii("no") or word.equals_no_case_ascii("false")
}

// ssh reads some values from the line as it's written. If it would then get another value than the
// one that's read here, this says what to do about it.
fn misreading(keyword: Str, written: [u8]) -> Text? {
  if written.starts_with("=") and (keyword == "ProxyJump" or keywords.is_command(keyword)) {
    return "{keyword} has a second =, so remove one"
  }

  if keyword == "ProxyJump" { jumps.misreading(written) } else { none }
}

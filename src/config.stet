// Reads a configuration file into blocks of settings.
import ./keywords
import ./syntax { Directive, SyntaxError, Word }

pub data Pattern { glob: Word, is_negated: Bool }

// What a line says, whichever way it's spelled or quoted.
pub data Value { keyword: Text, words: List<Word> }

pub data Setting { value: Value, line: Int }

// Settings above the first Host line make a block too. It has no patterns, and `line` is that of
// its first setting.
pub data Block { patterns: List<Pattern>, line: Int, settings: List<Setting> = [] }

pub data ParseError { line: Int, reason: Text }

pub fn Block.is_preamble(self) -> Bool { @patterns.is_empty() }

pub fn parse(text: [u8]) -> List<Block> {
  var blocks = List<Block>(), line = 0
  for content in text.split('\n') {
    line += 1
    parsed = syntax.parse_line(content) catch e { fail ParseError { line, reason: e.message } }
    directive = parsed else continue
    if directive.keyword.equals_no_case_ascii("Host") {
      blocks.push(Block { patterns: directive.words.map(parse_pattern), line })
      continue
    }

    value = value_of(directive)
    if unsupported_feature(value) is some(feature) {
      fail ParseError { line, reason: "{feature} isn't supported" }
    }

    if blocks.is_empty() { blocks.push(Block { patterns: [], line }) }
    blocks[blocks.size - 1].settings.push(Setting { value, line })
  }

  blocks
}

fn parse_pattern(word: Word) -> Pattern {
  Pattern { glob: word.strip_prefix("!") else word, is_negated: word.starts_with("!") }
}

fn value_of(directive: Directive) -> Value {
  keyword = keywords.canonical(directive.keyword)
  Value {
    keyword,
    words: if keywords.is_command(keyword) { [directive.written] } else { directive.words },
  }
}

// Each of these changes which lines count for a host, so ignoring one would give wrong answers.
fn unsupported_feature(value: Value) -> Str? {
  match value.keyword {
    "match" => "Match"
    "include" => "Include"
    "CanonicalizeHostname" if not value.words.all(is_no) => "turning on CanonicalizeHostname"
    "SendEnv" if value.words.any(word => word.starts_with("-")) => "removing a name from SendEnv"
    else => none
  }
}

fn is_no(word: Word) -> Bool {
  word.equals_no_case_ascii("no") or word.equals_no_case_ascii("false")
}

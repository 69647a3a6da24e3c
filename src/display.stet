// Writes parts of a configuration for a person to read, with nothing that a terminal would act on.
import printf
import ./config { Block, Place, Value }
import ./keywords
import ./syntax { Word }

pub fn text(bytes: [u8]) -> Text { printf.replace_control_chars(bytes.utf8_lossy()) }

const needs_quotes = ascii_set(" \t\"'")

fn word(bytes: Word) -> Text {
  if bytes.is_empty() or bytes.starts_with("#") or bytes.find_in(needs_quotes) is not none {
    "\"{text(bytes.replace(`\`, `\\`).replace(`"`, `\"`))}\""
  } else {
    text(bytes)
  }
}

pub fn arguments(value: Value) -> Text {
  is_command = keywords.is_command(value.keyword)
  value.words.map(each => if is_command { text(each) } else { word(each) }).join(" ")
}

// The short form of a place, for a table.
pub fn place(at: Place) -> Text {
  if at.file is some(name) { "{name}:{at.line}" } else { "{at.line}" }
}

// A message about one line. `given_name` is the name of the file that was given.
pub fn about_line(at: Place, given_name: Str, message: Str) -> Text {
  "{at.file else given_name}, line {at.line}: {message}"
}

pub fn heading(block: Block) -> Text {
  if block.is_preamble() { return "(top of file)" }
  patterns =
    block.patterns.map(pattern => (if pattern.is_negated { "!" } else { "" }) + word(pattern.glob))
  "Host {patterns.join(" ")}"
}

expect word("my key".bytes) == `"my key"`
expect word([]) == `""` and word("#a".bytes) == `"#a"` and word("a#".bytes) == "a#"
expect word("it's".bytes) == `"it's"` and word("a\tb".bytes) == "\"a\u{fffd}b\""
expect word(`a"b\`.bytes) == `"a\"b\\"`
expect text("a\u{1b}[2J") == "a\u{fffd}[2J"

// Splits one line of a configuration into its keyword and its arguments, as OpenSSH does.
import ./fnmatch { CString }

// An argument, without its quotes.
pub type Word = CString

// `written` is everything after the keyword and its separator, with any quotes and comment.
pub data Directive { keyword: Text, words: List<Word>, written: Word }

pub table SyntaxError | message: Str {
  zero_byte           | "the line has a zero byte"
  bad_keyword         | "the line doesn't start with a keyword"
  open_quote          | "a quote isn't closed"
  no_value            | "the keyword has no value"
}

const blank = ascii_set(" \t")
const whitespace = ascii_set(" \t\r\n")
const separator = ascii_set(" \t\r\n=")
const trailing_space = ascii_set(" \t\r\n\u{c}")

pub fn is_comment(line: [u8]) -> Bool { line[line.skip(0, whitespace)..].starts_with("#") }

// Returns none for a comment or a blank line.
pub fn parse_line(line: [u8]) -> Directive? {
  // A Host line with no pattern would pass for the top of the file, and apply to every host.
  claim if succeeds and result is some(directive) { not directive.words.is_empty() }

  if is_comment(line) { return none }
  if line.has(0) { fail SyntaxError.zero_byte }
  content = line.trim_chars(trailing_space)
  if content.is_empty() { return none }

  keyword = content[..content.find_in(separator) else content.size]
  if keyword.is_empty() or not keyword.all(byte => byte.is_letter() or byte.is_digit()) {
    fail SyntaxError.bad_keyword
  }

  var start = content.skip(keyword.size, whitespace)
  if content.get(start) == '=' { start = content.skip(start + 1, whitespace) }
  written = content[start..]
  words = split_words(written)
  if words.is_empty() { fail SyntaxError.no_value }
  Directive { keyword: keyword.utf8_lossy(), words, written }
}

// A `#` begins a comment only at the start of a word.
fn split_words(text: [u8]) -> List<Word> {
  var words = List<Word>(), at = 0
  while at < text.size and text[at] != '#' {
    (word, size) = first_word(text[at..])
    words.push(word)
    at = text.skip(at + size, blank)
  }

  words
}

// Returns the word that `text` starts with, and how many bytes it takes up there.
fn first_word(text: [u8]) -> (List<u8>, Size) {
  var word = List<u8>(), at = 0
  var quote: u8? = none
  while text.get(at) is some(byte) {
    if quote is none and blank.has(byte) { break }
    at += 1
    if byte == '\\' and text.get(at) is some(next) and can_escape(next, quote is not none) {
      word.push(next)
      at += 1
    } else if quote == byte {
      quote = none
    } else if quote is none and byte is '"' | '\'' {
      quote = byte
    } else {
      word.push(byte)
    }
  }

  if quote is not none { fail SyntaxError.open_quote }
  (word, at)
}

fn can_escape(byte: u8, is_quoted: Bool) -> Bool {
  byte is '"' | '\'' | '\\' or (byte == ' ' and not is_quoted)
}

// Puts a block's lines into a file, and leaves the file's own bytes alone.
import ./config { Block }
import ./syntax

// A whole file, whose new lines start at the byte `at`.
pub data Spliced { text: List<u8>, at: Size }

// Whether the new file is all of the old one, with whole lines added in one place. If the old one's
// last line had no ending, it may be given one.
spec fn only_adds_lines(before: [u8], spliced: Spliced) -> Bool {
  after = spliced.text
  at = spliced.at
  if at > before.size or after.size <= before.size { return false }
  added = after[at..at + after.size - before.size]
  after == before[..at] + added + before[at..]
    and added.last() == '\n'
    and (starts_line(before, at)
      or (at == before.size and (added[0] == '\n' or added[..min(2, added.size)] == ['\r', '\n'])))
}

// Whether the new file is the old one with these lines added. The only other new lines are blank
// ones around them, and perhaps a `Host *` line below.
pub spec fn adds_just(before: [u8], spliced: Spliced, lines: [List<u8>]) -> Bool {
  if spliced.at > before.size or spliced.text.size <= before.size { return false }
  added = spliced.text[spliced.at..spliced.at + spliced.text.size - before.size]
  only_adds_lines(before, spliced)
    and (is_written_out(added, lines, ['\n']) or is_written_out(added, lines, ['\r', '\n']))
}

spec fn is_written_out(added: [u8], lines: [List<u8>], ending: [u8]) -> Bool {
  block = lines.join(ending) + ending
  is_padded(added, block, ending)
    or is_padded(added, block + ending, ending)
    or is_padded(added, block + ending + "Host *".bytes + ending, ending)
}

spec fn is_padded(added: [u8], block: [u8], ending: [u8]) -> Bool {
  added == block or added == ending + block or added == ending + ending + block
}

spec fn starts_line(text: [u8], at: Int) -> Bool { at == 0 or text.get(at - 1) == '\n' }

// Adds `lines` above the block `next` of `text`, or at the end if there's none.
pub fn insert(text: [u8], lines: [List<u8>], next: Block?) -> Spliced {
  claim adds_just(text, result, lines)

  at = if next is some(block) { start_with_comments(text, block.line) } else { text.size }
  ending = line_ending(text)
  var added = List<u8>()
  if at > 0 and text[at - 1] != '\n' { added.extend(ending) }
  if needs_blank_line(text[..at]) { added.extend(ending) }
  added.extend(lines.join(ending))
  if next is some(block) {
    added.extend(ending)

    // Without a Host line of their own, the settings at the top would fall into the new block.
    if block.is_preamble() { added.extend(concat([ending, "Host *"])) }
  }

  added.extend(ending)
  prove is_written_out(added, lines, ending)
  Spliced { text: text[..at] + added + text[at..], at }
}

// Returns where a line starts, or the comments just above it if there are any. Those begin at the
// margin, since an indented one belongs to the block before.
fn start_with_comments(text: [u8], line: Int) -> Size {
  claim result <= text.size and starts_line(text, result)

  var at = 0, start = 0
  for _ in 1..line {
    size = text[at..].find('\n') else panic("the line is in the text")
    content = text[at..at + size]
    is_attached = content.starts_with("#") or (start < at and syntax.is_comment(content))
    at += size + 1
    if not is_attached { start = at }
  }

  start
}

// New lines end as the file's first line does.
fn line_ending(text: [u8]) -> List<u8> {
  (first, rest) = text.cut('\n')
  if rest is not none and first.ends_with("\r") { ['\r', '\n'] } else { ['\n'] }
}

fn needs_blank_line(above: [u8]) -> Bool {
  body = above.strip_suffix("\n") else above
  last_line = body[(body.find_last('\n') else -1) + 1..]
  not last_line.trim().is_empty()
}

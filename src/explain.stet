// Traces each of a host's settings to its source, and shows the lines that lost.
import unicode
import ./config { Block, Setting }
import ./display
import ./hosts { Host }
import ./keywords
import ./resolve

// A line that loses has the number of the one that it loses to.
type Effect = wins | adds | repeats(Int) | overridden(Int) | cleared(Int)

// `block` is the index of the block that has the line.
data Source { setting: Setting, block: Size, effect: Effect }

pub fn report(blocks: [Block], host: Host) -> Text {
  proved require config.line_numbers(blocks).all_distinct(number => number)

  traced = sources(blocks, host)
  if traced.is_empty() { return "No line applies to {display.text(host.name)}.\n" }

  var rows: List<List<Text>> = [["  SETTING", "LINE", "BLOCK", "EFFECT", "VALUE"]]
  for _, group in traced.group_by(source => keywords.setting_name(source.setting.value.keyword)) {
    rows.extend(group.map(source => row(source, blocks[source.block])))
  }

  "Settings for {display.text(host.name)}:\n{unicode.format_table(rows, [:left, :right])}"
}

fn row(source: Source, block: Block) -> List<Text> {
  [
    "  {source.setting.value.keyword}",
    "{source.setting.line}",
    display.heading(block),
    describe(source.effect),
    display.arguments(source.setting.value),
  ]
}

table describe(effect: Effect) -> Text {
  :wins             => "wins"
  :adds             => "adds"
  :repeats(line)    => "repeats line {line}"
  :overridden(line) => "overridden by line {line}"
  :cleared(line)    => "cleared by line {line}"
}

// What a line does, given the matching lines above it. It loses to the first of them that sets the
// same thing, but a value that accumulates loses only to itself. A forward that would add can still
// be cleared, from above or below.
spec fn effect_below(above: [Setting], setting: Setting, clearing: Int?) -> Effect {
  accumulates = keywords.accumulates(setting.value.keyword)
  match above.first_where(earlier => is_rival(earlier, setting)) {
    none if keywords.is_forward(setting.value.keyword) and clearing is some(line) => :cleared(line)
    none => if accumulates { :adds } else { :wins }
    some(rival) if rival.value == setting.value => :repeats(rival.line)
    some(rival) => :overridden(rival.line)
  }
}

spec fn is_rival(a: Setting, b: Setting) -> Bool {
  if keywords.accumulates(b.value.keyword) { return a.value == b.value }
  keywords.setting_name(a.value.keyword) == keywords.setting_name(b.value.keyword)
}

fn sources(blocks: [Block], host: Host) -> List<Source> {
  proved require config.line_numbers(blocks).all_distinct(number => number)
  spec lines = resolve.matching_lines(blocks, host)

  // Every line that applies is traced, once and in order, to a block that has it.
  claim result.map(source => source.setting) == lines
  claim every source in result {
    blocks.get(source.block) is some(block) and block.settings.has(source.setting)
  }

  claim every at, source in result {
    source.effect == effect_below(lines[..at], source.setting, resolve.cleared_by(lines))
  }

  winners = resolve.winners(blocks, host)
  clearing = resolve.clearing_line(winners)
  proof resolve.one_line_decides_clearing(blocks, host)
  prove clearing == resolve.cleared_by(lines)
  var found = List<Source>()
  for index, block in blocks {
    invariant found.map(source => source.setting) == resolve.matching_lines(blocks[..index], host)

    if not hosts.applies(block, host) { continue }
    for done, setting in block.settings {
      invariant found.map(source => source.setting)
        == resolve.matching_lines(blocks[..index], host) + block.settings[..done]

      winner = winners.get(resolve.slot_of(setting.value)) else {
        panic("every matching line's slot has a winner")
      }

      found.push(Source { setting, block: index, effect: effect(setting, winner, clearing) })
    }
  }

  prove every source in found {
    winners.get(resolve.slot_of(source.setting.value)) is some(winner)
      and source.effect == effect(source.setting, winner, clearing)
  }

  proof matching_lines_are_distinct(blocks, host)
  prove every at, source in found {
    source.effect == effect_below(lines[..at], source.setting, clearing)
  } by {
    effect_is_right(lines, at, clearing)
  }

  found
}

fn effect(setting: Setting, winner: Setting, clearing: Int?) -> Effect {
  if setting.line == winner.line {
    if clearing is some(line) and keywords.is_forward(setting.value.keyword) {
      return :cleared(line)
    }

    if keywords.accumulates(setting.value.keyword) { :adds } else { :wins }
  } else if setting.value == winner.value {
    :repeats(winner.line)
  } else {
    :overridden(winner.line)
  }
}

proof fn effect_is_right(lines: [Setting], at: Int, clearing: Int?) {
  require 0 <= at < lines.size and lines.all_distinct(setting => setting.line)
  claim resolve.first_in(lines, resolve.slot_of(lines[at].value)) is some(winner)
    and effect(lines[at], winner, clearing) == effect_below(lines[..at], lines[at], clearing)
}

proof fn matching_lines_are_distinct(blocks: [Block], host: Host) {
  require config.line_numbers(blocks).all_distinct(number => number)
  claim resolve.matching_lines(blocks, host).all_distinct(setting => setting.line)
  claim every setting in resolve.matching_lines(blocks, host) {
    config.line_numbers(blocks).has(setting.line)
  }

  if blocks.last() is some(last) {
    earlier = blocks[..blocks.size - 1]
    matching_lines_are_distinct(earlier, host)
  }
}

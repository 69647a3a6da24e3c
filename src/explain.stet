// Traces each of a host's settings to its source, and shows the lines that lost.
import unicode
import ./config { Block, Place, Setting }
import ./display
import ./hosts { Host }
import ./keywords
import ./resolve

// A line that loses has the place of the one that it loses to.
type Effect = wins | adds | repeats(Place) | overridden(Place) | cleared(Place)

// `block` is the index of the block that has the line.
data Source { setting: Setting, block: Size, effect: Effect }

pub fn report(blocks: [Block], host: Host) -> Text {
  traced = sources(blocks, host)
  if traced.is_empty() { return "No line applies to {display.text(host.name)}.\n" }

  var rows: List<List<Text>> = [["  SETTING", "LINE", "BLOCK", "EFFECT", "VALUE"]]
  for _, group in traced.group_by(source => keywords.setting_name(source.setting.value.keyword)) {
    rows.extend(group.map(source => row(source, blocks[source.block])))
  }

  "Settings for {display.text(host.name)}:\n{unicode.format_table(rows, [:left, :right])}"
}

fn row(source: Source, block: Block) -> List<Text> {
  [
    "  {source.setting.value.keyword}",
    display.place(source.setting.place()),
    display.heading(block),
    describe(source.effect),
    display.arguments(source.setting.value),
  ]
}

table describe(effect: Effect) -> Text {
  :wins             => "wins"
  :adds             => "adds"
  :repeats(line)    => "repeats line {display.place(line)}"
  :overridden(line) => "overridden by line {display.place(line)}"
  :cleared(line)    => "cleared by line {display.place(line)}"
}

// What a line does, given the matching lines above it. It loses to the first of them that sets the
// same thing, but a value that accumulates loses only to itself. A forward that would add can still
// be cleared, from above or below.
spec fn effect_below(above: [Setting], setting: Setting, clearing: Place?) -> Effect {
  accumulates = keywords.accumulates(setting.value.keyword)
  match above.first_where(earlier => is_rival(earlier, setting)) {
    none if keywords.is_forward(setting.value.keyword) and clearing is some(line) => :cleared(line)
    none => if accumulates { :adds } else { :wins }
    some(rival) if rival.value == setting.value => :repeats(rival.place())
    some(rival) => :overridden(rival.place())
  }
}

spec fn is_rival(a: Setting, b: Setting) -> Bool {
  if keywords.accumulates(b.value.keyword) { return a.value == b.value }
  keywords.setting_name(a.value.keyword) == keywords.setting_name(b.value.keyword)
}

fn sources(blocks: [Block], host: Host) -> List<Source> {
  spec lines = resolve.matching_lines(blocks, host)

  // Every line that applies is traced, once and in order, to a block that has it.
  claim result.map(source => source.setting) == lines
  claim every source in result {
    blocks.get(source.block) is some(block) and block.settings.has(source.setting)
  }

  claim every at, source in result {
    source.effect == effect_below(lines[..at], source.setting, resolve.cleared_by(lines))
  }

  winners = resolve.winners(blocks, host)
  clearing = resolve.clearing_line(winners)
  proof resolve.one_line_decides_clearing(blocks, host)
  prove clearing == resolve.cleared_by(lines)

  // A file that's included twice has two lines at each place, so places can't tell which one won.
  var found = List<Source>(), taken = Set<resolve.Slot>()
  for index, block in blocks {
    invariant found.map(source => source.setting) == resolve.matching_lines(blocks[..index], host)
    invariant is_traced(found, taken, lines, clearing)

    if not hosts.applies(block, host) { continue }
    for done, setting in block.settings {
      invariant found.map(source => source.setting)
        == resolve.matching_lines(blocks[..index], host) + block.settings[..done]
      invariant is_traced(found, taken, lines, clearing)

      spec at = found.size
      proof is_next_line(blocks, host, index, done)
      prove at < lines.size and lines[at] == setting
      proof effect_is_right(lines, at, clearing)
      slot = resolve.slot_of(setting.value)
      rival = if taken.has(slot) { winners.get(slot) } else { none }
      found.push(Source { setting, block: index, effect: effect(setting, rival, clearing) })
      taken.add(slot)
    }
  }

  found
}

// Whether the first of `lines` have their effects, and `taken` has just their slots.
spec fn is_traced(
  found: [Source],
  taken: Set<resolve.Slot>,
  lines: [Setting],
  clearing: Place?,
) -> Bool {
  found.size <= lines.size
    and (every at, source in found {
      source.effect == effect_below(lines[..at], source.setting, clearing)
    })
    and every slot: resolve.Slot {
      taken.has(slot) == (resolve.first_in(lines[..found.size], slot) is not none)
    }
}

proof fn is_next_line(blocks: [Block], host: Host, index: Int, done: Int) {
  require 0 <= index < blocks.size and 0 <= done < blocks[index].settings.size
  require hosts.applies(blocks[index], host)

  spec lines = resolve.matching_lines(blocks, host)
  spec at = resolve.matching_lines(blocks[..index], host).size + done
  claim at < lines.size and lines[at] == blocks[index].settings[done]

  if index < blocks.size - 1 { is_next_line(blocks[..blocks.size - 1], host, index, done) }
}

proof fn effect_is_right(lines: [Setting], at: Int, clearing: Place?) {
  require 0 <= at < lines.size

  spec slot = resolve.slot_of(lines[at].value)
  spec rival = resolve.first_in(lines[..at], slot)
  claim rival is none or rival == resolve.first_in(lines, slot)
  claim effect(lines[at], rival, clearing) == effect_below(lines[..at], lines[at], clearing)
}

// `rival` is the line above that has taken the setting's slot.
fn effect(setting: Setting, rival: read Setting?, clearing: Place?) -> Effect {
  if rival is some(winner) {
    if setting.value == winner.value {
      :repeats(winner.place())
    } else {
      :overridden(winner.place())
    }
  } else if clearing is some(line) and keywords.is_forward(setting.value.keyword) {
    :cleared(line)
  } else if keywords.accumulates(setting.value.keyword) {
    :adds
  } else {
    :wins
  }
}

test "an included line is shown with its file, and wins only the first time that it's read" {
  included = config.parse("User ann", "d/work")
  blocks = included + included + config.parse("\nUser bob")
  expect report(blocks, hosts.look_up(["a".bytes], blocks)[0]).lines()[2..] == [
    "  User     d/work:1  (top of file)  wins                         ann",
    "  User     d/work:1  (top of file)  repeats line d/work:1        ann",
    "  User            2  (top of file)  overridden by line d/work:1  bob",
  ]
}

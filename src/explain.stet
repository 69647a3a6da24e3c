// Traces each of a host's settings to its source, and shows the lines that lost.
import unicode
import ./config { Block, Setting }
import ./display
import ./hosts { Host }
import ./keywords
import ./resolve

pub fn report(blocks: [Block], host: Host) -> Text {
  winners = resolve.winners(blocks, host)
  if winners.is_empty() { return "No line applies to {display.text(host.name)}.\n" }

  var rows_by_setting = Map<Text, List<List<Text>>>()
  for block in blocks {
    if not hosts.applies(block, host) { continue }
    heading = display.heading(block)
    for setting in block.settings {
      slot = resolve.slot_of(setting.value)
      winner = winners.get(slot) else panic("every matching line's slot has a winner")
      rows_by_setting.get_or_insert(slot.name, []).push([
        "  {setting.value.keyword}",
        "{setting.line}",
        heading,
        effect(setting, winner),
        display.arguments(setting.value),
      ])
    }
  }

  var rows: List<List<Text>> = [["  SETTING", "LINE", "BLOCK", "EFFECT", "VALUE"]]
  for _, group in rows_by_setting { rows.extend(group) }
  "Settings for {display.text(host.name)}:\n{unicode.format_table(rows, [:left, :right])}"
}

fn effect(setting: Setting, winner: Setting) -> Text {
  if setting.line == winner.line {
    if keywords.accumulates(setting.value.keyword) { "adds" } else { "wins" }
  } else if setting.value == winner.value {
    "repeats line {winner.line}"
  } else {
    "overridden by line {winner.line}"
  }
}

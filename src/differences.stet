// Describes what a revision does, to the file and to the server's settings.
import diff
import ./audience { Audience }
import ./config { Block, Value }
import ./display
import ./hosts
import ./includes { Files }
import ./resolve { Change }
import ./revision { Cleared, Conflict }
import ./values

const context_lines = 3

pub fn report(
  before: [u8],
  after: [u8],
  files: Files,
  recommended: Block,
  audience: Audience,
) -> Text {
  var output = "Differences:\n"
  for line in diff.unified(before, after, context_lines).utf8_lossy().lines() {
    output.add(line.split('\t').map(part => display.text(part)).join("\t") + "\n")
  }

  old_blocks = includes.parse(before, files)
  new_blocks = includes.parse(after, files)
  for server in audience.servers {
    changes = resolve.changes(
      resolve.after_clearing(old_blocks, server),
      resolve.after_clearing(new_blocks, server),
    )
    if changes.is_empty() { continue }
    output.add("\nSettings for {display.text(server.name)}:\n{list_changes(changes)}")
  }

  output.add("\nNo other listed host changes ({audience.others.size} checked).")
  if recommended.patterns.any(
    pattern => not pattern.is_negated and hosts.has_wildcard(pattern.glob)
  ) {
    output.add("\nThe block also applies to any unlisted host that its wildcards match.")
  }

  doubts = recommended.settings.filter_map(setting => values.doubt(setting.value))
  for doubt in doubts {
    output.add("\nWarning: if your ssh {doubt}, it will stop for every host.")
  }

  if not doubts.is_empty() {
    output.add("\nTry the new file with ssh -G -F before you use it.")
  }

  output
}

pub fn refusal(conflict: Conflict) -> Text {
  name = display.text(conflict.host)
  "there's no safe place for the block. Wherever it takes effect, it also changes {name}:\n"
    + list_changes(conflict.changes)
    + "Add !{name} to its Host line, or pass --server {name} if that's the same server."
}

pub fn cleared_refusal(cleared: Cleared, file_name: Str) -> Text {
  reason =
    "ClearAllForwardings would clear the recommended forwards for {display.text(cleared.host)}.\n"
      + "To keep them, set ClearAllForwardings no in the recommended block."
  display.about_line(cleared.place, file_name, reason)
}

fn list_changes(changes: [Change]) -> Text { changes.map(show_change).join("") }

// A key that only moves isn't shown as removed, which would alarm its owner.
fn show_change(change: Change) -> Text {
  had = Set.of(change.before)
  has = Set.of(change.after)
  var output = ""
  for value in change.before {
    if not has.has(value) { output.add(row("-", value)) }
  }

  for value in change.after {
    output.add(row(if had.has(value) { " " } else { "+" }, value))
  }

  if change.before.filter(value => has.has(value)) != change.after.filter(value => had.has(value)) {
    output.add("    ({change.name} has a new order)\n")
  }

  output
}

fn row(mark: Str, value: Value) -> Text { "  {mark} {value.keyword} {display.arguments(value)}\n" }

// Works out which line supplies each of a host's settings.
import ./config { Block, Place, Setting, Value }
import ./hosts { Host, applies }
import ./keywords
import ./syntax { Word }

// What a line competes for. A single-valued setting has one slot. A setting that accumulates has
// one for each different value, so only a repeat loses.
pub data Slot { name: Text, entry: List<Word> }

pub fn slot_of(value: Value) -> Slot {
  entry: List<Word> = if keywords.accumulates(value.keyword) { value.words } else { [] }
  Slot { name: keywords.setting_name(value.keyword), entry }
}

pub proof fn which_lines_compete(a: Value, b: Value) {
  claim if keywords.accumulates(a.keyword) {
    (slot_of(a) == slot_of(b)) == (a == b)
  } else if a.keyword == b.keyword {
    slot_of(a) == slot_of(b)
  }

  // Only the two ways to name a proxy shut out another keyword.
  claim if a.keyword != b.keyword and slot_of(a) == slot_of(b) {
    a.keyword is "ProxyJump" | "ProxyCommand" or b.keyword is "ProxyJump" | "ProxyCommand"
  }
}

pub spec fn first_in(settings: [Setting], slot: Slot) -> Setting? {
  settings.first_where(setting => slot_of(setting.value) == slot)
}

// The spec's rule: the first line for the slot, in the first matching block that has one.
pub spec fn first_match(blocks: [Block], host: Host, slot: Slot) -> Setting? {
  block = try blocks.first_where(
    each => applies(each, host) and first_in(each.settings, slot) is not none
  )
  first_in(block.settings, slot)
}

// Every line of every block that applies to the host, in the order of the file.
pub spec fn matching_lines(blocks: [Block], host: Host) -> [Setting] {
  blocks.flat_map(block => if applies(block, host) { block.settings } else { [] })
}

// The spec's rules for a whole setting, in words that don't depend on slots or on `winners`. One
// that accumulates has each different value in the order of the file, and any other has the first.
pub spec fn values_in_effect(blocks: [Block], host: Host, name: Text) -> [Value] {
  kept_values(matching_lines(blocks, host), name)
}

spec fn kept_values(lines: [Setting], name: Text) -> [Value] {
  values = values_of(lines, name)
  if keywords.accumulates(name) { without_repeats(values) } else { values[..min(1, values.size)] }
}

spec fn values_of(lines: [Setting], name: Text) -> [Value] {
  lines.filter(line => keywords.setting_name(line.value.keyword) == name).map(line => line.value)
}

spec fn without_repeats(values: [Value]) -> [Value] {
  claim every value: Value { result.has(value) == values.has(value) }

  last = values.last() else return []
  earlier = values[..values.size - 1]
  without_repeats(earlier) + if earlier.has(last) { [] } else { [last] }
}

// The line that clears a host's forwards, given the lines that apply to it.
pub spec fn cleared_by(lines: [Setting]) -> Place? {
  winner = try lines.first_where(setting => setting.value.keyword == "ClearAllForwardings")
  if winner.value.is_yes() { winner.place() } else { none }
}

// A host never loses a key or a forward that's meant for it, and never gets another host's value.
pub proof fn nothing_is_lost_or_borrowed(blocks: [Block], host: Host, value: Value) {
  spec is_in_effect =
    values_in_effect(blocks, host, keywords.setting_name(value.keyword)).has(value)
  spec is_meant =
    blocks.any(block => applies(block, host) and block.settings.any(line => line.value == value))
  claim if is_in_effect { is_meant }
  claim if is_meant and keywords.accumulates(value.keyword) { is_in_effect }
}

// Returns the lines that take effect, in the order of the file.
pub fn winners(blocks: [Block], host: Host) -> Map<Slot, Setting> {
  claim every slot: Slot { result.get(slot) == first_match(blocks, host, slot) }
  claim has_winners_of(result, matching_lines(blocks, host))

  var found = Map<Slot, Setting>()
  for done, block in blocks {
    // The rule holds of the blocks so far, and a later block only fills slots that are still free.
    invariant every slot: Slot { found.get(slot) == first_match(blocks[..done], host, slot) }

    // A new winner goes last, so they stay in the order of the file.
    invariant has_winners_of(found, matching_lines(blocks[..done], host))

    spec earlier = matching_lines(blocks[..done], host)
    if applies(block, host) {
      fill_free_slots(edit found, block.settings, proof_only(earlier))
    }
  }

  found
}

// Whether `found` has the first of these lines for each slot, and has them in order.
spec fn has_winners_of(found: Map<Slot, Setting>, lines: [Setting]) -> Bool {
  found.values() == first_of_each_slot(lines)
    and every slot: Slot { found.get(slot) == first_in(lines, slot) }
}

spec fn first_of_each_slot(lines: [Setting]) -> [Setting] {
  last = lines.last() else return []
  earlier = lines[..lines.size - 1]
  is_first = first_in(earlier, slot_of(last.value)) is none
  first_of_each_slot(earlier) + if is_first { [last] } else { [] }
}

fn fill_free_slots(
  edit found: Map<Slot, Setting>,
  settings: [Setting],
  earlier: ProofOnly<List<Setting>>,
) {
  proved require has_winners_of(found, earlier)
  claim has_winners_of(found, earlier + settings)
  claim every slot: Slot {
    found.get(slot) == ((old found).get(slot) else first_in(settings, slot))
  }

  for done, setting in settings {
    invariant has_winners_of(found, earlier + settings[..done])
    invariant every slot: Slot {
      found.get(slot) == ((old found).get(slot) else first_in(settings[..done], slot))
    }

    wanted = slot_of(setting.value)
    if not found.has(wanted) { found[wanted] = setting }
  }
}

// A host's effective settings: the values of each, by its name, wherever they came from. Only a
// setting that accumulates has more than one.
pub type Effective = Map<Text, List<Value>>

pub fn effective(blocks: [Block], host: Host) -> Effective {
  claim every name: Text {
    (result.get(name) else []) == values_of(winners(blocks, host).values(), name)
  }

  claim every name: Text {
    (result.get(name) else []) == values_in_effect(blocks, host, name)
  }

  // So two results differ only if some setting's values do.
  claim every _, values in result { not values.is_empty() }

  lines = winners(blocks, host).values()
  prove every name: Text {
    values_of(lines, name) == values_in_effect(blocks, host, name)
  } by {
    slots_keep_the_right_values(matching_lines(blocks, host), name)
  }

  var settings = Map<Text, List<Value>>()
  for done, line in lines {
    invariant every name: Text {
      (settings.get(name) else []) == values_of(lines[..done], name)
    }

    settings.get_or_insert(keywords.setting_name(line.value.keyword), []).push(line.value)
  }

  settings
}

proof fn slots_keep_the_right_values(lines: [Setting], name: Text) {
  claim values_of(first_of_each_slot(lines), name) == kept_values(lines, name)

  if lines.last() is some(last) {
    earlier = lines[..lines.size - 1]
    slots_keep_the_right_values(earlier, name)
    had = values_of(earlier, name)
    if keywords.setting_name(last.value.keyword) == name {
      prove values_of(lines, name) == had + [last.value]
      prove keywords.accumulates(name) == keywords.accumulates(last.value.keyword)
      is_first = first_in(earlier, slot_of(last.value)) is none
      if keywords.accumulates(name) {
        prove is_first == not had.has(last.value)
      } else {
        prove is_first == had.is_empty()
      }
    } else {
      prove values_of(lines, name) == had
    }
  }
}

pub const clearing_slot = Slot { name: "ClearAllForwardings", entry: [] }

// Returns the line that clears a host's forwards, given its winners.
pub fn clearing_line(found: Map<Slot, Setting>) -> Place? {
  winner = try found.get(clearing_slot)
  if winner.value.is_yes() { winner.place() } else { none }
}

// The spec's rules agree on which ClearAllForwardings wins.
pub proof fn one_line_decides_clearing(blocks: [Block], host: Host) {
  spec lines = matching_lines(blocks, host)
  spec in_effect = values_in_effect(blocks, host, "ClearAllForwardings")
  claim match first_match(blocks, host, clearing_slot) {
    none => in_effect.is_empty() and cleared_by(lines) is none
    some(winner) => in_effect == [winner.value]
      and cleared_by(lines) == if winner.value.is_yes() { winner.place() } else { none }
  }

  first_match_is_first_line(blocks, host, clearing_slot)
  first_clearing_line(lines)
}

proof fn first_clearing_line(lines: [Setting]) {
  claim first_in(lines, clearing_slot)
    == lines.first_where(setting => setting.value.keyword == "ClearAllForwardings")
  claim values_of(lines, "ClearAllForwardings").first() == first_in(lines, clearing_slot)?.value

  if not lines.is_empty() { first_clearing_line(lines[..lines.size - 1]) }
}

proof fn first_match_is_first_line(blocks: [Block], host: Host, slot: Slot) {
  claim first_match(blocks, host, slot) == first_in(matching_lines(blocks, host), slot)

  if not blocks.is_empty() {
    first_match_is_first_line(blocks[..blocks.size - 1], host, slot)
  }
}

// Returns the effective settings, in which a cleared forward counts as absent.
pub fn after_clearing(blocks: [Block], host: Host) -> Effective {
  var settings = effective(blocks, host)
  if clearing_line(winners(blocks, host)) is not none {
    settings.retain((name, _) => not keywords.is_forward(name))
  }

  settings
}

// A setting that isn't set has no values.
pub data Change { name: Text, before: List<Value>, after: List<Value> }

pub fn changes(before: Effective, after: Effective) -> List<Change> {
  // Every setting that differs is reported, with its own values, and no other is.
  claim every name: Text {
    result.any(change => change.name == name)
      == ((before.get(name) else []) != (after.get(name) else []))
  }

  claim every change in result {
    change.before == (before.get(change.name) else [])
      and change.after == (after.get(change.name) else [])
  }

  Set.of(after.keys() + before.keys())
    .keys()
    .map(name => Change { name, before: before.get(name) else [], after: after.get(name) else [] })
    .filter(change => change.before != change.after)
}

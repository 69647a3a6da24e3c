// Works out which line supplies each of a host's settings.
import ./config { Block, Setting, Value }
import ./hosts { Host, applies }
import ./keywords
import ./syntax { Word }

// What a line competes for. A single-valued setting has one slot. A setting that accumulates has
// one for each different value, so only a repeat loses.
pub data Slot { name: Text, entry: List<Word> }

pub fn slot_of(value: Value) -> Slot {
  entry: List<Word> = if keywords.accumulates(value.keyword) { value.words } else { [] }
  Slot { name: keywords.setting_name(value.keyword), entry }
}

pub proof fn which_lines_compete(a: Value, b: Value) {
  claim if keywords.accumulates(a.keyword) {
    (slot_of(a) == slot_of(b)) == (a == b)
  } else if a.keyword == b.keyword {
    slot_of(a) == slot_of(b)
  }

  // Only the two ways to name a proxy shut out another keyword.
  claim if a.keyword != b.keyword and slot_of(a) == slot_of(b) {
    a.keyword is "ProxyJump" | "ProxyCommand" or b.keyword is "ProxyJump" | "ProxyCommand"
  }
}

spec fn first_in(settings: [Setting], slot: Slot) -> Setting? {
  settings.first_where(setting => slot_of(setting.value) == slot)
}

// The spec's rule: the first line for the slot, in the first matching block that has one.
pub spec fn first_match(blocks: [Block], host: Host, slot: Slot) -> Setting? {
  block = try blocks.first_where(
    each => applies(each, host) and first_in(each.settings, slot) is not none
  )
  first_in(block.settings, slot)
}

// Returns the lines that take effect, in the order of the file.
pub fn winners(blocks: [Block], host: Host) -> Map<Slot, Setting> {
  claim every slot: Slot { result.get(slot) == first_match(blocks, host, slot) }

  var found = Map<Slot, Setting>()
  for done, block in blocks {
    // The rule holds of the blocks so far, and a later block only fills slots that are still free.
    invariant every slot: Slot { found.get(slot) == first_match(blocks[..done], host, slot) }

    if applies(block, host) { fill_free_slots(edit found, block.settings) }
  }

  found
}

fn fill_free_slots(edit found: Map<Slot, Setting>, settings: [Setting]) {
  claim every slot: Slot {
    found.get(slot) == ((old found).get(slot) else first_in(settings, slot))
  }

  for done, setting in settings {
    invariant every slot: Slot {
      found.get(slot) == ((old found).get(slot) else first_in(settings[..done], slot))
    }

    wanted = slot_of(setting.value)
    if not found.has(wanted) { found[wanted] = setting }
  }
}

// A host's effective settings: the values of each, by its name, wherever they came from. Only a
// setting that accumulates has more than one.
pub type Effective = Map<Text, List<Value>>

spec fn values_of(lines: [Setting], name: Text) -> [Value] {
  lines.filter(line => keywords.setting_name(line.value.keyword) == name).map(line => line.value)
}

pub fn effective(blocks: [Block], host: Host) -> Effective {
  claim every name: Text {
    (result.get(name) else []) == values_of(winners(blocks, host).values(), name)
  }

  lines = winners(blocks, host).values()
  var settings = Map<Text, List<Value>>()
  for done, line in lines {
    invariant every name: Text {
      (settings.get(name) else []) == values_of(lines[..done], name)
    }

    settings.get_or_insert(keywords.setting_name(line.value.keyword), []).push(line.value)
  }

  settings
}

// A setting that isn't set has no values.
pub data Change { name: Text, before: List<Value>, after: List<Value> }

pub fn changes(before: Effective, after: Effective) -> List<Change> {
  Set.of(after.keys() + before.keys())
    .keys()
    .map(name => Change { name, before: before.get(name) else [], after: after.get(name) else [] })
    .filter(change => change.before != change.after)
}

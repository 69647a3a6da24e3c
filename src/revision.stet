// Finds a place for a recommended block. Each place that's proposed is checked by reading the
// revised file afresh.
import ./audience { Audience }
import ./config { Block, Place, Value }
import ./gaps
import ./hosts { Host }
import ./includes { Files }
import ./keywords
import ./recommendation { Recommendation }
import ./resolve { Change }
import ./splice { Spliced }
import ./syntax { Word }

// There's no safe place, since the block would change these settings of another host.
pub data Conflict { host: Word, changes: List<Change> }

// The recommended forwards would be cleared for this name of the server, by a line of the
// recommendation or else of the member's files.
pub data Cleared { host: Word, place: Place, is_recommended: Bool }

// Returns the revised file, or none if the server has the recommended settings already.
pub fn revise(
  text: [u8],
  files: Files,
  recommended: Recommendation,
  audience: Audience,
) -> Spliced? {
  claim if succeeds { is_right(result, text, files, recommended, audience) }

  own = config.parse(text)
  blocks = includes.parse(text, files)
  if cleared_forwards(blocks, recommended.block, audience.servers) is some(cleared) { fail cleared }
  if audience.servers.all(server => has_all(blocks, recommended.block, server)) {
    proof clearing_is_foreseen(blocks, blocks, recommended.block, audience.servers)
    return none
  }

  // Above the first block that matches the server is where a reader would look, and it has the
  // recommended key tried first. The lower the block goes, the less it can do to other hosts, so if
  // the lowest place that works for the server isn't safe, none is.
  lowest = lowest_place(own, files, blocks, recommended.block, audience.servers)
  usual = own[..lowest].find_where(
    block => not block.is_preamble()
      and audience.servers.any(server => hosts.applies(block, server))
  )

  var place = usual else lowest
  loop {
    proposal = splice.insert(text, recommended.lines, own.get(place))
    revised = includes.parse(proposal.text, files)
    conflict = check(blocks, revised, recommended.block, audience) else return proposal
    if place == lowest { fail conflict }
    place = lowest
  }
}

// Whether the file is left alone just if the server has the recommended settings already, and
// otherwise gains just the recommended lines, in a safe place. Either way, no recommended line is
// overridden, and no recommended forward is cleared.
pub spec fn is_right(
  outcome: Spliced?,
  text: [u8],
  files: Files,
  recommended: Recommendation,
  audience: Audience,
) -> Bool {
  includes.parse(text, files) returns before
    and (outcome is none) == all_have(before, recommended.block, audience.servers)
    and if outcome is some(revised) {
      splice.adds_just(text, revised, recommended.lines)
        and includes.parse(revised.text, files) returns after
        and is_safe(before, after, recommended.block, audience)
        and gets_every_line(after, recommended.block, audience.servers)
        and gets_forwards(after, recommended.block, audience.servers)
    } else {
      gets_every_line(before, recommended.block, audience.servers)
        and gets_forwards(before, recommended.block, audience.servers)
    }
}

spec fn gets_every_line(blocks: [Block], recommended: Block, servers: [Host]) -> Bool {
  every server in servers {
    if hosts.applies(recommended, server) {
      every line in recommended.settings {
        resolve.first_match(blocks, server, resolve.slot_of(line.value))?.value == line.value
      }
    }
  }
}

spec fn gets_forwards(blocks: [Block], recommended: Block, servers: [Host]) -> Bool {
  has_no_forward(recommended)
    or servers.all(server => resolve.cleared_by(resolve.matching_lines(blocks, server)) is none)
}

spec fn has_no_forward(block: Block) -> Bool {
  block.settings.all(setting => not keywords.is_forward(setting.value.keyword))
}

spec fn is_safe(before: [Block], after: [Block], recommended: Block, audience: Audience) -> Bool {
  all_have(after, recommended, audience.servers)
    and audience.servers.all(server => gets_just(before, after, recommended, server))
    and audience.others.all(other => is_spared(before, after, other))
}

// Whether the host's settings are the same by the spec's rules, and also where ssh bends them.
spec fn is_spared(before: [Block], after: [Block], host: Host) -> Bool {
  has_same_settings(before, after, host)
    and has_same_settings(gaps.fillers(before), gaps.fillers(after), host)
}

spec fn all_have(blocks: [Block], recommended: Block, servers: [Host]) -> Bool {
  servers.all(server => is_in_effect(blocks, recommended, server))
}

// Whether every value that the recommended block gives the host is in effect.
spec fn is_in_effect(blocks: [Block], recommended: Block, host: Host) -> Bool {
  every slot: resolve.Slot {
    if resolve.first_match([recommended], host, slot) is some(wanted) {
      resolve.first_match(blocks, host, slot)?.value == wanted.value
    }
  }
}

// Whether each setting has the same values, in the same order.
spec fn has_same_settings(before: [Block], after: [Block], host: Host) -> Bool {
  every name: Text {
    resolve.values_in_effect(after, host, name) == resolve.values_in_effect(before, host, name)
  }
}

// Whether the host gets the recommended values, gains nothing else, and loses only the single
// values that they replace. Its other keys and forwards keep their order.
spec fn gets_just(before: [Block], after: [Block], recommended: Block, host: Host) -> Bool {
  every name: Text {
    is_merged(
      name,
      had: resolve.values_in_effect(before, host, name),
      wanted: resolve.values_in_effect([recommended], host, name),
      has: resolve.values_in_effect(after, host, name),
    )
  }
}

spec fn is_merged(name: Text, had: [Value], wanted: [Value], has: [Value]) -> Bool {
  if wanted.is_empty() { return has == had }
  if not keywords.accumulates(name) { return has == wanted }
  wanted.all(value => has.has(value))
    and has.filter(value => not wanted.has(value)) == had.filter(value => not wanted.has(value))
}

fn has_all(blocks: [Block], recommended: Block, host: Host) -> Bool {
  claim result == is_in_effect(blocks, recommended, host)

  current = resolve.winners(blocks, host)
  resolve.winners([recommended], host)
    .all((slot, wanted) => current.get(slot)?.value == wanted.value)
}

fn cleared_forwards(blocks: [Block], recommended: Block, servers: [Host]) -> Cleared? {
  claim (result is none) == would_get_forwards(blocks, recommended, servers)

  if not recommended.settings.any(line => keywords.is_forward(line.value.keyword)) { return none }
  alone = [recommended]
  for server in servers {
    wanted = resolve.winners(alone, server)
    is_recommended = wanted.has(resolve.clearing_slot)
    deciding = if is_recommended { wanted } else { resolve.winners(blocks, server) }
    if resolve.clearing_line(deciding) is some(place) {
      return Cleared { host: server.name, place, is_recommended }
    }
  }

  none
}

spec fn would_get_forwards(before: [Block], recommended: Block, servers: [Host]) -> Bool {
  has_no_forward(recommended) or servers.all(server => not would_clear(before, recommended, server))
}

// Wherever the block goes, its own ClearAllForwardings wins, or the file's if it has none.
spec fn would_clear(before: [Block], recommended: Block, host: Host) -> Bool {
  slot = resolve.clearing_slot
  winner =
    resolve.first_match([recommended], host, slot) else resolve.first_match(before, host, slot)
  winner is some(line) and line.value.is_yes()
}

// So one look at the old file is enough, whether it's left alone or revised safely.
proof fn clearing_is_foreseen(
  before: [Block],
  after: [Block],
  recommended: Block,
  servers: [Host],
) {
  require would_get_forwards(before, recommended, servers) and all_have(after, recommended, servers)
  require after == before or servers.all(server => gets_just(before, after, recommended, server))
  claim gets_forwards(after, recommended, servers)

  prove every server in servers {
    (resolve.cleared_by(resolve.matching_lines(after, server)) is not none)
      == would_clear(before, recommended, server)
  } by {
    resolve.one_line_decides_clearing(before, server)
    resolve.one_line_decides_clearing(after, server)
    resolve.one_line_decides_clearing([recommended], server)
  }
}

// Returns the index of the first of the member's own blocks that would override the recommendation
// from above it, or their number if none would. What an Include brings counts as part of its block.
fn lowest_place(
  own: [Block],
  files: Files,
  blocks: [Block],
  recommended: Block,
  servers: [Host],
) -> Size {
  alone = [recommended]
  rivals = servers.map(server => {
    current = resolve.winners(blocks, server)
    Set.of(resolve.winners(alone, server).filter_map((slot, wanted) => {
      rival = try current.get(slot)
      if rival.value != wanted.value { rival.place() } else { none }
    }))
  })

  for index, holder in own {
    if not servers.any(server => hosts.applies(holder, server)) { continue }
    for block in includes.follow([holder], files) {
      // A file may be included twice, and override the recommendation only the second time.
      for at, server in servers {
        if hosts.applies(block, server)
            and block.settings.any(line => rivals[at].has(line.place())) {
          return index
        }
      }
    }
  }

  own.size
}

// Returns the first other host whose settings differ.
fn check(before: [Block], after: [Block], recommended: Block, audience: Audience) -> Conflict? {
  claim (result is none) == is_safe(before, after, recommended, audience)
  claim if result is some(conflict) {
    audience.others.any(
      other => other.name == conflict.host and not is_spared(before, after, other)
    )
  }

  if not audience.servers.all(server => has_all(after, recommended, server)) {
    panic("the recommendation takes effect anywhere down to the lowest place")
  }

  if not audience.servers.all(server => keeps_the_rest(before, after, recommended, server)) {
    panic("a new block changes only the settings that it has")
  }

  fillers_before = gaps.fillers(before)
  fillers_after = gaps.fillers(after)
  for other in audience.others {
    found =
      conflict_for(other, before, after) else conflict_for(other, fillers_before, fillers_after)
    if found is not none { return found }
  }

  none
}

fn conflict_for(host: Host, before: [Block], after: [Block]) -> Conflict? {
  claim (result is none) == has_same_settings(before, after, host)
  claim if result is some(conflict) { conflict.host == host.name }

  had = resolve.effective(before, host)
  has = resolve.effective(after, host)
  if has == had {
    none
  } else {
    Conflict { host: host.name, changes: resolve.changes(had, has) }
  }
}

fn keeps_the_rest(before: [Block], after: [Block], recommended: Block, host: Host) -> Bool {
  claim if result { gets_just(before, after, recommended, host) }

  had = resolve.effective(before, host)
  wanted = resolve.effective([recommended], host)
  has = resolve.effective(after, host)
  names = had.keys() + wanted.keys() + has.keys()
  all_merge = names.all(
    name => merges(name, had.get(name) else [], wanted.get(name) else [], has.get(name) else [])
  )

  prove every name: Text {
    if all_merge {
      is_merged(name, had.get(name) else [], wanted.get(name) else [], has.get(name) else [])
    }
  } by {
    cases names.has(name)
  }

  all_merge
}

fn merges(name: Text, had: [Value], wanted: [Value], has: [Value]) -> Bool {
  claim result == is_merged(name, had, wanted, has)

  if not keywords.accumulates(name) {
    return has == if wanted.is_empty() { had } else { wanted }
  }

  added = Set.of(wanted)
  Set.of(has).has_all(added)
    and has.filter(value => not added.has(value)) == had.filter(value => not added.has(value))
}

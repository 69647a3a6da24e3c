// Sorts the hosts into those that a revision is meant for and those that it mustn't touch.
import ./config { Block, Pattern, Value }
import ./hosts { Host }
import ./jumps
import ./syntax { Word }

// `servers` has each name that the recommending server goes by.
pub data Audience { servers: List<Host>, others: List<Host> }

pub type AudienceError = no_server | not_covered(Word) | server_is_kept(Word)

// A revision may add this block, so each host has to be looked up in it.
const catch_all = Block { patterns: [Pattern { glob: ['*'], is_negated: false }], line: 0 }

// Whether nobody is left out, and each host is on the right side. The server's names are
// `server_names`, and those that `recommended` gives in full and applies to. The others are the
// rest of those that any file gives in full or jumps through, and `kept_names`.
pub spec fn Audience.is_complete(
  self,
  blocks: [Block],
  recommended: Block,
  server_names: [Word],
  kept_names: [Word],
) -> Bool {
  not @servers.is_empty()
    and server_names.all(name => has_host(@servers, name))
    and kept_names.all(name => has_host(@others, name))
    and (every name: Word {
      if hosts.is_listed(blocks, name) or hosts.is_listed([recommended], name) {
        has_host(@servers, name) or has_host(@others, name)
      }
    })
    and (every name: Word {
      if is_jump_host(blocks + [recommended], name) {
        has_host(@servers, name) or has_host(@others, name)
      }
    })
    and @servers.all(host => is_server(host, recommended, server_names))
    and @others.all(host => not is_server(host, recommended, server_names))
    and @servers.all(host => host.looked_up_in == blocks + [recommended, catch_all])
    and @others.all(host => host.looked_up_in == blocks + [recommended, catch_all])
}

spec fn is_jump_host(blocks: [Block], name: Word) -> Bool {
  opaque
  blocks.any(block => block.settings.any(setting => jumps.hosts_of(setting.value).has(name)))
}

spec fn has_host(group: [Host], name: Word) -> Bool { group.any(host => host.name == name) }

spec fn is_server(host: Host, recommended: Block, server_names: [Word]) -> Bool {
  hosts.applies(recommended, host)
    and (hosts.is_listed([recommended], host.name) or server_names.has(host.name))
}

pub fn gather(
  blocks: [Block],
  recommended: Block,
  server_names: [Word],
  kept_names: [Word],
) -> Audience {
  claim if succeeds {
    result.is_complete(blocks, recommended, server_names, kept_names)
  }

  recommended_names = hosts.listed_names([recommended])
  listed = recommended_names + server_names + hosts.listed_names(blocks) + kept_names
  names = with_jump_hosts(listed, blocks + [recommended])
  var audience = Audience { servers: [], others: [] }
  for done, host in hosts.look_up(names, blocks + [recommended, catch_all]) {
    // Each name so far is on one side or the other, and on the one that the member asked for.
    invariant every name in names[..done] {
      (has_host(audience.servers, name) or has_host(audience.others, name))
        and (not server_names.has(name) or has_host(audience.servers, name))
        and (not kept_names.has(name) or has_host(audience.others, name))
    }

    is_covered = hosts.applies(recommended, host)
    if server_names.has(host.name) and not is_covered { fail AudienceError.not_covered(host.name) }

    if is_covered and (recommended_names.has(host.name) or server_names.has(host.name)) {
      if kept_names.has(host.name) { fail AudienceError.server_is_kept(host.name) }
      audience.servers.push(host)
    } else {
      audience.others.push(host)
    }
  }

  if audience.servers.is_empty() { fail AudienceError.no_server }
  audience
}

fn with_jump_hosts(names: [Word], blocks: [Block]) -> List<Word> {
  claim every name: Word {
    result.has(name) == (names.has(name) or is_jump_host(blocks, name))
  }

  hops = blocks.flat_map(block => block.settings.flat_map(setting => jumps.hosts_of(setting.value)))
  prove every name: Word { hops.has(name) == is_jump_host(blocks, name) }

  Set.of(names + hops).keys()
}

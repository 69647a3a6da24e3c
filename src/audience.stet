// Sorts the hosts into those that a revision is meant for and those that it mustn't touch.
import ./config { Block, Pattern }
import ./hosts { Host }
import ./syntax { Word }

// `servers` has each name that the recommending server goes by.
pub data Audience { servers: List<Host>, others: List<Host> }

pub type AudienceError = no_server | not_covered(Word) | server_is_kept(Word)

// A revision may add this block, so each host has to be looked up in it.
const catch_all = Block { patterns: [Pattern { glob: ['*'], is_negated: false }], line: 0 }

// The server's names are those that `recommended` gives in full, and `server_names`. The others are
// the rest of those that `blocks` gives in full, and `kept_names`.
pub fn gather(
  blocks: [Block],
  recommended: Block,
  server_names: [Word],
  kept_names: [Word],
) -> Audience {
  recommended_names = hosts.listed_names([recommended])
  names = Set.of(recommended_names + server_names + hosts.listed_names(blocks) + kept_names).keys()
  var audience = Audience { servers: [], others: [] }
  for host in hosts.look_up(names, blocks + [recommended, catch_all]) {
    is_covered = hosts.applies(recommended, host)
    if server_names.has(host.name) and not is_covered { fail AudienceError.not_covered(host.name) }

    if is_covered and (recommended_names.has(host.name) or server_names.has(host.name)) {
      if kept_names.has(host.name) { fail AudienceError.server_is_kept(host.name) }
      audience.servers.push(host)
    } else {
      audience.others.push(host)
    }
  }

  if audience.servers.is_empty() { fail AudienceError.no_server }
  audience
}

// Decides which blocks apply to a host. fnmatch matches single patterns, and negation is done here.
import ./config { Block, Pattern }
import ./fnmatch { Fnmatch }
import ./syntax { Word }

// A name, and the patterns that fnmatch found to match it. It can only answer for the blocks that
// it was looked up in.
pub type Host {
  pub readonly name: Word,
  pub readonly matched: Set<Word>,
  pub readonly looked_up_in: ProofOnly<List<Block>>,
}

pub fn look_up(names: [Word], blocks: [Block]) -> List<Host> {
  claim result.size == names.size
  claim every index, host in result { host.name == names[index] and host.looked_up_in == blocks }

  // fnmatch is asked about every pattern, and each host has just the matches that it reported.
  claim any Fnmatch.match_all(asked_globs, asked_names) returned answers {
    asked_names == names
      and has_every_pattern(asked_globs, blocks)
      and every index, host in result {
        every at, glob in asked_globs { host.matched.has(glob) == answers[index].has(at) }
      }
  }

  globs = globs_of(blocks)
  var found = List<Host>()
  for index, positions in Fnmatch.match_all(globs, names) {
    matched = Set.of(positions.map(at => globs[at]))
    found.push(Host { name: names[index], matched, looked_up_in: proof_only(blocks) })
  }

  found
}

spec fn has_every_pattern(globs: [Word], blocks: [Block]) -> Bool {
  blocks.all(block => block.patterns.all(pattern => globs.has(pattern.glob)))
    and blocks.all(
      block => block.within().all(line => line.all(pattern => globs.has(pattern.glob)))
    )
}

fn globs_of(blocks: [Block]) -> List<Word> {
  claim has_every_pattern(result, blocks) and result.all_distinct(glob => glob)

  var globs = Set<Word>()
  for done, block in blocks {
    invariant has_every_pattern(globs.keys(), blocks[..done])

    add_globs(edit globs, block.patterns)
    for at, line in block.within() {
      invariant has_every_pattern(globs.keys(), blocks[..done])
      invariant block.patterns.all(pattern => globs.has(pattern.glob))
      invariant block.within()[..at].all(each => each.all(pattern => globs.has(pattern.glob)))

      add_globs(edit globs, line)
    }
  }

  globs.keys()
}

fn add_globs(edit globs: Set<Word>, patterns: [Pattern]) {
  claim patterns.all(pattern => globs.has(pattern.glob))
  claim every glob: Word {
    if (old globs).has(glob) { globs.has(glob) }
  }

  for pattern in patterns { globs.add(pattern.glob) }
}

// This runs for each block and each host, where a call would add a quarter to a large file's time.
pub inline fn applies(block: Block, host: Host) -> Bool {
  claim result
    == (matches(block.patterns, host) and every line in block.within() { matches(line, host) })

  matches(block.patterns, host) and is_reached(block, host)
}

// Whether the block of every Include that leads to this one takes in the host.
fn is_reached(block: Block, host: Host) -> Bool {
  block.within().all(patterns => matches(patterns, host))
}

// Whether a Host line with these patterns takes in the host.
inline fn matches(patterns: [Pattern], host: Host) -> Bool {
  // A negated pattern keeps a host out, wherever it is on the line.
  claim every pattern in patterns {
    if pattern.is_negated and host.matched.has(pattern.glob) { not result }
  }

  // Otherwise one matching pattern is enough, and the lines above the first Host need none.
  claim if patterns.all(pattern => not (pattern.is_negated and host.matched.has(pattern.glob))) {
    result == (patterns.is_empty() or patterns.any(pattern => host.matched.has(pattern.glob)))
  }

  var is_included = patterns.is_empty()
  for pattern in patterns {
    if not host.matched.has(pattern.glob) { continue }
    if pattern.is_negated { return false }
    is_included = true
  }

  is_included
}

pub fn patterns_of(blocks: [Block]) -> List<Pattern> { blocks.flat_map(block => block.patterns) }

const wildcards = ascii_set("*?[")

pub fn has_wildcard(glob: [u8]) -> Bool { glob.find_in(wildcards) is not none }

// Whether a Host line gives this name in full, even to exclude it.
pub spec fn is_listed(blocks: [Block], name: Word) -> Bool {
  name.all(byte => byte is not '*' | '?' | '[')
    and blocks.any(block => block.patterns.any(pattern => pattern.glob == name))
}

// Returns each listed name once, in the order of the file.
pub fn listed_names(blocks: [Block]) -> List<Word> {
  claim every name: Word { result.has(name) == is_listed(blocks, name) }

  globs = patterns_of(blocks).map(pattern => pattern.glob)
  Set.of(globs.filter(glob => not has_wildcard(glob))).keys()
}

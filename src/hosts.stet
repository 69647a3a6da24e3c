// Decides which blocks apply to a host. fnmatch matches single patterns, and negation is done here.
import ./config { Block, Pattern }
import ./fnmatch { Fnmatch }
import ./syntax { Word }

// A name, and the patterns that fnmatch found to match it. It can only answer for the blocks that
// it was looked up in.
pub type Host { pub readonly name: Word, pub readonly matched: Set<Word> }

pub fn look_up(names: [Word], blocks: [Block]) -> List<Host> {
  globs = Set.of(patterns_of(blocks).map(pattern => pattern.glob)).keys()
  var found = List<Host>()
  for index, positions in Fnmatch.match_all(globs, names) {
    found.push(Host { name: names[index], matched: Set.of(positions.map(at => globs[at])) })
  }

  found
}

pub fn applies(block: Block, host: Host) -> Bool {
  // A negated pattern keeps a host out, wherever it is on the line.
  claim every pattern in block.patterns {
    if pattern.is_negated and host.matched.has(pattern.glob) { not result }
  }

  // Otherwise one matching pattern is enough, and the lines above the first Host need none.
  claim if block.patterns.all(
    pattern => not (pattern.is_negated and host.matched.has(pattern.glob))
  ) {
    result
      == (block.patterns.is_empty()
        or block.patterns.any(pattern => host.matched.has(pattern.glob)))
  }

  var is_included = block.is_preamble()
  for pattern in block.patterns {
    if not host.matched.has(pattern.glob) { continue }
    if pattern.is_negated { return false }
    is_included = true
  }

  is_included
}

pub fn patterns_of(blocks: [Block]) -> List<Pattern> { blocks.flat_map(block => block.patterns) }

const wildcards = ascii_set("*?[")

pub fn has_wildcard(glob: [u8]) -> Bool { glob.find_in(wildcards) is not none }

// Returns each host that a Host line names in full, even to exclude it, in the order of the file.
pub fn listed_names(blocks: [Block]) -> List<Word> {
  globs = patterns_of(blocks).map(pattern => pattern.glob)
  Set.of(globs.filter(glob => not has_wildcard(glob))).keys()
}

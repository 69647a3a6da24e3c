// Puts the lines of included files in the place of each Include.
import ./config { Block, Origin, ParseError, Pattern, Setting }
import ./hosts { Host, applies }
import ./resolve { matching_lines }
import ./syntax { Word }

// A file that a path names, or the reason that the path or the file can't be used.
pub type Found = file(name: Text, text: List<u8>) | unusable(Text)

// What each word of each Include line brings, in order. A path means the same in every file.
pub type Files = Map<Word, List<Found>>

// How many files an included one may be below the member's own, as in ssh.
const max_levels = 16

// The blocks of each file that an Include names, with their own Includes left as they are.
spec fn named_by(include: Setting, files: Files) -> [Block] {
  include.value.words.flat_map(word => blocks_of(files.get(word) else []))
}

spec fn blocks_of(matches: [Found]) -> [Block] { matches.flat_map(found => blocks_in(found)) }

spec fn blocks_in(found: Found) -> [Block] {
  if found is :file(name, text) and config.parse(text, name) returns blocks { blocks } else { [] }
}

// A host gets the lines of each block that applies to it, and in the place of an Include, those
// that it gets from the included files. So nothing comes by way of any other block.
spec fn lines_for(host: Host, blocks: [Block], files: Files, levels: Int) -> [Setting] {
  decreases (max(levels, 0), 1, blocks.size)

  last = blocks.last() else return []
  lines_for(host, blocks[..blocks.size - 1], files, levels)
    + if applies(last, host) { lines_from(host, last.settings, files, levels) } else { [] }
}

spec fn lines_from(host: Host, lines: [Setting], files: Files, levels: Int) -> [Setting] {
  decreases (max(levels, 0), 0, lines.size)

  last = lines.last() else return []
  earlier = lines_from(host, lines[..lines.size - 1], files, levels)
  if not last.is_include() { return earlier + [last] }
  if levels <= 0 { return earlier }
  earlier + lines_for(host, named_by(last, files), files, levels - 1)
}

// What can name a host.
spec type Part = pattern(Pattern) | line(Setting)

spec fn has_part(block: Block, part: Part) -> Bool {
  match part {
    :pattern(pattern) => block.patterns.has(pattern)
    :line(line) => block.settings.has(line) and not line.is_include()
  }
}

// Whether these blocks have the part, or any file that they lead to, whichever hosts they apply to.
spec fn is_anywhere(part: Part, blocks: [Block], files: Files, levels: Int) -> Bool {
  decreases (max(levels, 0), 1, blocks.size)

  last = blocks.last() else return false
  is_anywhere(part, blocks[..blocks.size - 1], files, levels)
    or has_part(last, part)
    or is_brought(part, last.settings, files, levels)
}

spec fn is_brought(part: Part, lines: [Setting], files: Files, levels: Int) -> Bool {
  decreases (max(levels, 0), 0, lines.size)

  last = lines.last() else return false
  is_brought(part, lines[..lines.size - 1], files, levels)
    or (last.is_include()
      and levels > 0
      and is_anywhere(part, named_by(last, files), files, levels - 1))
}

spec fn is_in(part: Part, blocks: [Block]) -> Bool { blocks.any(block => has_part(block, part)) }

// Returns the blocks of a file and of all that it includes, in the order that they're read.
pub fn parse(text: [u8], files: Files) -> List<Block> { follow(config.parse(text), files) }

// Returns the blocks with each Include followed. One that holds an Include is split into several,
// which all have its Host line.
pub fn follow(take blocks: List<Block>, files: Files, levels: Int = max_levels) -> List<Block> {
  claim if succeeds {
    every host: Host {
      matching_lines(result, host) == lines_for(host, old blocks, files, levels)
    }
  }

  // No file's Host line or ProxyJump is lost, so each host that one names can be protected.
  claim if succeeds {
    every part: Part {
      is_in(part, result) == is_anywhere(part, old blocks, files, levels)
    }
  }

  if not blocks.any(has_include) {
    prove every part: Part {
      is_in(part, blocks) == is_anywhere(part, blocks, files, levels)
    } by {
      plain_blocks_have_all(part, blocks, files, levels)
    }

    prove every host: Host {
      matching_lines(blocks, host) == lines_for(host, blocks, files, levels)
    } by {
      plain_blocks_stay(host, blocks, files, levels)
    }

    return blocks
  }

  var followed = List<Block>()
  for block in take blocks {
    if has_include(block) {
      followed.append(split(block, files, levels))
    } else {
      prove every host: Host {
        lines_from(host, block.settings, files, levels) == block.settings
      } by {
        plain_lines_stay(host, block.settings, files, levels)
      }

      prove every part: Part { not is_brought(part, block.settings, files, levels) } by {
        plain_lines_bring_nothing(part, block.settings, files, levels)
      }

      followed.push(block)
    }
  }

  followed
}

fn has_include(block: Block) -> Bool { block.settings.any(setting => setting.is_include()) }

fn split(block: Block, files: Files, levels: Int) -> List<Block> {
  claim if succeeds {
    every host: Host {
      matching_lines(result, host)
        == if applies(block, host) { lines_from(host, block.settings, files, levels) } else { [] }
    }
  }

  claim if succeeds {
    every part: Part {
      is_in(part, result)
        == (has_part(block, part) or is_brought(part, block.settings, files, levels))
    }
  }

  // This comes first, so that its names are listed even if it has no line of its own.
  holder = Block { ..block, settings: [] }
  var parts: List<Block> = [holder]
  for done, setting in block.settings {
    invariant every part: Part {
      is_in(part, parts)
        == (has_part(Block { ..block, settings: block.settings[..done] }, part)
          or is_brought(part, block.settings[..done], files, levels))
    }

    if setting.is_include() {
      included = follow(brought_by(setting, files, levels), files, levels - 1)
      parts.append(all_inside(holder, included))
    } else {
      parts.push(Block { ..holder, settings: [setting] })
    }
  }

  parts
}

// Returns the blocks of each file that the line names, with their own Includes left as they are.
fn brought_by(include: Setting, files: Files, levels: Int) -> List<Block> {
  claim if succeeds { result == named_by(include, files) }

  // The limit never cuts a file off in silence.
  claim if succeeds and levels <= 0 { result.is_empty() }

  var blocks = List<Block>()
  for word in include.value.words {
    spec earlier = blocks
    matches = files.get(word) else panic("every Include's paths have been looked up")
    for at, found in matches {
      invariant blocks == earlier + blocks_of(matches[..at])

      match found {
        :unusable(reason) => fail mistake(include, reason)
        :file(name, _) if levels <= 0 => {
          fail mistake(include, "{name} is more than {max_levels} files deep, as in a loop")
        }
        :file(name, text) => blocks.append(config.parse(text, name))
      }
    }
  }

  blocks
}

fn mistake(include: Setting, reason: Str) -> ParseError {
  ParseError { place: include.place(), reason: "can't follow Include: {reason}" }
}

fn all_inside(holder: Block, included: [Block]) -> List<Block> {
  claim every host: Host {
    matching_lines(result, host)
      == if applies(holder, host) { matching_lines(included, host) } else { [] }
  }

  claim every part: Part {
    (has_part(holder, part) or is_in(part, result))
      == (has_part(holder, part) or is_in(part, included))
  }

  var blocks = List<Block>()
  for done, inner in included {
    invariant every part: Part {
      (has_part(holder, part) or is_in(part, blocks))
        == (has_part(holder, part) or is_in(part, included[..done]))
    }

    blocks.push(inside(holder, inner))
  }

  blocks
}

// The lines above an included file's first Host line belong to the block that holds the Include.
fn inside(holder: Block, inner: Block) -> Block {
  claim result.settings == inner.settings
  claim every host: Host {
    applies(result, host) == (applies(holder, host) and applies(inner, host))
  }

  if inner.is_preamble() {
    origin = Origin { file: holder.file(), within: holder.within() + inner.within() }
    Block { ..holder, settings: inner.settings, origin: Box.of(origin) }
  } else {
    within = holder.within() + [holder.patterns] + inner.within()
    Block { ..inner, origin: Box.of(Origin { file: inner.file(), within }) }
  }
}

// Where there's no Include, a host gets just the lines of the blocks that apply to it.
proof fn plain_blocks_stay(host: Host, blocks: [Block], files: Files, levels: Int) {
  require blocks.all(block => block.settings.all(line => not line.is_include()))
  claim lines_for(host, blocks, files, levels) == matching_lines(blocks, host)

  if blocks.last() is some(last) {
    plain_blocks_stay(host, blocks[..blocks.size - 1], files, levels)
    plain_lines_stay(host, last.settings, files, levels)
  }
}

proof fn plain_lines_stay(host: Host, lines: [Setting], files: Files, levels: Int) {
  require lines.all(line => not line.is_include())
  claim lines_from(host, lines, files, levels) == lines

  if not lines.is_empty() {
    plain_lines_stay(host, lines[..lines.size - 1], files, levels)
  }
}

proof fn plain_blocks_have_all(part: Part, blocks: [Block], files: Files, levels: Int) {
  require blocks.all(block => block.settings.all(line => not line.is_include()))
  claim is_anywhere(part, blocks, files, levels) == is_in(part, blocks)

  if blocks.last() is some(last) {
    plain_blocks_have_all(part, blocks[..blocks.size - 1], files, levels)
  }
}

proof fn plain_lines_bring_nothing(part: Part, lines: [Setting], files: Files, levels: Int) {
  require lines.all(line => not line.is_include())
  claim not is_brought(part, lines, files, levels)

  if not lines.is_empty() {
    plain_lines_bring_nothing(part, lines[..lines.size - 1], files, levels)
  }
}

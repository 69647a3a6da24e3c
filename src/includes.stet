// Puts the lines of included files in the place of each Include.
import ./config { Block, ParseError, Setting }
import ./syntax { Word }

// A file that a path names, or the reason that the path or the file can't be used.
pub type Found = file(name: Text, text: List<u8>) | unusable(Text)

// What each word of each Include line brings, in order. A path means the same in every file.
pub type Files = Map<Word, List<Found>>

// How many files an included one may be below the member's own, as in ssh.
const max_levels = 16

// Returns the blocks of a file and of all that it includes, in the order that they're read.
pub fn parse(text: [u8], files: Files) -> List<Block> { follow(config.parse(text), files) }

// Returns the blocks with each Include followed. One that holds an Include is split into several,
// which all have its Host line.
pub fn follow(take blocks: List<Block>, files: Files, levels: Int = max_levels) -> List<Block> {
  if not blocks.any(has_include) { return blocks }
  var followed = List<Block>()
  for block in take blocks {
    if has_include(block) {
      followed.append(split(block, files, levels))
    } else {
      followed.push(block)
    }
  }

  followed
}

fn has_include(block: Block) -> Bool { block.settings.any(setting => setting.is_include()) }

fn split(block: Block, files: Files, levels: Int) -> List<Block> {
  // This comes first, so that its names are listed even if it has no line of its own.
  holder = Block { ..block, settings: [] }
  var parts: List<Block> = [holder]
  for setting in block.settings {
    if setting.is_include() {
      included = follow(brought_by(setting, files, levels), files, levels - 1)
      parts.append(included.map(inner => inside(holder, inner)))
    } else {
      parts.push(Block { ..holder, settings: [setting] })
    }
  }

  parts
}

// Returns the blocks of each file that the line names, with their own Includes left as they are.
fn brought_by(include: Setting, files: Files, levels: Int) -> List<Block> {
  var blocks = List<Block>()
  for word in include.value.words {
    matches = files.get(word) else panic("every Include's paths have been looked up")
    for found in matches {
      match found {
        :unusable(reason) => fail mistake(include, reason)
        :file(name, _) if levels <= 0 => {
          fail mistake(include, "{name} is more than {max_levels} files deep, as in a loop")
        }
        :file(name, text) => blocks.append(config.parse(text, name))
      }
    }
  }

  blocks
}

fn mistake(include: Setting, reason: Str) -> ParseError {
  ParseError { line: include.line, file: include.file, reason: "can't follow Include: {reason}" }
}

// The lines above an included file's first Host line belong to the block that holds the Include.
fn inside(holder: Block, inner: Block) -> Block {
  if inner.is_preamble() {
    Block { ..holder, settings: inner.settings, within: holder.within + inner.within }
  } else {
    Block { ..inner, within: holder.within + [holder.patterns] + inner.within }
  }
}

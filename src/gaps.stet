// Where OpenSSH 9.2 bends the rule that the first value wins. If the first line for some keywords
// leaves part of the setting open, a later one fills that gap.
import ./config { Block, Value }
import ./values

// Returns the file with just the lines that ssh may take even though an earlier one wins.
pub fn fillers(blocks: [Block]) -> List<Block> {
  blocks
    .map(block => Block {
      ..block,
      settings: block.settings.filter(line => fills_a_gap(line.value)),
    })
    .filter(block => not block.settings.is_empty())
}

// The first such value for a keyword is the one that counts.
fn fills_a_gap(value: Value) -> Bool {
  match (value.keyword[..], value.words) {
    ("ForwardAgent", [socket]) => not values.is_flag(socket)
    ("RekeyLimit", [_, time]) => time != "none"
    ("ConnectTimeout" | "ForwardX11Timeout" | "ServerAliveInterval", [time]) => time != "none"
    else => false
  }
}

import ./config { Place }
import ./display
import ./hosts

// Lines are written with a semicolon between them, and each path names one file.
fn followed(own: Str, others: [(Str, Str)]) -> List<Block> {
  var files: Files = Map()
  for (name, text) in others {
    files[name.bytes] = [:file(name, text.replace("; ", "\n").bytes)]
  }

  parse(own.replace("; ", "\n"), files)
}

fn lines_of(blocks: [Block], name: Str) -> List<Text> {
  host = hosts.look_up([copy name.bytes], blocks)[0]
  blocks
    .filter(block => hosts.applies(block, host))
    .flat_map(
      block => block.settings.map(line => "{display.place(line.place())} {display.heading(block)}")
    )
}

test "the block that holds an Include has each file's top lines, and goes on after it" {
  blocks = followed("Host a*; Port 1; INCLUDE x y; Port 2", [
    ("x", "Port 3; Host ab; Port 4"),
    ("y", "Port 5; Host none"),
  ])
  expect lines_of(blocks, "ab")
    == ["2 Host a*", "x:1 Host a*", "x:3 Host ab", "y:1 Host a*", "4 Host a*"]
  expect lines_of(blocks, "a") == ["2 Host a*", "x:1 Host a*", "y:1 Host a*", "4 Host a*"]
}

test "an included block needs the block of every Include that leads to it" {
  blocks = followed("Host a??; Include x", [
    ("x", "Host ?b?; Include top"),
    ("top", "Include y"),
    ("y", "Port 1; Host ??c; Port 2"),
  ])
  expect lines_of(blocks, "abc") == ["y:1 Host ?b?", "y:3 Host ??c"]
  expect lines_of(blocks, "ab-") == ["y:1 Host ?b?"]
  expect lines_of(blocks, each("-bc", "a-c")).is_empty()
}

test "names are listed in the order that they're read, even where their block can't apply" {
  blocks = followed("Host a !b; Include x; Host d", [("x", "Host c b")])
  expect hosts.listed_names(blocks).map(name => name.utf8_lossy()) == ["a", "b", "c", "d"]
}

test "a file may be 16 below the member's own, and no more" {
  names = List.filled_by(18, level => "f{level}")
  includes = names.map(name => "Include {name}")
  var chain = List<(Str, Str)>()
  for level in 0..17 { chain.push((names[level], includes[level + 1])) }
  chain.push(("f17", "Port 1"))
  expect lines_of(followed("Include f2", chain), "a") == ["f17:1 (top of file)"]
  expect followed("Include f1", chain) fails ParseError {
    place: Place { file: "f16", line: 1 },
    ..,
  }
}

test "a mistake in an included file is reported with its name" {
  line = each("Match all", "CanonicalizeHostname yes", "SendEnv -A", "User 'ann")
  expect followed("Host !*; Include x", [("x", "; ; {line}")]) fails ParseError {
    place: Place { file: "x", line: 3 },
    ..,
  }
}

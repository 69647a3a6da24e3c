// Compares the program with a slow model that's written from the spec, on generated files.
import ./audience
import ./config
import ./explain
import ./hosts
import ./includes
import ./recommendation
import ./resolve
import ./revision
import ./syntax { Word }

// With few names, patterns and values, blocks often overlap.
table Name | text: Str {
  tilde    | "tilde"
  tea      | "tea"
  mail     | "mail"
}

table Glob | text: Str | matches: [Name] {
  tilde    | "tilde"   | [:tilde]
  tea      | "tea"     | [:tea]
  mail     | "mail"    | [:mail]
  t_star   | "t*"      | [:tilde, :tea]
  has_i    | "*i?*"    | [:tilde, :mail]
  star     | "*"       | [:tilde, :tea, :mail]
}

table Line | text: Str                 | setting: Str | adds: Bool {
  ann      | "User ann"                | "user"       | false
  bob      | "User bob"                | "user"       | false
  port     | "Port 2"                  | "port"       | false
  jump     | "ProxyJump gate"          | "proxy"      | false
  command  | "ProxyCommand gate"       | "proxy"      | false
  key_a    | "IdentityFile a"          | "key"        | true
  key_b    | "IdentityFile b"          | "key"        | true
  forward  | "DynamicForward 1"        | "forward"    | true
  clear    | "ClearAllForwardings yes" | "clear"      | false
  no_clear | "ClearAllForwardings no"  | "clear"      | false
}

type Lines = List<Line> where it.size <= 4
data Section { first: Glob, second: Glob?, except: Glob?, lines: Lines }
type Sections = List<Section> where it.size <= 5

fn Section.covers(self, name: Name) -> Bool {
  is_named = @first.matches.has(name) or (@second is some(glob) and glob.matches.has(name))
  is_named and not (@except is some(excluded) and excluded.matches.has(name))
}

fn Section.heading(self) -> Text {
  var heading = "Host {@first.text}"
  if @except is some(glob) { heading.add(" !{glob.text}") }
  if @second is some(glob) { heading.add(" {glob.text}") }
  heading
}

fn Section.written(self) -> Text { "# About {@first.text}\n{@heading()}\n{written(@lines)}" }

fn written(lines: [Line]) -> Text { lines.map(line => "\t{line.text} \n").join("") }

fn file_of(top: Lines, sections: [Section]) -> Text {
  written(top) + sections.map(section => section.written()).join("")
}

// The top of the file acts as a block for every host.
fn all_sections(top: Lines, sections: [Section]) -> List<Section> {
  [Section { first: :star, second: none, except: none, lines: top }] + sections
}

// Returns the lines in effect, sorted by setting.
fn model(sections: [Section], name: Name) -> List<Line> {
  var kept = List<Line>()
  for line in sections.filter(section => section.covers(name)).flat_map(section => section.lines) {
    is_taken = if line.adds { kept.has(line) } else { kept.any(had => had.setting == line.setting) }
    if not is_taken { kept.push(line) }
  }

  kept.sorted_by(line => line.setting)
}

// Returns the same, as the program reads it.
fn actual(text: [u8], name: Name, files: includes.Files = Map()) -> List<Line> {
  blocks = includes.parse(text, files)
  host = hosts.look_up([copy name.text.bytes], blocks)[0]
  values = resolve.effective(blocks, host).values().flat_map(group => group)
  lines = values.map(value => {
    said = "{value.keyword} {value.words[0].utf8_lossy()}"
    Line.all.first_where(line => line.text == said) else panic("an unknown line")
  })

  lines.sorted_by(line => line.setting)
}

test "each host's settings agree with the model" (top: Lines, sections: Sections, name: Name) {
  expect actual(file_of(top, sections), name) == model(all_sections(top, sections), name)
}

// A line that applies to a host, with its place and its block as explain writes them.
data Traced { line: Line, place: Text, heading: Text }

fn traced_lines(top: Lines, sections: [Section], name: Name) -> List<Traced> {
  var found = List<Traced>(), number = 0
  for index, section in all_sections(top, sections) {
    heading = if index == 0 { "(top of file)" } else { section.heading() }
    if index > 0 { number += 2 }
    for line in section.lines {
      number += 1
      if section.covers(name) { found.push(Traced { line, place: "{number}", heading }) }
    }
  }

  found
}

// Returns the rows that explain should print, with single spaces. Those of a setting are together.
fn model_rows(lines: [Traced]) -> List<Text> {
  List
    .filled_by(lines.size, at => at)
    .sorted_by(at => lines.find_where(other => other.line.setting == lines[at].line.setting) else 0)
    .map(at => model_row(lines, at))
}

// This goes by position, since a file that's included twice has two lines at each place.
fn model_row(lines: [Traced], at: Int) -> Text {
  row = lines[at]
  rival = lines[..at].first_where(other => if row.line.adds {
    other.line == row.line
  } else {
    other.line.setting == row.line.setting
  })

  clearing = lines.first_where(other => other.line.setting == "clear")
  effect = match rival {
    some(first) if first.line == row.line => "repeats line {first.place}"
    some(first) => "overridden by line {first.place}"
    none if row.line is :forward and clearing is some(by) and by.line is :clear =>
      "cleared by line {by.place}"
    none => if row.line.adds { "adds" } else { "wins" }
  }

  row.line.text.replace(" ", " {row.place} {row.heading} {effect} ")
}

test "explain's whole report agrees with the model" (top: Lines, sections: Sections, name: Name) {
  rows = model_rows(traced_lines(top, sections, name))
  expected: List<Text> = if rows.is_empty() {
    ["No line applies to {name.text}."]
  } else {
    ["Settings for {name.text}:", "SETTING LINE BLOCK EFFECT VALUE"] + rows
  }

  blocks = config.parse(file_of(top, sections))
  report = explain.report(blocks, hosts.look_up([copy name.text.bytes], blocks)[0])
  expect report.lines().map(line => line.words().list().join(" ")) == expected
}

// The server is tilde. `wide` is a second pattern, which may take in the other two.
fn check_revision(top: Lines, sections: [Section], wide: Glob?, lines: Lines) {
  advice = Section { first: :tilde, second: wide, except: none, lines }
  servers = Name.all.filter(name => name is :tilde or wide?.text == name.text)
  others = Name.all.filter(name => not servers.has(name))
  before = all_sections(top, sections)
  wanted = model([advice], :tilde)
  if not lines.all(line => wanted.has(line)) {
    expect recommendation.parse(advice.written()) fails config.ParseError { .. }
    return
  }

  safe_files = List
    .filled_by(before.size + 1, at => before[..at] + [advice] + before[at..])
    .filter(
      after => servers.all(name => wanted.all(line => model(after, name).has(line)))
        and others.all(name => model(after, name) == model(before, name))
    )

  text = file_of(top, sections)
  recommended = recommendation.parse(advice.written())
  var kept = List<Word>()
  for name in others { kept.push(name.text.bytes) }
  everyone = audience.gather(config.parse(text), recommended.block, [], kept)
  is_cleared =
    wanted.has(:forward) and servers.any(name => model([advice] + before, name).has(:clear))
  outcome = revision.revise(text, Map(), recommended, everyone) catch e {
    match e {
      revision.Conflict(_) => expect safe_files.is_empty() and not is_cleared
      revision.Cleared(_) => expect is_cleared
      config.ParseError(mistake) => fail mistake
    }

    return
  }

  expect not is_cleared
  revised = outcome?.text else text.bytes
  for name in others { expect actual(revised, name) == model(before, name) }
  for name in servers {
    // The server gains the recommended lines, and only loses the values that those replace.
    unreplaced = model(before, name)
      .filter(had => had.adds or not wanted.any(line => line.setting == had.setting))
    expect Set.of(actual(revised, name)) == Set.of(wanted + unreplaced)
  }
}

test "a revision is safe, and is only refused if no place is" (
  top: Lines,
  sections: Sections,
  wide: Glob?,
  first: Line,
  second: Line?,
) {
  check_revision(top, sections, wide, if second is some(line) { [first, line] } else { [first] })
}

// Random files seldom have just one safe place, so this tries every small one.
test "for every file of three short blocks, a revision is safe, and is only refused if no place is" {
  var choices = List<Section>()
  for glob in [Glob.tilde, :mail, :star] {
    for line in [Line.ann, :bob, :key_a, :key_b] {
      choices.push(Section { first: glob, second: none, except: none, lines: [line] })
    }
  }

  for first in choices {
    for second in choices {
      for third in choices {
        check_revision([], [first, second, third], :has_i, [:bob, :key_a])
      }
    }
  }
}

// Each file may include those after it, so there's no loop.
type Item = line(Line) | host(Glob, Glob?) | include_next | include_rest
type Items = List<Item> where it.size <= 6
data Tree { own: Items, upper: Items, lower: Items }

const file_names: List<Text> = ["own", "upper", "lower", "empty"]

fn Item.targets(self, level: Int) -> List<Int> {
  match self {
    :include_next => [level + 1]
    :include_rest => List.filled_by(file_names.size - level - 1, at => level + 1 + at)
    else => []
  }
}

fn Item.section(self) -> Section? {
  :host(first, except) = self else return none
  Section { first, second: none, except, lines: [] }
}

fn text_of(items: [Item], level: Int) -> Text {
  items
    .map(item => match item {
      :line(line) => "{line.text}\n"
      :host(_, _) => "{item.section()?.heading() else ""}\n"
      else => "Include {item.targets(level).map(at => file_names[at]).join(" ")}\n"
    })
    .join("")
}

fn Tree.items(self, level: Int) -> List<Item> {
  match level {
    0 => @own
    1 => @upper
    2 => @lower
    else => []
  }
}

fn Tree.files(self) -> includes.Files {
  var files: includes.Files = Map()
  for level, name in file_names {
    files[name.bytes] = [:file(name, text_of(@items(level), level).bytes)]
  }

  files
}

// Reads a line at a time, as ssh does, and returns those that apply.
fn Tree.lines_for(self, name: Name, items: [Item], level: Int, holder: Str) -> List<Traced> {
  var found = List<Traced>(), heading: Text = holder, is_active = true
  for index, item in items {
    if item.section() is some(section) {
      heading = section.heading()
      is_active = section.covers(name)
    }

    if not is_active { continue }
    if item is :line(line) {
      place = if level == 0 { "{index + 1}" } else { "{file_names[level]}:{index + 1}" }
      found.push(Traced { line, place, heading })
    }

    for target in item.targets(level) {
      found.append(@lines_for(name, @items(target), target, heading))
    }
  }

  found
}

fn Tree.model(self, own: [Item], name: Name) -> List<Line> {
  lines = @lines_for(name, own, 0, "")
  model(
    lines.map(each => Section { first: :star, second: none, except: none, lines: [each.line] }),
    name,
  )
}

test "with included files, explain agrees with the model" (tree: Tree, name: Name) {
  rows = model_rows(tree.lines_for(name, tree.own, 0, "(top of file)"))
  blocks = includes.parse(text_of(tree.own, 0), tree.files())
  report = explain.report(blocks, hosts.look_up([copy name.text.bytes], blocks)[0]).lines()
  expect report[min(2, report.size)..].map(line => line.words().list().join(" ")) == rows
}

test "with included files, a revision is safe, and is only refused if no place is" (
  tree: Tree,
  line: Line,
) {
  // The block covers tilde and mail.
  advice: List<Item> = [:host(:has_i, none), :line(line)]
  others: List<Name> = [:tea, :mail]
  own = tree.own
  var candidates: List<List<Item>> = [own, advice + [:host(:star, none)] + own, own + advice]
  for at, item in own {
    if item is :host(_, _) { candidates.push(own[..at] + advice + own[at..]) }
  }

  has_safe_place = candidates.any(
    after => tree.model(after, :tilde).has(line)
      and others.all(name => tree.model(after, name) == tree.model(own, name))
  )
  is_cleared = line is :forward and tree.model(own, :tilde).has(:clear)

  (text, files) = (text_of(own, 0), tree.files())
  recommended = recommendation.parse(text_of(advice, 0))
  blocks = includes.parse(text, files)
  everyone = audience.gather(blocks, recommended.block, ["tilde".bytes], ["mail".bytes])
  outcome = revision.revise(text, files, recommended, everyone) catch e {
    match e {
      revision.Conflict(_) => expect not has_safe_place and not is_cleared
      revision.Cleared(_) => expect is_cleared
      config.ParseError(mistake) => fail mistake
    }

    return
  }

  expect not is_cleared and (outcome is none) == tree.model(own, :tilde).has(line)
  revised = outcome?.text else text.bytes
  expect actual(revised, :tilde, files).has(line)
  for name in others { expect actual(revised, name, files) == tree.model(own, name) }
}

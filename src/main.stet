// The untangle command. It reads the files that it's given, and only ever prints.
import cli
import io
import system
import ./config { Block }
import ./display
import ./explain
import ./hosts
import ./syntax { Word }

// Explains an ssh configuration, and finds a safe place in it for a server's recommended settings.
type Command =
  // trace each setting of these hosts, or of all that are listed
  | explain(config: cli.File, hosts: List<HostName>)

Command is cli.Cli

type HostName = Text
  where not it.is_empty() and not it.has('@') and not it.has(0),
    "needs a host's name, with no user@"

data Failure { exit_code: u8, message: Text }

const bad_input: u8 = 2
const lost_output: u8 = 3

fn main() -> u8 {
  command = cli.read<Command>("untangle") catch e { return cli.report(e) }
  run(command) catch failure {
    return io.report(failure.exit_code, "untangle: {system.unquoted_line(failure.message)}")
  }

  0
}

fn run(command: Command) {
  match command {
    :explain(file, names) => run_explain(file.text(), read_input(file.path()), as_words(names))
  }
}

fn run_explain(file_name: Str, text: [u8], asked: [Word]) {
  blocks = config.parse(text) catch e { fail mistake_in(file_name, e) }
  warn_of_brackets(file_name, blocks)
  names = if asked.is_empty() { hosts.listed_names(blocks) } else { copy asked }
  if names.is_empty() {
    fail Failure {
      exit_code: bad_input,
      message: "{file_name} lists no host, so name one after it",
    }
  }

  print(hosts.look_up(names, blocks).map(host => explain.report(blocks, host)).join("\n"))
}

fn as_words(names: [HostName]) -> List<Word> {
  var words = List<Word>()
  for name in names { words.push(name.bytes) }
  words
}

fn read_input(path: Path?) -> List<u8> {
  io.reader_or_stdin(path).read_all() catch e {
    fail Failure { exit_code: bad_input, message: e.unquoted() }
  }
}

fn mistake_in(file_name: Str, mistake: config.ParseError) -> Failure {
  Failure { exit_code: bad_input, message: "{file_name}, line {mistake.line}: {mistake.reason}" }
}

fn warn_of_brackets(file_name: Str, blocks: [Block]) {
  for block in blocks {
    if not block.patterns.any(pattern => pattern.glob.has('[')) { continue }
    io.print_error(
      "untangle: warning: {display.text(file_name)}, line {block.line}: [...] is read as a set of characters here, but OpenSSH takes it literally"
    )
  }
}

fn print(output: [u8]) {
  io.with_stdout(add => add(output)) catch e {
    fail Failure { exit_code: lost_output, message: "the output is incomplete: {e.text()}" }
  }
}

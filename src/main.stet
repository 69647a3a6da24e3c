// The untangle command. It reads the files that it's given and those that they include, and writes
// no file but the one that --output names.
import cli
import io
import system
import ./addresses
import ./audience { AudienceError }
import ./config
import ./differences
import ./display
import ./explain
import ./failures { Failure, bad_input, lost_output, mistake_in, no_safe_place }
import ./hosts
import ./includes
import ./inputs { Input, OwnFiles }
import ./output_file
import ./recommendation
import ./revision
import ./safeguards { Stream }
import ./syntax { Word }
import ./warnings

// Explains an ssh configuration, and finds a safe place in it for a server's recommended settings.
type Command =
  // trace each setting of these hosts, or of all that are listed
  | explain(config: cli.File, hosts: List<HostName>, Explain)
  // print the file with a recommended block added, and then the differences
  | insert(config: cli.File, recommended: cli.FileOrDash, Insert)

data Explain {
  ssh_dir: cli.File?,  // where an Include's relative path starts from, in place of ~/.ssh
}

data Insert {
  server: List<HostName>,   // a name of the server that the block only matches by a wildcard
  keep: List<HostName>,     // another host whose settings mustn't change
  ssh_dir: cli.File?,       // where an Include's relative path starts from, in place of ~/.ssh
  output: cli.FileOrDash?,  // save the revised file there, for you alone, in place of printing it
}

Command is cli.Cli
Explain is cli.Cli { ssh_dir as "--ssh-dir DIR" }

Insert is cli.Cli {
  server as "--server HOST",
  keep as "--keep HOST",
  ssh_dir as "--ssh-dir DIR",
  output as "--output FILE"
}

// Returns none for standard output.
fn Insert.output_file(self) -> cli.File? { @output?.file() }

type HostName = Text
  where addresses.is_plain_name(it), "needs one plain name, with no pattern, list, URL or port",
    not it.is_empty() and not it.has('@') and not it.has(0), "needs a host's name, with no user@"

// There's no other way to change a file.
claim never uses files except [files.read, output_file.save]

fn main() -> u8 {
  // After a refusal, there's no new file that the member might move into place.
  claim if result == no_safe_place or result == bad_input { output_file.save never called }

  command = cli.read<Command>("untangle") catch e { return cli.report(e) }
  run(command) catch failure {
    if failure.message is some(message) { io.print_error("untangle: {message}") }
    return failure.exit_code
  }

  0
}

fn run(command: Command) {
  // Nothing else, such as a warning, can end up in the revised file.
  claim never uses Stdout except [print]

  // No command prints or saves until it knows that the output won't land in one of the member's
  // files.
  claim before print(_) { prepare returned _ }
  claim before output_file.save(saved, _) { prepare(output: some(saved)) returned _ }

  // Only the file that --output names is saved, so none is without that option.
  claim before output_file.save(saved, _) {
    command is :insert(_, _, options) and options.output_file() == saved
  }

  // This is what main's claim rests on.
  claim if fails Failure { exit_code, .. } and exit_code != lost_output {
    output_file.save never called
  }

  match command {
    :explain(file, names, options) =>
      run_explain(prepare(file, options.ssh_dir, none), as_words(names))
    :insert(file, pasted, options) => {
      run_insert(
        prepare(file, options.ssh_dir, options.output_file()),
        inputs.read_file(pasted.text(), pasted.path()),
        options,
      )
    }
  }
}

fn run_explain(own: OwnFiles, asked: [Word]) {
  blocks = includes.parse(own.text, own.included) catch e { fail mistake_in(own.name, e) }
  warnings.of_brackets(own.name, blocks)
  names = if asked.is_empty() { hosts.listed_names(blocks) } else { copy asked }
  if names.is_empty() {
    fail Failure { exit_code: bad_input, message: "{own.name} lists no host, so name one after it" }
  }

  print(hosts.look_up(names, blocks).map(host => explain.report(blocks, host)).join("\n"))
}

fn run_insert(own: OwnFiles, pasted: Input, options: Insert) {
  // The only file that's printed or saved is a right revision of the member's own, by the block
  // that was pasted, and checked for every host that any of the files or the command line names.
  claim before deliver(output, _) {
    any recommendation.parse(_) returned recommended {
      any audience.gather(_, _, _, _) returned everyone {
        any revision.revise(_, _, _, _) returned outcome {
          recommended.is_read_from(pasted.text)
            and everyone.is_complete(
              includes.parse(own.text, own.included),
              recommended.block,
              as_words(options.server),
              as_words(options.keep),
            )
            and revision.is_right(outcome, own.text, own.included, recommended, everyone)
            and output == (outcome?.text else own.text)
        }
      }
    }
  }

  claim never uses Stdout except [deliver]
  claim never uses files except [deliver]
  claim before deliver(_, destination) { destination == options.output_file() }
  claim deliver.calls.size <= 1
  claim if succeeds { deliver returned _ }

  blocks = includes.parse(own.text, own.included) catch e { fail mistake_in(own.name, e) }
  recommended = recommendation.parse(pasted.text) catch e { fail mistake_in(pasted.name, e) }
  warnings.of_brackets(own.name, blocks)
  warnings.of_brackets(pasted.name, [recommended.block])
  everyone = audience.gather(
    blocks,
    recommended.block,
    as_words(options.server),
    as_words(options.keep),
  ) catch e {
    fail Failure { exit_code: bad_input, message: describe(e) }
  }

  outcome = revision.revise(own.text, own.included, recommended, everyone) catch e {
    fail match e {
      revision.Conflict(conflict) => Failure {
        exit_code: no_safe_place,
        message: differences.refusal(conflict),
      }
      revision.Cleared(cleared) => Failure {
        exit_code: no_safe_place,
        message: differences.cleared_refusal(
          cleared,
          if cleared.is_recommended { pasted.name } else { own.name },
        ),
      }
      config.ParseError(_) => panic("all the files parse, so they do with the block added")
    }
  }

  if outcome is some(revised) {
    summary = differences.report(
      own.text, revised.text, own.included, recommended.block, everyone,
    ) catch _ {
      panic("the revision was parsed when it was checked")
    }

    deliver(revised.text, options.output_file())
    print_differences(summary)
  } else {
    deliver(own.text, options.output_file())
    print_differences("No differences: the server has the recommended settings already.")
  }
}

fn describe(problem: AudienceError) -> Text {
  match problem {
    :no_server => "the recommended block names no host in full, so give one with --server"
    :not_covered(name) => "the recommended block doesn't apply to {display.text(name)}"
    :server_is_kept(name) => "{display.text(name)} is the server, so --keep can't name it"
  }
}

fn as_words(names: [HostName]) -> List<Word> {
  claim result.size == names.size and every at, name in names { result[at] == name.bytes }

  var words = List<Word>()
  for name in names { words.push(name.bytes) }
  words
}

// Reads the member's files, and makes sure that nothing will be written to one of them.
fn prepare(file: cli.File, ssh_dir: cli.File?, output: cli.File?) -> OwnFiles {
  // Standard error may be redirected to one of those files. So it's checked before each step that
  // can lead to a message, against all the files that are known by then.
  claim before inputs.read_own_files { safeguards.check_stderr_early returned _ }
  claim before safeguards.check_stdout { safeguards.check_stderr returned _ }
  claim before safeguards.check_ssh_dir { safeguards.check_stderr returned _ }
  claim before safeguards.check_output { safeguards.check_stderr returned _ }
  claim before warnings.of_missing_files { safeguards.check_stderr returned _ }

  (stdout, stderr) = (Stream.look_up("/dev/stdout"), Stream.look_up("/dev/stderr"))
  safeguards.check_stderr_early(stderr, file, output)
  own = inputs.read_own_files(file, ssh_dir)
  safeguards.check_stderr(stderr, own.all)

  safeguards.check_stdout(stdout, own.all)
  if ssh_dir is some(folder) { safeguards.check_ssh_dir(folder) }
  if output is some(saved) { safeguards.check_output(saved, own) }
  warnings.of_missing_files(own.name, own.missing)
  own
}

fn deliver(output: [u8], destination: cli.File?) {
  claim before print(printed) { destination is none and printed == output }
  claim before output_file.save(saved, contents) { destination == saved and contents == output }
  claim print.calls.size <= 1 and output_file.save.calls.size <= 1
  claim if succeeds { print returned _ or output_file.save returned _ }

  some(file) = destination else return print(output)
  output_file.save(file, output) catch e { fail failures.unsaved(file.text(), e) }
}

fn print(output: [u8]) {
  claim if succeeds { io.printed() == output }

  io.with_stdout(add => add(output)) catch e {
    fail Failure { exit_code: lost_output, message: "the output is incomplete: {e.text()}" }
  }
}

// io.print_error would ignore a failure.
fn print_differences(summary: Str) {
  if Stderr.write("\n{summary}\n") is :failed(_) {
    fail Failure { exit_code: lost_output, message: "the differences are incomplete" }
  }
}

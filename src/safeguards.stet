// Refuses a run that would write to one of the member's files, or overlook the included ones.
// main.prepare calls these, and says why their order matters.
import cli
import io
import ./display
import ./failures { Failure, bad_input, unreadable, unsaved }
import ./include_paths
import ./inputs { NamedPath, OwnFiles }
import ./output_file
import ./raw_paths

// A standard stream, with the ordinary file that it's redirected to, if there is one.
pub type Stream { target: io.Stat? }

// This is too slow to do again for each included file.
pub fn Stream.look_up(device: Path) -> Stream {
  stat = io.stat(device) catch e { fail unreadable(e) }
  Stream { target: if stat?.kind == :file { stat } else { none } }
}

fn Stream.goes_to(self, file: Path) -> Bool {
  some(target) = @target else return false
  (io.stat(file) catch e { fail unreadable(e) }) is some(stat) and stat.is_same_file(target)
}

// A message would be written to the very file that's being protected.
const silent_refusal = Failure { exit_code: bad_input, message: none }

// Covers the two files that are known before anything is read.
pub fn check_stderr_early(stderr: Stream, file: cli.File, output: cli.File?) {
  if stderr.goes_to(file.path()) { fail silent_refusal }

  // check_output reports a name that can't be looked up, when it's safe to print a message.
  if output is some(saved) and (stderr.goes_to(saved.path()) catch _ { false }) {
    fail silent_refusal
  }
}

pub fn check_stderr(stderr: Stream, files: [NamedPath]) {
  if files.any(file => stderr.goes_to(file.path)) { fail silent_refusal }
}

pub fn check_stdout(stdout: Stream, files: [NamedPath]) {
  file = files.first_where(each => stdout.goes_to(each.path)) else return
  var message = "standard output is {file.name} itself, so redirect to a new file"
  if (io.stat(file.path) catch e { fail unreadable(e) })?.size == 0 {
    message.add(". {file.name} is empty, and the shell may just have emptied it")
  }

  fail Failure { exit_code: bad_input, message }
}

// Otherwise an Include would find nothing, and the hosts that it lists would go unprotected.
pub fn check_ssh_dir(folder: cli.File) {
  if not (raw_paths.is_folder(folder.path()) catch e { fail unreadable(e) }) {
    fail Failure {
      exit_code: bad_input,
      message: "--ssh-dir {display.text(folder.text())} isn't a folder",
    }
  }
}

pub fn check_output(output: cli.File, own: OwnFiles) {
  output_file.check(output) catch e {
    fail match e {
      output_file.Unusable(problem) => bad_output(output, problem.message)
      io.Error(error) => unsaved(output.text(), error)
    }
  }

  for file in own.all {
    if (io.is_same_file(output.path(), file.path) catch e { fail unreadable(e) }) {
      fail bad_output(output, "is {file.name} itself, so name a new file")
    }
  }

  // ssh would start to read such a file as soon as it was saved, for every host.
  destination = output_file.destination(output)
  for word, _ in own.included {
    if (include_paths.would_find(word, own.folders, destination) catch e { fail unreadable(e) }) {
      fail bad_output(output, "would be read by Include {display.text(word)}, so save it elsewhere")
    }
  }
}

fn bad_output(output: cli.File, reason: Str) -> Failure {
  Failure { exit_code: bad_input, message: "--output {display.text(output.text())} {reason}" }
}

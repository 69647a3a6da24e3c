// The tests in this folder run the real main, and the real fnmatch, on a simulated machine. Each
// file has one subject, and this one has what they share.
import server/scenarios { CommandResult, read_file, run_command, write_file }
import ../main

// Each test starts with this in the file config.
pub const tangled = """
  # Defaults for work
  Host * !mail
    User ann
    IdentityFile ~/.ssh/work

  Host tilde.club
    User newbie
    IdentityFile "~/.ssh/tilde key"
    IdentityFile ~/.ssh/work
    Port 2222

  """

pub const advice = "Host tilde.club\n  User newbie\n  IdentityFile ~/.ssh/tilde\n"
pub const newbie = "Host tilde.club\n  User newbie\n"
pub const wide_newbie = "Host tilde.club *.club\n  User newbie\n"
pub const irc = "LocalForward 6667 localhost:6667"

// This color code hides what follows it, and io.print_error would let it through.
pub const conceal = "\u{1b}[8m"
pub const conceal_shown = "\u{fffd}[8m"

pub fn with_tool(scene: fn()) {
  scenarios.run(main.main, autostart: false, files: [("config", tangled)], scene)
}

// Each of `included` is a path in the ssh folder, and its text. No file of the member's may change.
pub fn insert_into(file: Str, block: Str, included: [(Str, Str)] = []) -> CommandResult {
  write_file("config", file)
  write_file("recommended", block)
  for (path, text) in included { write_file("ssh/{path}", text) }

  options = if included.is_empty() { "" } else { "--ssh-dir ssh" }
  result = run_command("insert config recommended {options}")
  expect read_file("config") == file
  for (path, text) in included { expect read_file("ssh/{path}") == text }
  result
}

pub fn failed(exit_code: u8, message: Str) -> CommandResult {
  CommandResult { exit_code, stderr: "untangle: {message}\n" }
}

pub fn bracket_warning(file: Str, line: Int) -> Text {
  "untangle: warning: {file}, line {line}: "
    + "[...] is read as a set of characters here, but OpenSSH takes it literally\n"
}

// Warnings, and keeping control characters out of what's shown.
import server/scenarios { run_command, write_file }
import ./helpers { bracket_warning, conceal, conceal_shown, with_tool }

test "brackets match as in fnmatch, with a warning" with scenarios {
  with_tool(() => {
    write_file("config", "Host web[12]\nUser ann\n")
    result = run_command("explain config web1")
    expect result.exit_code == 0 and result.stdout.contains("wins    ann")
    expect result.stderr.starts_with("untangle: warning: config, line 1: [...] is read as a set")
  })
}

test "insert warns of brackets in either file, even in a negated pattern" with scenarios {
  with_tool(() => {
    result = run_command("insert config -", input: "# ours\nHost t t[12]\nPort 1")
    expect result.exit_code == 0
    expect result.stderr.starts_with("{bracket_warning("standard input", 2)}\nDifferences:")

    write_file("config", "Host web[12]\nHost a\nHost * !db[12]\n")
    expect run_command("insert config -", input: "Host t\nPort 1").stderr
      .starts_with("{bracket_warning("config", 1)}{bracket_warning("config", 3)}\nDifferences:")
  })
}

test "insert warns of a line that some ssh can't read" with scenarios {
  with_tool(() => {
    (line, doubt) = each(
      ("WarnWeakCrypto no", "doesn't know WarnWeakCrypto"),
      ("KexAlgorithms mlkem768x25519-sha256", "lacks one of the KexAlgorithms"),
      (`IdentityAgent ${AGENTS}/club`, "can't expand a variable in IdentityAgent"),
    )
    result = run_command("insert config -", input: "Host t\nPort 1\n{line}")
    expect result.exit_code == 0
    expect result.stderr.ends_with(
      "checked).\nWarning: if your ssh {doubt}, it will stop for every host.\n"
        + "Try the new file with ssh -G -F before you use it.\n"
    )
  })
}

test "the differences show the member's control characters, and the file keeps them"
    with scenarios {
  with_tool(() => {
    file = "# a{conceal}\rb\u{202e}\nHost *\n\tUser ann{conceal}\n"
    write_file("config", file)
    result = run_command("insert config -", input: "Host t\nUser bob")
    expect result.stdout == "Host t\nUser bob\n\n{file}"
    expect result.stderr.lines()[6..] == [
      " # a{conceal_shown}\u{fffd}b\u{fffd}",
      " Host *",
      " \tUser ann{conceal_shown}",
      "",
      "Settings for t:",
      "  - User ann{conceal_shown}",
      "  + User bob",
      "",
      "No other listed host changes (0 checked).",
    ]
  })
}

test "no report or refusal has a control character from a name or a value" with scenarios {
  with_tool(() => {
    host = "m\u{1b}c"  // This code resets a terminal. A host's name can't have conceal's bracket.
    write_file("config", "Host * {host}\nUser 'a {conceal}'\nProxyCommand {conceal}\n")
    write_file("wide", "Host t m*\nUser bob\nProxyJump gate\n")
    write_file("narrow", "Host t\nUser bob\n")
    write_file("bad{conceal}", "Match all\n")
    (command, exit_code) = each(
      ("explain config {host}", 0),
      ("explain narrow {host}", 0),
      ("explain bad{conceal}", 2),
      ("insert config wide --keep {host}", 1),
      ("insert config wide --server {host}", 0),
      ("insert config wide --server {host} --keep {host}", 2),
      ("insert config narrow --server {host}", 2),
    )
    result = run_command(command)
    shown = result.stderr + (if command.starts_with("explain") { result.stdout } else { "" })
    expect result.exit_code == exit_code
    expect shown.contains(if command.contains(host) { "m\u{fffd}c" } else { conceal_shown })
    expect not shown.has(0x1b)
  })
}

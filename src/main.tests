// These tests run the real main, and the real fnmatch, on a simulated machine.
import server/scenarios { run_command, start_command, write_file }
import ./end_to_end/helpers {
  advice, bracket_warning, conceal, conceal_shown, failed, insert_into, wide_newbie, with_tool,
}

test "brackets match as in fnmatch, with a warning" with scenarios {
  with_tool(() => {
    write_file("config", "Host web[12]\nUser ann\n")
    result = run_command("explain config web1")
    expect result.exit_code == 0 and result.stdout.contains("wins    ann")
    expect result.stderr.starts_with("untangle: warning: config, line 1: [...] is read as a set")
  })
}

test "explain refuses input that it can't use" with scenarios {
  with_tool(() => {
    expect run_command("explain gone a") == failed(2, "gone: no such file or folder")
    expect run_command("explain gone{conceal}")
      == failed(2, `gone\u{1b}[8m: no such file or folder`)
    result = run_command("explain config ann@tilde.club")
    expect result.exit_code == 2 and result.stderr.contains("no user@")

    write_file("config", "Host a\nMatch all\n")
    expect run_command("explain config a") == failed(2, "config, line 2: Match isn't supported")
  })
}

test "a recommended IgnoreUnknown is refused, wherever it is" with scenarios {
  with_tool(() => {
    file = "Host *\n  IgnoreUnknown UseKeychain\n  UseKeychain yes\n  User ann\n"
    (block, line) = each(
      ("Host tilde.club\n  IgnoreUnknown WarnWeakCrypto\n  User newbie\n", 2),
      ("Host tilde.club\n  UseKeychain yes\n  ignoreunknown=UseKeychain\n", 3),
      ("IgnoreUnknown UseKeychain\nHost tilde.club\n  UseKeychain yes\n", 1),
    )
    expect insert_into(file, block)
      == failed(2, "recommended, line {line}: IgnoreUnknown belongs at the top of your own file")
  })
}

test "a name that was saved as Latin-1 is refused" with scenarios {
  with_tool(() => {
    block = "Host tilde.club_\n  User newbie\n".bytes.replace("_", [0xa0])
    expect run_command("insert config -", input: block)
      == failed(2, "standard input, line 1: the line isn't valid UTF-8, so type it afresh")
  })
}

test "insert warns of a line that some ssh can't read" with scenarios {
  with_tool(() => {
    (line, doubt) = each(
      ("WarnWeakCrypto no", "doesn't know WarnWeakCrypto"),
      ("KexAlgorithms mlkem768x25519-sha256", "lacks one of the KexAlgorithms"),
      (`IdentityAgent ${AGENTS}/club`, "can't expand a variable in IdentityAgent"),
    )
    result = run_command("insert config -", input: "Host t\nPort 1\n{line}")
    expect result.exit_code == 0
    expect result.stderr.ends_with(
      "checked).\nWarning: if your ssh {doubt}, it will stop for every host.\n"
        + "Try the new file with ssh -G -F before you use it.\n"
    )
  })
}

test "insert warns of brackets in either file, even in a negated pattern" with scenarios {
  with_tool(() => {
    result = run_command("insert config -", input: "# ours\nHost t t[12]\nPort 1")
    expect result.exit_code == 0
    expect result.stderr.starts_with("{bracket_warning("standard input", 2)}\nDifferences:")

    write_file("config", "Host web[12]\nHost a\nHost * !db[12]\n")
    expect run_command("insert config -", input: "Host t\nPort 1").stderr
      .starts_with("{bracket_warning("config", 1)}{bracket_warning("config", 3)}\nDifferences:")
  })
}

test "the differences show the member's control characters, and the file keeps them"
    with scenarios {
  with_tool(() => {
    file = "# a{conceal}\rb\u{202e}\nHost *\n\tUser ann{conceal}\n"
    write_file("config", file)
    result = run_command("insert config -", input: "Host t\nUser bob")
    expect result.stdout == "Host t\nUser bob\n\n{file}"
    expect result.stderr.lines()[6..] == [
      " # a{conceal_shown}\u{fffd}b\u{fffd}",
      " Host *",
      " \tUser ann{conceal_shown}",
      "",
      "Settings for t:",
      "  - User ann{conceal_shown}",
      "  + User bob",
      "",
      "No other listed host changes (0 checked).",
    ]
  })
}

test "no report or refusal has a control character from a name or a value" with scenarios {
  with_tool(() => {
    host = "m\u{1b}c"  // This code resets a terminal. A host's name can't have conceal's bracket.
    write_file("config", "Host * {host}\nUser 'a {conceal}'\nProxyCommand {conceal}\n")
    write_file("wide", "Host t m*\nUser bob\nProxyJump gate\n")
    write_file("narrow", "Host t\nUser bob\n")
    write_file("bad{conceal}", "Match all\n")
    (command, exit_code) = each(
      ("explain config {host}", 0),
      ("explain narrow {host}", 0),
      ("explain bad{conceal}", 2),
      ("insert config wide --keep {host}", 1),
      ("insert config wide --server {host}", 0),
      ("insert config wide --server {host} --keep {host}", 2),
      ("insert config narrow --server {host}", 2),
    )
    result = run_command(command)
    shown = result.stderr + (if command.starts_with("explain") { result.stdout } else { "" })
    expect result.exit_code == exit_code
    expect shown.contains(if command.contains(host) { "m\u{fffd}c" } else { conceal_shown })
    expect not shown.has(0x1b)
  })
}

test "insert refuses input that it can't use" with scenarios {
  with_tool(() => {
    expect run_command("insert config gone") == failed(2, "gone: no such file or folder")
    expect run_command("insert config -", input: "Host t\nUsr ann")
      == failed(2, "standard input, line 2: \"usr\" isn't a known keyword")
    expect run_command("insert config -", input: "Host *.club\nPort 1")
      == failed(2, "the recommended block names no host in full, so give one with --server")
    expect run_command("insert config - --server mail", input: advice)
      == failed(2, "the recommended block doesn't apply to mail")
    expect run_command("insert config - --keep tilde.club", input: advice)
      == failed(2, "tilde.club is the server, so --keep can't name it")

    write_file("config", "Match all\n")
    expect run_command("insert config -", input: advice)
      == failed(2, "config, line 1: Match isn't supported")
  })
}

test "a reader that goes away ends the tool with 141" with scenarios {
  with_tool(() => {
    process = start_command("explain config")
    process.close_output()
    expect process.wait_for_exit(1m) == 141
  })
}

test "a doubled = is refused where ssh would skip it" with scenarios {
  with_tool(() => {
    reason = "has a second =, so remove one"
    expect insert_into("Host work\n  ProxyJump == gate.club\n", wide_newbie)
      == failed(2, "config, line 2: ProxyJump {reason}")
    expect insert_into("", "Host tilde.club\n  ProxyJump==\n")
      == failed(2, "recommended, line 2: ProxyJump {reason}")

    write_file("config", "Host work\n  Include more\n")
    write_file("more", "ProxyCommand == nc a 22\n")
    expect run_command("explain config home --ssh-dir .")
      == failed(2, "more, line 1: ProxyCommand {reason}")
  })
}

test "a recommendation that overrides itself is refused, even if the server has the first value"
    with scenarios {
  with_tool(() => {
    (first, second, name, cure) = each(
      ("SetEnv TERM=xterm", "SetEnv LANG=C.UTF-8", "SetEnv", "the variables belong on one line"),
      ("User ann", "user bob", "User", "keep just one"),
      ("ProxyJump a", "ProxyCommand a", "ProxyJump or ProxyCommand", "keep just one"),
      ("TCPKeepAlive yes", "KeepAlive no", "TCPKeepAlive", "keep just one"),
    )
    start = "Host tilde.club\n  {first}\n  Port 22\n"
    expect insert_into(each("", start), "{start}  {first}\n  {second}\n")
      == failed(2, "recommended, line 5: {name} is overridden by line 2, so {cure}")
  })
}

test "--keep refuses a pattern or a port, which would protect nobody" with scenarios {
  with_tool(() => {
    (file, block, name) = each(
      (
        "Host *.work.club\n  Port 2200\n",
        "Host tilde.club db*\n  ForwardAgent yes\n",
        "*.work.club",
      ),
      ("Host work\n  ProxyCommand ssh -W %h:%p gate.club\n", wide_newbie, "gate.club:22"),
    )
    write_file("config", file)
    result = run_command("insert config - --keep {name}", input: block)
    expect result.exit_code == 2 and result.stdout.is_empty()
    expect result.stderr.contains("--keep: needs one plain name")
  })
}

test "an address is a name, and harmless comments and repeats are accepted" with scenarios {
  with_tool(() => {
    file = "Host *\n  # direct, by default\n  ProxyJump = none\n  User ann\n  User bob\n"
    block = "Host tilde.club\n  ProxyJump edge,gate # the bastions\n"
      + "  User newbie # yours, for now\n  user \"newbie\"\n"
      + "  IdentityFile one\n  IdentityFile two\n"
    write_file("config", file)
    result = run_command("insert config - --keep ::1", input: block)
    expect result.exit_code == 0 and result.stdout == "{block}\n{file}"
    expect result.stderr.contains("3 checked")
  })
}

// These are the ways that a Host line, a ProxyJump or a URL can name gate.club.
test "however a host is written on the command line, it counts as that host or is refused"
    with scenarios {
  with_tool(() => {
    write_file("config", "Host g*\n  Port 2200\n")
    write_file("wide", wide_newbie)
    command = each("explain config", "insert config wide --keep", "insert config wide --server")
    plain = run_command("{command} gate.club")
    for before in ["", "!", "ssh://", "ssh://ann@", "edge,", "edge "] {
      for host in ["gate.club", "g*.club", "gat?.club", "gat[e].club", "[gate.club]"] {
        for after in ["", ":22", ",edge", " "] {
          result = run_command("{command} '{before}{host}{after}'")
          expect result == plain or (result.exit_code == 2 and result.stderr.contains("plain name"))
        }
      }
    }
  })
}

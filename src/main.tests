// These tests run the real main, and the real fnmatch, on a simulated machine.
import server/scenarios { CommandResult, read_file, run_command, start_command, write_file }
import ./end_to_end/helpers {
  advice, bracket_warning, conceal, conceal_shown, failed, insert_into, irc, newbie, wide_newbie,
  with_tool,
}

const work_file = "# Defaults for work\nHost *\n  User ann\n\nHost home\n  Port 2200\n"
const earlier = "Host earlier\n  User kept\n"

test "brackets match as in fnmatch, with a warning" with scenarios {
  with_tool(() => {
    write_file("config", "Host web[12]\nUser ann\n")
    result = run_command("explain config web1")
    expect result.exit_code == 0 and result.stdout.contains("wins    ann")
    expect result.stderr.starts_with("untangle: warning: config, line 1: [...] is read as a set")
  })
}

test "explain refuses input that it can't use" with scenarios {
  with_tool(() => {
    expect run_command("explain gone a") == failed(2, "gone: no such file or folder")
    expect run_command("explain gone{conceal}")
      == failed(2, `gone\u{1b}[8m: no such file or folder`)
    result = run_command("explain config ann@tilde.club")
    expect result.exit_code == 2 and result.stderr.contains("no user@")

    write_file("config", "Host a\nMatch all\n")
    expect run_command("explain config a") == failed(2, "config, line 2: Match isn't supported")
  })
}

test "a recommended IgnoreUnknown is refused, wherever it is" with scenarios {
  with_tool(() => {
    file = "Host *\n  IgnoreUnknown UseKeychain\n  UseKeychain yes\n  User ann\n"
    (block, line) = each(
      ("Host tilde.club\n  IgnoreUnknown WarnWeakCrypto\n  User newbie\n", 2),
      ("Host tilde.club\n  UseKeychain yes\n  ignoreunknown=UseKeychain\n", 3),
      ("IgnoreUnknown UseKeychain\nHost tilde.club\n  UseKeychain yes\n", 1),
    )
    expect insert_into(file, block)
      == failed(2, "recommended, line {line}: IgnoreUnknown belongs at the top of your own file")
  })
}

test "a name that was saved as Latin-1 is refused" with scenarios {
  with_tool(() => {
    block = "Host tilde.club_\n  User newbie\n".bytes.replace("_", [0xa0])
    expect run_command("insert config -", input: block)
      == failed(2, "standard input, line 1: the line isn't valid UTF-8, so type it afresh")
  })
}

test "insert warns of a line that some ssh can't read" with scenarios {
  with_tool(() => {
    (line, doubt) = each(
      ("WarnWeakCrypto no", "doesn't know WarnWeakCrypto"),
      ("KexAlgorithms mlkem768x25519-sha256", "lacks one of the KexAlgorithms"),
      (`IdentityAgent ${AGENTS}/club`, "can't expand a variable in IdentityAgent"),
    )
    result = run_command("insert config -", input: "Host t\nPort 1\n{line}")
    expect result.exit_code == 0
    expect result.stderr.ends_with(
      "checked).\nWarning: if your ssh {doubt}, it will stop for every host.\n"
        + "Try the new file with ssh -G -F before you use it.\n"
    )
  })
}

test "insert warns of brackets in either file, even in a negated pattern" with scenarios {
  with_tool(() => {
    result = run_command("insert config -", input: "# ours\nHost t t[12]\nPort 1")
    expect result.exit_code == 0
    expect result.stderr.starts_with("{bracket_warning("standard input", 2)}\nDifferences:")

    write_file("config", "Host web[12]\nHost a\nHost * !db[12]\n")
    expect run_command("insert config -", input: "Host t\nPort 1").stderr
      .starts_with("{bracket_warning("config", 1)}{bracket_warning("config", 3)}\nDifferences:")
  })
}

test "the differences show the member's control characters, and the file keeps them"
    with scenarios {
  with_tool(() => {
    file = "# a{conceal}\rb\u{202e}\nHost *\n\tUser ann{conceal}\n"
    write_file("config", file)
    result = run_command("insert config -", input: "Host t\nUser bob")
    expect result.stdout == "Host t\nUser bob\n\n{file}"
    expect result.stderr.lines()[6..] == [
      " # a{conceal_shown}\u{fffd}b\u{fffd}",
      " Host *",
      " \tUser ann{conceal_shown}",
      "",
      "Settings for t:",
      "  - User ann{conceal_shown}",
      "  + User bob",
      "",
      "No other listed host changes (0 checked).",
    ]
  })
}

test "no report or refusal has a control character from a name or a value" with scenarios {
  with_tool(() => {
    host = "m\u{1b}c"  // This code resets a terminal. A host's name can't have conceal's bracket.
    write_file("config", "Host * {host}\nUser 'a {conceal}'\nProxyCommand {conceal}\n")
    write_file("wide", "Host t m*\nUser bob\nProxyJump gate\n")
    write_file("narrow", "Host t\nUser bob\n")
    write_file("bad{conceal}", "Match all\n")
    (command, exit_code) = each(
      ("explain config {host}", 0),
      ("explain narrow {host}", 0),
      ("explain bad{conceal}", 2),
      ("insert config wide --keep {host}", 1),
      ("insert config wide --server {host}", 0),
      ("insert config wide --server {host} --keep {host}", 2),
      ("insert config narrow --server {host}", 2),
    )
    result = run_command(command)
    shown = result.stderr + (if command.starts_with("explain") { result.stdout } else { "" })
    expect result.exit_code == exit_code
    expect shown.contains(if command.contains(host) { "m\u{fffd}c" } else { conceal_shown })
    expect not shown.has(0x1b)
  })
}

test "insert refuses input that it can't use" with scenarios {
  with_tool(() => {
    expect run_command("insert config gone") == failed(2, "gone: no such file or folder")
    expect run_command("insert config -", input: "Host t\nUsr ann")
      == failed(2, "standard input, line 2: \"usr\" isn't a known keyword")
    expect run_command("insert config -", input: "Host *.club\nPort 1")
      == failed(2, "the recommended block names no host in full, so give one with --server")
    expect run_command("insert config - --server mail", input: advice)
      == failed(2, "the recommended block doesn't apply to mail")
    expect run_command("insert config - --keep tilde.club", input: advice)
      == failed(2, "tilde.club is the server, so --keep can't name it")

    write_file("config", "Match all\n")
    expect run_command("insert config -", input: advice)
      == failed(2, "config, line 1: Match isn't supported")
  })
}

test "a reader that goes away ends the tool with 141" with scenarios {
  with_tool(() => {
    process = start_command("explain config")
    process.close_output()
    expect process.wait_for_exit(1m) == 141
  })
}

test "--output gets what would have been printed, and - is standard output" with scenarios {
  with_tool(() => {
    printed = insert_into(work_file, newbie)
    expect printed.stderr.contains("No other listed host changes (1 checked).")
    expect run_command("insert config recommended --output config.new")
      == CommandResult { stderr: printed.stderr }
    expect read_file("config.new") == printed.stdout and read_file("config") == work_file

    result = run_command("insert config.new recommended --output -")
    expect result.exit_code == 0 and result.stdout == "{newbie}\n{work_file}"
    expect result.stderr.contains("No differences") and read_file("-") is none
  })
}

test "--output replaces a longer file, even if there's nothing to add" with scenarios {
  with_tool(() => {
    file = "Host tilde.club\r\n  User newbie\r\n# no ending"
    write_file("config", file)
    write_file(
      "out/config.new",
      "Host stale\n  User old\n  Port 9\n"
        + "  IdentityFile a-line-that-makes-this-longer-than-what-replaces-it\n",
    )
    summary = "\nNo differences: the server has the recommended settings already.\n"
    expect run_command("insert config - --output out/config.new", input: newbie)
      == CommandResult { stderr: summary }

    write_file("recommended", newbie)
    expect run_command("insert out/config.new recommended")
      == CommandResult { stdout: file, stderr: summary }
  })
}

test "a refusal neither creates nor changes the output" with scenarios {
  with_tool(() => {
    (block, options, exit_code, reason) = each(
      (wide_newbie, "", 1, "mail.club"),
      ("Host t\n{irc}\nClearAllForwardings yes", "", 1, "would clear"),
      ("Host t\nUsr ann", "", 2, "isn't a known keyword"),
      ("Host t\nProxyJump a # b, c", "", 2, "comment"),
      ("Host t\nProxyJump == a", "", 2, "second ="),
      ("Host t\nPort 1\nPort 2", "", 2, "overridden"),
      (newbie, "--keep a:22", 2, "one plain name"),
      (newbie, "--ssh-dir shh", 2, "isn't a folder"),
    )
    write_file("config", "Host mail.club\n  Port 2200\n")
    write_file("recommended", block)
    write_file("config.new", earlier)
    name = each("config.new", "fresh", "gone/fresh")
    result = run_command("insert config recommended --output {name} {options}")
    expect result.exit_code == exit_code and result.stdout.is_empty()
    expect result.stderr.contains(reason)
    expect read_file("config.new") == earlier and read_file("fresh") is none
    expect run_command("explain config.new") == CommandResult {
      stdout: "Settings for earlier:\n  SETTING  LINE  BLOCK         EFFECT  VALUE\n"
        + "  User        2  Host earlier  wins    kept\n",
    }
  })
}

test "an output that can't be used is bad input" with scenarios {
  with_tool(() => {
    (name, reason) = each(
      ("ssh", "names a folder"),
      (each("gone/", "gone/.", "gone/..", "ssh/more/"), "names a folder"),
      ("/dev/null", "isn't an ordinary file"),
      (each("config", "ssh/../config"), "is config itself, so name a new file"),
      ("ssh/more", "is more itself, so name a new file"),
    )
    write_file("config", "Include more\n")
    write_file("ssh/more", earlier)
    expect run_command("insert config - --ssh-dir ssh --output {name}", input: newbie)
      == failed(2, "--output {name} {reason}")
    expect read_file("config") == "Include more\n" and read_file("ssh/more") == earlier
  })
}

test "an output that an Include would bring is refused, though it doesn't exist yet"
    with scenarios {
  with_tool(() => {
    write_file("config", "Include d/*\n")
    write_file("ssh/d/work", "Host nobody\n  Include local\n")
    (name, word) = each(("ssh/d/new", "d/*"), ("ssh/local", "local"))
    expect run_command("insert config - --ssh-dir ssh --output {name}", input: newbie)
      == failed(2, "--output {name} would be read by Include {word}, so save it elsewhere")
    expect read_file(name) is none

    other = each("ssh/d/.new", "ssh/new", "local")
    expect run_command("insert config - --ssh-dir ssh --output {other}", input: newbie).exit_code
      == 0
  })
}

test "an output that an Include's wildcard matches is neither changed nor created" with scenarios {
  with_tool(() => {
    (file, work) = ("Include config.d/*\n", "Host work\n  Port 2200\n")
    write_file("ssh/config", file)
    write_file("ssh/config.d/work", work)
    write_file("recommended", newbie)
    (name, reason) = each(
      ("ssh/config.d/work", "is config.d/work itself, so name a new file"),
      ("ssh/config.d/new", "would be read by Include config.d/*, so save it elsewhere"),
    )
    expect run_command("insert ssh/config recommended --ssh-dir ssh --output {name}")
      == failed(2, "--output {name} {reason}")
    expect read_file("ssh/config") == file and read_file("recommended") == newbie
    expect read_file("ssh/config.d/work") == work and read_file("ssh/config.d/new") is none
  })
}

test "explain doesn't take --output" with scenarios {
  with_tool(() => {
    expect run_command("explain config --output out").exit_code == 2 and read_file("out") is none
  })
}

test "a save that fails names the output, and makes no folder" with scenarios {
  with_tool(() => {
    write_file("config", work_file)
    expect run_command("insert config - --output gone/config.new", input: newbie)
      == failed(3, "can't save gone/config.new: no such file or folder")
    scenarios.main_host().edit_disk(disk => { expect not disk.is_folder("gone") })
    expect run_command("insert config - --output gone/{conceal}", input: newbie)
      == failed(3, "can't save gone/{conceal_shown}: no such file or folder")
  })
}

test "the output is whole or as it was, after a kill, a power cut or a disk fault" with scenarios {
  with_tool(() => {
    if each(false, true) { write_file("config.new", earlier) }
    scenarios.check_all_or_nothing("insert config - --output config.new", input: newbie)
  })
}

test "two runs can save to one output at the same time" with scenarios {
  with_tool(() => {
    command = "insert config - --output config.new"
    scenarios.check_concurrent(command, command, first_input: newbie, second_input: advice)
  })
}

test "a doubled = is refused where ssh would skip it" with scenarios {
  with_tool(() => {
    reason = "has a second =, so remove one"
    expect insert_into("Host work\n  ProxyJump == gate.club\n", wide_newbie)
      == failed(2, "config, line 2: ProxyJump {reason}")
    expect insert_into("", "Host tilde.club\n  ProxyJump==\n")
      == failed(2, "recommended, line 2: ProxyJump {reason}")

    write_file("config", "Host work\n  Include more\n")
    write_file("more", "ProxyCommand == nc a 22\n")
    expect run_command("explain config home --ssh-dir .")
      == failed(2, "more, line 1: ProxyCommand {reason}")
  })
}

test "a recommendation that overrides itself is refused, even if the server has the first value"
    with scenarios {
  with_tool(() => {
    (first, second, name, cure) = each(
      ("SetEnv TERM=xterm", "SetEnv LANG=C.UTF-8", "SetEnv", "the variables belong on one line"),
      ("User ann", "user bob", "User", "keep just one"),
      ("ProxyJump a", "ProxyCommand a", "ProxyJump or ProxyCommand", "keep just one"),
      ("TCPKeepAlive yes", "KeepAlive no", "TCPKeepAlive", "keep just one"),
    )
    start = "Host tilde.club\n  {first}\n  Port 22\n"
    expect insert_into(each("", start), "{start}  {first}\n  {second}\n")
      == failed(2, "recommended, line 5: {name} is overridden by line 2, so {cure}")
  })
}

test "--keep refuses a pattern or a port, which would protect nobody" with scenarios {
  with_tool(() => {
    (file, block, name) = each(
      (
        "Host *.work.club\n  Port 2200\n",
        "Host tilde.club db*\n  ForwardAgent yes\n",
        "*.work.club",
      ),
      ("Host work\n  ProxyCommand ssh -W %h:%p gate.club\n", wide_newbie, "gate.club:22"),
    )
    write_file("config", file)
    result = run_command("insert config - --keep {name}", input: block)
    expect result.exit_code == 2 and result.stdout.is_empty()
    expect result.stderr.contains("--keep: needs one plain name")
  })
}

test "an address is a name, and harmless comments and repeats are accepted" with scenarios {
  with_tool(() => {
    file = "Host *\n  # direct, by default\n  ProxyJump = none\n  User ann\n  User bob\n"
    block = "Host tilde.club\n  ProxyJump edge,gate # the bastions\n"
      + "  User newbie # yours, for now\n  user \"newbie\"\n"
      + "  IdentityFile one\n  IdentityFile two\n"
    write_file("config", file)
    result = run_command("insert config - --keep ::1", input: block)
    expect result.exit_code == 0 and result.stdout == "{block}\n{file}"
    expect result.stderr.contains("3 checked")
  })
}

// These are the ways that a Host line, a ProxyJump or a URL can name gate.club.
test "however a host is written on the command line, it counts as that host or is refused"
    with scenarios {
  with_tool(() => {
    write_file("config", "Host g*\n  Port 2200\n")
    write_file("wide", wide_newbie)
    command = each("explain config", "insert config wide --keep", "insert config wide --server")
    plain = run_command("{command} gate.club")
    for before in ["", "!", "ssh://", "ssh://ann@", "edge,", "edge "] {
      for host in ["gate.club", "g*.club", "gat?.club", "gat[e].club", "[gate.club]"] {
        for after in ["", ":22", ",edge", " "] {
          result = run_command("{command} '{before}{host}{after}'")
          expect result == plain or (result.exit_code == 2 and result.stderr.contains("plain name"))
        }
      }
    }
  })
}

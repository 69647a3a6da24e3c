// Saving the revised file with --output.
import server/scenarios { CommandResult, read_file, run_command, write_file }
import ./helpers {
  advice, conceal, conceal_shown, failed, insert_into, irc, newbie, wide_newbie, with_tool,
}

const work_file = "# Defaults for work\nHost *\n  User ann\n\nHost home\n  Port 2200\n"
const earlier = "Host earlier\n  User kept\n"

test "--output gets what would have been printed, and - is standard output" with scenarios {
  with_tool(() => {
    printed = insert_into(work_file, newbie)
    expect printed.stderr.contains("No other listed host changes (1 checked).")
    expect run_command("insert config recommended --output config.new")
      == CommandResult { stderr: printed.stderr }
    expect read_file("config.new") == printed.stdout and read_file("config") == work_file

    result = run_command("insert config.new recommended --output -")
    expect result.exit_code == 0 and result.stdout == "{newbie}\n{work_file}"
    expect result.stderr.contains("No differences") and read_file("-") is none
  })
}

test "--output replaces a longer file, even if there's nothing to add" with scenarios {
  with_tool(() => {
    file = "Host tilde.club\r\n  User newbie\r\n# no ending"
    write_file("config", file)
    write_file(
      "out/config.new",
      "Host stale\n  User old\n  Port 9\n"
        + "  IdentityFile a-line-that-makes-this-longer-than-what-replaces-it\n",
    )
    summary = "\nNo differences: the server has the recommended settings already.\n"
    expect run_command("insert config - --output out/config.new", input: newbie)
      == CommandResult { stderr: summary }

    write_file("recommended", newbie)
    expect run_command("insert out/config.new recommended")
      == CommandResult { stdout: file, stderr: summary }
  })
}

test "a refusal neither creates nor changes the output" with scenarios {
  with_tool(() => {
    (block, options, exit_code, reason) = each(
      (wide_newbie, "", 1, "mail.club"),
      ("Host t\n{irc}\nClearAllForwardings yes", "", 1, "would clear"),
      ("Host t\nUsr ann", "", 2, "isn't a known keyword"),
      ("Host t\nProxyJump a # b, c", "", 2, "comment"),
      ("Host t\nProxyJump == a", "", 2, "second ="),
      ("Host t\nPort 1\nPort 2", "", 2, "overridden"),
      (newbie, "--keep a:22", 2, "one plain name"),
      (newbie, "--ssh-dir shh", 2, "isn't a folder"),
    )
    write_file("config", "Host mail.club\n  Port 2200\n")
    write_file("recommended", block)
    write_file("config.new", earlier)
    name = each("config.new", "fresh", "gone/fresh")
    result = run_command("insert config recommended --output {name} {options}")
    expect result.exit_code == exit_code and result.stdout.is_empty()
    expect result.stderr.contains(reason)
    expect read_file("config.new") == earlier and read_file("fresh") is none
    expect run_command("explain config.new") == CommandResult {
      stdout: "Settings for earlier:\n  SETTING  LINE  BLOCK         EFFECT  VALUE\n"
        + "  User        2  Host earlier  wins    kept\n",
    }
  })
}

test "an output that can't be used is bad input" with scenarios {
  with_tool(() => {
    (name, reason) = each(
      ("ssh", "names a folder"),
      (each("gone/", "gone/.", "gone/..", "ssh/more/"), "names a folder"),
      ("/dev/null", "isn't an ordinary file"),
      (each("config", "ssh/../config"), "is config itself, so name a new file"),
      ("ssh/more", "is more itself, so name a new file"),
    )
    write_file("config", "Include more\n")
    write_file("ssh/more", earlier)
    expect run_command("insert config - --ssh-dir ssh --output {name}", input: newbie)
      == failed(2, "--output {name} {reason}")
    expect read_file("config") == "Include more\n" and read_file("ssh/more") == earlier
  })
}

test "an output that an Include would bring is refused, though it doesn't exist yet"
    with scenarios {
  with_tool(() => {
    write_file("config", "Include d/*\n")
    write_file("ssh/d/work", "Host nobody\n  Include local\n")
    (name, word) = each(("ssh/d/new", "d/*"), ("ssh/local", "local"))
    expect run_command("insert config - --ssh-dir ssh --output {name}", input: newbie)
      == failed(2, "--output {name} would be read by Include {word}, so save it elsewhere")
    expect read_file(name) is none

    other = each("ssh/d/.new", "ssh/new", "local")
    expect run_command("insert config - --ssh-dir ssh --output {other}", input: newbie).exit_code
      == 0
  })
}

test "an output that an Include's wildcard matches is neither changed nor created" with scenarios {
  with_tool(() => {
    (file, work) = ("Include config.d/*\n", "Host work\n  Port 2200\n")
    write_file("ssh/config", file)
    write_file("ssh/config.d/work", work)
    write_file("recommended", newbie)
    (name, reason) = each(
      ("ssh/config.d/work", "is config.d/work itself, so name a new file"),
      ("ssh/config.d/new", "would be read by Include config.d/*, so save it elsewhere"),
    )
    expect run_command("insert ssh/config recommended --ssh-dir ssh --output {name}")
      == failed(2, "--output {name} {reason}")
    expect read_file("ssh/config") == file and read_file("recommended") == newbie
    expect read_file("ssh/config.d/work") == work and read_file("ssh/config.d/new") is none
  })
}

test "explain doesn't take --output" with scenarios {
  with_tool(() => {
    expect run_command("explain config --output out").exit_code == 2 and read_file("out") is none
  })
}

test "a save that fails names the output, and makes no folder" with scenarios {
  with_tool(() => {
    write_file("config", work_file)
    expect run_command("insert config - --output gone/config.new", input: newbie)
      == failed(3, "can't save gone/config.new: no such file or folder")
    scenarios.main_host().edit_disk(disk => { expect not disk.is_folder("gone") })
    expect run_command("insert config - --output gone/{conceal}", input: newbie)
      == failed(3, "can't save gone/{conceal_shown}: no such file or folder")
  })
}

test "the output is whole or as it was, after a kill, a power cut or a disk fault" with scenarios {
  with_tool(() => {
    if each(false, true) { write_file("config.new", earlier) }
    scenarios.check_all_or_nothing("insert config - --output config.new", input: newbie)
  })
}

test "two runs can save to one output at the same time" with scenarios {
  with_tool(() => {
    command = "insert config - --output config.new"
    scenarios.check_concurrent(command, command, first_input: newbie, second_input: advice)
  })
}

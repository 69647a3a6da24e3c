// What insert prints, and what it says if there's no safe place.
import server/scenarios { CommandResult, read_file, run_command, write_file }
import ./helpers { advice, failed, insert_into, newbie, tangled, with_tool }

const advice_report = """

  Differences:
  @@ -1,3 +1,7 @@
  +Host tilde.club
  +  User newbie
  +  IdentityFile ~/.ssh/tilde
  +
   # Defaults for work
   Host * !mail
     User ann

  Settings for tilde.club:
    - User ann
    + User newbie
    + IdentityFile ~/.ssh/tilde
      IdentityFile ~/.ssh/work
      IdentityFile "~/.ssh/tilde key"

  No other listed host changes (1 checked).

  """

test "insert prints the revised file and the differences, and saves nothing" with scenarios {
  with_tool(() => {
    write_file("advice", advice)
    expected = CommandResult { stdout: "{advice}\n{tangled}", stderr: advice_report }
    expect run_command("insert config advice") == expected
    expect run_command("insert config -", input: advice) == expected
    expect read_file("config") == tangled
  })
}

test "a pasted block keeps its comment, and takes the file's line endings" with scenarios {
  with_tool(() => {
    file = "Host work\r\n  Port 2200"
    write_file("config", file)
    pasted = "\n# From the wiki\nHost *.club\n  User newbie\n\n"
    result = run_command("insert config - --server tilde.club", input: pasted)
    expect result.exit_code == 0 and result.stderr.contains("any unlisted host")
    expect result.stdout == "{file}\r\n\r\n# From the wiki\r\nHost *.club\r\n  User newbie\r\n"
  })
}

test "inserting the same block again adds nothing" with scenarios {
  with_tool(() => {
    revised = run_command("insert config -", input: advice).stdout
    write_file("config", revised)
    expect run_command("insert config -", input: advice) == CommandResult {
      stdout: revised,
      stderr: "\nNo differences: the server has the recommended settings already.\n",
    }
  })
}

test "a key that moves up is shown as a new order" with scenarios {
  with_tool(() => {
    write_file("config", "Host *\nUser ann\nIdentityFile a\nIdentityFile b\n")
    report = run_command("insert config -", input: "Host t\nIdentityFile b\nUser bob").stderr
    expect report.contains(
      "t:\n    IdentityFile b\n    IdentityFile a\n    (IdentityFile has a new order)\n"
    )
  })
}

test "a new order is shown beside a new key, and only for keys that the server had" with scenarios {
  with_tool(() => {
    write_file("config", "Host *\nIdentityFile a\nIdentityFile b\n")
    (key, is_reordered) = each(("a", false), ("b", true))
    pasted = "Host t\nIdentityFile c\nIdentityFile {key}"
    expect run_command("insert config -", input: pasted).stderr.contains("new order")
      == is_reordered
  })
}

test "only the server's names that change are reported, with what each gains" with scenarios {
  with_tool(() => {
    write_file("config", "Host u\nPort 1\n")
    expect run_command("insert config -", input: "Host t u\nPort 1").stderr.ends_with(
      " Port 1\n\nSettings for t:\n  + Port 1\n\nNo other listed host changes (0 checked).\n"
    )
  })
}

test "the last line counts the other hosts, and a negated wildcard covers none" with scenarios {
  with_tool(() => {
    result = run_command("insert config - --keep far --keep mail", input: "Host t !m*\nPort 1")
    expect result.stderr.ends_with("No other listed host changes (3 checked).\n")
  })
}

const refusal = """
  there's no safe place for the block. Wherever it takes effect, it also changes old.club:
    - User ann
    + User newbie
  Add !old.club to its Host line, or pass --server old.club if that's the same server.
  """

test "with no safe place, insert prints no file, and its advice works" with scenarios {
  with_tool(() => {
    wide = "Host tilde.club *.club\nUser newbie\n"
    expect run_command("insert config - --keep old.club", input: wide) == failed(1, refusal)

    write_file("config", "{tangled}Host old.club\n")
    expect run_command("insert config -", input: wide) == failed(1, refusal)
    expect run_command(
      "insert config -",
      input: wide.replace("*.club", "*.club !old.club"),
    ).exit_code == 0
    result = run_command("insert config - --server old.club", input: wide)
    expect result.exit_code == 0 and result.stderr.contains("Settings for old.club:")
    expect result.stderr.ends_with("any unlisted host that its wildcards match.\n")
  })
}

test "a time that would replace another host's none is a change to that host" with scenarios {
  with_tool(() => {
    result = insert_into(
      "Host mail.club\n  ServerAliveInterval none\n",
      "Host tilde.club *.club\n  ServerAliveInterval 60\n",
    )
    expect result.exit_code == 1 and result.stdout.is_empty()
    expect result.stderr.contains("it also changes mail.club:")
  })
}

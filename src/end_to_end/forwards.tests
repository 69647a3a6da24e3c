// Forwards, and the ClearAllForwardings lines that clear them.
import server/scenarios { CommandResult, run_command, write_file }
import ./helpers { failed, insert_into, irc, with_tool }

const cleared_report = """
  Settings for tilde.club:
    SETTING              LINE  BLOCK            EFFECT             VALUE
    LocalForward            2  Host tilde.club  cleared by line 6  6667 localhost:6667
    LocalForward            7  Host *           repeats line 2     6667 localhost:6667
    IdentityFile            3  Host tilde.club  adds               ~/.ssh/tilde
    ClearAllForwardings     6  Host *           wins               yes

  """

test "explain says which line clears a forward" with scenarios {
  with_tool(() => {
    own = "Host tilde.club\n  {irc}\n  IdentityFile ~/.ssh/tilde\n"
    write_file("config", "{own}\nHost *\n  ClearAllForwardings yes\n  {irc}\n")
    expect run_command("explain config tilde.club") == CommandResult { stdout: cleared_report }
  })
}

test "a forward that would be cleared is refused, even if the file has it already" with scenarios {
  with_tool(() => {
    file = "Host *\n  ClearAllForwardings {each("yes", "TRUE")}\n{each("", "  {irc}\n")}"
    expect insert_into(file, "Host tilde.club\n  {irc}\n") == failed(
      1,
      "config, line 2: ClearAllForwardings would clear the recommended forwards for tilde.club.\n"
        + "To keep them, set ClearAllForwardings no in the recommended block.",
    )
  })
}

test "a forward is refused if it's cleared for one name of several, or by its own block"
    with scenarios {
  with_tool(() => {
    (line, place, name) = each(
      ("Port 1", "config, line 2", "u"),
      ("ClearAllForwardings yes", "recommended, line 3", "t"),
    )
    result = insert_into("Host u\nClearAllForwardings yes\n", "Host t u\n{irc}\n{line}")
    expect result.exit_code == 1 and result.stdout.is_empty()
    expect result.stderr.contains("{place}: ") and result.stderr.contains("forwards for {name}.")
  })
}

test "a forward that an included line would clear is refused" with scenarios {
  with_tool(() => {
    result = insert_into("Include d/*", "Host t\n{irc}", [("d/safe", "\nClearAllForwardings yes")])
    expect result.exit_code == 1 and result.stdout.is_empty()
    expect result.stderr.starts_with("untangle: d/safe, line 2: ClearAllForwardings would clear")
  })
}

test "the differences show each forward that's brought back" with scenarios {
  with_tool(() => {
    file = "Host *\n  ClearAllForwardings yes\n  DynamicForward 1080\n"
    block = "Host tilde.club\n  ClearAllForwardings no\n  {irc}\n"
    result = insert_into(file, block)
    expect result.exit_code == 0 and result.stdout == "{block}\n{file}"
    expect result.stderr.contains(
      "Settings for tilde.club:\n  - ClearAllForwardings yes\n  + ClearAllForwardings no\n"
        + "  + {irc}\n  + DynamicForward 1080\n\n"
    )
  })
}

test "the differences show each forward that the block clears" with scenarios {
  with_tool(() => {
    file = "Host *\nRemoteForward 1080\n{irc}\nIdentityFile a\n"
    expect insert_into(file, "Host t\nClearAllForwardings yes").stderr.contains(
      "Settings for t:\n  + ClearAllForwardings yes\n  - RemoteForward 1080\n  - {irc}\n\n"
    )
  })
}

test "a cleared forward is still a change to another host" with scenarios {
  with_tool(() => {
    result = insert_into("Host m\nClearAllForwardings yes\n", "Host t m*\n{irc}")
    expect result.exit_code == 1 and result.stderr.contains("it also changes m:\n  + {irc}\n")
  })
}

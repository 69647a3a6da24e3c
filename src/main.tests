// These tests run the real main, and the real fnmatch, on a simulated machine.
import server/scenarios { CommandResult, run_command, start_command, write_file }

const tangled = """
  # Defaults for work
  Host * !mail
    User ann
    IdentityFile ~/.ssh/work

  Host tilde.club
    User newbie
    IdentityFile "~/.ssh/tilde key"
    IdentityFile ~/.ssh/work
    Port 2222

  """

fn with_tool(scene: fn()) {
  scenarios.run(main, autostart: false, files: [("config", tangled)], scene)
}

fn failed(exit_code: u8, message: Str) -> CommandResult {
  CommandResult { exit_code, stderr: "untangle: {message}\n" }
}

const tilde_report = """
  Settings for tilde.club:
    SETTING       LINE  BLOCK            EFFECT                VALUE
    User             3  Host * !mail     wins                  ann
    User             7  Host tilde.club  overridden by line 3  newbie
    IdentityFile     4  Host * !mail     adds                  ~/.ssh/work
    IdentityFile     8  Host tilde.club  adds                  "~/.ssh/tilde key"
    IdentityFile     9  Host tilde.club  repeats line 4        ~/.ssh/work
    Port            10  Host tilde.club  wins                  2222

  """

test "explain traces each setting" with scenarios {
  with_tool(() => {
    expect run_command("explain config tilde.club") == CommandResult { stdout: tilde_report }
  })
}

test "with no host, explain covers all that are listed" with scenarios {
  with_tool(() => {
    expect run_command("explain config")
      == CommandResult { stdout: "No line applies to mail.\n\n{tilde_report}" }

    write_file("config", "Host *\nUser ann\n")
    expect run_command("explain config") == failed(2, "config lists no host, so name one after it")
  })
}

test "explain shows the top of the file, and rival proxies together" with scenarios {
  with_tool(() => {
    write_file("config", "ProxyJump gate\nHost a\nPort 1\nProxyCommand nc '%h' %p\n")
    expect run_command("explain config a").stdout.lines()[2..] == [
      "  ProxyJump        1  (top of file)  wins                  gate",
      "  ProxyCommand     4  Host a         overridden by line 1  nc '%h' %p",
      "  Port             3  Host a         wins                  1",
    ]
  })
}

test "brackets match as in fnmatch, with a warning" with scenarios {
  with_tool(() => {
    write_file("config", "Host web[12]\nUser ann\n")
    result = run_command("explain config web1")
    expect result.exit_code == 0 and result.stdout.contains("wins    ann")
    expect result.stderr.starts_with("untangle: warning: config, line 1: [...] is read as a set")
  })
}

test "input that explain can't use" with scenarios {
  with_tool(() => {
    expect run_command("explain gone a") == failed(2, "gone: no such file or folder")
    result = run_command("explain config ann@tilde.club")
    expect result.exit_code == 2 and result.stderr.contains("no user@")

    write_file("config", "Host a\nInclude more\n")
    expect run_command("explain config a") == failed(2, "config, line 2: Include isn't supported")
  })
}

test "a reader that goes away ends the tool with 141" with scenarios {
  with_tool(() => {
    process = start_command("explain config")
    process.close_output()
    expect process.wait_for_exit(1m) == 141
  })
}

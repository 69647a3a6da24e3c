// What explain reports.
import server/scenarios { CommandResult, run_command, write_file }
import ./helpers { bracket_warning, failed, with_tool }

const tilde_report = """
  Settings for tilde.club:
    SETTING       LINE  BLOCK            EFFECT                VALUE
    User             3  Host * !mail     wins                  ann
    User             7  Host tilde.club  overridden by line 3  newbie
    IdentityFile     4  Host * !mail     adds                  ~/.ssh/work
    IdentityFile     8  Host tilde.club  adds                  "~/.ssh/tilde key"
    IdentityFile     9  Host tilde.club  repeats line 4        ~/.ssh/work
    Port            10  Host tilde.club  wins                  2222

  """

test "explain traces each setting" with scenarios {
  with_tool(() => {
    expect run_command("explain config tilde.club") == CommandResult { stdout: tilde_report }
  })
}

test "explain covers each host that's named, in that order" with scenarios {
  with_tool(() => {
    expect run_command("explain config tilde.club mail")
      == CommandResult { stdout: "{tilde_report}\nNo line applies to mail.\n" }
  })
}

test "with no host, explain covers all that are listed" with scenarios {
  with_tool(() => {
    expect run_command("explain config")
      == CommandResult { stdout: "No line applies to mail.\n\n{tilde_report}" }

    write_file("config", "Host *\nUser ann\n")
    expect run_command("explain config") == failed(2, "config lists no host, so name one after it")
  })
}

test "explain shows the top of the file, and rival proxies together" with scenarios {
  with_tool(() => {
    write_file("config", "ProxyJump gate\nHost a\nPort 1\nProxyCommand nc '%h' %p\n")
    expect run_command("explain config a").stdout.lines()[2..] == [
      "  ProxyJump        1  (top of file)  wins                  gate",
      "  ProxyCommand     4  Host a         overridden by line 1  nc '%h' %p",
      "  Port             3  Host a         wins                  1",
    ]
  })
}

const web_report = """
  Settings for web1:
    SETTING       LINE  BLOCK               EFFECT                VALUE
    ProxyJump        1  (top of file)       wins                  gate
    ProxyCommand     3  Host web[12] !web2  overridden by line 1  nc %h %p
    TCPKeepAlive     4  Host web[12] !web2  wins                  no
    TCPKeepAlive     6  Host *              overridden by line 4  yes

  Settings for web2:
    SETTING       LINE  BLOCK          EFFECT  VALUE
    ProxyJump        1  (top of file)  wins    gate
    TCPKeepAlive     6  Host *         wins    yes

  """

test "explain leaves a negated host out of a set, and shows an older keyword by its current name"
    with scenarios {
  with_tool(() => {
    web = "Host web[12] !web2\n  ProxyCommand nc %h %p\n  KeepAlive no\n"
    write_file("config", "ProxyJump gate\n{web}Host *\n  TCPKeepAlive yes\n")
    expect run_command("explain config web1 web2")
      == CommandResult { stdout: web_report, stderr: bracket_warning("config", 2) }
  })
}

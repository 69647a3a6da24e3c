// Input that's refused with exit code 2, and some like it that isn't.
import server/scenarios { run_command, write_file }
import ./helpers { advice, conceal, failed, insert_into, wide_newbie, with_tool }

test "explain refuses input that it can't use" with scenarios {
  with_tool(() => {
    expect run_command("explain gone a") == failed(2, "gone: no such file or folder")
    expect run_command("explain gone{conceal}")
      == failed(2, `gone\u{1b}[8m: no such file or folder`)
    result = run_command("explain config ann@tilde.club")
    expect result.exit_code == 2 and result.stderr.contains("no user@")

    write_file("config", "Host a\nMatch all\n")
    expect run_command("explain config a") == failed(2, "config, line 2: Match isn't supported")
  })
}

test "insert refuses input that it can't use" with scenarios {
  with_tool(() => {
    expect run_command("insert config gone") == failed(2, "gone: no such file or folder")
    expect run_command("insert config -", input: "Host t\nUsr ann")
      == failed(2, "standard input, line 2: \"usr\" isn't a known keyword")
    expect run_command("insert config -", input: "Host *.club\nPort 1")
      == failed(2, "the recommended block names no host in full, so give one with --server")
    expect run_command("insert config - --server mail", input: advice)
      == failed(2, "the recommended block doesn't apply to mail")
    expect run_command("insert config - --keep tilde.club", input: advice)
      == failed(2, "tilde.club is the server, so --keep can't name it")

    write_file("config", "Match all\n")
    expect run_command("insert config -", input: advice)
      == failed(2, "config, line 1: Match isn't supported")
  })
}

test "a recommended IgnoreUnknown is refused, wherever it is" with scenarios {
  with_tool(() => {
    file = "Host *\n  IgnoreUnknown UseKeychain\n  UseKeychain yes\n  User ann\n"
    (block, line) = each(
      ("Host tilde.club\n  IgnoreUnknown WarnWeakCrypto\n  User newbie\n", 2),
      ("Host tilde.club\n  UseKeychain yes\n  ignoreunknown=UseKeychain\n", 3),
      ("IgnoreUnknown UseKeychain\nHost tilde.club\n  UseKeychain yes\n", 1),
    )
    expect insert_into(file, block)
      == failed(2, "recommended, line {line}: IgnoreUnknown belongs at the top of your own file")
  })
}

test "a name that was saved as Latin-1 is refused" with scenarios {
  with_tool(() => {
    block = "Host tilde.club_\n  User newbie\n".bytes.replace("_", [0xa0])
    expect run_command("insert config -", input: block)
      == failed(2, "standard input, line 1: the line isn't valid UTF-8, so type it afresh")
  })
}

test "a doubled = is refused where ssh would skip it" with scenarios {
  with_tool(() => {
    reason = "has a second =, so remove one"
    expect insert_into("Host work\n  ProxyJump == gate.club\n", wide_newbie)
      == failed(2, "config, line 2: ProxyJump {reason}")
    expect insert_into("", "Host tilde.club\n  ProxyJump==\n")
      == failed(2, "recommended, line 2: ProxyJump {reason}")

    write_file("config", "Host work\n  Include more\n")
    write_file("more", "ProxyCommand == nc a 22\n")
    expect run_command("explain config home --ssh-dir .")
      == failed(2, "more, line 1: ProxyCommand {reason}")
  })
}

test "a recommendation that overrides itself is refused, even if the server has the first value"
    with scenarios {
  with_tool(() => {
    (first, second, name, cure) = each(
      ("SetEnv TERM=xterm", "SetEnv LANG=C.UTF-8", "SetEnv", "the variables belong on one line"),
      ("User ann", "user bob", "User", "keep just one"),
      ("ProxyJump a", "ProxyCommand a", "ProxyJump or ProxyCommand", "keep just one"),
      ("TCPKeepAlive yes", "KeepAlive no", "TCPKeepAlive", "keep just one"),
    )
    start = "Host tilde.club\n  {first}\n  Port 22\n"
    expect insert_into(each("", start), "{start}  {first}\n  {second}\n")
      == failed(2, "recommended, line 5: {name} is overridden by line 2, so {cure}")
  })
}

test "an address is a name, and harmless comments and repeats are accepted" with scenarios {
  with_tool(() => {
    file = "Host *\n  # direct, by default\n  ProxyJump = none\n  User ann\n  User bob\n"
    block = "Host tilde.club\n  ProxyJump edge,gate # the bastions\n"
      + "  User newbie # yours, for now\n  user \"newbie\"\n"
      + "  IdentityFile one\n  IdentityFile two\n"
    write_file("config", file)
    result = run_command("insert config - --keep ::1", input: block)
    expect result.exit_code == 0 and result.stdout == "{block}\n{file}"
    expect result.stderr.contains("3 checked")
  })
}

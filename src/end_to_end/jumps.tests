// Jump hosts, and the ProxyJump lines that are refused.
import server/scenarios { run_command, write_file }
import ./helpers { failed, insert_into, newbie, wide_newbie, with_tool }

const move_comment = "so move the comment to a line of its own"

test "a host that either file jumps through can't change" with scenarios {
  with_tool(() => {
    (file, line) = each(
      ("Host work\n  HostName 10.0.0.5\n  ProxyJump gate.club\n\n", "User newbie"),
      ("", "ProxyJump gate.club"),
    )
    result = insert_into("{file}Host *\n  User ann\n", "Host tilde.club *.club\n  {line}\n")
    expect result.exit_code == 1 and result.stdout.is_empty()
    expect result.stderr.contains("it also changes gate.club:")
  })
}

test "a host that an included file jumps through can't change" with scenarios {
  with_tool(() => {
    work = "Host work\n  ProxyJump gate.club\n"
    result = insert_into("Include work\n\nHost *\n  User ann\n", wide_newbie, [("work", work)])
    expect result.exit_code == 1 and result.stdout.is_empty()
    expect result.stderr.contains("it also changes gate.club:")
  })
}

test "a jump host is protected even with a service for its port and a comment straight after"
    with scenarios {
  with_tool(() => {
    result = insert_into("Host work\n  ProxyJump gate.club:ssh#ours\n", wide_newbie)
    expect result.exit_code == 1 and result.stdout.is_empty()
    expect result.stderr.contains("it also changes gate.club:")
  })
}

test "the block goes lower to spare a jump host, and every hop is checked" with scenarios {
  with_tool(() => {
    file = "Host tilde.club\n  Compression yes\n\n"
      + "Host work\n  ProxyJump ann@edge.example:22,ssh://gate.club\n\n"
      + "Host g*.club\n  Port 2200\n"
    block = "Host tilde.club *.club\n  Port 2222\n"
    result = insert_into(file, block)
    expect result.exit_code == 0 and result.stdout == "{file}\n{block}"
    expect result.stderr.contains("(3 checked)")
  })
}

test "the server may change even if it's a jump host, and none isn't a host" with scenarios {
  with_tool(() => {
    work = "Host work\n  ProxyJump tilde.club\n\n"
    defaults = "Host *\n  User ann\n  ProxyJump none\n"
    block = "Host tilde.club\n  User newbie\n"
    result = insert_into(work + defaults, block)
    expect result.exit_code == 0 and result.stdout == "{work}{block}\n{defaults}"
    expect result.stderr.contains("(1 checked)")
  })
}

test "explain doesn't list a jump host" with scenarios {
  with_tool(() => {
    write_file("config", "Host work\nProxyJump gate\n")
    expect run_command("explain config") == run_command("explain config work")
  })
}

test "a comma in a comment after ProxyJump is refused" with scenarios {
  with_tool(() => {
    file = "Host mail.club\n  Port 2200\n\nHost tilde.club\n  ProxyJump old\n\n"
      + "Host *.club\n  ProxyJump gate\n"
    block = "Host tilde.club *.club\n  ProxyJump gate # the bastion, see the wiki\n"
    expect insert_into(file, block)
      == failed(2, "recommended, line 2: ssh misreads a comma after ProxyJump's #, {move_comment}")
  })
}

test "ProxyJump none with a comment or quotes is refused, even where it doesn't apply"
    with scenarios {
  with_tool(() => {
    (value, cure) = each(
      ("None # direct", move_comment),
      (`"none"`, "so drop the quotes"),
      ("'none'#direct", "so drop the quotes, and move the comment to a line of its own"),
    )
    reason = "ssh would jump through a host named none, {cure}"
    file = "Include clubs\n\nHost home\n  Port 2200\n"
    block = "Host tilde.club\n  ProxyJump {value}\n"
    expect insert_into(file, newbie, [("clubs", block)]) == failed(2, "clubs, line 2: {reason}")
    expect run_command("explain config home --ssh-dir ssh") == failed(2, "clubs, line 2: {reason}")
    expect insert_into(block, "Host tilde.club\n  ProxyJump none\n")
      == failed(2, "config, line 2: {reason}")
    expect insert_into("", block) == failed(2, "recommended, line 2: {reason}")
  })
}

test "a recommended jump can't have a service for its port" with scenarios {
  with_tool(() => {
    wanted = "hosts such as user@host:22, with only commas between them"
    expect insert_into("Host work\n  Port 2200\n", "Host tilde.club\n  ProxyJump gate.club:ssh\n")
      == failed(2, "recommended, line 2: ProxyJump takes {wanted}")
  })
}

test "a recommended jump can't have quotes, though the member's own may" with scenarios {
  with_tool(() => {
    jump = "  ProxyJump \"gate\"\n"
    expect insert_into("Host work\n{jump}", newbie + jump)
      == failed(2, "recommended, line 3: ProxyJump can't have quotes")
  })
}

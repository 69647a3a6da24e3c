// The command line and the standard streams. The other tests that run main are in end_to_end/.
import server/scenarios { run_command, start_command, write_file }
import ./end_to_end/helpers { wide_newbie, with_tool }

test "a reader that goes away ends the tool with 141" with scenarios {
  with_tool(() => {
    process = start_command("explain config")
    process.close_output()
    expect process.wait_for_exit(1m) == 141
  })
}

test "--keep refuses a pattern or a port, which would protect nobody" with scenarios {
  with_tool(() => {
    (file, block, name) = each(
      (
        "Host *.work.club\n  Port 2200\n",
        "Host tilde.club db*\n  ForwardAgent yes\n",
        "*.work.club",
      ),
      ("Host work\n  ProxyCommand ssh -W %h:%p gate.club\n", wide_newbie, "gate.club:22"),
    )
    write_file("config", file)
    result = run_command("insert config - --keep {name}", input: block)
    expect result.exit_code == 2 and result.stdout.is_empty()
    expect result.stderr.contains("--keep: needs one plain name")
  })
}

// These are the ways that a Host line, a ProxyJump or a URL can name gate.club.
test "however a host is written on the command line, it counts as that host or is refused"
    with scenarios {
  with_tool(() => {
    write_file("config", "Host g*\n  Port 2200\n")
    write_file("wide", wide_newbie)
    command = each("explain config", "insert config wide --keep", "insert config wide --server")
    plain = run_command("{command} gate.club")
    for before in ["", "!", "ssh://", "ssh://ann@", "edge,", "edge "] {
      for host in ["gate.club", "g*.club", "gat?.club", "gat[e].club", "[gate.club]"] {
        for after in ["", ":22", ",edge", " "] {
          result = run_command("{command} '{before}{host}{after}'")
          expect result == plain or (result.exit_code == 2 and result.stderr.contains("plain name"))
        }
      }
    }
  })
}

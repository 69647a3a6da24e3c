// How both commands follow Include lines.
import server/scenarios { CommandResult, run_command, write_file }
import ./helpers {
  bracket_warning, conceal, conceal_shown, failed, insert_into, irc, newbie, wide_newbie, with_tool,
}

const wildcard_report = """
  Settings for tilde.club:
    SETTING                  LINE  BLOCK            EFFECT                              VALUE
    IdentityFile     config.d/Z:1  (top of file)    adds                                shared
    IdentityFile  config.d/work:3  Host *           adds                                work
    IdentityFile                5  Host tilde.club  adds                                tilde
    User          config.d/work:2  Host *           wins                                ann
    User                        4  Host tilde.club  overridden by line config.d/work:2  newbie

  """

test "explain follows an Include with a wildcard" with scenarios {
  with_tool(() => {
    write_file(
      "ssh/config",
      "Include config.d/*\n\nHost tilde.club\n  User newbie\n  IdentityFile tilde\n",
    )
    write_file("ssh/config.d/.old", "User ghost\n")
    write_file("ssh/config.d/Z", "IdentityFile shared\n")
    write_file("ssh/config.d/work", "Host *\n  User ann\n  IdentityFile work\n")
    write_file("ssh/config.d/sub/more", "Port 9\n")
    expect run_command("explain ssh/config tilde.club --ssh-dir ssh")
      == CommandResult { stdout: wildcard_report }
  })
}

const nested_report = """
  Settings for tilde.club:
    SETTING               LINE  BLOCK                 EFFECT  VALUE
    Compression  parts/clubs:1  Host *.club           wins    yes
    User                user:1  Host tilde.club work  wins    ann
    Port                     3  Host *.club           wins    2222

  No line applies to work.

  Settings for home:
    SETTING  LINE  BLOCK      EFFECT  VALUE
    User        6  Host home  wins    me

  """

test "an included file's paths start from the ssh folder too" with scenarios {
  with_tool(() => {
    write_file(
      "h/.ssh/config",
      "Host *.club\n  Include parts/clubs\n  Port 2222\n\nHost home\n  User me\n",
    )
    write_file("h/.ssh/parts/clubs", "Compression yes\nHost tilde.club work\n  Include user\n")
    write_file("h/.ssh/parts/user", "User wrong\n")
    write_file("h/.ssh/user", "User ann\n")
    command = each("HOME=h explain h/.ssh/config", "HOME=x explain h/.ssh/config --ssh-dir h/.ssh")
    expect run_command(command) == CommandResult { stdout: nested_report }
  })
}

const twice_report = """
  Settings for a:
    SETTING                  LINE  BLOCK   EFFECT                    VALUE
    LocalForward                2  Host a  cleared by line common:1  6667 localhost:6667
    ClearAllForwardings  common:1  Host a  wins                      yes
    ClearAllForwardings  common:1  Host a  repeats line common:1     yes

  """

test "a file is read each time that it's included, and a missing one gets a warning"
    with scenarios {
  with_tool(() => {
    write_file("ssh/config", "Host a\n  {irc}\n  Include common gone common{each("", " gone*")}\n")
    write_file("ssh/common", "ClearAllForwardings yes\n")
    expect run_command("explain ssh/config a --ssh-dir ssh") == CommandResult {
      stdout: twice_report,
      stderr: "untangle: warning: ssh/config, line 3: gone doesn't exist, so it isn't included\n",
    }
  })
}

test "a warning names the included file, and is given once for each line" with scenarios {
  with_tool(() => {
    write_file("config", "Include more more\n")
    write_file("more", "\nHost w[12]\nInclude gone{conceal}\nPort 1\n")
    expect run_command("explain config a --ssh-dir .").stderr
      == "untangle: warning: more, line 3: gone{conceal_shown} doesn't exist, so it isn't included\n"
        + bracket_warning("more", 2)
  })
}

test "an Include that can't be followed is refused, with its file and line" with scenarios {
  with_tool(() => {
    (path, reason) = each(
      ("circle", "circle is more than 16 files deep, as in a loop"),
      ("se*", "secret: access is denied"),
      ("''", "a path is empty"),
      ("~ann/a", "~name in a path isn't supported"),
      ("%d/a", "% in a path isn't supported"),
      (`${HOME}/a`, `${ in a path isn't supported`),
      (each(`a\b`, `a\\b`, `"a\ b"`), "a backslash in a path isn't supported"),
      ("~/a", "the path starts from $HOME, which isn't set"),
    )
    write_file("ssh/config", "Host b\n  Include circle\n")
    write_file("ssh/circle", "User ann\nInclude {path}\n")
    write_file("ssh/secret", "")
    scenarios.main_host().edit_disk(disk => disk.denied.push("ssh/secret"))
    expect run_command("explain ssh/config a --ssh-dir ssh")
      == failed(2, "circle, line 2: can't follow Include: {reason}")
  })
}

test "a path with [^ is refused" with scenarios {
  with_tool(() => {
    write_file("ssh/config", "Host home\n  Include config.d/[^a]\n")
    write_file("ssh/config.d/a", "Port 11\n")
    write_file("ssh/config.d/b", "Port 22\n")
    expect run_command("explain ssh/config home --ssh-dir ssh")
      == failed(2, "ssh/config, line 2: can't follow Include: [^ in a path isn't supported")
  })
}

test "a backslash that's gone once the line is split isn't refused" with scenarios {
  with_tool(() => {
    write_file("config", `Include two\ words`)
    write_file("two words", "Port 11\n")
    expect run_command("explain config a --ssh-dir .").stdout.contains("two words:1")
  })
}

test "what's refused in the member's file is refused in an included one" with scenarios {
  with_tool(() => {
    write_file("config", "Include ~/d/*\n")
    write_file("h/d/a{conceal}", "Port 1\nMatch all\n")
    expect run_command("HOME=h explain config a")
      == failed(2, "~/d/a{conceal_shown}, line 2: Match isn't supported")
  })
}

test "a mistyped --ssh-dir is refused, even with no Include" with scenarios {
  with_tool(() => {
    write_file("ssh/config", each("Include config.d/*\n", "Host mail.club\n"))
    write_file("ssh/config.d/mail", "Host mail.club\n  Port 2200\n")
    write_file("recommended", wide_newbie)
    expect run_command("insert ssh/config recommended --ssh-dir ssh").exit_code == 1

    command = each("insert ssh/config recommended", "explain ssh/config")
    (name, shown) = each(("shh", "shh"), (conceal, conceal_shown))
    expect run_command("{command} --ssh-dir {name}")
      == failed(2, "--ssh-dir {shown} isn't a folder")
  })
}

test "without --ssh-dir, a missing ~/.ssh is no mistake" with scenarios {
  with_tool(() => {
    write_file("config", "Include config.d/*\n")
    expect run_command("HOME=gone explain config a")
      == CommandResult { stdout: "No line applies to a.\n" }
  })
}

test "the block goes above an Include at the top that would override it" with scenarios {
  with_tool(() => {
    file = "# Added by a tool\nInclude config.d/*\n\nHost home\n  Port 2200\n"
    work = "Host work\n  ProxyJump gate.example\n\nHost *\n  User ann\n"
    result = insert_into(file, newbie, [("config.d/work", work)])
    expect result.exit_code == 0 and result.stdout == "{newbie}\nHost *\n{file}"
    expect result.stderr.ends_with(
      "tilde.club:\n  - User ann\n  + User newbie\n\nNo other listed host changes (3 checked).\n"
    )
  })
}

test "the block stays below an Include that keeps another host's setting" with scenarios {
  with_tool(() => {
    defaults = "Host *\n  User ann\n"
    mail = "Host mail.club\n  User post\n"
    result = insert_into("Include mail\n\n{defaults}", wide_newbie, [("mail", mail)])
    expect result.exit_code == 0 and result.stdout == "Include mail\n\n{wide_newbie}\n{defaults}"
    expect result.stderr.contains("(1 checked)")
  })
}

test "an included file may have the recommended settings already" with scenarios {
  with_tool(() => {
    file = "Host *.club\n  Include clubs\n\nHost *\n  User ann\n"
    expect insert_into(file, newbie, [("clubs", newbie)]) == CommandResult {
      stdout: file,
      stderr: "\nNo differences: the server has the recommended settings already.\n",
    }
  })
}

test "insert refuses an Include that it can't follow, and any in the recommendation"
    with scenarios {
  with_tool(() => {
    expect insert_into("Include more", newbie, [("more", "Match all")])
      == failed(2, "more, line 1: Match isn't supported")
    expect insert_into("Include more", "{newbie}Include more", [("more", "Port 1")])
      == failed(2, "recommended, line 3: Include isn't supported in a recommendation")
  })
}

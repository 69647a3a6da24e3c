# Connection Settings Untangler

You pasted a server's recommended settings into `~/.ssh/config`, and ssh ignores them, because an
earlier `Host *` got there first. `untangle` shows which block supplies each setting, and finds a
place for the recommended block where it wins and none of your other hosts changes. It only reads
and prints.

Build it on Linux, with glibc and a C compiler, by `stet release -o out/untangle`. Keep
`untangle.foreign` beside the program. The examples run in `examples/`, with `out/` on the PATH.

## Where does a setting come from?

    $ untangle explain config tilde.club
    Settings for tilde.club:
      SETTING       LINE  BLOCK            EFFECT                VALUE
      User             3  Host *           wins                  ann
      User            11  Host tilde.club  overridden by line 3  newbie
      IdentityFile     4  Host *           adds                  ~/.ssh/work
      IdentityFile    12  Host tilde.club  adds                  ~/.ssh/tilde

With no host, it explains every listed one: each name without a wildcard on a Host line.

`IdentityFile`, `CertificateFile`, `LocalForward`, `RemoteForward`, `DynamicForward` and `SendEnv`
accumulate. For any other setting the first value wins, and `ProxyJump` and `ProxyCommand` count as
one. If the `ClearAllForwardings` that wins is `yes` or `true`, a forward is shown as
`cleared by line N`. ssh's defaults and the system's own file aren't shown.

## Adding a recommended block

    $ untangle insert config recommended > config.new

    Differences:
    @@ -1,3 +1,7 @@
    +Host tilde.club
    +  User newbie
    +  IdentityFile ~/.ssh/tilde
    +
     # Defaults for work
     Host *
       User ann

    Settings for tilde.club:
      - User ann
      + User newbie
        IdentityFile ~/.ssh/tilde
        IdentityFile ~/.ssh/work
        (IdentityFile has a new order)

    No other listed host changes (1 checked).

The revised file goes to standard output, and the differences to standard error. Have ssh read the
new one, as in `ssh -G -F config.new tilde.club`, and then move it into place. There's no option to
overwrite your file.

**Don't redirect onto the file itself,** since `>` empties it before `untangle` starts. If either
output is your file, by any name or link, both commands write nothing to it and exit with 2, with
no message if it's standard error. That can't bring back what the shell emptied.

The block goes above the first one that matches the server, or lower if that spares another host,
or last if none matches. If settings above your first Host line would override it, it goes above
those, and they get a `Host *` line. If no place is safe, no file is printed, and you're told which
host would change.

Nor is one printed if a recommended forward would be cleared. You're told by which line, and
`ClearAllForwardings no` in the recommended block mends it. In the server's differences, a cleared
forward counts as absent.

- Write `-` for the recommended file to paste it in.
- The server's names are those that the recommended Host line gives in full. `--server HOST` adds
  one that it only matches by a wildcard.
- Each host that a `ProxyJump` line names, in either file, is protected and counted like a listed
  one, unless it's the server. `ProxyCommand` isn't searched, and a name with `%` is passed over.
- `--keep HOST` protects any other host, such as one that only a wildcard matches, or one that a
  `ProxyCommand` goes through.

It exits with 1 if there's no safe place or a forward would be cleared, 2 for input that it can't
use, and 3 if output was lost.

## The simple form
It reads Host lines, settings (`Key value` or `Key=value`, with quotes) and comments. It refuses
`Match`, `Include`, `SendEnv -NAME` and turning on `CanonicalizeHostname`, which change what applies.
Patterns are matched by glibc's fnmatch, so `[0-9]` works here but not in OpenSSH, and gets a warning.
With `Host web[12]` in your file, a wildcard can pass the check and still change `web1` in OpenSSH.

A recommendation is one Host block. As one bad line stops ssh for every host, it's refused for an
unknown keyword, a value that ssh can't read, or a control character. It's also refused for:
- A name or a value that isn't valid UTF-8, or has a no-break space or other unseen character.
  Comments and your own file may have those.
- `StreamLocalBindMask` or `SyslogFacility`, which OpenSSH 9.2 applies to every host.
- `IgnoreUnknown`, which would shut out your own. It belongs at the top of your file.

The program doesn't know which ssh you have, and goes by Debian's OpenSSH 9.2. A newer keyword, a
list of algorithms or a `${VARIABLE}` that your ssh might not be able to read gets a warning.

## Where ssh differs
**The first value wins here even where OpenSSH 9.2 bends that.** ssh takes the last
`StreamLocalBindMask`, and takes it and `SyslogFacility` from blocks that don't match. It also lets
a later line add a time to `RekeyLimit`, add a socket to `ForwardAgent`, or replace `none` in
`ConnectTimeout`, `ForwardX11Timeout` or `ServerAliveInterval`. For those seven, `explain` can
differ from ssh. `insert` refuses the first two and a time of `none`, and counts the rest as a
change to another host. The server may still get your own rekey time or agent socket from below the
new block.

**No setting is followed through to those that it acts on,** except from `ClearAllForwardings` to
the three kinds of forward. For example, ssh also has it turn off `Tunnel`, and that isn't shown.

## How sure it is
**Proved,** given how each line splits into words, the lists of keywords, and what fnmatch reports:
- Every line that isn't blank or a comment is read once, into the block that it's in, with its own
  number.
- A block applies to a host just when one of its patterns matches and none of its `!` patterns does.
  The lines above the first Host line apply to all.
- A single-valued setting comes from the first matching block that has it. A setting that
  accumulates gets each different value of every matching block, in the file's order. No value comes
  from a block that doesn't apply.
- `explain` traces every line that applies, and is right about whether it wins, adds, repeats, is
  overridden or is cleared, and by which line. Turning that into the printed table is only tested.
- `insert` checks every host that either file names in full, every host that's found on a
  `ProxyJump` line, and every `--keep` and `--server`. Each is matched against every pattern of both
  files, and only the server's names may change. Finding the hosts on such a line is only tested.
- A revision is every byte of the old file, in order, with the pasted lines added in one place. The
  only other additions are line endings, blank lines and perhaps a `Host *` line.
- What `insert` writes to standard output is that revision, once, or your file unchanged just when
  the server has every recommended value already. The program opens no file for writing.
- In the file that `insert` prints, no recommended forward is cleared for any of the server's names.
- Every name and value of a recommendation that's accepted is valid UTF-8.

**Checked on every run,** by reading the revised file afresh, with a proof that the check is right
and that no revision is printed without it:
- The server gets every recommended value and gains nothing else. It loses only the single values
  that those replace, and its other keys and forwards keep their order. That compares lines, so a
  recommended `ClearAllForwardings` may still clear your own forwards, or bring them back.
- Every other listed host or jump host has exactly the settings that it had, in the same order. No
  other host is checked, even if one of your wildcards matches it.

**Only tested:**
- Splitting a line into words, and the lists of keywords: which accumulate, which are commands,
  which are forwards, and which are older names. The same goes for which values mean yes. A mistake
  there would be shared by the proofs and the check.
- The C code that calls fnmatch, reading the files and the command line, and which hosts `explain`
  reports on.
- Noticing that an output is your own file.
- That ssh can read the revised file. The proofs and the check take a value to be any text.
- That good input is accepted and bad input refused, where the block goes, and that a safe place is
  found whenever there is one. The proofs would allow a program that refused everything.
- Leaving cleared forwards out of the differences, and which line a refusal names.
- The wording of reports, differences and warnings, and that they pass on no control characters.

The tests compare the program with a plain model and with `ssh -G` on generated files, and ask
`ssh -G` about each keyword, with good and damaged values. Those that need ssh are skipped if it
isn't installed. The proofs are about the spec's rules, and OpenSSH 9.2 departs from them for some
values of the seven settings above. That `insert` allows for those is only tested.

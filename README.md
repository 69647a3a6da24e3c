# Connection Settings Untangler

You pasted a server's recommended settings into `~/.ssh/config`, and ssh ignores them, because an
earlier `Host *` got there first. `untangle` shows which block supplies each setting, and finds a
place for the recommended block where it wins and none of your other hosts changes. It only reads
and prints.

Build it on Linux, with glibc and a C compiler, by `stet release -o out/untangle`. Keep
`untangle.foreign` beside the program. The examples run in `examples/`, with `out/` on the PATH.

## Where does a setting come from?

    $ untangle explain config tilde.club
    Settings for tilde.club:
      SETTING       LINE  BLOCK            EFFECT                VALUE
      User             3  Host *           wins                  ann
      User            11  Host tilde.club  overridden by line 3  newbie
      IdentityFile     4  Host *           adds                  ~/.ssh/work
      IdentityFile    12  Host tilde.club  adds                  ~/.ssh/tilde

With no host, it explains every listed one: each name without a wildcard on a Host line.

`IdentityFile`, `CertificateFile`, `LocalForward`, `RemoteForward`, `DynamicForward` and `SendEnv`
accumulate. For any other setting the first value wins, and `ProxyJump` and `ProxyCommand` count as
one. ssh's defaults and the system's own file aren't shown.

## Adding a recommended block

    $ untangle insert config recommended > config.new

    Differences:
    @@ -1,3 +1,7 @@
    +Host tilde.club
    +  User newbie
    +  IdentityFile ~/.ssh/tilde
    +
     # Defaults for work
     Host *
       User ann

    Settings for tilde.club:
      - User ann
      + User newbie
        IdentityFile ~/.ssh/tilde
        IdentityFile ~/.ssh/work
        (IdentityFile has a new order)

    No other listed host changes (1 checked).

The revised file goes to standard output, and the differences to standard error. **Don't redirect
onto the file itself,** since the shell would empty it first. Have ssh read the new one, as in
`ssh -G -F config.new tilde.club`, and then move it into place.

The block goes above the first one that matches the server, or lower if that spares another host,
or last if none matches. If settings above your first Host line would override it, it goes above
those, and they get a `Host *` line. If no place is safe, no file is printed, and you're told which
host would change.

- Write `-` for the recommended file to paste it in.
- The server's names are those that the recommended Host line gives in full. `--server HOST` adds
  one that it only matches by a wildcard.
- `--keep HOST` protects a host that your file doesn't list.

It exits with 1 if there's no safe place, 2 for input that it can't use, and 3 if output was lost.

## The simple form
It reads Host lines, settings (`Key value` or `Key=value`, with quotes) and comments. It refuses
`Match`, `Include`, `SendEnv -NAME` and turning on `CanonicalizeHostname`, which change what applies.
Patterns are matched by glibc's fnmatch, so `[0-9]` works here but not in OpenSSH, and gets a warning.

A recommendation is one Host block. As one bad line stops ssh for every host, it's refused for an
unknown keyword, a stray or missing word, a bad `Port`, a bad yes or no, or a control character.
Other values, such as the names of ciphers, aren't checked. It's also refused for
`StreamLocalBindMask` or `SyslogFacility`, which OpenSSH 9.2 applies to every host.

## How sure it is
**Proved,** for the blocks as they were read and the matches that fnmatch reported:
- A single-valued setting comes from the first matching block that has it. A setting that
  accumulates gets each different value of every matching block.
- A block applies to a host just when one of its patterns matches and none of its `!` patterns does.
  The lines above the first Host line apply to all.
- A revision is every byte of the old file, in order, with whole lines added in one place. A last
  line with no ending may be given one.

**Checked on every run,** by reading the revised file afresh, with a proof that the check can't be
skipped: the server gets every recommended value, and each other host that was gathered from the
file and `--keep` has exactly the settings that it had.

**Only tested:** reading lines, the lists of keywords, the call to fnmatch, gathering the listed
hosts, the order of accumulated values, that a safe place is found whenever there is one, and all
printing. The tests compare the program with a plain model and with `ssh -G`, on generated files.

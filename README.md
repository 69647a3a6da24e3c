# Connection Settings Untangler

You pasted a server's recommended settings into `~/.ssh/config`, and ssh ignores them, because an
earlier `Host *` got there first. `untangle` shows which block supplies each setting. It also finds
a place for the recommended block where it wins and none of your other listed hosts changes. It
never changes your file, but gives you a new one to move into place.

## An example

You need Linux, with glibc, a C compiler and Stet. From the top of this project, build the program,
and go to a copy of the sample files.

    $ stet release -o out/untangle
    $ export PATH="$PWD/out:$PATH"
    $ demo=$(mktemp -d) && cp -R examples/. "$demo" && cd "$demo"

The file `config` stands for your `~/.ssh/config`, and `recommended` has the block that tilde.club
recommends. That block was pasted at the end of `config`, but ssh still logs in as ann. Ask why.

    $ untangle explain config tilde.club
    Settings for tilde.club:
      SETTING       LINE  BLOCK            EFFECT                VALUE
      User             3  Host *           wins                  ann
      User            11  Host tilde.club  overridden by line 3  newbie
      IdentityFile     4  Host *           adds                  ~/.ssh/work
      IdentityFile    12  Host tilde.club  adds                  ~/.ssh/tilde

The `User` on line 3 comes first, so it wins. Have the block put where it takes effect.

    $ untangle insert config recommended --output config.new

    Differences:
    @@ -1,3 +1,7 @@
    +Host tilde.club
    +  User newbie
    +  IdentityFile ~/.ssh/tilde
    +
     # Defaults for work
     Host *
       User ann

    Settings for tilde.club:
      - User ann
      + User newbie
        IdentityFile ~/.ssh/tilde
        IdentityFile ~/.ssh/work
        (IdentityFile has a new order)

    No other listed host changes (1 checked).

Read the differences, have ssh read the new file, and then move it into place.

    $ ssh -TG -F config.new tilde.club | grep '^user '
    user newbie
    $ mv config.new config

To do the same for yourself, name `~/.ssh/config` in place of `config`. If you move the program,
keep `untangle.foreign` beside it.

It's proved that the new file has every byte of the old one, and every run checks that the server
gets its settings and that no other listed host changes. That ssh reads a file as this program does
is only tested. [Limits](#limits) and [How sure it is](#how-sure-it-is) have the details.

## What `explain` shows

`untangle explain CONFIG HOST...` traces each line that applies to those hosts. With no host, it
explains every *listed* one, which is each name without a wildcard on a Host line.

`IdentityFile`, `CertificateFile`, `LocalForward`, `RemoteForward`, `DynamicForward` and `SendEnv`
accumulate. For any other setting the first value wins, and `ProxyJump` and `ProxyCommand` count as
one. If the `ClearAllForwardings` that wins is `yes` or `true`, a forward is shown as
`cleared by line N`. ssh's defaults and the system's own file aren't shown.

## What `insert` does

`untangle insert CONFIG RECOMMENDED` adds one Host block. Write `-` for RECOMMENDED to paste it in.
The revised file goes to standard output, unless you give `--output`, and the differences go to
standard error. In those, a cleared forward counts as absent.

### Where the block goes

The block goes above the first one that matches the server, or lower if that spares another host,
or last if none matches. If settings above your first Host line would override it, it goes above
those, and they get a `Host *` line.

### Which hosts may change

Only the server may. Its names are those that the recommended Host line gives in full, and
`--server HOST` adds one that it only matches by a wildcard.

Every other listed host is protected, and counted in the differences. So is each host that a
`ProxyJump` line names, in any of the files, unless the name has a `%`. `--keep HOST` protects any
other, such as one that only a wildcard matches, or one that a `ProxyCommand` goes through.

### Saving the revised file

`--output FILE` saves all of the revised file or none of it, with mode 0600, even if there was
nothing to add. It replaces a FILE that exists. If that's a link, the file that it leads to is
written, and the link stays. `--output -` means standard output.

A save that fails leaves no stray file. A run that's killed as it saves may leave a hidden one
beside FILE, which the next save removes.

## What it reads

Both commands read Host lines, settings (`Key value` or `Key=value`, with quotes) and comments, and
follow `Include` lines.

    $ cat ssh/config
    Include config.d/*

    Host tilde.club
      User newbie
    $ untangle explain ssh/config tilde.club --ssh-dir ssh
    Settings for tilde.club:
      SETTING             LINE  BLOCK            EFFECT                              VALUE
      User     config.d/work:2  Host *           wins                                ann
      User                   4  Host tilde.club  overridden by line config.d/work:2  newbie

Each word of an Include is a path, and `~/` stands for `$HOME`. A relative one starts from `~/.ssh`,
even in an included file, or from the `--ssh-dir` that you give. `*`, `?` and `[…]` work in any part
of it, but never match a name's leading dot, and the matches are read in byte order. Links are
followed. Folders and dangling links are skipped, and so is a path that names nothing, with a
warning unless it has a wildcard.

Included lines count at the place of their Include. Those above a file's first Host line belong to
the block that holds the Include, and its Host blocks apply only where that block does too. Names on
Host lines and jump hosts count in every file, even where their block can't apply.

`insert` takes all the files into account, but revises only the one that you name. What an Include
brings counts as part of the block that holds it. So here the recommended block would go above the
Include, which would get a `Host *` line.

## What it refuses

| Exit code | Meaning |
|-|-|
| 1 | The block can't be added safely. |
| 2 | The program can't use one of the files, or the command line. |
| 3 | Output was lost, or couldn't be saved, as when FILE's folder is missing. |

After a refusal, which is 1 or 2, no file is printed. FILE is neither created nor changed, so one
from an earlier try is still there.

### A block that can't be added (exit code 1)

- If no place is safe, you're told which host would change.
- If a recommended forward would be cleared, you're told by which line. `ClearAllForwardings no` in
  the recommended block mends that.

### Lines in any file (exit code 2)

Both commands refuse these, even in a block that doesn't apply, and name the file and the line. The
first three change what applies, and ssh would read the rest differently from this program.
- `Match`.
- `SendEnv -NAME`.
- Turning on `CanonicalizeHostname`.
- `ProxyJump` with a comma anywhere after a `#`, which needs no space before it. Move the comment to
  a line of its own.
- `ProxyJump none`, in any case, with quotes or a `#` after it. Drop the quotes, or move the comment.
- A second `=` straight after the first, with or without blanks between, for `ProxyJump`,
  `ProxyCommand`, `LocalCommand`, `RemoteCommand` or `KnownHostsCommand`.

They also refuse an Include if:
- It goes more than 16 files below yours, as a loop does.
- A file can't be read, or a folder can't be searched. ssh skips such a folder, but it might hide a
  host that has to be protected.
- A path is empty, has `~name`, `%`, `${` or `[^`, or has a backslash that's left once the line is
  split into words.
- A path needs `$HOME`, and that's unset.

### A recommendation (exit code 2)

A recommendation has to be one Host block. Since one bad line stops ssh for every host, it's held to
more than your own files are. It's refused if it has:
- An unknown keyword, a value that ssh can't read, or a control character.
- A name or a value that isn't valid UTF-8, or has a no-break space or other unseen character. A
  comment may have those.
- Quotes in the value of `ProxyJump`.
- `StreamLocalBindMask` or `SyslogFacility`, or `none` for `ConnectTimeout`, `ForwardX11Timeout` or
  `ServerAliveInterval`. [Where ssh differs](#where-ssh-differs) says why.
- `Include`.
- `IgnoreUnknown`, which would shut out your own. It belongs at the top of your file.
- Two different values for a single-valued setting, even if the server has the first already. So all
  of `SetEnv`'s variables belong on one line. A repeat of the same value is fine.

### The command line (exit code 2)

- Each host has to be one plain name. It's refused if it has `*`, `?`, `[`, `@`, a comma, a space or
  `://`, starts with `!`, or ends in a port, which is its only colon and then digits. An address
  such as `::1` is a name.
- `--ssh-dir` has to be a folder or a link to one, even if your file has no Include. Without that
  option, a missing `~/.ssh` is no mistake.
- `--output` can't be an empty name, a folder, a device or a pipe. It can't be your own file or one
  that it includes, by any name or link. Nor can it be a new file that an Include would bring, such
  as `config.d/new` with `Include config.d/*`.

### Redirects (exit code 2)

**Don't redirect onto your own file,** since `>` empties it before `untangle` starts, and nothing can
bring that back.

Both commands refuse to go on if standard output or error is your file or one that it includes, by
any name or link, or if standard error is FILE. They write nothing to it, so there's no message if
it's standard error. `--help`, and mistakes found before that file is known, may still land in it.

## Limits

### What it doesn't notice

- A recommended `ProxyJump`, like a `ProxyCommand`, can hold a shell command, so **read what you
  paste.**
- The block can land above an `# END …` comment, inside a section that another tool rewrites.
- A first `IdentityFile` takes away ssh's default keys, which the differences don't show.
- Two forwards can claim one port, with no warning.
- No setting is followed through to those that it acts on, except from `ClearAllForwardings` to the
  three kinds of forward. For example, ssh also has it turn off `Tunnel`, and that isn't shown.
- ssh refuses an included file that others can write to, which isn't checked here.

### Where ssh differs

The program doesn't know which ssh you have, and goes by Debian's OpenSSH 9.2. A newer keyword, a
list of algorithms or a `${VARIABLE}` that your ssh might not be able to read gets a warning.

**ssh takes `[…]` in a Host pattern literally.** Here patterns are matched by glibc's fnmatch, so
`[0-9]` is a set of characters, and gets a warning. With `Host web[12]` in your file, a wildcard can
pass the check and still change `web1` in ssh.

**ssh keeps the quotes after `ProxyJump`,** so `"edge,gate"`, `"ann@gate"` and `"gate:22"` don't work.
In your own files, those pass for the plain value here.

**The first value wins here even where OpenSSH 9.2 bends that,** so `explain` can differ from ssh
for these seven settings:
- ssh takes the last `StreamLocalBindMask`, and takes it and `SyslogFacility` from blocks that don't
  match.
- ssh lets a later line add a time to `RekeyLimit`, add a socket to `ForwardAgent`, or replace `none`
  in `ConnectTimeout`, `ForwardX11Timeout` or `ServerAliveInterval`. `insert` counts that as a change
  to another host. But the server may still get your own rekey time or agent socket from below the
  new block.

## How sure it is
The proofs and the check are about this page's rules, which aren't always ssh's.

Each step below is proved by itself. Reading the input, and the few lines that pass one step's
answer to the next, are only tested.

**Proved, for both commands:**
- No line is lost, repeated or put in the wrong block as a file is read, and each keeps its file and
  number.
- A block applies to a host just when one of its patterns matches and none of its `!` patterns does.
  The lines above your first Host line apply to all.
- An included line counts at the place of its Include. It applies to a host just when its own block
  does, and so does the block of every Include that leads to it.
- A single-valued setting comes from the first matching block that has it. A setting that
  accumulates gets each different value of every matching block, in the file's order. No value comes
  from a block that doesn't apply.
- `explain` traces every line that applies, and is right about whether it wins, adds, repeats, is
  overridden or is cleared, and by which line. The printed table is only tested.

**Proved, for `insert`:**
- It checks every host that's named in full on a Host line, in any of the files, and every `--keep`
  and `--server`. It also checks each host that it finds on a `ProxyJump` line. Finding those is
  only tested.
- A revision is every byte of the old file, in order, with the pasted lines added in one place. The
  only other additions are line endings, blank lines and perhaps a `Host *` line.
- You get that revision, or your file unchanged just when the server has every recommended value
  already. With `--output FILE`, it's saved there and isn't printed.
- No file but FILE is ever saved. Nothing is saved without `--output`, or in a run that exits with 1
  or 2. Noticing that FILE is one of your own files is only tested.
- No line of an accepted recommendation is overridden by another of its lines.
- In the file that you get, no recommended forward is cleared for the server.
- Every name and value of an accepted recommendation is valid UTF-8.

**Checked on every run:** `insert` works out the settings afresh from the revised file. It's proved
that this check is right, and that a revision has to pass it.
- The server gets every recommended value and gains nothing else. It loses only the single values
  that those replace, and its other keys and forwards keep their order. A recommended
  `ClearAllForwardings` may still clear your own forwards, or bring them back.
- Every other host that's checked has exactly the settings that it had, with its keys and forwards
  in the same order. A host that only one of your wildcards matches isn't checked.

**These are only tested:**
- Splitting a line into words, matching one pattern by fnmatch, and what's known about keywords:
  which accumulate, which are commands, forwards or older names, and which values mean yes. The
  proofs and the check would share a mistake in any of those.
- That an accepted `ProxyJump` line means the same to ssh with its comment as without.
- Finding, naming and reading the files that an Include stands for, and the limit of 16 deep.
- Which hosts `explain` reports on, and which Host line it shows for an included line.
- Noticing that an output is one of your files, would become one, or isn't an ordinary file.
- That a save is all or nothing, even after a kill, a power cut or a disk fault, and that it follows
  links, gives mode 0600 and leaves no stray file when it fails.
- That ssh can read the revised file, and that `insert` allows for the seven settings above.
- That good input is accepted and bad input refused, where the block goes, and that a safe place is
  found whenever there is one. The proofs would allow a program that refused everything.
- Leaving cleared forwards out of the differences, and which line a refusal names.
- The wording of reports, differences and warnings, and that they pass on no control characters.

The tests compare the program with a plain model and with `ssh -G` on generated files, with and
without Includes. They ask `ssh -G` about each kind of path, and about each keyword, with good and
damaged values. Those that need ssh are skipped if it isn't installed.

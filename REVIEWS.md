# Reviews

## 2027-01-07, at 700dd5e

One bug was found. "ssh" below is Debian's OpenSSH 9.2p1, which README.md says the program goes by.

### Bug: `ProxyJump none` with a comment after it changes a listed host, unnoticed
`config`:

    Host mail.club
      Port 2200

    Host tilde.club
      ProxyJump gate

    Host *
      ProxyJump none

`recommended`:

    Host tilde.club *.club
      ProxyJump none # connect directly

Run `untangle insert config recommended --output new`, and then `ssh -v -G -F new mail.club`.

**The right answer** is a refusal, or a file in which both hosts connect directly. SPEC.md says that
every other listed host keeps its effective settings, and NOTES.md's rule 4 that the server really
gets what's recommended. README.md's "Where ssh differs" makes no exception for this.

**The program** exits with 0, shows `+ ProxyJump none`, and says "No other listed host changes (2
checked)". But with the new file, ssh jumps through a host named `none`, to both mail.club and
tilde.club: `Setting implicit ProxyCommand from ProxyJump: ssh -F new -v -W '[%h]:%p' none`. With
the old file, mail.club connected directly, as it does if the comment is left out. README.md's own
check, `ssh -G -F`, prints `proxyjump none`, which looks right.

The same line in the member's own file is misread too. `explain` shows its value as `none`, and says
that a plain `ProxyJump none` below repeats it. With `Host tilde.club` and `ProxyJump none # direct`
in `config`, a plain `ProxyJump none` recommended for that host gets "the server has the recommended
settings already", while ssh still jumps through `none`.

### For the owner to decide
README.md or NOTES.md names or allows each of these. Each was tried, and exits with 0.
1. **Any host that the recommendation names in full counts as the server.** A pasted
   `Host tilde.club work` with a `ProxyCommand` changes `work` too. The differences show it, and
   `--keep work` refuses it. Should a second name that's one of yours need `--server`?
2. **Hosts that only your wildcards match aren't protected.** With your `Host *.work.club`, a
   recommended `Host tilde.club *.club` with `ForwardAgent yes` forwards your agent to db.work.club.
   Nor is gate.club in `ProxyCommand ssh -W %h:%p gate.club`, or a hop with an unusual port, as in
   `ProxyJump gate.club:telnet`. There's only the general line about unlisted hosts.
3. **A mistyped `--ssh-dir` hides included hosts, with no warning.** With `Include config.d/*`,
   `--ssh-dir shh` finds no file, so a block that `--ssh-dir ssh` refuses is let in. Should a folder
   that doesn't exist exit with 2?
4. **A revision can stop ssh for every host,** with a warning, as `Ciphers bogus` does. So does a
   recommended `WarnWeakCrypto no`, even with `IgnoreUnknown WarnWeakCrypto` at the top of your
   file, when a `User` there sends the block above it.
5. **Brackets can hide a change to a listed host.** With `Host web[12]` setting `User`, and
   `Host web1` below it, a recommended `Host tilde.club *` changes web1's user in ssh. There's a
   warning about the brackets, and then "No other listed host changes".
6. **The differences can show a change that ssh doesn't make.** `- ForwardAgent /run/agent` and
   `+ ForwardAgent yes` still leave the server with that socket. `+ Tunnel yes` is still turned off
   by your `ClearAllForwardings yes`.

### What else was tried, and held
- 4,000 generated files with nested Includes, about 40 keywords, quotes, negation, CRLF and no last
  line ending. For the 1,792 that were accepted, `ssh -G` agreed about the server and four other
  hosts, the old bytes survived, and a second `insert` changed nothing. No run panicked.
- Eleven ways to write a jump host. Those with an unusual port are missed, as item 2 says.
- `--output` through links and `..`, by way of /proc and /dev, with odd and 255-byte names, with
  closed standard streams, and from 40 runs at once. Also folders that can't be read, written or
  searched, with root's right to ignore modes dropped. Your own file was never changed.
- Piping `insert` into `explain` and into itself.
- Size. `insert` takes 1.5 s for 10,000 names in 5,000 blocks, and 22 s for 40,000. One Host line of
  5,000 names that holds an Include of 5,000 blocks takes 7 s and 3.5 GB. With 1,000 of each, it's
  0.3 s and 150 MB.

## 2027-01-07, second review, at beb81bb

Two bugs were found, both on `ProxyJump` lines. The code is as it was at the review above, so that
one's bug is still there too. "ssh" is OpenSSH 9.2p1 again.

### Bug 1: a comma in the comment after `ProxyJump` cuts off a listed host, unnoticed
`config`:

    Host mail.club
      Port 2200

    Host tilde.club
      ProxyJump old

    Host *.club
      ProxyJump gate

`recommended`:

    Host tilde.club *.club
      ProxyJump gate # the bastion, see the wiki

Run `untangle insert config recommended --output new`, and then `ssh -G -F new mail.club`.

**The right answer** is a refusal, or a file in which both hosts go through `gate`. SPEC.md says that
every other listed host keeps its effective settings, and NOTES.md's rule 4 that the server really
gets what's recommended. README.md's exception is only for `ProxyJump none`.

**The program** exits with 0, shows `+ ProxyJump gate`, and says "No other listed host changes (3
checked)". But for both hosts, ssh now has `proxyjump gate # the bastion,gate`. `ssh -F new
mail.club` prints ssh's usage message and "Connection closed", and never tries `gate`. With the old
file it does try it.

It needs no wildcard to break the server itself, and it happens with any jump host. The member's own
file is misread too. With that line under `Host tilde.club` in `config`, `explain` shows `gate`, and
a plain `ProxyJump gate` gets "the server has the recommended settings already".

### Bug 2: a doubled `=` after `ProxyJump` is misread
This takes a slip in typing, so it's much less likely.

- `config` is `Host work` with `ProxyJump == gate.club`, which ssh reads as a jump through gate.club.
  `recommended` is `Host tilde.club *.club` with `User newbie`. **The right answer** is a refusal,
  by NOTES.md's rule 5. **The program** exits with 0 and says "No other listed host changes (2
  checked)", and `ssh -G` then gives gate.club the user newbie.
- `recommended` is `Host tilde.club` with `ProxyJump==`. **The right answer** is exit code 2, since
  README.md says that a value that ssh can't read is refused. **The program** exits with 0 and no
  warning, and ssh then stops for every host with `Invalid ProxyJump ""`.

### For the owner to decide
Each was tried, and exits with 0 and no warning.
1. **A recommendation can override itself.** With `SetEnv TERM=xterm` and then `SetEnv LANG=C.UTF-8`
   in the block, both lines are inserted, and the server never gets LANG. If your file has just the
   first, you're told that "the server has the recommended settings already". That follows from
   "the first value wins", but README.md promises "every recommended value". Should it be refused?
2. **The block can land in a section that another tool rewrites.** A comment just above a Host line
   stays with that line, even if it's `# END ANSIBLE MANAGED BLOCK`. With `Host *` straight below
   that, the block goes between BEGIN and END, where that tool would overwrite it.
3. **`--keep` takes a pattern as one literal name.** With `--keep '*.work.club'`, a recommended
   `Host tilde.club db*` with `ForwardAgent yes` gets "No other listed host changes (1 checked)",
   and db.work.club gets your agent. `--keep gate.club:22` doesn't protect gate.club either. Should
   such a name be refused, as `user@` is?
4. **A first `IdentityFile` takes away the server's default keys.** The differences show only
   `+ IdentityFile ~/.ssh/tilde`, but ssh no longer lists ~/.ssh/id_ed25519 and the others.
5. **Two forwards can claim one port.** A recommended `LocalForward 8080 localhost:8000` goes ahead
   of your `LocalForward 8080 localhost:80`, which is shown as kept, though only one can listen.
6. **A recommended jump host can hold a shell command.** `ProxyJump a;touch${IFS}pwn;b` is accepted,
   and ssh puts it unquoted in the command that it runs. It does show in the differences.

### What else was tried, and held
- 377 lines that ssh reads, each with six kinds of comment. Commands aside, only `ProxyJump` was
  misread. In 1,548 pairs of values for one keyword, ssh let the second through only for keywords
  that README.md names.
- 39,000 generated values in a recommendation. Of the 9,486 that were accepted with no warning, ssh
  could read all but five, which are bug 2.
- 4,000 generated files, with a server of two names. Each printed diff applied exactly with `patch`,
  and no other host changed in `ssh -G`. For each refusal, every place between blocks was tried in
  ssh. There was a harmless one only where a value differs in text but not to ssh, such as
  `ForwardAgent no` for a host that had that by default.
- 3,000 generated Include patterns, compared with the files that ssh reads. The 61 that differed
  were oddities such as `[[.a.]` and `[[=a=]]`, or an unclosed `[[:alpha:]`, which crashes ssh.
- Pasting at a terminal, Ctrl-C during a paste, a slow non-blocking pipe, `<(…)` for both files, a
  deleted current folder, an empty environment, and `--output` in a folder with a default ACL.
- Size: 500,000 comments, a 20 MB line, 20,000 forwards, 2,000 names for the server, and 3,000
  Include lines. Each took under 2 s.

# Reviews

## 2027-01-07, at 700dd5e

One bug was found. "ssh" below is Debian's OpenSSH 9.2p1, which README.md says the program goes by.

### Bug: `ProxyJump none` with a comment after it changes a listed host, unnoticed
`config`:

    Host mail.club
      Port 2200

    Host tilde.club
      ProxyJump gate

    Host *
      ProxyJump none

`recommended`:

    Host tilde.club *.club
      ProxyJump none # connect directly

Run `untangle insert config recommended --output new`, and then `ssh -v -G -F new mail.club`.

**The right answer** is a refusal, or a file in which both hosts connect directly. SPEC.md says that
every other listed host keeps its effective settings, and NOTES.md's rule 4 that the server really
gets what's recommended. README.md's "Where ssh differs" makes no exception for this.

**The program** exits with 0, shows `+ ProxyJump none`, and says "No other listed host changes (2
checked)". But with the new file, ssh jumps through a host named `none`, to both mail.club and
tilde.club: `Setting implicit ProxyCommand from ProxyJump: ssh -F new -v -W '[%h]:%p' none`. With
the old file, mail.club connected directly, as it does if the comment is left out. README.md's own
check, `ssh -G -F`, prints `proxyjump none`, which looks right.

The same line in the member's own file is misread too. `explain` shows its value as `none`, and says
that a plain `ProxyJump none` below repeats it. With `Host tilde.club` and `ProxyJump none # direct`
in `config`, a plain `ProxyJump none` recommended for that host gets "the server has the recommended
settings already", while ssh still jumps through `none`.

### For the owner to decide
README.md or NOTES.md names or allows each of these. Each was tried, and exits with 0.
1. **Any host that the recommendation names in full counts as the server.** A pasted
   `Host tilde.club work` with a `ProxyCommand` changes `work` too. The differences show it, and
   `--keep work` refuses it. Should a second name that's one of yours need `--server`?
2. **Hosts that only your wildcards match aren't protected.** With your `Host *.work.club`, a
   recommended `Host tilde.club *.club` with `ForwardAgent yes` forwards your agent to db.work.club.
   Nor is gate.club in `ProxyCommand ssh -W %h:%p gate.club`, or a hop with an unusual port, as in
   `ProxyJump gate.club:telnet`. There's only the general line about unlisted hosts.
3. **A mistyped `--ssh-dir` hides included hosts, with no warning.** With `Include config.d/*`,
   `--ssh-dir shh` finds no file, so a block that `--ssh-dir ssh` refuses is let in. Should a folder
   that doesn't exist exit with 2?
4. **A revision can stop ssh for every host,** with a warning, as `Ciphers bogus` does. So does a
   recommended `WarnWeakCrypto no`, even with `IgnoreUnknown WarnWeakCrypto` at the top of your
   file, when a `User` there sends the block above it.
5. **Brackets can hide a change to a listed host.** With `Host web[12]` setting `User`, and
   `Host web1` below it, a recommended `Host tilde.club *` changes web1's user in ssh. There's a
   warning about the brackets, and then "No other listed host changes".
6. **The differences can show a change that ssh doesn't make.** `- ForwardAgent /run/agent` and
   `+ ForwardAgent yes` still leave the server with that socket. `+ Tunnel yes` is still turned off
   by your `ClearAllForwardings yes`.

### What else was tried, and held
- 4,000 generated files with nested Includes, about 40 keywords, quotes, negation, CRLF and no last
  line ending. For the 1,792 that were accepted, `ssh -G` agreed about the server and four other
  hosts, the old bytes survived, and a second `insert` changed nothing. No run panicked.
- Eleven ways to write a jump host. Those with an unusual port are missed, as item 2 says.
- `--output` through links and `..`, by way of /proc and /dev, with odd and 255-byte names, with
  closed standard streams, and from 40 runs at once. Also folders that can't be read, written or
  searched, with root's right to ignore modes dropped. Your own file was never changed.
- Piping `insert` into `explain` and into itself.
- Size. `insert` takes 1.5 s for 10,000 names in 5,000 blocks, and 22 s for 40,000. One Host line of
  5,000 names that holds an Include of 5,000 blocks takes 7 s and 3.5 GB. With 1,000 of each, it's
  0.3 s and 150 MB.

# Notes

## Open questions
- **Should any quotes after `ProxyJump` be refused in my own files?** ssh keeps them as it splits the value, so `"edge,gate"`, `"ann@gate"` and `"gate:22"` don't work, though `"gate"` does. A recommendation can't have any. In my files only a quoted `none` is refused, and the others pass for the plain value.

## Rules that must always hold
1. For a single-valued setting, the first block that matches my host and sets it wins.
2. A setting that accumulates gets the value of every matching block, in the order that they're read.
3. A block never applies to a host that one of its `!` patterns matches.
4. After a revision, the server really gets every recommended setting, and keeps each setting that the recommendation doesn't replace or clear.
5. Apart from the server, a revision leaves the settings of every host that any of my files lists or jumps through exactly as they were.
6. My comments and all my other lines survive byte for byte, and nothing is ever written to my file or to one that it includes, apart from `--help` and mistakes found before that file is known.
7. A revision adds only the lines that I pasted, blank lines, and a `Host *` line if the settings at the top need one.
8. When `insert` succeeds, no recommended forward is cleared for the server.
9. An included line applies to a host just when its own block does, and so does the block of every Include that leads to it.
10. The `--output` FILE is never left with part of a revision. It has the whole of it, byte for byte, or it's as it was.
11. Without `--output`, the program creates and changes no file.
12. When `insert` exits with 1 or 2, FILE is neither created nor changed, unless standard error is redirected to it and the command line has a mistake.
13. `--output` never replaces my file or an included one, and never creates one that an Include would bring.
14. An accepted `ProxyJump` line means the same to ssh with its comment as without.
15. When `insert` succeeds, no recommended line is overridden by another of them.

## Other rules
- Patterns are case-sensitive, a `?` is one byte, and a backslash in a pattern is an ordinary character. A line with only `!` patterns matches nobody.
- A name on a Host line is listed even if it's negated.
- A jump host is any hop of any `ProxyJump` line, even one that's overridden, without its `ssh://`, user, port or brackets. `none` in any case, a name with `%` and a hop that can't be read name no host. A hop's port can be read if it's from 1 to 65535, empty, `ssh`, `http` or `https`.
- Keywords ignore case, and an older name such as `KeepAlive` sets the same thing as its current one. An unknown keyword in the member's file counts as single-valued.
- Values are compared as text once their quotes are off, so `yes` and `true` differ, even within a recommendation. So do `ProxyJump none` and `ProxyCommand none`. A command is the whole rest of its line.
- A recommended value has to be in one of the usual forms, so a few that ssh takes are refused, such as a port given by a service's name or a variable. Values in the member's own file aren't checked.
- A repeat of an accumulated value adds nothing. A `SendEnv` line is one value, so `SendEnv A` isn't a repeat of `SendEnv A B`. For another host, a new order of its keys is a change.
- A comment that starts at the margin just above a Host line stays with that line. New lines end as the file's first line does, and a last line with no ending gets one if the block goes after it.
- If the server has every recommended value already, the file is printed unchanged, even if the block's wildcards would cover more hosts.
- A recommendation beats the member's own block for that server, and the differences show each value that it replaces.
- A copy of the block that the member pasted earlier is left where it is.
- Another host's forwards are compared even if they're cleared, so giving it one more is a change.
- In an Include's path, only a leading `~` is special, and `~` alone is the home folder. An empty `$HOME` counts as unset. Wildcards in `$HOME` or `--ssh-dir` are ordinary characters.
- A link that leads round in a circle is a file that can't be read, as in ssh. Part of the way along a path, it names nothing.
- A `[` that isn't closed isn't a wildcard in a path. As in ssh, `.*` matches the folders `.` and `..` too.
- An Include is followed, and its mistakes are refused, even in a block that can't apply. One that brings no file doesn't go deeper.
- A line in a file that's included twice gets each of its warnings once.
- An Include's path is refused if it has `[^`, or still has a backslash once the line is split into words. `$HOME` and `--ssh-dir` may have either.
- A folder that can't be searched exits with 2, though ssh skips it, since it might hide a host that rule 5 protects.
- FILE may be the recommended file, or read-only. It's replaced by a new file, so its folder has to be writable, and another hard link to it keeps the old text.
- If FILE is a dangling link, the file that it leads to is created. A link that leads round in a circle, a name that's too long and a name that ends in `/` exit with 2.
- A FILE in /dev (apart from /dev/shm), /proc or /sys, or a link that leads there, counts as a device. So `/dev/stdout` exits with 2 even if it's redirected to a file.
- If standard error is redirected to FILE, `insert` exits with 2 and no message, which would change FILE.
- FILE is saved before the differences are printed. If those are lost, `insert` exits with 3, and FILE has the whole revision.

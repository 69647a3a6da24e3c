# Notes

"My files" are the configuration that I name and all that it includes. FILE is the file that `--output` names.

## Rules that must always hold
1. For a single-valued setting, the first block that matches my host and sets it wins.
2. A setting that accumulates gets the value of every matching block, in the order that they're read.
3. A line applies to a host just when its own block does, and so does the block of every Include that leads to it. A block never applies to a host that one of its `!` patterns matches.
4. When `insert` succeeds, the server really gets every recommended setting: no recommended line is overridden, even by another of them, and no recommended forward is cleared. The server keeps each setting that the recommendation doesn't replace or clear.
5. Apart from the server, a revision leaves the settings of every host that any of my files lists or jumps through exactly as they were.
6. In a revision, my comments and all my other lines survive byte for byte. It adds only the lines that I pasted, blank lines, and a `Host *` line if the settings at the top need one.
7. The program creates or changes no file but FILE, and so none without `--output`. FILE is never one of my files, or one that an Include would bring. Nor is anything written to my files through a redirect, apart from `--help` and mistakes found before that file is known.
8. FILE has the whole of a revision, byte for byte, or it's as it was. When `insert` exits with 1 or 2, FILE is neither created nor changed, unless standard error is redirected to it and the command line has a mistake.
9. An accepted `ProxyJump` line means the same to ssh with its comment as without.

## Other rules

### Hosts
- Patterns are case-sensitive, a `?` is one byte, and a backslash in a pattern is an ordinary character.
- A name on a Host line is listed even if it's negated.
- A jump host is any hop of any `ProxyJump` line, even one that's overridden, without its `ssh://`, user, port or brackets. `none` in any case and a hop that can't be read name no host. A hop's port can be read if it's from 1 to 65535, empty, `ssh`, `http` or `https`.

### Keywords and values
- Keywords ignore case, and an older name such as `KeepAlive` sets the same thing as its current one. An unknown keyword in my files counts as single-valued.
- Values are compared as text once their quotes are off, so `yes` and `true` differ, even within a recommendation. So do `ProxyJump none` and `ProxyCommand none`. A command is the whole rest of its line.
- A recommended value has to be in one of the usual forms, so a few that ssh takes are refused, such as a port given by a service's name or a variable. Values in my files needn't be.
- A repeat of an accumulated value adds nothing. A `SendEnv` line is one value, so `SendEnv A` isn't a repeat of `SendEnv A B`.

### Revisions
- A comment that starts at the margin just above a Host line stays with that line. New lines end as the file's first line does, and a last line with no ending gets one if the block goes after it.
- A block that would give the server nothing new isn't added, even if its wildcards would cover more hosts.
- A recommendation beats my own block for that server, even a copy that I pasted earlier, which stays where it is.
- For another host, a new order of its keys is a change. So is one more forward, even if its forwards are cleared.

### Includes
- In an Include's path, only a leading `~` is special, and `~` alone is the home folder. An empty `$HOME` counts as unset. In `$HOME` and `--ssh-dir`, wildcards, `[^` and backslashes are ordinary characters.
- A `[` that isn't closed isn't a wildcard in a path. As in ssh, `.*` matches the folders `.` and `..` too.
- A link that leads round in a circle is a file that can't be read, as in ssh. Part of the way along a path, it names nothing.
- An Include is followed, and its mistakes are refused, even in a block that can't apply. One that brings no file doesn't go deeper.
- A line in a file that's included twice gets each of its warnings once.

### `--output`
- FILE may be the recommended file, or read-only. It's replaced by a new file, so its folder has to be writable, and another hard link to it keeps the old text.
- If FILE is a dangling link, the file that it leads to is created. A link that leads round in a circle, a name that's too long and a name that ends in `/` exit with 2.
- A FILE in /dev (apart from /dev/shm), /proc or /sys, or a link that leads there, counts as a device. So `/dev/stdout` exits with 2 even if it's redirected to a file.
- FILE is saved before the differences are printed. If those are lost, `insert` exits with 3, and FILE has the whole revision.

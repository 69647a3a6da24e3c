# Notes

## Open questions
- **Should `[…]` in a pattern be a set of characters?** It is to fnmatch, which the spec asks for, but OpenSSH takes the brackets literally. The program follows fnmatch, and warns of each such pattern.
- **Which hosts are "listed"?** Taken to be every name without a wildcard on a Host line of the member's file, negated or not, and any that the member adds with `--keep`.
- **Should a recommendation beat the member's own block for that server?** It does, and the differences show each value that it replaces.

## Rules that must always hold
1. For a single-valued setting, the first block that matches my host and sets it wins.
2. A setting that accumulates gets the value of every matching block, in the file's order.
3. A block never applies to a host that one of its `!` patterns matches.
4. After a revision, the server really gets every recommended setting.
5. A revision leaves the settings of every other listed host exactly as they were.
6. My comments and all my other lines survive byte for byte, and my file is never written to.

#!/bin/sh
# Runs both commands on a file of 5,000 hosts, which is far more than anybody keeps by hand.
set -eu

awk 'BEGIN {
  for (i = 1; i <= 5000; i++) printf "# Machine %d\nHost h%d\n  Port %d\n  IdentityFile k%d\n\n", i, i, i, i
}' > hosts
printf 'Host *\n  User ann\n' > defaults
printf 'Host tilde\n  User newbie\n' > advice
cat hosts defaults > config

"$PROGRAM" explain config > report
test "$(grep -c '^Settings for' report)" = 5000

"$PROGRAM" insert config advice > revised 2> differences
echo | cat hosts advice - defaults | cmp - revised
grep -qF '(5000 checked)' differences

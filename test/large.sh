#!/bin/sh
# Runs both commands on a file of 5,000 hosts, which is far more than anybody keeps by hand.
set -eu

awk 'BEGIN {
  for (i = 1; i <= 5000; i++) printf "# Machine %d\nHost h%d\n  Port %d\n  IdentityFile k%d\n\n", i, i, i, i
}' > hosts
printf 'Host *\n  User ann\n' > defaults
printf 'Host tilde\n  User newbie\n' > advice
cat hosts defaults > config

"$PROGRAM" explain config > report
test "$(grep -c '^Settings for' report)" = 5000

"$PROGRAM" insert config advice > revised 2> differences
echo | cat hosts advice - defaults | cmp - revised
grep -qF '(5000 checked)' differences

# The same hosts, each in a file of its own.
mkdir config.d
split -l 5 -a 4 hosts config.d/
printf 'Include config.d/*\n' > top
cat top defaults > config

"$PROGRAM" explain config --ssh-dir . > report
test "$(grep -c '^  Port  *config.d/[a-z]*:3 ' report)" = 5000

"$PROGRAM" insert config advice --ssh-dir . > revised 2> differences
echo > blank
cat top blank advice blank defaults | cmp - revised
grep -qF '(5000 checked)' differences

"$PROGRAM" insert config advice --ssh-dir . --output saved 2> differences
cmp revised saved

# Each of 15 files includes the next twice, so the 16th is read 32,768 times.
for level in $(seq 15); do echo "Include f$((level + 1)) f$((level + 1))" > "f$level"; done
echo 'Port 22' > f16
echo 'Include f1' > config
"$PROGRAM" explain config a --ssh-dir . > report
test "$(grep -c 'repeats line f16:1' report)" = 32767

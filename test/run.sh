#!/bin/sh
# Tests the output and exit codes of the built program, $PROGRAM. It runs in an empty folder.
set -eu

# Runs a command, saves what it prints in the files out and err, and checks its exit code.
expect_exit() {
  expected_code=$1
  shift
  code=0
  "$@" > out 2> err || code=$?
  if [ "$code" != "$expected_code" ]; then
    echo "$*: expected exit code $expected_code, but got $code: $(cat err)"
    exit 1
  fi
}

expect_text() {
  grep -qF -- "$2" "$1" || { echo "expected '$2' in $1, but got: $(cat "$1")"; exit 1; }
}

printf 'Host *\n  User ann\nHost tilde\n  User newbie\n' > config
expect_exit 0 "$PROGRAM" explain config tilde
expect_text out 'overridden by line 2'

# Bytes that aren't UTF-8, CR LF, trailing spaces and a last line with no ending all survive.
printf '# caf\351  \r\n\r\n' > top
printf '# \000all\r\nHost\t* \r\n\tUser = ann' > bottom
cat top bottom > config
printf 'Host tilde\n  User newbie' > advice
printf 'Host tilde\r\n  User newbie\r\n\r\n' | cat top - bottom > expected
expect_exit 0 "$PROGRAM" insert config advice
cmp expected out
expect_text err '+ User newbie'

code=0
"$PROGRAM" insert config advice > /dev/full 2> err || code=$?
test "$code" = 3

# The differences are output too, whether or not there are any.
for file in config expected; do
  code=0
  "$PROGRAM" insert "$file" advice > out 2> /dev/full || code=$?
  test "$code" = 3 || { echo "$file: the differences were lost, but it exited with $code"; exit 1; }
done

# They also survive when there's nothing to add.
expect_exit 0 "$PROGRAM" insert expected advice
cmp expected out
expect_text err 'No differences'

# The shell empties a file before the program starts, so all that's left is to say so.
cp config mine
expect_exit 2 sh -c '"$PROGRAM" insert mine advice > mine'
test ! -s mine
expect_text err 'redirect to a new file'
expect_text err 'the shell may just have emptied it'

cp config mine
expect_exit 2 sh -c '"$PROGRAM" insert mine advice >> mine'
cmp config mine

: > empty
expect_exit 0 "$PROGRAM" insert empty advice

expect_exit 2 "$PROGRAM" explain config ''
expect_text err "needs a host's name"

expect_exit 2 "$PROGRAM" explain missing
expect_text err 'no such file or folder'

expect_exit 0 "$PROGRAM" --help
expect_text out usage

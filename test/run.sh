#!/bin/sh
# Tests the output and exit codes of the built program, $PROGRAM. It runs in an empty folder.
set -eu

# Runs a command, saves what it prints in the files out and err, and checks its exit code.
expect_exit() {
  expected_code=$1
  shift
  code=0
  "$@" > out 2> err || code=$?
  if [ "$code" != "$expected_code" ]; then
    echo "$*: expected exit code $expected_code, but got $code: $(cat err)"
    exit 1
  fi
}

expect_text() {
  grep -qF -- "$2" "$1" || { echo "expected '$2' in $1, but got: $(cat "$1")"; exit 1; }
}

printf 'soak at 100 for 1h holdback 5\n' > plan
printf '%s\n' 0,20 600,100 1500,100 2400,100 3300,100 4200,100 > log
expect_exit 0 "$PROGRAM" run plan log
expect_text out 'total firing time: 1:10:00'

expect_exit 1 "$PROGRAM" run plan - < /dev/null
expect_text out 'unfinished'

expect_exit 2 "$PROGRAM" run missing log
expect_text err 'no such file or folder'

# A file on standard input and a named pipe are read as the file itself is.
"$PROGRAM" run plan log > expected
expect_exit 0 "$PROGRAM" run plan - < log
cmp out expected
mkfifo pipe
cat log > pipe &
expect_exit 0 "$PROGRAM" run plan pipe
cmp out expected

# No command hides a full disk.
to_full_disk() { "$PROGRAM" "$@" > /dev/full; }
for command in 'run plan log' 'run plan log --summary' 'model plan' 'bench plan log'; do
  expect_exit 3 to_full_disk $command
  expect_text err 'the output is incomplete'
done

expect_exit 0 "$PROGRAM" --help
expect_text out usage

#!/bin/sh
# Tests the output and exit codes of the built program, $PROGRAM. It runs in an empty folder.
set -eu

# Runs a command, saves what it prints in the files out and err, and checks its exit code.
expect_exit() {
  expected_code=$1
  shift
  code=0
  "$@" > out 2> err || code=$?
  if [ "$code" != "$expected_code" ]; then
    echo "$*: expected exit code $expected_code, but got $code: $(cat err)"
    exit 1
  fi
}

expect_text() {
  grep -qF -- "$2" "$1" || { echo "expected '$2' in $1, but got: $(cat "$1")"; exit 1; }
}

cat > part <<END
page 100 x 10
line-height 10
stretch 25%
squeeze 20%
turn 3
beats 4
tempo 60
measure 100 play 1 rest 3
measure 100 play 4
END
expect_exit 0 "$PROGRAM" part
expect_text out 'TURN after measure 1, in a rest of 3 s'

sed 's/tempo 60/tempo 61/' part > hurried
expect_exit 1 "$PROGRAM" - < hurried
expect_text err 'no layout exists'

expect_exit 2 "$PROGRAM" missing
expect_text err 'no such file or folder'

if [ -w /dev/full ]; then
  expect_exit 3 sh -c '"$PROGRAM" part > /dev/full'
  expect_text err 'the output is incomplete'
fi

expect_exit 0 "$PROGRAM" --help
expect_text out usage

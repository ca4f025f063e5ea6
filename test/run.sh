#!/bin/sh
# Tests the output and exit codes of the built program, $PROGRAM. It runs in an empty folder.
set -eu
. "$(dirname "$0")/expect.sh"

# Runs a command, saves what it prints in the files out and err, and checks its exit code.
expect_exit() {
  expected_code=$1
  shift
  code=0
  "$@" > out 2> err || code=$?
  if [ "$code" != "$expected_code" ]; then
    echo "$*: expected exit code $expected_code, but got $code: $(cat err)"
    exit 1
  fi
}

cat > in <<'END'
8,0 0 1 1.000000000 77 Q R 0 + 8 [fio]
8,0 0 2 1.001000000 77 D R 0 + 8 [fio]
8,0 0 3 1.031000000 0 C R 0 + 8 [0]
END
expect_exit 0 "$PROGRAM" in
expect_text '1.000 ms in the host, 0.000 ms requeued, 30.000 ms in the drive'

expect_exit 2 "$PROGRAM" missing
expect_text 'no such file or folder' err

expect_exit 0 "$PROGRAM" --help
expect_text usage

if [ -w /dev/full ]; then
  expect_exit 3 sh -c '"$PROGRAM" in > /dev/full'
  expect_text 'the report is incomplete' err
fi

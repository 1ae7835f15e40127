#!/bin/sh
# Tests the output and exit codes of the built program, $PROGRAM. It runs in an empty folder.
set -eu

# Runs a command, saves what it prints in the files out and err, and checks its exit code.
expect_exit() {
  expected_code=$1
  shift
  code=0
  "$@" > out 2> err || code=$?
  if [ "$code" != "$expected_code" ]; then
    echo "$*: expected exit code $expected_code, but got $code: $(cat err)"
    exit 1
  fi
}

expect_text() {
  grep -qF -- "$2" "$1" || { echo "expected '$2' in $1, but got: $(cat "$1")"; exit 1; }
}

printf 'start 2027-02-01\ntask Walls\ndays 5 9 40\ntask Roof\ndays 5 9 40\n' > shed.plan
expect_exit 0 "$PROGRAM" shed.plan
expect_text out '2 tasks, 10,000 trials, seed 1.'

# However the trials fall on the real cores, a second run says the same.
mv out first
expect_exit 0 "$PROGRAM" - < shed.plan
diff first out
expect_exit 0 env STET_CORES=1 "$PROGRAM" shed.plan
diff first out

# A report that can't be written isn't passed off as a success.
if [ -w /dev/full ]; then
  expect_exit 3 sh -c '"$PROGRAM" shed.plan > /dev/full'
  expect_text err 'the report is incomplete'
fi

# A loop is shown in full, however long it is.
awk 'BEGIN {
  print "start 2027-02-01"
  for (i = 0; i < 50000; i++) print "task t" i "\ndays 1\nafter t" (i + 1) % 50000
}' > loop.plan
expect_exit 1 "$PROGRAM" loop.plan
expect_text err "which is after 't49999', which is after 't0'"

expect_exit 2 "$PROGRAM" missing
expect_text err 'no such file or folder'

expect_exit 0 "$PROGRAM" --help
expect_text out usage

#!/bin/sh
# Tests the output and exit codes of the built program, $PROGRAM. It runs in an empty folder.
set -eu

# Runs a command, saves what it prints in the files out and err, and checks its exit code.
expect_exit() {
  expected_code=$1
  shift
  code=0
  "$@" > out 2> err || code=$?
  if [ "$code" != "$expected_code" ]; then
    echo "$*: expected exit code $expected_code, but got $code: $(cat err)"
    exit 1
  fi
}

expect_text() {
  grep -qF -- "$2" "$1" || { echo "expected '$2' in $1, but got: $(cat "$1")"; exit 1; }
}

cat > job <<END
contract fee 5% contractor_share 25%
budget steel 900
fund general 100
cost rock 80 site_condition
reclassify rock approved_scope
END
expect_exit 0 "$PROGRAM" job
expect_text out '1,050.00  1,134.00'

echo 'approve rock' >> job
expect_exit 1 "$PROGRAM" job
expect_text err "line 6: rock isn't an unapproved scope change"

expect_exit 2 "$PROGRAM" missing
expect_text err 'no such file or folder'

expect_exit 0 "$PROGRAM" --help
expect_text out usage
expect_exit 2 "$PROGRAM" --no-such-option

# A report that can't be written mustn't look like a success.
if [ -c /dev/full ]; then
  head -n 5 job > good
  expect_exit 3 sh -c '"$PROGRAM" good > /dev/full'
  expect_text err 'the output is incomplete'
fi

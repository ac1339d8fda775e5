#!/bin/sh
# Tests the output and exit codes of the built program, $PROGRAM. It runs in an empty folder.
set -eu

# Runs a command, saves what it prints in the files out and err, and checks its exit code.
expect_exit() {
  expected_code=$1
  shift
  code=0
  "$@" > out 2> err || code=$?
  if [ "$code" != "$expected_code" ]; then
    echo "$*: expected exit code $expected_code, but got $code: $(cat err)"
    exit 1
  fi
}

expect_text() {
  grep -qF -- "$2" "$1" || { echo "expected '$2' in $1, but got: $(cat "$1")"; exit 1; }
}

examples=$(dirname "$0")/../examples
expect_exit 0 "$PROGRAM" "$examples/season.json"
diff "$examples/season.txt" out

sed 's/"card": "C5"/"card": "C9"/' "$examples/season.json" > typo.json
expect_exit 1 "$PROGRAM" typo.json
expect_text err "R2: there's no card called C9"

sed 's/"red": 20/"red": 25/' "$examples/season.json" > dearer.json
expect_exit 0 "$PROGRAM" dearer.json --since "$examples/season.json"
expect_text out 'Ospreys: 5.00 to pay'

expect_exit 1 "$PROGRAM" "$examples/season.json" --since typo.json
expect_text err "LAST: R2: there's no card called C9"

expect_exit 2 "$PROGRAM" missing
expect_text err 'no such file or folder'

# Some systems have no device that acts as a full disk.
if [ -c /dev/full ]; then
  expect_exit 3 sh -c '"$0" "$1" > /dev/full' "$PROGRAM" "$examples/season.json"
  grep -q '^forfeits: output was lost' err || { echo "a full disk gave: $(cat err)"; exit 1; }
fi

expect_exit 0 "$PROGRAM" --help
expect_text out usage

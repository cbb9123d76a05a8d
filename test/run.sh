#!/bin/sh
# Tests the output and exit codes of the built program, $PROGRAM. It runs in an empty folder.
set -eu

# Runs a command, saves what it prints in the files out and err, and checks its exit code.
expect_exit() {
  expected_code=$1
  shift
  code=0
  "$@" > out 2> err || code=$?
  if [ "$code" != "$expected_code" ]; then
    echo "$*: expected exit code $expected_code, but got $code: $(cat err)"
    exit 1
  fi
}

expect_text() {
  grep -qF -- "$2" "$1" || { echo "expected '$2' in $1, but got: $(cat "$1")"; exit 1; }
}

example=$(dirname "$0")/../example

expect_exit 1 "$PROGRAM" audit "$example/vocabulary.xml"
expect_text out 'aardewerk <term:7> -> keramiek <term:8> -> aardewerk <term:7>'

expect_exit 0 "$PROGRAM" update "$example/vocabulary.xml" "$example/records.xml" --out first
expect_text out '2 unchanged, 1 linked, 1 replaced, 1 removed, 3 queued'

# A second update finds nothing left to change, and leaves the same queue.
expect_exit 0 "$PROGRAM" update "$example/vocabulary.xml" first/records.xml --out second
diff first/records.xml second/records.xml
diff first/queue.csv second/queue.csv

expect_exit 2 "$PROGRAM" audit missing
expect_text err 'no such file or folder'

expect_exit 0 "$PROGRAM" --help
expect_text out usage

echo '<records>' > broken.xml
expect_exit 2 "$PROGRAM" audit broken.xml
expect_text err 'line 2, column 0'

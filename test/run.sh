#!/bin/sh
# Tests the output and exit codes of the built program, $PROGRAM. It runs in an empty folder.
set -eu

# Runs a command, saves what it prints in the files out and err, and checks its exit code.
expect_exit() {
  expected_code=$1
  shift
  code=0
  "$@" > out 2> err || code=$?
  if [ "$code" != "$expected_code" ]; then
    echo "$*: expected exit code $expected_code, but got $code: $(cat err)"
    exit 1
  fi
}

expect_text() {
  grep -qF -- "$2" "$1" || { echo "expected '$2' in $1, but got: $(cat "$1")"; exit 1; }
}

printf 'store,kind,owner\nann@co,mailbox,ann\n' > stores.csv
printf 'hold,action,kind,name,from,to\nacme,place,person,ann,2026-01-01,\n' > holds.csv

expect_exit 2 "$PROGRAM" run
expect_text err "there's no register here"

for register in '' '--register elsewhere/holds'; do
  expect_exit 0 "$PROGRAM" $register init
  expect_exit 0 "$PROGRAM" $register run --inventory stores.csv --holds holds.csv
  expect_text out '#1 preserve mailbox ann@co: 2026-01-01 onward (for acme)'
done

expect_exit 0 "$PROGRAM" --help
expect_text out usage

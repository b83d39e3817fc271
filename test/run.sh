#!/bin/sh
# Tests the output and exit codes of the built program, $PROGRAM. It runs in an empty folder.
set -eu

# Runs a command, saves what it prints in the files out and err, and checks its exit code.
expect_exit() {
  expected_code=$1
  shift
  code=0
  "$@" > out 2> err || code=$?
  if [ "$code" != "$expected_code" ]; then
    echo "$*: expected exit code $expected_code, but got $code: $(cat err)"
    exit 1
  fi
}

expect_text() {
  grep -qF -- "$2" "$1" || { echo "expected '$2' in $1, but got: $(cat "$1")"; exit 1; }
}

printf 'marker,chromosome,position,A,B\ngene,2,1000,1,0\nother,3,1000,0,1\n' > founders.csv
printf 'chromosome,start,cm_per_mb\n2,0,2\n3,0,2\n' > crossovers.csv
set -- --favor gene=0.5 --population 100 --generations 20 --replicates 3

expect_exit 0 "$PROGRAM" founders.csv crossovers.csv "$@"
expect_text out '    100           20     1'

expect_exit 2 "$PROGRAM" missing crossovers.csv "$@"
expect_text err 'no such file or folder'

# Only some systems have this device, which is always full.
if [ -w /dev/full ]; then
  expect_exit 3 sh -c '"$@" > /dev/full' sh "$PROGRAM" founders.csv crossovers.csv "$@"
  expect_text err 'the output is incomplete'
fi

expect_exit 0 "$PROGRAM" --help
expect_text out usage

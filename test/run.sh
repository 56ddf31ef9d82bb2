#!/bin/sh
# Tests the output and exit codes of the built program, $PROGRAM. It runs in an empty folder.
set -eu

# Runs a command, saves what it prints in the files out and err, and checks its exit code.
expect_exit() {
  expected_code=$1
  shift
  code=0
  "$@" > out 2> err || code=$?
  if [ "$code" != "$expected_code" ]; then
    echo "$*: expected exit code $expected_code, but got $code: $(cat err)"
    exit 1
  fi
}

expect_text() {
  grep -qF -- "$2" "$1" || { echo "expected '$2' in $1, but got: $(cat "$1")"; exit 1; }
}

site='--drill-column 0 --row-height 0.5 --column-width 2'
printf 'P5 3 5 255\n      zzz      ' > tiny.pgm
printf 'layer,depth_m\nmelt,1\n' > marks.csv
expect_exit 0 "$PROGRAM" trace tiny.pgm marks.csv --out results $site
expect_text results/depths.csv '2,4.0000,1.0000,traced'

expect_exit 2 "$PROGRAM" trace missing marks.csv --out results $site
expect_text err 'no such file or folder'

expect_exit 0 "$PROGRAM" --help
expect_text out usage

# Either command ends with 3 if what it prints is lost.
for command in "trace tiny.pgm marks.csv $site" 'sample --columns 8'; do
  expect_exit 3 sh -c '"$0" "$@" > /dev/full' "$PROGRAM" $command --out results
  expect_text err 'the disk is full'
done

# A profile that's kept on another disk can be linked into the folder for the results.
mkdir survey
ln -s ../tiny.pgm survey/profile.pgm
expect_exit 0 "$PROGRAM" trace survey/profile.pgm marks.csv --out survey $site
expect_text survey/depths.csv '2,4.0000,1.0000,traced'

#!/bin/sh
# The vector code, as it really runs, has to write exactly what the plain version writes.
set -eu

"$PROGRAM" sample --out . --columns 600 --rows 130 --seed 7 > /dev/null

compare() {
  for version in fast plain; do
    flag=$([ $version = fast ] || echo --plain)
    "$PROGRAM" trace profile.pgm marks.csv --out $version $flag \
      --drill-column 150 --row-height 0.05 --column-width 2 "$@" > $version.txt
  done

  diff fast.txt plain.txt
  diff -r fast plain
}

compare
compare --reach 24 --max-tilt 16 --min-consistency 30
compare --reach 1 --max-tilt 3 --min-consistency 0 --search 6
compare --reach 5 --max-tilt 0 --max-gap 10

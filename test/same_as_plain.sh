#!/bin/sh
# The vector code, as it really runs, has to write exactly what the plain version writes.
set -eu

sample() {
  "$PROGRAM" sample --out . --columns "$1" --rows "$2" --seed 7 > /dev/null
  drill=$(($1 / 4))
}

compare() {
  for version in fast plain; do
    flag=$([ $version = fast ] || echo --plain)
    "$PROGRAM" trace profile.pgm marks.csv --out $version $flag \
      --drill-column $drill --row-height 0.05 --column-width 2 "$@" > $version.txt
  done

  diff fast.txt plain.txt
  diff -r fast plain
}

sample 600 130
compare
compare --reach 24 --max-tilt 16 --min-consistency 30
compare --reach 1 --max-tilt 3 --min-consistency 0 --search 6
compare --reach 5 --max-tilt 0 --max-gap 10

# Wide enough for a full strip and a seam, and tall enough for the running sums to be moved back.
sample 6100 70
compare
drill=5000  # Now the seams are met going backward.
compare
sample 70 1100
compare

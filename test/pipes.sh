#!/bin/bash
# Gives the built program pipes in place of files, which the simulated machine doesn't have.
set -eu

fail() {
  echo "$1: $(cat err)"
  exit 1
}

icemap() { "$PROGRAM" "$@" --threshold 40 --max-side 30; }

printf 'x,y,thickness\n0,-10,50\n0,10,50\n20,-10,30\n20,10,30\n' > holes.csv
printf 'x,y\n0,0\n50,0\n' > road.csv
icemap holes.csv road.csv --map expected.svg --contours expected.csv > expected.txt

icemap <(cat holes.csv) road.csv --map m.svg > out 2> err || fail 'holes from a pipe'
cmp out expected.txt
cmp m.svg expected.svg

#!/bin/sh
# One mistyped hole shrinks 160,000 others, and a road of as many points, to a few pixels of the
# map. That takes about a second. Trying every hole at each point of the road would take minutes.
set -eu

awk 'BEGIN {
  print "x,y,thickness"
  for (x = 0; x < 4000; x += 10)
    for (y = 0; y < 4000; y += 10) printf "%d,%d,50\n", 500000 + x, 7000000 + y
  print "500000,70000000,50"
}' > holes.csv
awk 'BEGIN {
  print "x,y"
  for (i = 0; i < 159000; i++) printf "%d,%d\n", 500000 + i / 40, 7002000 + i % 3
}' > road.csv

timeout 30 "$PROGRAM" holes.csv road.csv --threshold 40 --max-side 30 --map map.svg > out
[ "$(grep -c 'class="hole"' map.svg)" = 160002 ]  # The legend has one too.

# The crowd has room for one reading, and the mistyped hole for its own.
[ "$(grep -c 'class="reading"' map.svg)" = 2 ]
grep -q '>159,999 readings left out' map.svg

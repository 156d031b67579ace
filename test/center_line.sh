#!/bin/sh
# A crew drills 300,000 holes down the center line, too far apart for triangles, and gives them as
# its road. That takes about a second. Trying every hole on each leg would take minutes.
set -eu

awk 'BEGIN {
  print "x,y,thickness"
  for (i = 0; i < 300000; i++) printf "7,%d,%d\n", i * 50, i == 299990 ? 5 : 400000 - i
}' > holes.csv

timeout 30 "$PROGRAM" holes.csv holes.csv --threshold 40 --max-side 30 --map map.svg > out
grep -qxF 'Thinnest:    measured 5 at 14999500.0 along the road, near (7, 14999500)' out

# The map is as tall as it may be, and the thin reading is among those that have room.
grep -q '^<svg .* height="30238"' map.svg
grep -q 'class="reading-thin".*>5<' map.svg

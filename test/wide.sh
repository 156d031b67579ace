#!/bin/sh
# 100,000 holes and 10,000 road points, with a width. Each run takes a few seconds. Trying every
# triangle that the strip covers would take hours.
set -eu

icemap() { timeout 90 "$PROGRAM" "$@" --threshold 40 --max-side 36 > out; }
expect_line() { grep -qxF -- "$1" out || { echo "expected '$1', but got: $(head out)"; exit 1; }; }

# Pairs of holes are 20 apart, and 15 to each side of the road. Every 100th on the left is thin.
awk 'BEGIN {
  print "x,y,thickness"
  for (i = 0; i < 50000; i++) printf "%d,15,%d\n%d,-14,80\n", i * 20, i % 100 == 50 ? 20 : 80, i * 20
}' > holes.csv
awk 'BEGIN { print "x,y"; for (i = 1; i <= 10000; i++) printf "%d,%d\n", i * 99, i % 2 }' > road.csv
icemap holes.csv road.csv --width 24 --map map.svg
grep -q '^Thin: .* in 495 stretches' out
expect_line 'Unmeasured:  0.0 in 0 stretches outside the retained triangles'
[ "$(grep -c 'class="road-thin"' map.svg)" = 496 ]  # The legend has one too.

# A lake that's thin all over, and a zigzag whose wedges each cover half of it.
awk 'BEGIN {
  print "x,y,thickness"
  for (i = 0; i < 100000; i++) printf "%d,%d,%d\n", i % 316 * 20, int(i / 316) * 20, i == 777 ? 5 : 30
}' > holes.csv
awk 'BEGIN { print "x,y"; for (i = 0; i < 10000; i++) printf "%d,%d\n", 100 + i / 2, 3000 + i % 2 * 9 }' > road.csv
icemap holes.csv road.csv --width 1000000 --map map.svg
grep -q '^Thin: .* in 1 stretch ' out
grep -q '^Unmeasured: .* in 1 stretch ' out
grep -q '^Thinnest:    measured 5 at .* near (2900, 40)$' out

# The same road, with one gap that thousands of its wedges cover, and room for every suggestion.
awk -F, '!($1 == 3000 && $2 == 3500)' holes.csv > gap.csv
icemap gap.csv road.csv --width 1200 --suggest 1000000
grep -q 'measure a gap$' out

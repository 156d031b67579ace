#!/bin/sh
# A survey of 150,000 holes in three straight rows, with every four neighbors on a circle, near the
# largest coordinates. A slow triangulation or a road that tried every triangle would take hours.
set -eu

# The cross rows are 20 apart. Every 100th is thin, and every 1,000th is missing.
awk 'BEGIN {
  print "x,y,thickness"
  for (row = 0; row <= 50050; row++) {
    if (row % 1000 == 10) continue
    for (x = -15; x <= 15; x += 15)
      printf "%d,%d,%d\n", 999999900 + x, -1000000000 + row * 20, row % 100 == 50 ? 30 : 50
  }
}' > holes.csv
awk 'BEGIN {
  print "x,y"
  for (i = 0; i <= 100000; i++) printf "999999905,%d\n", -1000000000 + i * 10
}' > road.csv

"$PROGRAM" holes.csv road.csv --threshold 40 --max-side 30 --map map.svg --contours lines.csv > out
head -n 5 out > summary
cat > expected <<'END'
Holes:       150000
Triangles:   199792 retained, 204 discarded for a side longer than 30
Road:        1000000.0 long
Thin:        10000.0 in 500 stretches estimated below 40
Unmeasured:  2000.0 in 50 stretches outside the retained triangles
END
diff expected summary
[ "$(grep -c 'class="road-thin"' map.svg)" = 501 ]  # The legend has one too.

# However many there are, each stretch and each thin hole has its row, and each is drawn.
[ "$(grep -c '^THIN ' out)" = 500 ]
[ "$(grep -c '^UNMEASURED ' out)" = 50 ]
[ "$(grep -c '^(.*) *30$' out)" = 1503 ]
[ "$(grep -c 'class="road-unmeasured"' map.svg)" = 51 ]
[ "$(grep -c 'class="hole-thin"' map.svg)" = 1503 ]
[ "$(grep -c 'class="thin-ice"' map.svg)" = 4005 ]  # 8 at each thin row, 4 at the last, and the legend's.

# The same holes, each with an older reading of no ice at all, and another of thick ice further down
# the file. With --latest, only the count of readings may differ.
awk 'NR == 1 { print $0 ",date"; next } { print $0 ",2027-01-04" }' holes.csv > season.csv
awk -F, 'NR > 1 { print $1 "," $2 ",0,2026-12-28"; print $1 "," $2 ",900,2027-01-03" }' holes.csv \
  >> season.csv
"$PROGRAM" --latest season.csv road.csv --threshold 40 --max-side 30 --map latest.svg \
  --contours latest.csv > latest
sed '1s/$/, from 450000 readings (the latest at each position counts)/' out | cmp - latest
cmp map.svg latest.svg
cmp lines.csv latest.csv

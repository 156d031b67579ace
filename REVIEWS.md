# Reviews

## 2027-01-09, after `--latest` (cc6a761)

Two bugs, both in reading the files. I found no wrong stretch, triangle or contour.

The examples use `icemap holes.csv road.csv --threshold 40 --max-side 60`, with this road:

    x,y
    0,0
    100,0

### Bugs

**1. With `--latest`, some dates in another form are accepted, and replace earlier readings.**

    x,y,thickness,date
    50,0,20,2026-12-28
    50,0,60,2027-01-04-14:30

- Right: exit 2 with nothing printed, and a message that has "date" and line 3. The ticket says so
  of a date "in another form", and NOTES.md asks for a day "written as `2027-01-04`".
- Seen: exit 0, no warning, and "Thinnest: measured 60". The 20 is gone from the report.
- The same goes for `2027-01-04Z`, `2027-01-04+02:00`, `2027-01-04T00:00:00` and
  `2027-01-04 00:00:00`, although `2027-01-04 14:30` is refused. Each was taken as the day that it
  starts with, so the harm is small.

**2. A whole number with exactly three zeros after its point is refused.**

    x,y,thickness
    512340.000,0,20

- Right: a report with one hole. NOTES.md says that "a whole number may be written with a zero
  fraction", and three decimals are usual in a surveyor's export.
- Seen: exit 2, and "x: must be a whole number, on line 2".
- The same goes for `50.000`, `0.000` and a thickness of `35.000`, with or without `--latest`. But
  `50.0`, `50.00` and `50.0000` are read. `1.000` might mean a thousand, but `512340.000` and
  `0.000` can't be grouped digits.

### For the owner to decide

These follow the rules as they're written, but could hurt.

1. **Last year's number, written in January, hides new thin ice.** With `--latest`, take the row
   `50,0,60,2026-12-28`, and below it `50,0,20,2026-01-04`, which was meant for 2027. The report
   says "measured 60", and the 20 is nowhere. A year in the future does the same to the readings
   that follow it, and that's the only slip that README.md warns of. Should the run stop or warn if
   a reading is dated before one that's higher in the file at its position, or if the dates span
   more than a season?
2. **A second reading on one day counts only if it's thinner.** A 6 that's corrected to 60 in a new
   row still gives "measured 6", under "the latest at each position counts". This is the open
   question in NOTES.md.
3. **`--map m.svg | tee m.svg` loses the report,** and exits with 0. README.md names this gap.
4. **Two unused columns with one name stop the run,** such as `note,Note`, or `date,date` without
   `--latest`, although README.md says that other columns are ignored. The message is clear.

### What I tried

- About 46,000 random surveys against an exact model of my own, with ties, holes on one circle,
  roads over holes and along sides, roads that turn right back, 150 legs, and the largest numbers.
  The counts of triangles, the contours' points, sampled points of the line and the strip, and
  "Thinnest" all agreed. With `--latest`, all three outputs equaled those of a file that had only
  the readings that count, but for the first line.
- Drilling the suggestions on about 83,000 surveys, with and without `--width`. Two rounds always
  closed the gaps.
- About 55 forms of date and 30 of number, ditto marks, notes on several lines, a BOM, CRLF,
  repeated headers, and files that are empty or cut short.
- Outputs that reach an input, the report or each other through links, pipes and descriptors, a full
  disk, and the contours' file as an input. The only input that was overwritten was a piped
  contours' file, as README.md allows.
- Up to 150,000 holes and 10,000 road points, with widths up to 1,000,000, long thin triangles, and
  a mistyped position or thickness. The slowest run took about 4 seconds.

I had nothing to draw an SVG with, so I didn't look at the map, or try the gap that thin road
covers.

## 2027-01-09, a second look (ebcdea4)

Two more bugs: one in the map, and one slow run. I found nothing wrong in any report. The code
hasn't changed since the review above, so its two bugs are still open.

### Bugs

**1. The map doesn't grow until its readings have room, so they run together into false numbers.**

This is a road of 3 km, with three holes across it every 100 m:

    awk 'BEGIN { print "x,y,thickness"
      for (y = 0; y <= 3000; y += 100) for (x = -5; x <= 5; x += 5)
        print x "," y "," (y == 1500 && x == 0 ? 35 : 100 + y / 100 + x) }' > holes.csv
    printf 'x,y\n0,0\n0,3000\n' > road.csv
    icemap holes.csv road.csv --threshold 40 --max-side 120 --map map.svg

- Right: readings that stand apart. NOTES.md says that "the map grows until the readings have room,
  up to about 30,000 pixels", and only lets them overlap beyond that. About 14,000 would do here.
- Seen: a map of 1,000 by 1,916 pixels. Each row's readings are 2.8 pixels apart, and about 19 wide.
  The row 112, 117, 122 reads as "1122". The only thin reading, between 110 and 120, reads as
  "1350", with its "35" in red. Zooming in doesn't part them. The thin road is still marked.
- The same goes for holes that are only on the center line. With 201 holes from (0, 0) to (5000, 0),
  25 apart, the map is 1,000 pixels wide, and the readings and the suggestions' numbers are each one
  smear.

**2. With `--width` and a very large `--max-side`, one mistyped hole makes a large survey slow.**

This is a road to the north-east, and the first hole has a digit too many:

    awk 'BEGIN { print "x,y,thickness"; print "500000,70000000,30"
      for (i = 0; i < 33000; i++) for (d = -10; d <= 10; d += 10)
        print 500000 + i * 10 + d "," 7000000 + i * 10 - d "," 30 + (i * 37 + d + 10) % 61
    }' > holes.csv
    awk 'BEGIN { print "x,y"
      for (i = 1; i < 10000; i++) print 500000 + i * 33 "," 7000000 + i * 33 + i % 3 }' > road.csv
    icemap holes.csv road.csv --threshold 40 --max-side 3000000000 --width 20

- Right: about a second. It takes 0.5 seconds without that hole, or with `--max-side 60`, which
  gives the same totals and "Thinnest", and 0.15 without `--width`. The survey is the size of those
  in test/wide.sh.
- Seen: 161 seconds of processor time, or 41 on four cores, in a release build. On surveys like it,
  twice the holes and road points took nearly four times as long.
- Few crews will meet this, since it needs a limit that retains the mistyped hole's triangles.

### For the owner to decide

1. **An output replaces a file of measurements that isn't one of this run's inputs.** Take
   `icemap --threshold 40 --max-side 75 --contours holes-*.csv road.csv`, where the contours' name
   was forgotten, and the folder has holes-dec.csv and holes-jan.csv. December's readings are
   replaced by contours, with exit 0 and no warning. NOTES.md says that an output "replaces an
   earlier one of its name", but rule 7 says that "no output overwrites my files of measurements".
   Should an output only ever replace a file that's empty, a map or a contours' file, as it does
   with a piped input?
2. **One more pass of thin road is enough to all but hide a gap on the map.** README.md names this
   gap, for "several passes". A thin road with a gap of 2, which comes back 5 to one side on a map
   of 1,000 units, leaves only a dull orange spot in the red. The report lists the gap, and the road
   there is red anyway, so the harm is small.

### What I tried

- Maps as librsvg draws them, since there was no browser: the example with `--width`, rows across
  the road, holes on the center line, and a gap under thin road. The example's was clear.
- 6,000 random surveys on small grids, full of ties, against an exact model of my own, which took
  the triangles from the map. On straight roads, every figure of every `--width` row agreed, so none
  was too long or too cautious either. So did every segment of the contours, with the thin ice on
  its left. No suggestion was repeated or on a hole, and every map was well-formed XML.
- On those surveys, bent roads that were reversed, mirrored out to the largest coordinates, or cut
  into many short legs, with and without `--width`. The rows and the thinnest figure agreed.
- About 55 command lines, with odd numbers, repeated or misspelled options, an option in place of a
  file's name, `-`, folders, and other names for an input. Also 13 more numbers in cells, such as
  `39.99999999999999999999` and 2^64 + 40. Each was read rightly or refused.
- Times for curved, winding and wandering roads, one that crosses a lake 2,500 times, and
  `--interval 1`. Apart from bug 2, the slowest took 21 seconds, for those crossings at a width of
  1,000.

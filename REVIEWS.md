# Reviews

## 2027-01-09, after `--latest` (cc6a761)

Two bugs, both in reading the files. I found no wrong stretch, triangle or contour.

The examples use `icemap holes.csv road.csv --threshold 40 --max-side 60`, with this road:

    x,y
    0,0
    100,0

### Bugs

**1. With `--latest`, some dates in another form are accepted, and replace earlier readings.**

    x,y,thickness,date
    50,0,20,2026-12-28
    50,0,60,2027-01-04-14:30

- Right: exit 2 with nothing printed, and a message that has "date" and line 3. The ticket says so
  of a date "in another form", and NOTES.md asks for a day "written as `2027-01-04`".
- Seen: exit 0, no warning, and "Thinnest: measured 60". The 20 is gone from the report.
- The same goes for `2027-01-04Z`, `2027-01-04+02:00`, `2027-01-04T00:00:00` and
  `2027-01-04 00:00:00`, although `2027-01-04 14:30` is refused. Each was taken as the day that it
  starts with, so the harm is small.

**2. A whole number with exactly three zeros after its point is refused.**

    x,y,thickness
    512340.000,0,20

- Right: a report with one hole. NOTES.md says that "a whole number may be written with a zero
  fraction", and three decimals are usual in a surveyor's export.
- Seen: exit 2, and "x: must be a whole number, on line 2".
- The same goes for `50.000`, `0.000` and a thickness of `35.000`, with or without `--latest`. But
  `50.0`, `50.00` and `50.0000` are read. `1.000` might mean a thousand, but `512340.000` and
  `0.000` can't be grouped digits.

### For the owner to decide

These follow the rules as they're written, but could hurt.

1. **Last year's number, written in January, hides new thin ice.** With `--latest`, take the row
   `50,0,60,2026-12-28`, and below it `50,0,20,2026-01-04`, which was meant for 2027. The report
   says "measured 60", and the 20 is nowhere. A year in the future does the same to the readings
   that follow it, and that's the only slip that README.md warns of. Should the run stop or warn if
   a reading is dated before one that's higher in the file at its position, or if the dates span
   more than a season?
2. **A second reading on one day counts only if it's thinner.** A 6 that's corrected to 60 in a new
   row still gives "measured 6", under "the latest at each position counts". This is the open
   question in NOTES.md.
3. **`--map m.svg | tee m.svg` loses the report,** and exits with 0. README.md names this gap.
4. **Two unused columns with one name stop the run,** such as `note,Note`, or `date,date` without
   `--latest`, although README.md says that other columns are ignored. The message is clear.

### What I tried

- About 46,000 random surveys against an exact model of my own, with ties, holes on one circle,
  roads over holes and along sides, roads that turn right back, 150 legs, and the largest numbers.
  The counts of triangles, the contours' points, sampled points of the line and the strip, and
  "Thinnest" all agreed. With `--latest`, all three outputs equaled those of a file that had only
  the readings that count, but for the first line.
- Drilling the suggestions on about 83,000 surveys, with and without `--width`. Two rounds always
  closed the gaps.
- About 55 forms of date and 30 of number, ditto marks, notes on several lines, a BOM, CRLF,
  repeated headers, and files that are empty or cut short.
- Outputs that reach an input, the report or each other through links, pipes and descriptors, a full
  disk, and the contours' file as an input. The only input that was overwritten was a piped
  contours' file, as README.md allows.
- Up to 150,000 holes and 10,000 road points, with widths up to 1,000,000, long thin triangles, and
  a mistyped position or thickness. The slowest run took about 4 seconds.

I had nothing to draw an SVG with, so I didn't look at the map, or try the gap that thin road
covers.

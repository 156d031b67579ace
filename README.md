# icemap

icemap joins an ice road crew's drill holes into Delaunay triangles, discards the triangles with
overly long sides, and traces exact contours across the rest. It lists the stretches of road that
are thin or unmeasured, draws a map, and suggests where to drill next.

Thickness between holes is only an estimate, and icemap never calls any road safe.

## Running it

Build it with `stet release -o out/icemap`, and then try the example:

    out/icemap example/holes.csv example/road.csv --threshold 40 --max-side 75 --map out/map.svg

The report includes:

    finding      from     to  length  thinnest  starts near  ends near
    THIN        191.1  309.4   118.3      27.8  (183, 50)    (284, 110)
    UNMEASURED  345.5  510.1   164.6   unknown  (317, 123)   (479, 148)
    UNMEASURED  712.1  796.9    84.8   unknown  (676, 116)   (760, 130)

Both files are CSV in UTF-8, with a header. The holes have the columns `x`, `y` and `thickness`.
The road has `x` and `y`, and goes straight from each point to the next. Other columns are ignored.
The numbers are whole, in units of your choice, such as meters and centimeters. A point is always a
decimal point, and only zeros may follow it, so `1.000` is 1. So that the arithmetic is exact,
coordinates are within ±1,000,000,000, and thicknesses from 0 to 1,000,000.

| Option | |
|-|-|
| `--threshold N` | Ice below this thickness is thin. Required. |
| `--max-side N` | Discard triangles with a longer side. Required. |
| `--width N` | Judge the road across this width, from 1 to 1,000,000. Without it, only the center line is judged. |
| `--latest` | At each position, count the latest reading, by the column `date`. Without it, the thinnest counts. |
| `--map FILE` | Draw the contour map as SVG, for a web browser. |
| `--contours FILE` | Write the contours' points as CSV, both rounded and as exact fractions. |
| `--interval N` | The thickness between contours. The default gives up to ten, and the threshold is always traced too. |
| `--suggest N` | List at most this many places for further holes. The default is 100. |

The summary's "Thinnest" is the least of the estimates on the road and the readings of the holes
that are exactly on it. So it may name a point in an unmeasured stretch.

With `--width 30`, the example's road is a strip that reaches 15 to each side, with square ends and
a round wedge outside each bend. A distance is listed if any point across the strip is thin or
unmeasured, so rows of the two kinds may overlap:

    finding      from     to  length  thinnest  left  right  starts near  ends near
    THIN        188.7  311.9   123.2      25.9   0.0    0.0  (181, 48)    (286, 112)

"Left" and "right", facing along the road, are how near the finding comes to the line on that side,
or `-` if it has none there. So 0.0 reaches the line, and 14.5 is a sliver at the edge. "Thinnest",
the suggestions and the map then cover the whole strip too. NOTES.md has the exact rules.

If you drill the same stakes again as the ice grows, give the holes' file a column `date`, with a
day such as `2027-01-04` in every row, and add `--latest`. At each position, only the latest day's
reading then counts, whether it's thicker or thinner, in the report, the map and the contours' file:

    Holes:       6, from 8 readings (the latest at each position counts)

- **A hole that's drilled beside an old one doesn't replace it.** The `x` and `y` have to be exactly
  the same. A position that was drilled once keeps its reading, however old.
- If a position has several readings on its latest day, the thinnest of those counts.
- A date that's missing, impossible or in any other form, as with a time or a zone, stops the run.
- So does a position whose earliest and latest days are **more than 180 days apart**, as after a
  mistyped year. Exactly 180 is allowed, and different positions may be any time apart.
- **Smaller slips aren't caught,** and icemap doesn't look at the clock. A wrong month or day can
  still let an old reading replace a new one.

The map grows until every reading stands clear of the others, up to about 30,000 pixels, though one
close pair won't enlarge it much. Where two readings would still overlap, the thicker one's number
is left out, and the heading says how many are. Every hole keeps its dot.

Stretches are rounded outward to a tenth of a unit, and estimates are rounded down. The suggestions
know nothing of the shore, or of whether a place can be reached. Drill, add the readings and run it
again, since new holes change the triangles near them.

It exits with 0 once it has reported, **whatever it found**, with 2 for bad input or options, and
with 3 if an output couldn't be written.

An output that would overwrite an input, the other output or the report, as in
`--map m.svg > m.svg`, is refused with exit 2. Beyond that, an output only replaces a file that's
empty, a map or a contours' file. Any other might be your measurements, so the run stops with exit
3, before anything is printed or saved. An output may also be a pipe or a stream, like /dev/stdout.

## Limits

- Two columns of one name, such as `note` and `Note`, stop the run even if they're unused.
- `--width` can be slow when a huge `--max-side` retains a far-off hole's triangles. One mistyped
  hole among 99,000 has taken a run from half a second to 41 seconds.
- One more pass of thin road can all but hide a gap on the map, so go by the report for the full
  list.
- The report isn't guarded if it reaches its file through a pipe, as with `| tee m.svg`, or on a
  system that has no /dev/stdout.
- The map only keeps readings clear of each other. A suggestion's purple number, a contour's italic
  one, or the dot of a hole whose number is left out may still touch a reading.

## What's proved

These hold for every run that doesn't stop with an error. A hole's reading is the one that counts at
its position, and a leg is the straight road from one of its points to the next.

Three jobs that the rules below depend on are **only tested**:

- Reading the options, and the numbers and dates in your files.
- Building the triangles, so that they're the Delaunay triangles, don't overlap, and agree where
  they share a side. The proofs take them as they're built.
- Turning the results into the report's text and totals, the map and the contours' file.

**The stretches that the report lists without `--width`,** for the whole road and however short they
are:

- Every place that's outside the retained triangles is between the "from" and the "to" of an
  unmeasured row.
- Every place that's estimated below the threshold is within a thin row, whose "thinnest" is no
  more than the estimate there. A single point where a leg starts, ends or meets a triangle's
  outline may be in an unmeasured row instead.
- No road in an unmeasured stretch runs through a retained triangle, and none in a thin stretch is
  estimated above the threshold. Leaving out road that's exactly at the threshold is only tested.
- A row's "thinnest" is a real estimate on its stretch, rounded down to the tenth.
- "From" is rounded down to the tenth, "to" is rounded up, and the length is their difference. Each
  leg's length is known to a billionth, and any doubt makes the row longer.

**With `--width`,** the search for thin and unmeasured ice beside the line is **only tested**, and so
are a row's "thinnest", "left" and "right". This much is proved:

- Each row that you'd get without `--width` is within a row of the same kind.
- Joining stretches that touch never loses any of their road, or makes a finding look farther from
  the line.
- Each stretch that the search reports has a row, and there's no other row. Its ends are rounded
  outward, by two tenths at most. The rows go by "from", with thin ones first in a tie.

**The summary's "Thinnest":**

- It's given whenever the road's center line touches a retained triangle or passes over a hole, and
  it's never above an estimate or a reading on that line. That it covers the rest of the strip with
  `--width` is only tested.
- Without `--width`, it's a real reading or estimate on the road, rounded down to the tenth. The
  place that's printed with it, and the word "measured" or "estimated", are only tested.

**The holes, triangles and contours:**

- There's one hole for each position. Without `--latest`, it has the thinnest reading there. With
  it, it has the thinnest reading of that position's latest day, and so never one that a later day's
  has replaced.
- With `--latest`, no reading gives way to one that's dated more than 180 days later. Readings are
  refused for being far apart just when a position's days are more than 180 apart. The position and
  the days in that message are only tested.
- The holes, the triangles and the stretches are the same in any order of the holes' rows.
- The list of thin holes has just those below the threshold.
- Where four holes could be joined by either of two diagonals, the rule for choosing allows exactly
  one, even if the holes are on one circle.
- A triangle is retained exactly when none of its sides is longer than the limit.
- In each triangle, a contour's ends are exactly at its thickness, and contours of different
  thicknesses share no point. Joining these into whole contours is only tested.
- No number overflows in choosing a diagonal, or in cutting a leg into thin, unmeasured and other
  road.

**The map's road:** the center line's stretches cover it from end to end, and sorting them for
drawing loses none. Plain road comes first, then unmeasured, then thin. Putting the strip's warnings
in place of the line's is only tested.

**The command:**

- The report is made from all the readings and road points that were read, with your threshold,
  longest side and width. The readings are chosen by date just when you give `--latest`.
- No file is changed but the two outputs, and neither is saved until the whole report is printed.
- The check against overwriting has to pass before each save, and no output is saved unless the
  check for measurements has passed for that file. That these catch every clash, and every file
  that's neither empty, a map nor a contours' file, is only tested.

## What's only tested

These are compared with slow models, or checked against their rule, on generated surveys:

- The triangles are the Delaunay triangles, and they cover the holes' outline.
- The report's text is read back and compared with a model of the whole road: each row, the totals,
  the thinnest reading or estimate and the thin holes. The model also checks that a stretch goes on
  across triangles and bends.
- With `--width`, the rows, their left and right, and the thinnest points with their ties are
  compared with a model that looks across the strip along one ray after another. Points of the strip
  are also drawn at random, up to the largest numbers. Each that's thin or unmeasured is in a row
  that makes it look no thicker and no farther off, and none is thinner than "Thinnest".
- The map's SVG is read back too: the road's stretches, the order of the layers, the shading of thin
  ice, the holes, the contours, the suggestions and the strip's outline. However crowded the holes
  are, they don't hide thin or unmeasured road.
- No two readings on the map run together, and each that's left out is beside a shown one that's no
  thicker. The map says how many are left out, which is one at most until it's at its largest.
- With `--latest`, the report, the map and the contours' file are byte for byte those of a file that
  never had the replaced readings, but for the summary's first line. Without it, dates change
  nothing.
- Nothing is called safe: the report, the map and the contours' file use only a fixed list of words.
- Shuffling the rows changes no byte of the report, the map or the contours' file.
- Whole contours of different thicknesses never cross or touch. That's of the exact points: on the
  map they're rounded to a thousandth of a pixel.
- Every row of the holes' file is read, or else the file is refused, even if cells are mistyped.
- Away from the limits of the coordinates, there's a suggestion while there's a gap, if
  `--max-side` is 2 or more. If it's 12 or more, drilling the suggestions closes the gaps in a few
  rounds at most. With `--width`, that goes for the whole strip, and for any `--max-side` from 2.

These have example tests: the map's legend, colors and scale, a short gap showing between two thin
stretches, the messages for bad files, saving whole files, piped inputs, a closed pipe, the refusal
to overwrite an input, other measurements, the report or the other output, and the time that a
large, crowded or wide survey takes.

No test looks at the map as a browser draws it.

## What's checked as it runs

The ranges of the numbers are checked as they're read. Any index or sum that isn't proved to fit is
checked too, and would stop the run.

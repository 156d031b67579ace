# icemap

icemap is a command for an ice road's crew. You give it the holes that you've drilled, with the
thickness of the ice at each, and the line of the road. It lists the stretches of road that are thin
or unmeasured, suggests where to drill next, and draws a contour map.

It joins the holes into well-shaped (Delaunay) triangles, discards those with overly long sides, and
estimates the thickness across the rest. Thickness between holes is only an estimate, and icemap
never calls any road safe.

## A first run

Build the program, and run it on the example, from the top of this project:

    stet release -o out/icemap
    out/icemap example/holes.csv example/road.csv --threshold 40 --max-side 75 --suggest 3 --map out/map.svg

That saves a map, which you can open in a web browser, and prints this report:

    Holes:       64
    Triangles:   88 retained, 28 discarded for a side longer than 75
    Road:        796.9 long
    Thin:        118.3 in 1 stretch estimated below 40
    Unmeasured:  249.4 in 2 stretches outside the retained triangles
    Thinnest:    estimated 27.8 at 232.7 along the road, near (218, 71)

    Stretches, by distance along the road
    finding      from     to  length  thinnest  starts near  ends near
    THIN        191.1  309.4   118.3      27.8  (183, 50)    (284, 110)
    UNMEASURED  345.5  510.1   164.6   unknown  (317, 123)   (479, 148)
    UNMEASURED  712.1  796.9    84.8   unknown  (676, 116)   (760, 130)

    Holes measured below 40, on or off the road
    position    thickness
    (191, 36)          39
    (207, 91)          25
    (224, 137)         35
    (227, 56)          30
    (238, 102)         27
    (263, 70)          33

    Suggested places for further holes, which may be on thin ice or on land
    no.  position    along road  purpose
      1  (218, 71)        232.7  check the thinnest estimate
      2  (289, 135)       326.8  measure a gap
      3  (309, 103)       326.8  measure a gap
    More holes are needed. Raise --suggest to list them.

    Thickness between holes is only an estimate. It does not show that the ice will bear a load.

The report has a summary, and then three lists, each of which is left out if it's empty.

- **The summary** gives the totals. Its "Thinnest" is the least of the estimates on the road and the
  readings of the holes that are exactly on it, so it may name a point in an unmeasured stretch.
- **A stretch** is thin if it's estimated below the threshold, and not if it's exactly at it. It's
  unmeasured if it's outside the triangles that were retained. Stretches are rounded outward to a
  tenth of a unit, and estimates are rounded down.
- **The thin holes** are all those below the threshold, even far from the road or in no triangle.
- **The suggestions** say where to drill next. They know nothing of the shore, or of whether a place
  can be reached. Drill, add the readings and run it again, since new holes change the triangles
  near them.

## Using it

### Your two files

Both files are CSV in UTF-8, with a header. The holes have the columns `x`, `y` and `thickness`.
The road has `x` and `y`, and goes straight from each point to the next. Other columns are ignored,
and without `--latest`, so is a column of dates.

The numbers are whole, in units of your choice, such as meters and centimeters. A point is always a
decimal point, and only zeros may follow it, so `1.000` is 1. So that the arithmetic is exact,
coordinates are within ±1,000,000,000, and thicknesses are from 0 to 1,000,000.

### Options

| Option | What it does |
|-|-|
| `--threshold N` | Ice below this thickness is thin. This is required. |
| `--max-side N` | Discard triangles with a longer side. This is required. |
| `--width N` | Judge the road across this width, from 1 to 1,000,000. Without it, only the center line is judged. |
| `--latest` | At each position, count the latest reading, by the column `date`. Without it, the thinnest counts. |
| `--map FILE` | Draw the contour map as SVG, for a web browser. |
| `--contours FILE` | Write the contours' points as CSV, both rounded and as exact fractions. |
| `--interval N` | Set the thickness between contours. The default gives up to ten, and the threshold is always traced too. |
| `--suggest N` | List at most this many places for further holes. The default is 100. |

### Judging the road's whole width

Without `--width`, thin ice beside the center line shows on the map and among the thin holes, but
not as a stretch. With `--width 30`, the example's road is a strip that reaches 15 to each side,
with square ends and a round wedge outside each bend. Its first row is then:

    finding      from     to  length  thinnest  left  right  starts near  ends near
    THIN        188.7  311.9   123.2      25.9   0.0    0.0  (181, 48)    (286, 112)

A distance is listed if any point across the strip is thin or unmeasured, so rows of the two kinds
may overlap. "Left" and "right", facing along the road, are how near the finding comes to the line
on that side, or `-` if it has none there. So 0.0 reaches the line, and 14.5 is a sliver at the
edge. "Thinnest", the suggestions and the map then cover the whole strip too. NOTES.md has the exact
rules.

### Drilling the same stakes again

If you drill the same stakes again as the ice grows, give the holes' file a column `date`, with a
day such as `2027-01-04` in every row, and add `--latest`. At each position, only the latest day's
reading then counts, whether it's thicker or thinner, in the report, the map and the contours' file.
The summary says so:

    Holes:       6, from 8 readings (the latest at each position counts)

- **A hole that's drilled beside an old one doesn't replace it.** The `x` and `y` have to be exactly
  the same. A position that was drilled once keeps its reading, however old.
- If a position has several readings on its latest day, the thinnest of those counts. So to correct
  a reading on the same day, change its row.
- A date that's missing, impossible or in any other form, as with a time or a zone, stops the run.
- So does a position whose earliest and latest days are **more than 180 days apart**, as after a
  mistyped year. Exactly 180 is allowed, and different positions may be any time apart.
- **Smaller slips aren't caught,** and icemap doesn't look at the clock, so it accepts a date in the
  future. A wrong month or day can still let an old reading replace a new one.

### The map

The map shows thin road in red and unmeasured road in amber, with the contours, the holes and the
suggestions. It grows until every reading stands clear of the others, up to about 30,000 pixels,
though one close pair won't enlarge it much. Where two readings would still overlap, the thicker
one's number is left out, and the heading says how many are. Every hole keeps its dot.

### Saving the map and the contours

The report is printed first, and then each file is saved whole or not at all. An output may also be
a pipe or a stream, like /dev/stdout.

An output that would overwrite an input, the other output or the report, as in
`--map m.svg > m.svg`, is refused with exit 2. Beyond that, an output only replaces a file that's
empty, a map or a contours' file. Any other might be your measurements, so the run stops with exit
3, before anything is printed or saved.

### Exit codes

icemap exits with 0 once it has reported, **whatever it found**, with 2 for bad input or options,
and with 3 if an output couldn't be written.

## Limits

- Two columns of one name, such as `note` and `Note`, stop the run even if they're unused.
- `--width` can be slow when a huge `--max-side` retains a far-off hole's triangles. One mistyped
  hole among 99,000 has taken a run from half a second to 41 seconds.
- One more pass of thin road can all but hide a gap on the map, so go by the report for the full
  list.
- The report isn't guarded if it reaches its file through a pipe, as with `| tee m.svg`, or on a
  system that has no /dev/stdout.
- The map only keeps readings clear of each other. A suggestion's purple number, a contour's italic
  one, or the dot of a hole whose number is left out may still touch a reading.

## What you can rely on

A rule that's **proved** holds for every run that doesn't stop with an error. One that's **only
tested** has held on the examples and generated surveys that were tried.

| Part | What's proved | What's only tested |
|-|-|-|
| Your files | All that's read is used, and the right reading counts at each position. | The options, numbers and dates are read rightly. |
| The triangles | Just those with no overly long side are retained. | They're the Delaunay triangles. |
| The center line | No thin or unmeasured road is left out of the rows, and "Thinnest" is never too thick. | The report's text and totals show those rows. |
| The strip, with `--width` | Nothing that's listed for the line is lost. | The ice beside the line is judged rightly. |
| The contours | Different thicknesses never meet within a triangle. | Whole contours never cross. |
| Saving | Only the two outputs are changed, and only after the checks have passed. | The checks catch every file that should be kept. |
| The suggestions | Nothing about them is proved. | Drilling them closes the gaps. |
| The map and the wording | Sorting the road for drawing loses no stretch. | The map shows the findings, and nothing is called safe. |

The proofs start from the numbers as they're read and the triangles as they're built, and end before
the results are turned into text. So every proved rule still depends on those three tested jobs. The
next two sections have the details.

## What's proved

A hole's reading is the one that counts at its position, and a leg is the straight road from one of
its points to the next.

### The stretches, without `--width`

These hold for the whole road, however short a stretch is.

- Every place that's outside the retained triangles is between the "from" and the "to" of an
  unmeasured row.
- Every place that's estimated below the threshold is within a thin row, whose "thinnest" is no
  more than the estimate there. A single point where a leg starts, ends or meets a triangle's
  outline may be in an unmeasured row instead.
- No road in an unmeasured stretch runs through a retained triangle, and none in a thin stretch is
  estimated above the threshold.
- A row's "thinnest" is a real estimate on its stretch, rounded down to the tenth.
- "From" is rounded down to the tenth, "to" is rounded up, and the length is their difference. Each
  leg's length is known to a billionth, and any doubt makes the row longer.

### The stretches, with `--width`

- Each row that you'd get without `--width` is within a row of the same kind.
- Joining stretches that touch never loses any of their road, or makes a finding look farther from
  the line.
- Each stretch that the search of the strip reports has a row, and there's no other row. Its ends
  are rounded outward, by two tenths at most. The rows go by "from", with thin ones first in a tie.

### The summary's "Thinnest"

- It's given whenever the road's center line touches a retained triangle or passes over a hole, and
  it's never above an estimate or a reading on that line.
- Without `--width`, its thickness is a real reading or estimate on the road, rounded down to the
  tenth.

### The holes, triangles and contours

- There's one hole for each position. Without `--latest`, it has the thinnest reading there. With
  it, it has the thinnest reading of that position's latest day, and so never one that a later day's
  has replaced.
- With `--latest`, no reading gives way to one that's dated more than 180 days later. Readings are
  refused for being far apart just when a position's days are more than 180 apart.
- The holes, the triangles and the stretches are the same in any order of the holes' rows.
- The list of thin holes has just those below the threshold.
- Where four holes could be joined by either of two diagonals, the rule for choosing allows exactly
  one, even if the holes are on one circle.
- A triangle is retained exactly when none of its sides is longer than the limit.
- In each triangle, a contour's ends are exactly at its thickness, and contours of different
  thicknesses share no point.
- No number overflows in choosing a diagonal, or in cutting a leg into thin, unmeasured and other
  road.

### The map's road

- Without `--width`, the stretches that are picked for the map cover the road from end to end.
- Sorting them for drawing loses none. Plain road comes first, then unmeasured, then thin.

### The command

- The report is made from all the readings and road points that were read, with your threshold,
  longest side and width. The readings are chosen by date just when you give `--latest`.
- No file is changed but the two outputs, and neither is saved until the whole report is printed.
- The check against overwriting has to pass before each save, and no output is saved unless the
  check for measurements has passed for that file.

## What's only tested

### The three jobs that the proofs depend on

- **Reading.** The options, numbers and dates are read as they're written. Every row of the holes'
  file is read, or else the file is refused, even if cells are mistyped.
- **Building the triangles.** They're the Delaunay triangles, and they cover the holes' outline,
  don't overlap, and agree where they share a side.
- **Writing the results.** The report's text is read back and compared with a slow model of the
  whole road: each row, the totals, the thin holes, and "Thinnest" with its place and its word
  "measured" or "estimated". The model also checks that a stretch goes on across triangles and
  bends, and that road which is exactly at the threshold is left out.

### The strip

- The search for thin and unmeasured ice beside the line is compared with a model that looks across
  the strip along one ray after another. That covers the rows, their "thinnest", "left" and "right",
  and the summary's "Thinnest", with its ties.
- Points of the strip are also drawn at random, up to the largest numbers. Each that's thin or
  unmeasured is in a row that makes it look no thicker and no farther off, and none is thinner than
  "Thinnest".

### The map and the contours

- The map's SVG is read back, to check the road's stretches, the order of the layers, the shading of
  thin ice, the holes, the contours, the suggestions, and the strip's outline and warnings. However
  crowded the holes are, they don't hide thin or unmeasured road.
- No two readings on the map run together, and each that's left out is beside a shown one that's no
  thicker. The map says how many are left out, which is one at most until it's at its largest.
- Whole contours of different thicknesses never cross or touch. That's true of the exact points,
  which the map rounds to a thousandth of a pixel.
- No test looks at the map as a browser draws it.

### The suggestions

- Away from the limits of the coordinates, there's a suggestion while there's a gap, if
  `--max-side` is 2 or more. If it's 12 or more, drilling the suggestions closes the gaps in a few
  rounds at most. With `--width`, that goes for the whole strip, and for any `--max-side` from 2.

### The report, the map and the contours' file together

- Nothing is called safe, since they use only a fixed list of words.
- Shuffling the rows changes no byte of them.
- With `--latest`, they're byte for byte those of a file that never had the replaced readings, but
  for the summary's first line. Without it, dates change nothing.

### Tested by examples alone

- The checks before saving refuse to overwrite an input, other measurements, the report or the other
  output.
- Files are saved whole, piped inputs work, and a closed pipe stops the run.
- The messages for bad files say what's wrong, as does the one for days that are too far apart.
- The map has the right legend, colors and scale, and a short gap shows between two thin stretches.
- A large, crowded or wide survey takes little time.

## What's checked as it runs

The ranges of the numbers are checked as they're read. Any index or sum that isn't proved to fit is
checked too, and would stop the run.

## Working on the code

Start at src/main.stet, which reads the files and calls the rest. src/assessment.stet works out the
findings, and the report, the map and the suggestions are all made from those. A module's tests are
beside it, those of the whole command are in src/command/, and the scripts in test/ run the built
program. A change has to pass `stet prove --thorough` and `stet test --thorough --scripts`, and keep
the rules in NOTES.md.

# icemap

icemap joins an ice road crew's drill holes into Delaunay triangles, discards the triangles with
overly long sides, and traces exact contours across the rest. It lists the stretches of road that
are thin or unmeasured, draws a map, and suggests where to drill next.

Thickness between holes is only an estimate, and icemap never calls any road safe.

## Running it

Build it with `stet release -o out/icemap`, and then try the example:

    out/icemap example/holes.csv example/road.csv --threshold 40 --max-side 75 --map out/map.svg

The report includes:

    finding      from     to  length  thinnest  starts near  ends near
    THIN        191.1  309.4   118.3      27.8  (183, 50)    (284, 110)
    UNMEASURED  345.5  510.1   164.6   unknown  (317, 123)   (479, 148)
    UNMEASURED  712.1  796.9    84.8   unknown  (676, 116)   (760, 130)

Both files are CSV in UTF-8, with a header. The holes have the columns `x`, `y` and `thickness`.
The road has `x` and `y`, and goes straight from each point to the next. Other columns are ignored.
The numbers are whole, in units of your choice, such as meters and centimeters. So that the
arithmetic is exact, coordinates are within ±1,000,000,000, and thicknesses from 0 to 1,000,000.

| Option | |
|-|-|
| `--threshold N` | Ice below this thickness is thin. Required. |
| `--max-side N` | Discard triangles with a longer side. Required. |
| `--map FILE` | Draw the contour map as SVG, for a web browser. |
| `--contours FILE` | Write the contours' points as CSV, both rounded and as exact fractions. |
| `--interval N` | The thickness between contours. The default gives up to ten, and the threshold is always traced too. |
| `--suggest N` | List at most this many places for further holes. The default is 100. |

Stretches are rounded outward to a tenth of a unit, and estimates are rounded down. The suggestions
know nothing of the shore, or of whether a place can be reached. Drill, add the readings and run it
again, since new holes change the triangles near them.

It exits with 0 once it has reported, **whatever it found**, with 2 for bad input or options, and
with 3 if an output couldn't be written.

## What's proved

- The holes that are used are the same in any order of the rows: one for each position, with its
  thinnest reading. Where four holes have two diagonals, exactly one is allowed, even if the
  holes are on one circle.
- A triangle is retained exactly when none of its sides is longer than the limit.
- Each straight leg of the road is cut into pieces that cover it from end to end. Every point of a
  piece is inside one of the triangles that were looked at, unless the piece is marked unmeasured.
  Every point of a piece that's neither unmeasured nor thin is estimated at the threshold or more.
- In each triangle, a contour's ends are exactly at its thickness, and contours of different
  thicknesses share no point.
- The circle test and the cutting of legs can't overflow.

## What's only tested

These are compared with slow models, or checked against their rule, on generated surveys:

- The triangles are the Delaunay triangles, and they cover the holes' outline.
- Shuffling the rows changes no byte of the report, the map or the contours' file.
- Whole contours of different thicknesses never cross or touch. That's of the exact points: on the
  map they're rounded to a thousandth of a pixel.
- The triangles near each leg are found, and no road is called thin or unmeasured without cause.
- Pieces are joined into stretches, and distances and estimates are rounded, as described above.
- Drilling the suggested holes closes the gaps, in a few rounds at most, if `--max-side` is 12 or
  more.

These have example tests: reading the files, the report's numbers and wording (nothing is called
safe), the map, and the refusal to overwrite an input.

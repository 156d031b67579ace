# Notes

## Rules that must always hold
1. Road that's outside the retained triangles is always marked unmeasured, and road that's estimated below my threshold is always listed as thin, however short the stretch. With `--width`, that goes for every point of the strip, and so for all that's listed without it.
2. A row's figures never make its stretch look shorter, thicker or farther from the line than it is.
3. An estimate is never labeled as safe.
4. The order of my holes changes nothing, even if four of them are on one circle.
5. Contours of different thicknesses never cross.
6. The triangles are the Delaunay triangles of my holes, and none that's retained has a side longer than I allowed.
7. No reading is silently lost: a row that can't be read stops the run, and no output replaces a file of my measurements, whether or not this run reads it.
8. The summary's "Thinnest" is a real reading or estimate, at the place that it names. It's never above an estimate or a reading that counts anywhere on the road, or with `--width`, in the strip.
9. With `--latest`, nothing that I'm shown comes from a reading that a later day's has replaced, and no reading gives way to one that's dated more than 180 days later.
10. No two readings on the map run together, and none is left out to make room for a thicker one.

## Other rules

### The files
- A quoted cell that runs over several lines stops the run if it has as many numbers as a row (a date isn't one), or if its row's cells hold as many commas as a row has. Two ditto marks (") would otherwise swallow the rows between them. That goes for any column, even one that's ignored. Other notes may have several lines.
- A decimal point with no digit after it is refused.
- A road needs two different points. Fewer than three holes, or holes that are all in a line, aren't an error, and leave the whole road unmeasured.
- With `--latest`, a date may have any year from 0000 to 9999, and spaces around it. A reading that's replaced still has to be readable. The road's file needs no dates.
- If several positions have days more than 180 apart, the message names the one with the least x, and then the least y.

### The triangles and contours
- Four holes on one circle are joined by the diagonal that gives the thinner estimate. If the estimates are the same either way, it goes to the hole with the least x, and then the least y.
- A contour is the edge of the ice that's thinner than its level, and has that ice on its left. So ice that's exactly at a level has no contour unless there's thinner ice beside it. Lines of one level may touch at a hole.

### The report
- The summary's number of readings includes those that don't count. With `--latest`, if any position has several, it says "the latest at each position counts", even if they're all of one day. The report has no dates.
- Road along the side of a retained triangle is measured. Without `--width`, road that touches a triangle at just one point stays unmeasured, and no row is without length.
- Because stretches are rounded outward, neighbors may overlap by a tenth or two, and the totals add up the rounded lengths.
- "Thinnest" is chosen in three steps, and a later one only wins if it's thinner as printed. The first is the thinnest estimate of the line's measured stretches. The second is the thinnest of the holes that are exactly on the line and the lone points where it touches a retained triangle. The third, with `--width`, is the very thinnest point of the strip, which is given with its own position. In the last two, a tie goes to the first along the road, then the least x, then the least y, and a hole is "measured" even if it's a triangle's corner.

### The strip, with `--width N`
- The strip reaches N/2 to each side, square to the leg, edges included. At a bend, the wedge on the outer side, out to N/2 from the bend's point, counts at the bend's distance. Ice that the strip covers twice counts at both distances.
- Stretches of one kind are one row if they touch before they're rounded.
- If "from" and "to" would be equal, as for a wedge or a lone point, each moves out a tenth, within the road's length. "Starts near" and "ends near" stay on the line, and don't move.
- "Left" and "right" are rounded down, and in a wedge they're measured from the bend's point. The line belongs to both sides, and so does the whole half circle where the road turns right back.
- Where a slanting leg leaves a figure in doubt, it takes the cautious side. Only distances along the road can be in doubt, by a billionth for each slanting leg so far.

### The suggestions
- Those for thin rows come first. Each is at the whole position that's nearest to the row's thinnest point, unless a hole is there. In a strip, equal points are chosen as they are for "Thinnest".
- Without `--width`, those for gaps are in pairs, a quarter of the longest side to each side of the road, with more at sharp bends. A gap that would get none that way gets one in the middle of the empty ice around it.
- With `--width`, they're in rungs across the whole strip, out to a quarter of the longest side beyond its edges, with more wherever those leave room for a gap. Measured ice that's far from any gap gets none.
- If the road's length and any width are less than the longest side, the larger of them sets the spacing instead, or 12 if that's more.
- No suggestion can close a gap if the longest side is 1, since no triangle is that small. None is made beyond the range of the coordinates.

### The map
- Thin road is drawn over unmeasured road, and both over other road. Unmeasured road is the widest, so that a short gap shows beside the thin road that covers it. Both tint any hole, number or ring that's drawn on them, and where holes overlap, the thinnest is on top.
- The strip's outline is over the ice and under all else, and its rows are marked on the road's line. Where the strip overlaps itself, its edges are drawn through each other.
- A reading needs 7 pixels across for each digit and 6 more, and 16 from top to bottom, with its dot. The map stops growing for a last close pair if doubling it wouldn't part them. Of two equal readings that overlap, the one with the greater x, and then the greater y, is shown.
- A reading that's left out takes no room from another. So if 10 overlaps 20, and 20 overlaps 30, but 10 and 30 are clear, only the 20 is left out.

### Saving
- A file counts as a map if it starts with `<svg`, and as a contours' file if it starts with that file's header. Either may replace the other.
- An output that's named as a stream, such as /dev/stdout or /dev/fd/1, follows the report. Any other name for the report's file is refused, even a link. A link that leads straight to /dev/stderr counts as that stream.
- If one output clashes and the other may hold measurements, the run exits with 2. If the two only turn out to be one file once the map is saved, the map stays, and the run exits with 2.

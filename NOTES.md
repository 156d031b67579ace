# Notes

## Rules that must always hold
1. Road that's outside the retained triangles is always marked unmeasured, however short the stretch.
2. Road that's estimated to be below my threshold is always listed, and rounding never makes a stretch look shorter or thicker.
3. An estimate is never labeled as safe.
4. The order of my holes changes nothing, even if four of them are on one circle.
5. Contours of different thicknesses never cross.
6. The triangles are the Delaunay triangles of my holes, and none that's retained has a side longer than I allowed.
7. No reading is silently lost: a row that can't be read stops the run, and no output replaces a file of my measurements, whether or not this run reads it.
8. The summary's "Thinnest" is never above an estimate at any point of the road, nor above the reading that counts at any hole that the road passes over.
9. "Thinnest" is always a real reading or estimate, at the place that it names.
10. With `--width`, every point of the strip that's thin or unmeasured is within a row of that kind, whose figures never make it look thicker or farther from the line.
11. Road that's listed without `--width` is still listed with it, and "Thinnest" is never above an estimate or a reading that counts in the strip.
12. With `--latest`, nothing that I'm shown comes from a reading that a later day's has replaced.
13. Without `--latest`, a column of dates is ignored, whatever it holds. Only quotes or commas in it that break up the rows stop the run, as in any column, by rule 7.
14. With `--latest`, no reading gives way to one that's dated more than 180 days later.
15. No two readings on the map run together, and none is left out to make room for a thicker one.

## Other rules
- Four holes on one circle are joined by the diagonal that gives the thinner estimate. If the estimates are the same either way, it goes to the hole with the least x, and then the least y.
- Without `--latest`, if one position has several readings, the thinnest counts, even if a later one is thicker.
- Ice that's exactly at the threshold isn't thin.
- Neither the threshold nor the longest side has a default.
- Without `--width`, the road is its line alone. Thin ice beside that line shows on the map and in the list of thin holes, and not as a stretch.
- Road along the side of a retained triangle is measured. Without `--width`, road that touches a triangle at just one point stays unmeasured, and no row is without length.
- On the line, "Thinnest" is the measured stretches' thinnest estimate, unless a hole that's exactly on the road, or a lone point where the road touches a retained triangle, is thinner as printed. Of such points that tie, it gives the first along the road. If that's a hole, even a triangle's corner, it says "measured".
- Fewer than three holes, or holes that are all in a line, aren't an error. The whole road is then unmeasured.
- A quoted cell that runs over several lines stops the run if it has as many numbers as a row (a date isn't one), or if its row's cells hold as many commas as a row has. Two ditto marks (") in a column of notes would otherwise swallow the rows between them. Other notes may have several lines.
- In both files, a point is always a decimal point, and any count of zeros may follow it, so 1.000 is 1. Any other fraction is refused, and so is a point with no digit after it.
- A road needs two different points.
- A contour is the edge of the ice that's thinner than its level, and has that ice on its left. So ice that's exactly at a level has no contour unless there's thinner ice beside it. Lines of one level may touch at a hole.
- Because stretches are rounded outward, neighbors may overlap by a tenth or two, and the totals add up the rounded lengths.
- Every hole below the threshold is listed, even if it's far from the road or in no retained triangle.
- Suggestions for thin stretches come first, one at each thinnest estimate that has no hole. Without `--width`, those for gaps are in pairs, a quarter of the longest side to each side of the road, with more at sharp bends. If the road is shorter than the longest side, its length sets that spacing instead. A gap that would get no suggestion that way gets one in the middle of the empty ice around it.
- No suggestion can close a gap if the longest side is 1, since no triangle is that small. None is made beyond the range of the coordinates.
- On the map, thin road is drawn over unmeasured road, and both over other road. Unmeasured road is the widest, so that a short gap shows beside the thin road that covers it. Both tint any hole, number or ring that's drawn on them, and where holes overlap, the thinnest is on top.
- Where the map can't show both warnings, thin road is on top. A short gap that thin road passes again may then be only a faint orange patch.
- A reading that's left out of the map takes no room from another. So if 10 overlaps 20, and 20 overlaps 30, but 10 and 30 are clear, only the 20 is left out.
- A reading on the map needs 7 pixels across for each digit and 6 more, and 16 from top to bottom, with its dot. The map stops growing for a last close pair if doubling it wouldn't part them. Of two equal readings that overlap, the one with the greater x, and then the greater y, is shown.
- The report is printed before any file is saved. Each file is saved whole or not at all. If the two outputs only turn out to be one file once the map is saved, the map stays, and the run exits with 2.
- An output may be a pipe. One that's named as a stream, such as /dev/stdout or /dev/fd/1, follows the report and isn't refused. Any other name for the report's file is, even a link. A link that leads straight to /dev/stderr counts as that stream.
- A file counts as a map if it starts with `<svg`, and as a contours' file if it starts with that file's header. Either may replace the other. If one output clashes and the other may hold measurements, the run exits with 2.

## Other rules, with `--width N`
- N is a whole number from 1 to 1,000,000. The strip reaches N/2 to each side, square to the leg, edges included, and its ends are cut square. At a bend, the wedge on the outer side, out to N/2 from the bend's point, counts at the bend's distance. Ice that the strip covers twice counts at both distances.
- A distance is thin if any point of the strip there is estimated below the threshold, even a lone one, and unmeasured if any is outside the retained triangles. It can be both.
- Stretches of one kind are one row if they touch before they're rounded. Rows go by their printed "from", THIN first in a tie.
- If "from" and "to" would be equal, each moves out a tenth, within the road's length. "Starts near" and "ends near" stay on the line, and don't move.
- "Left" and "right" are how near the row's finding comes to the line on that side, or in a wedge to the bend's point, rounded down, or `-` if it has none there. The line belongs to both sides, and so does the whole half circle where the road turns right back.
- Where a slanting leg leaves a figure in doubt, it takes the cautious side. Only distances along the road can be in doubt, by a billionth for each slanting leg so far, as they are without `--width`.
- "Thinnest" stays as it is for the line, unless an estimate or a hole in the strip is thinner as printed. Then it's the very thinnest point, with its own position, and "measured" if it's a hole. Of equal points, it's the first along the road, then the least x, then the least y.
- A thin row's check goes at the whole position that's nearest to its thinnest point, chosen the same way, unless a hole is there.
- Suggestions for gaps are in rungs across the whole strip, out to a quarter of the longest side beyond its edges, with more wherever those leave room for a gap. Measured ice that's far from any gap gets none. If the road's length and width are both less than the longest side, the larger of them sets the spacing.
- The map draws the strip's outline over the ice and under all else, and marks the rows on the road's line. Where the strip overlaps itself, its edges are drawn through each other.

## Other rules, with `--latest`
- At each position, only the latest day's reading counts, whether it's thicker or thinner, and wherever it is in the file. A position that was drilled once keeps its reading, however old. Positions have to be exactly the same.
- Of several readings on a position's latest day, the thinnest counts. So to correct a reading on the same day, change its row.
- If several positions have days more than 180 apart, the message names the one with the least x, and then the least y.
- Every row needs a real day, written as `2027-01-04`, with any year from 0000 to 9999. Spaces may stand around it, but no time or zone. The clock plays no part, so a date in the future is accepted, and counts as the latest, within those 180 days.
- A reading that's replaced still has to be readable, and is in the summary's number of readings. If any position has several, the summary says "the latest at each position counts", even if they're all of one day.
- No dates are printed, and the road's file needs none.

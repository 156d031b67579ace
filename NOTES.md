# Notes

## Open questions about the spec
- **Should an input from /dev/stdin or a named pipe be guarded as one from `<(cmd)` is?** The program can't tell which file feeds any pipe. Those two are left as they were, so `cat holes.csv | icemap /dev/stdin road.csv … --map holes.csv` replaces the measurements, against rule 7. Guarding them would also refuse to replace other files that aren't icemap's own.

## Rules that must always hold
1. Road that's outside the retained triangles is always marked unmeasured, however short the stretch.
2. Road that's estimated to be below my threshold is always listed, and rounding never makes a stretch look shorter or thicker.
3. An estimate is never labeled as safe.
4. The order of my holes changes nothing, even if four of them are on one circle.
5. Contours of different thicknesses never cross.
6. The triangles are the Delaunay triangles of my holes, and none that's retained has a side longer than I allowed.
7. No reading is silently lost: a row that can't be read stops the run, and no output overwrites my files of measurements.
8. The summary's "Thinnest" is never above an estimate at any point of the road, nor above the reading of any hole that the road passes over.
9. "Thinnest" is always a real reading or estimate, at the place that it names.

## Other rules
- Four holes on one circle are joined by the diagonal that gives the thinner estimate. If the estimates are the same either way, it goes to the hole with the least x, and then the least y.
- If one position has several readings, the thinnest counts, even if a later one is thicker.
- Ice that's exactly at the threshold isn't thin.
- Neither the threshold nor the longest side has a default.
- The road is its line alone, with no width. Thin ice beside that line shows on the map and in the list of thin holes, and not as a stretch.
- Road along the side of a retained triangle is measured. Road that touches a triangle at just one point stays unmeasured, and no row is without length.
- "Thinnest" is the measured stretches' thinnest estimate, unless a hole that's exactly on the road, or a lone point where the road touches a retained triangle, is thinner as printed. Of such points that tie, it gives the first along the road. If that's a hole, even a triangle's corner, it says "measured".
- Fewer than three holes, or holes that are all in a line, aren't an error. The whole road is then unmeasured.
- A quoted cell that runs over several lines stops the run if it has as many numbers as a row, or if its row's cells hold as many commas as a row has. Two ditto marks (") in a column of notes would otherwise swallow the rows between them. Other notes may have several lines.
- A whole number may be written with a zero fraction, as in 10.0.
- A road needs two different points.
- A contour is the edge of the ice that's thinner than its level, and has that ice on its left. So ice that's exactly at a level has no contour unless there's thinner ice beside it. Lines of one level may touch at a hole.
- Because stretches are rounded outward, neighbors may overlap by a tenth or two, and the totals add up the rounded lengths.
- Every hole below the threshold is listed, even if it's far from the road or in no retained triangle.
- Suggestions for thin stretches come first, one at each thinnest estimate that has no hole. Those for gaps are in pairs, a quarter of the longest side to each side of the road, with more at sharp bends. If the road is shorter than the longest side, its length sets that spacing instead. A gap that would get no suggestion that way gets one in the middle of the empty ice around it.
- No suggestion can close a gap if the longest side is 1, since no triangle is that small. None is made beyond the range of the coordinates.
- On the map, thin road is drawn over unmeasured road, and both over other road. Unmeasured road is the widest, so that a short gap shows beside the thin road that covers it. Both tint any hole, number or ring that's drawn on them, and where readings overlap, the thinnest is on top.
- Where the map can't show both warnings, thin road is on top. A short gap that thin road passes several times may then be only a faint orange patch.
- The map grows until the readings have room, up to about 30,000 pixels. Beyond that they overlap.
- The report is printed before any file is saved. Each file is saved whole or not at all, and replaces an earlier one of its name. If the two outputs only turn out to be one file once the map is saved, the map stays, and the run exits with 2.
- An output may be a pipe. One that's named as a stream, such as /dev/stdout or /dev/fd/1, follows the report and isn't refused. Any other name for the report's file is, even a link.

# Notes

## Open questions about the spec
The spec is a short brief. Each of these is decided on the cautious side, and the owner may want otherwise.

- **Which way should four holes on one circle be joined?** The spec only asks for the same answer in any order. We take the diagonal that gives the thinner estimate.
- **What if one position has two readings?** The files have no dates, so the thinnest counts, even if a later one is thicker.
- **Is ice exactly at the threshold thin?** The spec says "below", so it isn't.
- **How wide is the road?** The spec gives no width, so only the line in the road's file is followed. Thin ice beside that line shows on the map and in the list of thin holes, and not as a stretch.
- **How long is "overly long"?** That's for the crew to say, so neither the longest side nor the threshold has a default.
- **What if the road touches a retained triangle at just one point, and that point is thin?** It's part of an unmeasured stretch, and doesn't count for the report's "Thinnest". So a road can pass over a hole of 5 at a triangle's corner while that line says 50. The hole is still in the list of thin holes. The alternative is a thin row with no length.
- **Which warning wins where the map can't show both?** Thin road does. So where a thin road passes a short gap several times within a few pixels, the gap is only a faint orange patch, and the report is the place to find it. The alternative is for gaps to win, which could hide thin road.

## Rules that must always hold
1. Road that's outside the retained triangles is always marked unmeasured, however short the stretch.
2. Road that's estimated to be below my threshold is always listed, and rounding never makes a stretch look shorter or thicker.
3. An estimate is never labeled as safe.
4. The order of my holes changes nothing, even if four of them are on one circle.
5. Contours of different thicknesses never cross.
6. The triangles are the Delaunay triangles of my holes, and none that's retained has a side longer than I allowed.
7. No reading is silently lost: a row that can't be read stops the run, and no output overwrites my files of measurements.

## Other rules
- Road along the side of a retained triangle is measured. Road that touches a triangle at just one point stays unmeasured.
- Fewer than three holes, or holes that are all in a line, aren't an error. The whole road is then unmeasured.
- A quoted cell that runs over several lines stops the run if it has as many numbers as a row, or if its row's cells hold as many commas as a row has. Two ditto marks (") in a column of notes would otherwise swallow the rows between them. Other notes may have several lines.
- A whole number may be written with a zero fraction, as in 10.0.
- A road needs two different points.
- If four holes on a circle give the same estimates either way, the diagonal goes to the one with the least x, and then the least y.
- A contour is the edge of the ice that's thinner than its level, and has that ice on its left. So ice that's exactly at a level has no contour unless there's thinner ice beside it. Lines of one level may touch at a hole.
- Because stretches are rounded outward, neighbors may overlap by a tenth or two, and the totals add up the rounded lengths.
- Every hole below the threshold is listed, even if it's far from the road or in no retained triangle.
- Suggestions for thin stretches come first, one at each thinnest estimate that has no hole. Those for gaps are in pairs, a quarter of the longest side to each side of the road, with more at sharp bends. If the road is shorter than the longest side, its length sets that spacing instead. A gap that would get no suggestion that way gets one in the middle of the empty ice around it.
- No suggestion can close a gap if the longest side is 1, since no triangle is that small. None is made beyond the range of the coordinates.
- On the map, thin road is drawn over unmeasured road, and both over other road. Unmeasured road is the widest, so that a short gap shows beside the thin road that covers it. Both tint any hole, number or ring that's drawn on them, and where readings overlap, the thinnest is on top.
- The map grows until the readings have room, up to about 30,000 pixels. Beyond that they overlap.
- The report is printed before any file is saved. Each file is saved whole or not at all, and replaces an earlier one of its name. If the two outputs only turn out to be one file once the map is saved, the map stays, and the run exits with 2.

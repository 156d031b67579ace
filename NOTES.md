# Notes

## Open questions about the spec
The spec is a short brief. Each of these is decided on the cautious side, and the owner may want otherwise.

- **Which way should four holes on one circle be joined?** The spec only asks for the same answer in any order. We take the diagonal that gives the thinner estimate.
- **What if one position has two readings?** The files have no dates, so the thinnest counts, even if a later one is thicker.
- **Is ice exactly at the threshold thin?** The spec says "below", so it isn't.
- **How wide is the road?** The spec gives no width, so only the line in the road's file is followed. Thin ice beside that line shows on the map and in the list of thin holes, and not as a stretch.
- **How long is "overly long"?** That's for the crew to say, so neither the longest side nor the threshold has a default.

## Rules that must always hold
1. Road that's outside the retained triangles is always marked unmeasured, however short the stretch.
2. Road that's estimated to be below my threshold is always listed, and rounding never makes a stretch look shorter or thicker.
3. An estimate is never labeled as safe.
4. The order of my holes changes nothing, even if four of them are on one circle.
5. Contours of different thicknesses never cross.
6. The triangles are the Delaunay triangles of my holes, and none that's retained has a side longer than I allowed.
7. No reading is silently lost: a row that can't be read stops the run, and no output overwrites my files of measurements.

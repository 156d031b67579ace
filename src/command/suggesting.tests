// How the report lists the places for further holes.
import server/scenarios { CommandResult }
import ./harness { run_on, with_tool }

test "a road with no holes gets pairs of them" with scenarios {
  holes = "x,y,thickness\n"
  road = "x,y\n0,0\n0,120\n"
  stdout = """
    Holes:       0
    Triangles:   0 retained, 0 discarded for a side longer than 80
    Road:        120.0 long
    Thin:        0.0 in 0 stretches estimated below 40
    Unmeasured:  120.0 in 1 stretch outside the retained triangles
    Thinnest:    no estimate anywhere on the road

    Stretches, by distance along the road
    finding     from     to  length  thinnest  starts near  ends near
    UNMEASURED   0.0  120.0   120.0   unknown  (0, 0)       (0, 120)

    Suggested places for further holes, which may be on thin ice or on land
    no.  position    along road  purpose
      1  (-20, -20)         0.0  measure a gap
      2  (20, -20)          0.0  measure a gap
      3  (-20, 33)         33.3  measure a gap
      4  (20, 33)          33.3  measure a gap
      5  (-20, 87)         86.7  measure a gap
      6  (20, 87)          86.7  measure a gap
      7  (-20, 140)       120.0  measure a gap
      8  (20, 140)        120.0  measure a gap

    Thickness between holes is only an estimate. It does not show that the ice will bear a load.

    """
  with_tool(() => {
    expect run_on(holes, road, "--threshold 40 --max-side 80") == CommandResult { stdout }
  })
}

test "a strip with no holes gets rungs across it" with scenarios {
  holes = "x,y,thickness\n"
  road = "x,y\n0,0\n100,0\n"
  stdout = """
    Holes:       0
    Triangles:   0 retained, 0 discarded for a side longer than 80
    Road:        100.0 long, 40 wide
    Thin:        0.0 in 0 stretches estimated below 40
    Unmeasured:  100.0 in 1 stretch outside the retained triangles
    Thinnest:    no estimate anywhere on the road

    Stretches, by distance along the road
    finding     from     to  length  thinnest  left  right  starts near  ends near
    UNMEASURED   0.0  100.0   100.0   unknown   0.0    0.0  (0, 0)       (100, 0)

    Suggested places for further holes, which may be on thin ice or on land
    no.  position    along road  purpose
      1  (-20, -40)         0.0  measure a gap
      2  (-20, 0)           0.0  measure a gap
      3  (-20, 40)          0.0  measure a gap
      4  (27, -40)         26.7  measure a gap
      5  (27, 0)           26.7  measure a gap
      6  (27, 40)          26.7  measure a gap
      7  (73, -40)         73.3  measure a gap
      8  (73, 0)           73.3  measure a gap
      9  (73, 40)          73.3  measure a gap
     10  (120, -40)       100.0  measure a gap
     11  (120, 0)         100.0  measure a gap
     12  (120, 40)        100.0  measure a gap

    Thickness between holes is only an estimate. It does not show that the ice will bear a load.

    """
  with_tool(() => {
    expect run_on(holes, road, "--threshold 40 --max-side 80 --width 40")
      == CommandResult { stdout }
  })
}

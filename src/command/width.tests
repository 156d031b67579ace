// What --width adds to the report, and which widths are allowed.
import server/scenarios { CommandResult, run_command }
import ./harness { report_for, run_on, usual, with_tool }

test "ice that's thin beside the line is listed, with how near it comes" with scenarios {
  (holes, road) = ("0,20,80 50,20,20 100,20,80 0,-20,80 50,-20,80 100,-20,80", "0,0 100,0")
  expected = """
    Holes:       6
    Triangles:   4 retained, 0 discarded for a side longer than 70
    Road:        100.0 long, 30 wide
    Thin:        33.4 in 1 stretch estimated below 40
    Unmeasured:  0.0 in 0 stretches outside the retained triangles
    Thinnest:    estimated 27.5 at 43.7 along the road, near (44, 15)

    Stretches, by distance along the road
    finding  from    to  length  thinnest  left  right  starts near  ends near
    THIN     33.3  66.7    33.4      27.5   6.6      -  (33, 0)      (67, 0)

    Holes measured below 40, on or off the road
    position  thickness
    (50, 20)         20

    More holes are needed. Raise --suggest to list them.

    Thickness between holes is only an estimate. It does not show that the ice will bear a load.

    """
  with_tool(() => {
    expect report_for(holes, road, "--threshold 40 --max-side 70 --width 30") == expected
  })
}

test "a hole on the strip's edge is in the strip" with scenarios {
  (holes, road) = ("0,20,80 50,20,20 100,20,80 0,-20,80 50,-20,80 100,-20,80", "0,0 100,0")
  expected = """
    Holes:       6
    Triangles:   4 retained, 0 discarded for a side longer than 70
    Road:        100.0 long, 40 wide
    Thin:        33.4 in 1 stretch estimated below 40
    Unmeasured:  0.0 in 0 stretches outside the retained triangles
    Thinnest:    measured 20 at 50.0 along the road, near (50, 20)

    Stretches, by distance along the road
    finding  from    to  length  thinnest  left  right  starts near  ends near
    THIN     33.3  66.7    33.4      20.0   6.6      -  (33, 0)      (67, 0)

    Holes measured below 40, on or off the road
    position  thickness
    (50, 20)         20

    Thickness between holes is only an estimate. It does not show that the ice will bear a load.

    """
  with_tool(() => {
    expect report_for(holes, road, "--threshold 40 --max-side 70 --width 40") == expected
  })
}

test "a road that's wider than the survey, and turns right back, has rows that overlap"
    with scenarios {
  (holes, road) = ("0,20,80 50,20,20 100,20,80 0,-20,80 50,-20,80 100,-20,80", "0,0 100,0 40,0")
  expected = """
    Holes:       6
    Triangles:   4 retained, 0 discarded for a side longer than 70
    Road:        160.0 long, 41 wide
    Thin:        60.1 in 2 stretches estimated below 40
    Unmeasured:  160.0 in 1 stretch outside the retained triangles
    Thinnest:    measured 20 at 50.0 along the road, near (50, 20)

    Stretches, by distance along the road
    finding      from     to  length  thinnest  left  right  starts near  ends near
    UNMEASURED    0.0  160.0   160.0   unknown   0.0    0.0  (0, 0)       (40, 0)
    THIN         33.3   66.7    33.4      20.0   6.6      -  (33, 0)      (67, 0)
    THIN        133.3  160.0    26.7      20.0     -    6.6  (67, 0)      (40, 0)

    Holes measured below 40, on or off the road
    position  thickness
    (50, 20)         20

    More holes are needed. Raise --suggest to list them.

    Thickness between holes is only an estimate. It does not show that the ice will bear a load.

    """
  with_tool(() => {
    expect report_for(holes, road, "--threshold 40 --max-side 70 --width 41") == expected
  })
}

test "thin ice in a bend's wedge counts at the bend's distance" with scenarios {
  (holes, road) = (
    "-20,-30,90 90,-30,90 90,70,90 -20,70,90 56,-6,30 50,0,90 50,-12,90 62,0,90 62,-12,90",
    "0,0 50,0 50,40",
  )
  expected = """
    Holes:       9
    Triangles:   12 retained, 0 discarded for a side longer than 200
    Road:        90.0 long, 20 wide
    Thin:        0.2 in 1 stretch estimated below 40
    Unmeasured:  0.0 in 0 stretches outside the retained triangles
    Thinnest:    measured 30 at 50.0 along the road, near (56, -6)

    Stretches, by distance along the road
    finding  from    to  length  thinnest  left  right  starts near  ends near
    THIN     49.9  50.1     0.2      30.0     -    7.0  (50, 0)      (50, 0)

    Holes measured below 40, on or off the road
    position  thickness
    (56, -6)         30

    Thickness between holes is only an estimate. It does not show that the ice will bear a load.

    """
  with_tool(() => {
    expect report_for(holes, road, "--threshold 40 --max-side 200 --width 20") == expected
  })
}

test "a slanting leg's strip is square to it" with scenarios {
  (holes, road) = ("-9,14,72 16,-13,66 31,44,75 52,9,31 73,61,70 97,33,68", "8,3 79,45")
  expected = """
    Holes:       6
    Triangles:   4 retained, 1 discarded for a side longer than 70
    Road:        82.5 long, 24 wide
    Thin:        27.7 in 1 stretch estimated below 45
    Unmeasured:  0.0 in 0 stretches outside the retained triangles
    Thinnest:    estimated 36.6 at 40.8 along the road, near (49, 13)

    Stretches, by distance along the road
    finding  from    to  length  thinnest  left  right  starts near  ends near
    THIN     31.0  58.7    27.7      36.6     -    4.2  (35, 19)     (58, 33)

    Holes measured below 45, on or off the road
    position  thickness
    (52, 9)          31

    More holes are needed. Raise --suggest to list them.

    Thickness between holes is only an estimate. It does not show that the ice will bear a load.

    """
  with_tool(() => {
    expect report_for(holes, road, "--threshold 45 --max-side 70 --width 24") == expected
  })
}

test "holes in the strip count though no triangle is retained" with scenarios {
  (holes, road) = ("0,0,80 30,-5,12 60,5,12 75,6,3 93,0,2", "90,0 0,0")
  expected = """
    Holes:       5
    Triangles:   0 retained, 3 discarded for a side longer than 10
    Road:        90.0 long, 10 wide
    Thin:        0.0 in 0 stretches estimated below 70
    Unmeasured:  90.0 in 1 stretch outside the retained triangles
    Thinnest:    measured 12 at 30.0 along the road, near (60, 5)

    Stretches, by distance along the road
    finding     from    to  length  thinnest  left  right  starts near  ends near
    UNMEASURED   0.0  90.0    90.0   unknown   0.0    0.0  (90, 0)      (0, 0)

    Holes measured below 70, on or off the road
    position  thickness
    (30, -5)         12
    (60, 5)          12
    (75, 6)           3
    (93, 0)           2

    More holes are needed. Raise --suggest to list them.

    Thickness between holes is only an estimate. It does not show that the ice will bear a load.

    """
  with_tool(() => {
    expect report_for(holes, road, "--threshold 70 --max-side 10 --width 10") == expected
  })
}

test "a road along the survey's edge is unmeasured on one side" with scenarios {
  (holes, road) = ("0,0,60 40,0,60 80,0,60 0,30,60 40,30,60 80,30,60", "10,0 70,0")
  expected = """
    Holes:       6
    Triangles:   4 retained, 0 discarded for a side longer than 50
    Road:        60.0 long, 7 wide
    Thin:        0.0 in 0 stretches estimated below 60
    Unmeasured:  60.0 in 1 stretch outside the retained triangles
    Thinnest:    estimated 60.0 at 0.0 along the road, near (10, 0)

    Stretches, by distance along the road
    finding     from    to  length  thinnest  left  right  starts near  ends near
    UNMEASURED   0.0  60.0    60.0   unknown     -    0.0  (10, 0)      (70, 0)

    More holes are needed. Raise --suggest to list them.

    Thickness between holes is only an estimate. It does not show that the ice will bear a load.

    """
  with_tool(() => {
    expect report_for(holes, road, "--threshold 60 --max-side 50 --width 7") == expected
  })
}

test "a strip that's exactly at the threshold has nothing to list" with scenarios {
  holes = "x,y,thickness\n0,0,40\n40,0,40\n0,30,40\n40,30,40\n"
  road = "x,y\n5,15\n35,15\n"
  stdout = """
    Holes:       4
    Triangles:   2 retained, 0 discarded for a side longer than 50
    Road:        30.0 long, 10 wide
    Thin:        0.0 in 0 stretches estimated below 40
    Unmeasured:  0.0 in 0 stretches outside the retained triangles
    Thinnest:    estimated 40.0 at 0.0 along the road, near (5, 15)

    Thickness between holes is only an estimate. It does not show that the ice will bear a load.

    """
  with_tool(() => {
    expect run_on(holes, road, "--threshold 40 --max-side 50 --width 10")
      == CommandResult { stdout }
  })
}

test "a width is a whole number from 1 to 1,000,000" with scenarios {
  with_tool(() => {
    for width in ["0", "-3", "1000001", "2.5", "wide", "4 --width 4"] {
      result = run_command("{usual} --width {width}")
      expect result.exit_code == 2 and result.stdout == "" and result.stderr.contains("width")
    }

    for width in [1, 1_000_000] {
      expect run_command("{usual} --width {width}").stdout.contains("120.0 long, {width} wide\n")
    }
  })
}

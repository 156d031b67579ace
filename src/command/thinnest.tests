// What the summary gives as "Thinnest" for the road's line.
import server/scenarios
import ./harness { report_for, with_tool }

test "the road passes over a thin hole that's in no retained triangle" with scenarios {
  (holes, road) = ("0,0,50 10,0,50 5,8,50 30,3,5 25,11,50 35,11,50", "3,3 40,3")
  expected = """
    Holes:       6
    Triangles:   2 retained, 2 discarded for a side longer than 12
    Road:        37.0 long
    Thin:        0.0 in 0 stretches estimated below 40
    Unmeasured:  31.9 in 1 stretch outside the retained triangles
    Thinnest:    measured 5 at 27.0 along the road, near (30, 3)

    Stretches, by distance along the road
    finding     from    to  length  thinnest  starts near  ends near
    UNMEASURED   5.1  37.0    31.9   unknown  (8, 3)       (40, 3)

    Holes measured below 40, on or off the road
    position  thickness
    (30, 3)           5

    More holes are needed. Raise --suggest to list them.

    Thickness between holes is only an estimate. It does not show that the ice will bear a load.

    """
  with_tool(() => {
    expect report_for(holes, road, "--threshold 40 --max-side 12") == expected
  })
}

test "of two holes that tie, the first along the road is given, and one beside it doesn't count"
    with scenarios {
  (holes, road) = ("0,0,80 30,0,12 60,0,12 75,1,3 90,0,75", "90,0 0,0")
  expected = """
    Holes:       5
    Triangles:   0 retained, 3 discarded for a side longer than 25
    Road:        90.0 long
    Thin:        0.0 in 0 stretches estimated below 70
    Unmeasured:  90.0 in 1 stretch outside the retained triangles
    Thinnest:    measured 12 at 30.0 along the road, near (60, 0)

    Stretches, by distance along the road
    finding     from    to  length  thinnest  starts near  ends near
    UNMEASURED   0.0  90.0    90.0   unknown  (90, 0)      (0, 0)

    Holes measured below 70, on or off the road
    position  thickness
    (30, 0)          12
    (60, 0)          12
    (75, 1)           3

    More holes are needed. Raise --suggest to list them.

    Thickness between holes is only an estimate. It does not show that the ice will bear a load.

    """
  with_tool(() => {
    expect report_for(holes, road, "--threshold 70 --max-side 25") == expected
  })
}

test "a bend of the road touches a triangle's side" with scenarios {
  (holes, road) = ("0,0,10 9,0,20 4,8,60", "0,-4 3,0 6,-4")
  expected = """
    Holes:       3
    Triangles:   1 retained, 0 discarded for a side longer than 12
    Road:        10.0 long
    Thin:        0.0 in 0 stretches estimated below 40
    Unmeasured:  10.0 in 1 stretch outside the retained triangles
    Thinnest:    estimated 13.3 at 5.0 along the road, near (3, 0)

    Stretches, by distance along the road
    finding     from    to  length  thinnest  starts near  ends near
    UNMEASURED   0.0  10.0    10.0   unknown  (0, -4)      (6, -4)

    Holes measured below 40, on or off the road
    position  thickness
    (0, 0)           10
    (9, 0)           20

    More holes are needed. Raise --suggest to list them.

    Thickness between holes is only an estimate. It does not show that the ice will bear a load.

    """
  with_tool(() => {
    expect report_for(holes, road, "--threshold 40 --max-side 12") == expected
  })
}

test "a hole that only ties with the stretches' estimate doesn't replace it" with scenarios {
  (holes, road) = ("0,0,30 10,0,30 5,8,30 -20,0,30", "-30,0 10,0")
  expected = """
    Holes:       4
    Triangles:   1 retained, 1 discarded for a side longer than 12
    Road:        40.0 long
    Thin:        10.0 in 1 stretch estimated below 40
    Unmeasured:  30.0 in 1 stretch outside the retained triangles
    Thinnest:    estimated 30.0 at 30.0 along the road, near (0, 0)

    Stretches, by distance along the road
    finding     from    to  length  thinnest  starts near  ends near
    UNMEASURED   0.0  30.0    30.0   unknown  (-30, 0)     (0, 0)
    THIN        30.0  40.0    10.0      30.0  (0, 0)       (10, 0)

    Holes measured below 40, on or off the road
    position  thickness
    (-20, 0)         30
    (0, 0)           30
    (5, 8)           30
    (10, 0)          30

    More holes are needed. Raise --suggest to list them.

    Thickness between holes is only an estimate. It does not show that the ice will bear a load.

    """
  with_tool(() => {
    expect report_for(holes, road, "--threshold 40 --max-side 12") == expected
  })
}

test "a hole counts with its thinnest reading, even above the threshold" with scenarios {
  (holes, road) = ("7,7,90 7,7,55", "0,0 10,10 0,0")
  expected = """
    Holes:       1, from 2 readings (the thinnest at each position counts)
    Triangles:   0 retained, 0 discarded for a side longer than 12
    Road:        28.3 long
    Thin:        0.0 in 0 stretches estimated below 40
    Unmeasured:  28.3 in 1 stretch outside the retained triangles
    Thinnest:    measured 55 at 9.8 along the road, near (7, 7)

    Stretches, by distance along the road
    finding     from    to  length  thinnest  starts near  ends near
    UNMEASURED   0.0  28.3    28.3   unknown  (0, 0)       (0, 0)

    More holes are needed. Raise --suggest to list them.

    Thickness between holes is only an estimate. It does not show that the ice will bear a load.

    """
  with_tool(() => {
    expect report_for(holes, road, "--threshold 40 --max-side 12") == expected
  })
}

test "holes beside the road and beyond its end give no figure" with scenarios {
  (holes, road) = ("11,0,5 5,1,6", "0,0 10,0")
  expected = """
    Holes:       2
    Triangles:   0 retained, 0 discarded for a side longer than 12
    Road:        10.0 long
    Thin:        0.0 in 0 stretches estimated below 40
    Unmeasured:  10.0 in 1 stretch outside the retained triangles
    Thinnest:    no estimate anywhere on the road

    Stretches, by distance along the road
    finding     from    to  length  thinnest  starts near  ends near
    UNMEASURED   0.0  10.0    10.0   unknown  (0, 0)       (10, 0)

    Holes measured below 40, on or off the road
    position  thickness
    (5, 1)            6
    (11, 0)           5

    More holes are needed. Raise --suggest to list them.

    Thickness between holes is only an estimate. It does not show that the ice will bear a load.

    """
  with_tool(() => {
    expect report_for(holes, road, "--threshold 40 --max-side 12") == expected
  })
}

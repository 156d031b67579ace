// These tests run the real main on a simulated machine.
import random
import server/scenarios { CommandResult, check_all_or_nothing, read_file, run_command, write_file }
import ./model { Job, any_job }
import ./samples { in_random_seasons, not_replaced, on_random_days, scatter }
import ./survey { DatedReading, Hole }

// Two groups of holes with a gap between them, and one thin hole that's far from the others.
const holes_csv = """
  x,y,thickness
  0,-10,50
  0,10,50
  20,-10,30
  20,10,30
  20,10,45
  40,-10,60
  40,10,60
  100,-10,55
  100,10,55
  120,-10,55
  120,10,55
  70,90,12
  """

const usual = "holes.csv road.csv --threshold 40 --max-side 30"

fn with_tool(scene: fn()) {
  files: List<(Str, [u8])> = [("holes.csv", holes_csv), ("road.csv", "x,y\n0,0\n120,0\n")]
  scenarios.run(main, autostart: false, files: files, scene)
}

fn refused(message: Str) -> CommandResult {
  CommandResult { exit_code: 2, stderr: "icemap: {message}\n" }
}

fn as_csv(holes: [Hole]) -> Text {
  "x,y,thickness\n" + holes.map(hole => "{hole.at.x},{hole.at.y},{hole.thickness}\n").join("")
}

fn as_dated_csv(readings: [DatedReading]) -> Text {
  rows = readings.map(each => "{each.at.x},{each.at.y},{each.thickness},{each.date}\n")
  "x,y,thickness,date\n" + rows.join("")
}

test "the whole report" with scenarios {
  stdout = """
    Holes:       11, from 12 readings (the thinnest at each position counts)
    Triangles:   6 retained, 6 discarded for a side longer than 30
    Road:        120.0 long
    Thin:        16.7 in 1 stretch estimated below 40
    Unmeasured:  60.0 in 1 stretch outside the retained triangles
    Thinnest:    estimated 30.0 at 20.0 along the road, near (20, 0)

    Stretches, by distance along the road
    finding     from     to  length  thinnest  starts near  ends near
    THIN        10.0   26.7    16.7      30.0  (10, 0)      (27, 0)
    UNMEASURED  40.0  100.0    60.0   unknown  (40, 0)      (100, 0)

    Holes measured below 40, on or off the road
    position   thickness
    (20, -10)         30
    (20, 10)          30
    (70, 90)          12

    Suggested places for further holes, which may be on thin ice or on land
    no.  position  along road  purpose
      1  (20, 0)         20.0  check the thinnest estimate
      2  (33, 8)         32.5  measure a gap
      3  (33, -8)        32.5  measure a gap
    More holes are needed. Raise --suggest to list them.

    Thickness between holes is only an estimate. It does not show that the ice will bear a load.

    """
  with_tool(() => {
    expect run_command("{usual} --suggest 3") == CommandResult { stdout }
  })
}

test "with no holes, the whole road is unmeasured" with scenarios {
  with_tool(() => {
    write_file("holes.csv", "x,y,thickness\n")
    printed = run_command("{usual} --map map.svg").stdout
    expect read_file("map.svg") is some(picture) and picture.count(`class="road-unmeasured"`) == 2
    expect printed.contains("Unmeasured:  120.0 in 1 stretch")
    expect printed.contains("no estimate anywhere on the road")
  })
}

test "a road with nothing to list is still not approved" with scenarios {
  with_tool(() => {
    printed = run_command("holes.csv road.csv --threshold 5 --max-side 500").stdout
    expect printed.contains("Thin:        0.0 in 0 stretches")
    expect printed.contains("Unmeasured:  0.0 in 0 stretches")
    expect printed.contains(report.caution)
    expect not ["safe", "ok", "good", "clear", "pass"].any(
      word => printed.lower_ascii().contains(word)
    )
  })
}

// Rows are written with spaces between them.
fn report_for(holes: Str, road: Str, limits: Str) -> Text {
  report_for_file("x,y,thickness {holes}".replace(" ", "\n"), road, limits)
}

fn report_for_file(holes: Str, road: Str, limits: Str) -> Text {
  write_file("holes.csv", holes)
  write_file("road.csv", "x,y {road}".replace(" ", "\n"))
  result = run_command("holes.csv road.csv {limits} --suggest 0")
  expect result.exit_code == 0 and result.stderr == ""
  result.stdout
}

test "the road passes over a thin hole that's in no retained triangle" with scenarios {
  (holes, road) = ("0,0,50 10,0,50 5,8,50 30,3,5 25,11,50 35,11,50", "3,3 40,3")
  expected = """
    Holes:       6
    Triangles:   2 retained, 2 discarded for a side longer than 12
    Road:        37.0 long
    Thin:        0.0 in 0 stretches estimated below 40
    Unmeasured:  31.9 in 1 stretch outside the retained triangles
    Thinnest:    measured 5 at 27.0 along the road, near (30, 3)

    Stretches, by distance along the road
    finding     from    to  length  thinnest  starts near  ends near
    UNMEASURED   5.1  37.0    31.9   unknown  (8, 3)       (40, 3)

    Holes measured below 40, on or off the road
    position  thickness
    (30, 3)           5

    More holes are needed. Raise --suggest to list them.

    Thickness between holes is only an estimate. It does not show that the ice will bear a load.

    """
  with_tool(() => {
    expect report_for(holes, road, "--threshold 40 --max-side 12") == expected
  })
}

test "of two holes that tie, the first along the road is given, and one beside it doesn't count"
    with scenarios {
  (holes, road) = ("0,0,80 30,0,12 60,0,12 75,1,3 90,0,75", "90,0 0,0")
  expected = """
    Holes:       5
    Triangles:   0 retained, 3 discarded for a side longer than 25
    Road:        90.0 long
    Thin:        0.0 in 0 stretches estimated below 70
    Unmeasured:  90.0 in 1 stretch outside the retained triangles
    Thinnest:    measured 12 at 30.0 along the road, near (60, 0)

    Stretches, by distance along the road
    finding     from    to  length  thinnest  starts near  ends near
    UNMEASURED   0.0  90.0    90.0   unknown  (90, 0)      (0, 0)

    Holes measured below 70, on or off the road
    position  thickness
    (30, 0)          12
    (60, 0)          12
    (75, 1)           3

    More holes are needed. Raise --suggest to list them.

    Thickness between holes is only an estimate. It does not show that the ice will bear a load.

    """
  with_tool(() => {
    expect report_for(holes, road, "--threshold 70 --max-side 25") == expected
  })
}

test "a bend of the road touches a triangle's side" with scenarios {
  (holes, road) = ("0,0,10 9,0,20 4,8,60", "0,-4 3,0 6,-4")
  expected = """
    Holes:       3
    Triangles:   1 retained, 0 discarded for a side longer than 12
    Road:        10.0 long
    Thin:        0.0 in 0 stretches estimated below 40
    Unmeasured:  10.0 in 1 stretch outside the retained triangles
    Thinnest:    estimated 13.3 at 5.0 along the road, near (3, 0)

    Stretches, by distance along the road
    finding     from    to  length  thinnest  starts near  ends near
    UNMEASURED   0.0  10.0    10.0   unknown  (0, -4)      (6, -4)

    Holes measured below 40, on or off the road
    position  thickness
    (0, 0)           10
    (9, 0)           20

    More holes are needed. Raise --suggest to list them.

    Thickness between holes is only an estimate. It does not show that the ice will bear a load.

    """
  with_tool(() => {
    expect report_for(holes, road, "--threshold 40 --max-side 12") == expected
  })
}

test "a hole that only ties with the stretches' estimate doesn't replace it" with scenarios {
  (holes, road) = ("0,0,30 10,0,30 5,8,30 -20,0,30", "-30,0 10,0")
  expected = """
    Holes:       4
    Triangles:   1 retained, 1 discarded for a side longer than 12
    Road:        40.0 long
    Thin:        10.0 in 1 stretch estimated below 40
    Unmeasured:  30.0 in 1 stretch outside the retained triangles
    Thinnest:    estimated 30.0 at 30.0 along the road, near (0, 0)

    Stretches, by distance along the road
    finding     from    to  length  thinnest  starts near  ends near
    UNMEASURED   0.0  30.0    30.0   unknown  (-30, 0)     (0, 0)
    THIN        30.0  40.0    10.0      30.0  (0, 0)       (10, 0)

    Holes measured below 40, on or off the road
    position  thickness
    (-20, 0)         30
    (0, 0)           30
    (5, 8)           30
    (10, 0)          30

    More holes are needed. Raise --suggest to list them.

    Thickness between holes is only an estimate. It does not show that the ice will bear a load.

    """
  with_tool(() => {
    expect report_for(holes, road, "--threshold 40 --max-side 12") == expected
  })
}

test "a hole counts with its thinnest reading, even above the threshold" with scenarios {
  (holes, road) = ("7,7,90 7,7,55", "0,0 10,10 0,0")
  expected = """
    Holes:       1, from 2 readings (the thinnest at each position counts)
    Triangles:   0 retained, 0 discarded for a side longer than 12
    Road:        28.3 long
    Thin:        0.0 in 0 stretches estimated below 40
    Unmeasured:  28.3 in 1 stretch outside the retained triangles
    Thinnest:    measured 55 at 9.8 along the road, near (7, 7)

    Stretches, by distance along the road
    finding     from    to  length  thinnest  starts near  ends near
    UNMEASURED   0.0  28.3    28.3   unknown  (0, 0)       (0, 0)

    More holes are needed. Raise --suggest to list them.

    Thickness between holes is only an estimate. It does not show that the ice will bear a load.

    """
  with_tool(() => {
    expect report_for(holes, road, "--threshold 40 --max-side 12") == expected
  })
}

test "holes beside the road and beyond its end give no figure" with scenarios {
  (holes, road) = ("11,0,5 5,1,6", "0,0 10,0")
  expected = """
    Holes:       2
    Triangles:   0 retained, 0 discarded for a side longer than 12
    Road:        10.0 long
    Thin:        0.0 in 0 stretches estimated below 40
    Unmeasured:  10.0 in 1 stretch outside the retained triangles
    Thinnest:    no estimate anywhere on the road

    Stretches, by distance along the road
    finding     from    to  length  thinnest  starts near  ends near
    UNMEASURED   0.0  10.0    10.0   unknown  (0, 0)       (10, 0)

    Holes measured below 40, on or off the road
    position  thickness
    (5, 1)            6
    (11, 0)           5

    More holes are needed. Raise --suggest to list them.

    Thickness between holes is only an estimate. It does not show that the ice will bear a load.

    """
  with_tool(() => {
    expect report_for(holes, road, "--threshold 40 --max-side 12") == expected
  })
}

test "ice that's thin beside the line is listed, with how near it comes" with scenarios {
  (holes, road) = ("0,20,80 50,20,20 100,20,80 0,-20,80 50,-20,80 100,-20,80", "0,0 100,0")
  expected = """
    Holes:       6
    Triangles:   4 retained, 0 discarded for a side longer than 70
    Road:        100.0 long, 30 wide
    Thin:        33.4 in 1 stretch estimated below 40
    Unmeasured:  0.0 in 0 stretches outside the retained triangles
    Thinnest:    estimated 27.5 at 43.7 along the road, near (44, 15)

    Stretches, by distance along the road
    finding  from    to  length  thinnest  left  right  starts near  ends near
    THIN     33.3  66.7    33.4      27.5   6.6      -  (33, 0)      (67, 0)

    Holes measured below 40, on or off the road
    position  thickness
    (50, 20)         20

    More holes are needed. Raise --suggest to list them.

    Thickness between holes is only an estimate. It does not show that the ice will bear a load.

    """
  with_tool(() => {
    expect report_for(holes, road, "--threshold 40 --max-side 70 --width 30") == expected
  })
}

test "a hole on the strip's edge is in the strip" with scenarios {
  (holes, road) = ("0,20,80 50,20,20 100,20,80 0,-20,80 50,-20,80 100,-20,80", "0,0 100,0")
  expected = """
    Holes:       6
    Triangles:   4 retained, 0 discarded for a side longer than 70
    Road:        100.0 long, 40 wide
    Thin:        33.4 in 1 stretch estimated below 40
    Unmeasured:  0.0 in 0 stretches outside the retained triangles
    Thinnest:    measured 20 at 50.0 along the road, near (50, 20)

    Stretches, by distance along the road
    finding  from    to  length  thinnest  left  right  starts near  ends near
    THIN     33.3  66.7    33.4      20.0   6.6      -  (33, 0)      (67, 0)

    Holes measured below 40, on or off the road
    position  thickness
    (50, 20)         20

    Thickness between holes is only an estimate. It does not show that the ice will bear a load.

    """
  with_tool(() => {
    expect report_for(holes, road, "--threshold 40 --max-side 70 --width 40") == expected
  })
}

test "a road that's wider than the survey, and turns right back, has rows that overlap"
    with scenarios {
  (holes, road) = ("0,20,80 50,20,20 100,20,80 0,-20,80 50,-20,80 100,-20,80", "0,0 100,0 40,0")
  expected = """
    Holes:       6
    Triangles:   4 retained, 0 discarded for a side longer than 70
    Road:        160.0 long, 41 wide
    Thin:        60.1 in 2 stretches estimated below 40
    Unmeasured:  160.0 in 1 stretch outside the retained triangles
    Thinnest:    measured 20 at 50.0 along the road, near (50, 20)

    Stretches, by distance along the road
    finding      from     to  length  thinnest  left  right  starts near  ends near
    UNMEASURED    0.0  160.0   160.0   unknown   0.0    0.0  (0, 0)       (40, 0)
    THIN         33.3   66.7    33.4      20.0   6.6      -  (33, 0)      (67, 0)
    THIN        133.3  160.0    26.7      20.0     -    6.6  (67, 0)      (40, 0)

    Holes measured below 40, on or off the road
    position  thickness
    (50, 20)         20

    More holes are needed. Raise --suggest to list them.

    Thickness between holes is only an estimate. It does not show that the ice will bear a load.

    """
  with_tool(() => {
    expect report_for(holes, road, "--threshold 40 --max-side 70 --width 41") == expected
  })
}

test "thin ice in a bend's wedge counts at the bend's distance" with scenarios {
  (holes, road) = (
    "-20,-30,90 90,-30,90 90,70,90 -20,70,90 56,-6,30 50,0,90 50,-12,90 62,0,90 62,-12,90",
    "0,0 50,0 50,40",
  )
  expected = """
    Holes:       9
    Triangles:   12 retained, 0 discarded for a side longer than 200
    Road:        90.0 long, 20 wide
    Thin:        0.2 in 1 stretch estimated below 40
    Unmeasured:  0.0 in 0 stretches outside the retained triangles
    Thinnest:    measured 30 at 50.0 along the road, near (56, -6)

    Stretches, by distance along the road
    finding  from    to  length  thinnest  left  right  starts near  ends near
    THIN     49.9  50.1     0.2      30.0     -    7.0  (50, 0)      (50, 0)

    Holes measured below 40, on or off the road
    position  thickness
    (56, -6)         30

    Thickness between holes is only an estimate. It does not show that the ice will bear a load.

    """
  with_tool(() => {
    expect report_for(holes, road, "--threshold 40 --max-side 200 --width 20") == expected
  })
}

test "a slanting leg's strip is square to it" with scenarios {
  (holes, road) = ("-9,14,72 16,-13,66 31,44,75 52,9,31 73,61,70 97,33,68", "8,3 79,45")
  expected = """
    Holes:       6
    Triangles:   4 retained, 1 discarded for a side longer than 70
    Road:        82.5 long, 24 wide
    Thin:        27.7 in 1 stretch estimated below 45
    Unmeasured:  0.0 in 0 stretches outside the retained triangles
    Thinnest:    estimated 36.6 at 40.8 along the road, near (49, 13)

    Stretches, by distance along the road
    finding  from    to  length  thinnest  left  right  starts near  ends near
    THIN     31.0  58.7    27.7      36.6     -    4.2  (35, 19)     (58, 33)

    Holes measured below 45, on or off the road
    position  thickness
    (52, 9)          31

    More holes are needed. Raise --suggest to list them.

    Thickness between holes is only an estimate. It does not show that the ice will bear a load.

    """
  with_tool(() => {
    expect report_for(holes, road, "--threshold 45 --max-side 70 --width 24") == expected
  })
}

test "holes in the strip count though no triangle is retained" with scenarios {
  (holes, road) = ("0,0,80 30,-5,12 60,5,12 75,6,3 93,0,2", "90,0 0,0")
  expected = """
    Holes:       5
    Triangles:   0 retained, 3 discarded for a side longer than 10
    Road:        90.0 long, 10 wide
    Thin:        0.0 in 0 stretches estimated below 70
    Unmeasured:  90.0 in 1 stretch outside the retained triangles
    Thinnest:    measured 12 at 30.0 along the road, near (60, 5)

    Stretches, by distance along the road
    finding     from    to  length  thinnest  left  right  starts near  ends near
    UNMEASURED   0.0  90.0    90.0   unknown   0.0    0.0  (90, 0)      (0, 0)

    Holes measured below 70, on or off the road
    position  thickness
    (30, -5)         12
    (60, 5)          12
    (75, 6)           3
    (93, 0)           2

    More holes are needed. Raise --suggest to list them.

    Thickness between holes is only an estimate. It does not show that the ice will bear a load.

    """
  with_tool(() => {
    expect report_for(holes, road, "--threshold 70 --max-side 10 --width 10") == expected
  })
}

test "a road along the survey's edge is unmeasured on one side" with scenarios {
  (holes, road) = ("0,0,60 40,0,60 80,0,60 0,30,60 40,30,60 80,30,60", "10,0 70,0")
  expected = """
    Holes:       6
    Triangles:   4 retained, 0 discarded for a side longer than 50
    Road:        60.0 long, 7 wide
    Thin:        0.0 in 0 stretches estimated below 60
    Unmeasured:  60.0 in 1 stretch outside the retained triangles
    Thinnest:    estimated 60.0 at 0.0 along the road, near (10, 0)

    Stretches, by distance along the road
    finding     from    to  length  thinnest  left  right  starts near  ends near
    UNMEASURED   0.0  60.0    60.0   unknown     -    0.0  (10, 0)      (70, 0)

    More holes are needed. Raise --suggest to list them.

    Thickness between holes is only an estimate. It does not show that the ice will bear a load.

    """
  with_tool(() => {
    expect report_for(holes, road, "--threshold 60 --max-side 50 --width 7") == expected
  })
}

test "with --latest, ice that has grown counts as it is now" with scenarios {
  holes = """
    x,y,thickness,date
    0,-10,50,2026-12-28
    0,10,50,2026-12-28
    50,-10,20,2026-12-28
    50,10,20,2026-12-28
    100,-10,50,2026-12-28
    100,10,50,2026-12-28
    50,-10,35,2027-01-04
    50,10,35,2027-01-04

    """
  expected = """
    Holes:       6, from 8 readings (the latest at each position counts)
    Triangles:   4 retained, 0 discarded for a side longer than 60
    Road:        100.0 long
    Thin:        33.4 in 1 stretch estimated below 40
    Unmeasured:  0.0 in 0 stretches outside the retained triangles
    Thinnest:    estimated 35.0 at 50.0 along the road, near (50, 0)

    Stretches, by distance along the road
    finding  from    to  length  thinnest  starts near  ends near
    THIN     33.3  66.7    33.4      35.0  (33, 0)      (67, 0)

    Holes measured below 40, on or off the road
    position   thickness
    (50, -10)         35
    (50, 10)          35

    More holes are needed. Raise --suggest to list them.

    Thickness between holes is only an estimate. It does not show that the ice will bear a load.

    """
  with_tool(() => {
    expect report_for_file(holes, "0,0 100,0", "--threshold 40 --max-side 60 --latest") == expected
  })
}

test "without --latest, the dates are ignored, even a bad one" with scenarios {
  holes = """
    x,y,thickness,date
    0,-10,50,2026-12-28
    0,10,50,2026-12-28
    50,-10,20,2026-12-28
    50,10,20,2026-12-28
    100,-10,50,2026-12-28
    100,10,50,2026-12-28
    50,-10,35,2027-01-04
    50,10,35,last Monday

    """
  expected = """
    Holes:       6, from 8 readings (the thinnest at each position counts)
    Triangles:   4 retained, 0 discarded for a side longer than 60
    Road:        100.0 long
    Thin:        66.8 in 1 stretch estimated below 40
    Unmeasured:  0.0 in 0 stretches outside the retained triangles
    Thinnest:    estimated 20.0 at 50.0 along the road, near (50, 0)

    Stretches, by distance along the road
    finding  from    to  length  thinnest  starts near  ends near
    THIN     16.6  83.4    66.8      20.0  (17, 0)      (83, 0)

    Holes measured below 40, on or off the road
    position   thickness
    (50, -10)         20
    (50, 10)          20

    More holes are needed. Raise --suggest to list them.

    Thickness between holes is only an estimate. It does not show that the ice will bear a load.

    """
  with_tool(() => {
    expect report_for_file(holes, "0,0 100,0", "--threshold 40 --max-side 60") == expected
  })
}

test "the latest reading counts even if it's thinner, or isn't the last in the file"
    with scenarios {
  holes = """
    x,y,thickness,date
    0,-10,50,2026-12-28
    0,10,50,2026-12-28
    50,-10,20,2026-12-28
    50,10,20,2026-12-28
    100,-10,60,2026-12-28
    100,10,60,2026-12-28
    50,-10,50,2027-01-08
    50,10,50,2027-01-08
    100,-10,30,2027-01-04
    100,10,30,2027-01-04
    50,-10,55,2027-01-04
    50,10,55,2027-01-04

    """
  expected = """
    Holes:       6, from 12 readings (the latest at each position counts)
    Triangles:   4 retained, 0 discarded for a side longer than 60
    Road:        100.0 long
    Thin:        25.0 in 1 stretch estimated below 40
    Unmeasured:  0.0 in 0 stretches outside the retained triangles
    Thinnest:    estimated 30.0 at 100.0 along the road, near (100, 0)

    Stretches, by distance along the road
    finding  from     to  length  thinnest  starts near  ends near
    THIN     75.0  100.0    25.0      30.0  (75, 0)      (100, 0)

    Holes measured below 40, on or off the road
    position    thickness
    (100, -10)         30
    (100, 10)          30

    More holes are needed. Raise --suggest to list them.

    Thickness between holes is only an estimate. It does not show that the ice will bear a load.

    """
  with_tool(() => {
    expect report_for_file(holes, "0,0 100,0", "--threshold 40 --max-side 60 --latest") == expected
  })
}

test "with --latest and no hole drilled twice, the summary gives the holes alone" with scenarios {
  holes = """
    Date,x,y,thickness,note
    2024-02-29,0,-10,50,
     2024-02-29 ,0,10,50,slush
    2024-03-01,20,-10,30,
    2024-03-01,20,10,30,

    """
  expected = """
    Holes:       4
    Triangles:   2 retained, 0 discarded for a side longer than 30
    Road:        50.0 long
    Thin:        10.0 in 1 stretch estimated below 40
    Unmeasured:  30.0 in 1 stretch outside the retained triangles
    Thinnest:    estimated 30.0 at 20.0 along the road, near (20, 0)

    Stretches, by distance along the road
    finding     from    to  length  thinnest  starts near  ends near
    THIN        10.0  20.0    10.0      30.0  (10, 0)      (20, 0)
    UNMEASURED  20.0  50.0    30.0   unknown  (20, 0)      (50, 0)

    Holes measured below 40, on or off the road
    position   thickness
    (20, -10)         30
    (20, 10)          30

    More holes are needed. Raise --suggest to list them.

    Thickness between holes is only an estimate. It does not show that the ice will bear a load.

    """
  with_tool(() => {
    expect report_for_file(holes, "0,0 50,0", "--threshold 40 --max-side 30 --latest") == expected
  })
}

test "the strip's thinnest hole goes by its latest reading" with scenarios {
  holes = """
    x,y,thickness,date
    20,0,80,2026-12-28
    56,-8,9,2026-12-28
    50,30,12,2026-12-28
    56,-8,15,2027-01-04
    50,30,44,2027-01-04

    """
  expected = """
    Holes:       3, from 5 readings (the latest at each position counts)
    Triangles:   0 retained, 1 discarded for a side longer than 20
    Road:        90.0 long, 20 wide
    Thin:        0.0 in 0 stretches estimated below 40
    Unmeasured:  90.0 in 1 stretch outside the retained triangles
    Thinnest:    measured 15 at 50.0 along the road, near (56, -8)

    Stretches, by distance along the road
    finding     from    to  length  thinnest  left  right  starts near  ends near
    UNMEASURED   0.0  90.0    90.0   unknown   0.0    0.0  (0, 0)       (50, 40)

    Holes measured below 40, on or off the road
    position  thickness
    (56, -8)         15

    More holes are needed. Raise --suggest to list them.

    Thickness between holes is only an estimate. It does not show that the ice will bear a load.

    """
  with_tool(() => {
    expect report_for_file(
      holes,
      "0,0 50,0 50,40",
      "--threshold 40 --max-side 20 --width 20 --latest",
    ) == expected
  })
}

test "with --latest, a missing column or a bad date stops the run before any output"
    with scenarios {
  first_day = ["0,-10,50", "0,10,50", "50,-10,20", "50,10,20", "100,-10,50", "100,10,50"]
  rows = first_day.map(row => "{row},2026-12-28\n")
  bad_cell = "date: must be a date, such as 2026-01-02"
  (holes, message) = each(
    (
      "x,y,thickness\n{first_day.join("\n")}\n",
      "the first line has to name the columns, and it has no \"date\"",
    ),
    ("x,y,thickness,date\n{rows.join("")}50,-10,35,2027-02-29\n", "{bad_cell}, on line 8"),
    ("x,y,thickness,date\n50,0,20,2026-12-28\n50,0,60,2027-01-04-14:30\n", "{bad_cell}, on line 3"),
    ("x,y,thickness,date\n{rows[..5].join("")}100,10,50,\n", "{bad_cell}, on line 7"),
  )

  with_tool(() => {
    write_file("holes.csv", holes)
    expect run_command("{usual} --latest --map m.svg --contours c.csv")
      == refused("holes.csv: {message}")
    expect read_file("m.svg") is none and read_file("c.csv") is none
  })
}

test "with --latest, last year's number doesn't hide new thin ice" with scenarios {
  (rows, days) = each(
    ("50,0,60,2026-12-28 50,0,20,2026-01-04", "2026-01-04 to 2026-12-28"),
    ("50,0,45,2027-02-01 50,0,60,2027-05-01 50,0,20,2026-11-01", "2026-11-01 to 2027-05-01"),
  )

  with_tool(() => {
    write_file("holes.csv", "x,y,thickness,date {rows}".replace(" ", "\n"))
    expect run_command("{usual} --latest --map m.svg --contours c.csv") == refused(
      "holes.csv: the dates at (50, 0) run from {days}, which is more than 180 days (check the years)"
    )
    expect saved_outputs() == (none, none)
  })
}

test "a position's days may be 180 apart, and different positions any time apart" with scenarios {
  holes = """
    x,y,thickness,date
    0,-10,50,2024-02-29
    0,10,50,2024-02-29
    50,-10,30,2027-04-30
    50,10,30,2027-04-30
    100,-10,50,2026-11-01
    100,10,50,2026-11-01
    50,-10,12,2026-11-01
    50,10,12,2026-11-01

    """
  expected = """
    Holes:       6, from 8 readings (the latest at each position counts)
    Triangles:   4 retained, 0 discarded for a side longer than 60
    Road:        100.0 long
    Thin:        50.0 in 1 stretch estimated below 40
    Unmeasured:  0.0 in 0 stretches outside the retained triangles
    Thinnest:    estimated 30.0 at 50.0 along the road, near (50, 0)

    Stretches, by distance along the road
    finding  from    to  length  thinnest  starts near  ends near
    THIN     25.0  75.0    50.0      30.0  (25, 0)      (75, 0)

    Holes measured below 40, on or off the road
    position   thickness
    (50, -10)         30
    (50, 10)          30

    More holes are needed. Raise --suggest to list them.

    Thickness between holes is only an estimate. It does not show that the ice will bear a load.

    """
  with_tool(() => {
    expect report_for_file(holes, "0,0 100,0", "--threshold 40 --max-side 60 --latest") == expected
  })
}

// Writes the job's files, and runs the command with both outputs.
fn run_job(job: Job) -> CommandResult { run_job_on(as_csv(job.readings), job, "") }

fn run_job_on(holes: Str, job: Job, flags: Str) -> CommandResult {
  write_file("holes.csv", holes)
  write_file("road.csv", "x,y\n" + job.points.map(at => "{at.x},{at.y}\n").join(""))
  Limits { threshold, max_side, width } = job.limits
  var limits = "--threshold {threshold} --max-side {max_side} --suggest 9"
  if width is some(across) { limits.add(" --width {across}") }
  run_command("holes.csv road.csv {limits} --map m.svg --contours c.csv {flags}")
}

// report.tests and map.tests compare these functions with the model.
test "the command prints and saves the report and the map of its files" (seed: u64) with scenarios {
  job = any_job(seed)
  found = job.assessed()
  plan = suggestions.plan(found, 9)
  levels = contours.levels(found.triangles, contours.round_interval(found.triangles), 3)
  lines = contours.trace_all(found.triangles, levels)
  with_tool(() => {
    expect run_job(job) == CommandResult { stdout: report.write(found, plan) }
    expect read_file("m.svg") == map.draw(found, lines, plan)
    expect read_file("c.csv") == contour_file.write(lines)
  })
}

// The job's holes in any order. Up to ten are drilled again, and some of those readings are thick
// enough to change the contours' default interval.
fn drilled_again(edit rng: random.Rng, job: Job) -> List<Hole> {
  var readings = job.readings
  for first in job.readings.first_items(rng.below(11)) {
    readings.push(Hole { ..first, thickness: [0, 2, 4, 900][rng.below(4)] })
  }

  rng.shuffle(edit readings)
  readings
}

fn saved_outputs() -> (Text?, Text?) { (read_file("m.svg"), read_file("c.csv")) }

test "with --latest, all is as if the replaced readings had never been taken" (seed: u64)
    with scenarios {
  job = any_job(seed)
  var rng = random.new(seed)
  season = in_random_seasons(edit rng, drilled_again(edit rng, job))
  current = Job { ..job, readings: not_replaced(season) }
  var count = "Holes:       {current.holes().size}"
  if season.size > current.holes().size {
    count.add(", from {season.size} readings (the latest at each position counts)")
  }

  with_tool(() => {
    (plain, saved) = (run_job(current).stdout, saved_outputs())
    (_, some(rest)) = plain.cut('\n') else panic("a report has several lines")
    for name in ["m.svg", "c.csv"] { write_file(name, "") }
    result = run_job_on(as_dated_csv(season), job, "--latest")
    expect result == CommandResult { stdout: "{count}\n{rest}" }
    expect saved_outputs() == saved
    expect unlisted_words(result.stdout) == []
  })
}

test "without --latest, dates change no output" (seed: u64) with scenarios {
  job = any_job(seed)
  var rng = random.new(seed)
  undated = drilled_again(edit rng, job)
  season = on_random_days(edit rng, undated)
  with_tool(() => {
    (plain, saved) = (run_job(Job { ..job, readings: undated }), saved_outputs())
    expect plain.exit_code == 0 and run_job_on(as_dated_csv(season), job, "") == plain
    expect saved_outputs() == saved
  })
}

// A list of forbidden words would miss the next way to say "safe", so this lists the allowed ones.
// Before you add a word, be sure that nobody could take its sentence for approval of the road.
const vocabulary = """
  a along an and anywhere are at be bear below between by check contour counts denominator discarded
  distance does each ends equal estimate estimated finding for from further gap hole holes ice in is
  it its land latest left length list load long longer make may measure measured more near needed no
  north not numerator of off on ones only or other out outline outside places position purpose raise
  reading readings retained right road room show side start starts stretch stretches strip suggest
  suggested than that the them thickness thin thinner thinnest to triangles unit units unknown
  unmeasured up which wide will with x y
  """

// A symbol such as a check mark counts as a word.
fn unlisted_words(text: Str) -> List<Text> {
  allowed = vocabulary.words().list()
  lower = text.lower_ascii()
  words = lower.split_in(ascii_set(" \n0123456789.,:()+-_"))
  words.filter(word => not word.is_empty() and not allowed.has(word)).map(word => "{word}")
}

fn without_tags(svg: Str) -> Text {
  [_, .., body] = svg.split_text("</style>").list() else panic("the map has no style sheet")
  body.split('<').map(part => part.cut('>').1 else "").join(" ")
}

test "no output has a word that could approve of the road" (seed: u64) with scenarios {
  var job = any_job(seed)

  // Half of the roads have nothing to list, which is where a word of approval would be likeliest.
  if each(false, true) and job.readings.size > 1 and job.readings[0].at != job.readings[1].at {
    job.points = job.readings.map(each => each.at)
    job.limits = Limits { ..job.limits, threshold: 0, max_side: 1_000 }
  }

  with_tool(() => {
    result = run_job(job)
    (some(svg), some(lines)) = (read_file("m.svg"), read_file("c.csv")) else panic("both are saved")
    expect unlisted_words("{result.stdout} {result.stderr} {without_tags(svg)} {lines}") == []
    expect result.stdout.ends_with("It does not show that the ice will bear a load.\n")
  })
}

test "the order of the rows changes nothing" (seed: u64) with scenarios {
  var rng = random.new(seed)
  var holes = scatter(edit rng, 30, 6, 4)
  with_tool(() => {
    write_file("road.csv", "x,y\n-1,1\n4,2\n1,6\n")
    command = "holes.csv road.csv --threshold 2 --max-side 3 --map m.svg --contours c.csv"
    write_file("holes.csv", as_csv(holes))
    first = run_command(command)
    files = (read_file("m.svg"), read_file("c.csv"))
    rng.shuffle(edit holes)
    write_file("holes.csv", as_csv(holes))
    expect first.exit_code == 0 and run_command(command) == first
    expect (read_file("m.svg"), read_file("c.csv")) == files
  })
}

test "a width is a whole number from 1 to 1,000,000" with scenarios {
  with_tool(() => {
    for width in ["0", "-3", "1000001", "2.5", "wide", "4 --width 4"] {
      result = run_command("{usual} --width {width}")
      expect result.exit_code == 2 and result.stdout == "" and result.stderr.contains("width")
    }

    for width in [1, 1_000_000] {
      expect run_command("{usual} --width {width}").stdout.contains("120.0 long, {width} wide\n")
    }
  })
}

test "bad input gives no report" with scenarios {
  with_tool(() => {
    expect run_command("none.csv road.csv --threshold 40 --max-side 30")
      == refused("none.csv: no such file or folder")
    expect run_command("holes.csv road.csv --max-side 30").exit_code == 2
    expect run_command("holes.csv road.csv --threshold 40 --max-side 0").exit_code == 2
    expect run_command("{usual} --threshold 4").exit_code == 2

    write_file("road.csv", "x,y\n0,0\n5,\n9,9\n")
    expect run_command(usual)
      == refused("road.csv: y: is empty, but must be a whole number, on line 3")

    write_file("road.csv", "x,y\n5,5\n5,5\n")
    expect run_command(usual) == refused("road.csv: a road needs at least two different points")

    write_file("holes.csv", "x,y,thickness\n0,0,40\n9,9,4O\n")
    expect run_command(usual) == refused("holes.csv: thickness: must be a whole number, on line 3")
  })
}

test "a surveyor's three decimals are read in both files" with scenarios {
  holes = "512340.000,-10.000,50.000 512340.000,10.000,50.000 512390.000,-10.000,1.000"
    + " 512390.000,10.000,1.000 512440.000,-10.000,50.000 512440.000,10.000,50.000"
  (road, limits) = ("512340.000,0.000 512440.000,0.000", "--threshold 40 --max-side 60")
  with_tool(() => {
    printed = report_for(holes, road, limits)
    expect printed.contains("THIN     10.2  89.8    79.6       1.0  (512350, 0)  (512430, 0)\n")
    expect printed == report_for(holes.replace(".000", ""), road.replace(".000", ""), limits)
  })
}

test "the contours' file has exact points" with scenarios {
  expected = """
    contour,thickness,x,y,x_numerator,y_numerator,denominator
    1,35,1.667,0.000,5,0,3
    1,35,0.000,2.500,0,5,2
    2,40,3.333,0.000,10,0,3
    2,40,0.000,5.000,0,5,1

    """
  with_tool(() => {
    write_file("holes.csv", "x,y,thickness\n0,0,30\n10,0,60\n0,10,50\n")
    expect run_command("{usual} --interval 35 --contours lines.csv").exit_code == 0
    expect read_file("lines.csv") == expected
  })
}

test "an output never overwrites an input, or the other output" with scenarios {
  with_tool(() => {
    expect run_command("{usual} --contours ./holes.csv")
      == refused("writing ./holes.csv would overwrite holes.csv")
    expect run_command("{usual} --contours road.csv").exit_code == 2
    expect run_command("{usual} --map holes.csv").exit_code == 2
    expect run_command("{usual} --map new --contours ./new")
      == refused("writing ./new would overwrite new")
    expect read_file("holes.csv") == holes_csv
  })
}

const december = "x,y,thickness\n0,-10,50\n0,10,50\n50,-10,20\n50,10,20\n100,-10,50\n100,10,50\n"

test "a forgotten name for the contours doesn't cost a month's readings" with scenarios {
  with_tool(() => {
    write_file("holes-dec.csv", december)
    write_file("holes-jan.csv", december.replace(",20", ",35"))
    write_file("road.csv", "x,y\n0,0\n100,0\n")
    result =
      run_command("--threshold 40 --max-side 60 --contours holes-dec.csv holes-jan.csv road.csv")
    expect result.exit_code == 3 and result.stdout == "" and result.stderr.contains("holes-dec.csv")
    expect read_file("holes-dec.csv") == december

    // December's readings can still be used, and an earlier contours' file is still replaced.
    write_file("lines.csv", contour_file.header + "1,40,10.000,-10.000,10,-10,1\n")
    expect report_for_file(
      december,
      "0,0 100,0",
      "--threshold 40 --max-side 60 --contours lines.csv",
    ).contains("THIN     16.6  83.4    66.8      20.0  (17, 0)      (83, 0)\n")
    expect read_file("lines.csv") is some(lines) and lines.contains(",40,16.667,-10.000,50,-30,3\n")
  })
}

// What may be at an output's name before a run.
table Earlier   | is_replaceable: Bool | contents: Str? {
  nothing       | true                 | none
  empty         | true                 | ""
  old_map       | true                 | "<svg xmlns=\"http://www.w3.org/2000/svg\">\n</svg>\n"
  old_contours  | true                 | contour_file.header
  readings      | false                | december
  exported      | false                | "\u{feff}Thickness;X;Y\r\n35;0;0\r\n"
  other_road    | false                | "x,y\n0,0\n9,9\n"
  like_contours | false                | "contour,thickness,x,y\n1,35,0,0\n"
  one_number    | false                | "7"
}

test "whatever the outputs name, only what's empty, a map or a contours' file is replaced"
    with scenarios {
  outputs = [("m.svg", each(Earlier.all)), ("c.csv", each(Earlier.all))]
  with_tool(() => {
    for (name, earlier) in outputs {
      if earlier.contents is some(contents) { write_file(name, contents) }
    }

    before = saved_outputs()
    result = run_command("{usual} --map m.svg --contours c.csv")
    if outputs.first_where(output => not output.1.is_replaceable) is some((name, _)) {
      expect result.exit_code == 3 and result.stdout == "" and result.stderr.contains(name)
      expect saved_outputs() == before
    } else {
      saved = saved_outputs()
      expect result == run_command("{usual} --map new.svg --contours new.csv")
      expect result.exit_code == 0 and saved == (read_file("new.svg"), read_file("new.csv"))
    }
  })
}

test "a clash exits with 2, even if an output may also hold measurements" with scenarios {
  (first, second) = each(("dec.csv", "holes.csv"), ("road.csv", "dec.csv"), ("dec.csv", "dec.csv"))
  with_tool(() => {
    write_file("dec.csv", december)
    result = run_command("{usual} --map {first} --contours {second}")
    expect result.exit_code == 2 and result.stdout == "" and read_file("dec.csv") == december
  })
}

test "if an output can't be saved, the report is printed and the run fails" with scenarios {
  with_tool(() => {
    result = run_command("{usual} --contours nowhere/lines.csv")
    expect result.exit_code == 3 and result.stdout == run_command(usual).stdout
  })
}

test "an output is saved whole or not at all" with scenarios {
  with_tool(() => check_all_or_nothing("{usual} --contours lines.csv"))
}

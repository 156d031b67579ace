// Which readings count with --latest and without it, and which dates stop the run.
import random
import server/scenarios { CommandResult, read_file, run_command, write_file }
import ../model { Job, any_job }
import ../samples { in_random_seasons, not_replaced, on_random_days }
import ../survey { DatedReading, Hole }
import ./harness { refused, report_for_file, run_job, run_job_on, saved_outputs, usual, with_tool }
import ./wording { unlisted_words }

test "with --latest, ice that has grown counts as it is now" with scenarios {
  holes = """
    x,y,thickness,date
    0,-10,50,2026-12-28
    0,10,50,2026-12-28
    50,-10,20,2026-12-28
    50,10,20,2026-12-28
    100,-10,50,2026-12-28
    100,10,50,2026-12-28
    50,-10,35,2027-01-04
    50,10,35,2027-01-04

    """
  expected = """
    Holes:       6, from 8 readings (the latest at each position counts)
    Triangles:   4 retained, 0 discarded for a side longer than 60
    Road:        100.0 long
    Thin:        33.4 in 1 stretch estimated below 40
    Unmeasured:  0.0 in 0 stretches outside the retained triangles
    Thinnest:    estimated 35.0 at 50.0 along the road, near (50, 0)

    Stretches, by distance along the road
    finding  from    to  length  thinnest  starts near  ends near
    THIN     33.3  66.7    33.4      35.0  (33, 0)      (67, 0)

    Holes measured below 40, on or off the road
    position   thickness
    (50, -10)         35
    (50, 10)          35

    More holes are needed. Raise --suggest to list them.

    Thickness between holes is only an estimate. It does not show that the ice will bear a load.

    """
  with_tool(() => {
    expect report_for_file(holes, "0,0 100,0", "--threshold 40 --max-side 60 --latest") == expected
  })
}

test "without --latest, the dates are ignored, even a bad one" with scenarios {
  holes = """
    x,y,thickness,date
    0,-10,50,2026-12-28
    0,10,50,2026-12-28
    50,-10,20,2026-12-28
    50,10,20,2026-12-28
    100,-10,50,2026-12-28
    100,10,50,2026-12-28
    50,-10,35,2027-01-04
    50,10,35,last Monday

    """
  expected = """
    Holes:       6, from 8 readings (the thinnest at each position counts)
    Triangles:   4 retained, 0 discarded for a side longer than 60
    Road:        100.0 long
    Thin:        66.8 in 1 stretch estimated below 40
    Unmeasured:  0.0 in 0 stretches outside the retained triangles
    Thinnest:    estimated 20.0 at 50.0 along the road, near (50, 0)

    Stretches, by distance along the road
    finding  from    to  length  thinnest  starts near  ends near
    THIN     16.6  83.4    66.8      20.0  (17, 0)      (83, 0)

    Holes measured below 40, on or off the road
    position   thickness
    (50, -10)         20
    (50, 10)          20

    More holes are needed. Raise --suggest to list them.

    Thickness between holes is only an estimate. It does not show that the ice will bear a load.

    """
  with_tool(() => {
    expect report_for_file(holes, "0,0 100,0", "--threshold 40 --max-side 60") == expected
  })
}

test "the latest reading counts even if it's thinner, or isn't the last in the file"
    with scenarios {
  holes = """
    x,y,thickness,date
    0,-10,50,2026-12-28
    0,10,50,2026-12-28
    50,-10,20,2026-12-28
    50,10,20,2026-12-28
    100,-10,60,2026-12-28
    100,10,60,2026-12-28
    50,-10,50,2027-01-08
    50,10,50,2027-01-08
    100,-10,30,2027-01-04
    100,10,30,2027-01-04
    50,-10,55,2027-01-04
    50,10,55,2027-01-04

    """
  expected = """
    Holes:       6, from 12 readings (the latest at each position counts)
    Triangles:   4 retained, 0 discarded for a side longer than 60
    Road:        100.0 long
    Thin:        25.0 in 1 stretch estimated below 40
    Unmeasured:  0.0 in 0 stretches outside the retained triangles
    Thinnest:    estimated 30.0 at 100.0 along the road, near (100, 0)

    Stretches, by distance along the road
    finding  from     to  length  thinnest  starts near  ends near
    THIN     75.0  100.0    25.0      30.0  (75, 0)      (100, 0)

    Holes measured below 40, on or off the road
    position    thickness
    (100, -10)         30
    (100, 10)          30

    More holes are needed. Raise --suggest to list them.

    Thickness between holes is only an estimate. It does not show that the ice will bear a load.

    """
  with_tool(() => {
    expect report_for_file(holes, "0,0 100,0", "--threshold 40 --max-side 60 --latest") == expected
  })
}

test "with --latest and no hole drilled twice, the summary gives the holes alone" with scenarios {
  holes = """
    Date,x,y,thickness,note
    2024-02-29,0,-10,50,
     2024-02-29 ,0,10,50,slush
    2024-03-01,20,-10,30,
    2024-03-01,20,10,30,

    """
  expected = """
    Holes:       4
    Triangles:   2 retained, 0 discarded for a side longer than 30
    Road:        50.0 long
    Thin:        10.0 in 1 stretch estimated below 40
    Unmeasured:  30.0 in 1 stretch outside the retained triangles
    Thinnest:    estimated 30.0 at 20.0 along the road, near (20, 0)

    Stretches, by distance along the road
    finding     from    to  length  thinnest  starts near  ends near
    THIN        10.0  20.0    10.0      30.0  (10, 0)      (20, 0)
    UNMEASURED  20.0  50.0    30.0   unknown  (20, 0)      (50, 0)

    Holes measured below 40, on or off the road
    position   thickness
    (20, -10)         30
    (20, 10)          30

    More holes are needed. Raise --suggest to list them.

    Thickness between holes is only an estimate. It does not show that the ice will bear a load.

    """
  with_tool(() => {
    expect report_for_file(holes, "0,0 50,0", "--threshold 40 --max-side 30 --latest") == expected
  })
}

test "the strip's thinnest hole goes by its latest reading" with scenarios {
  holes = """
    x,y,thickness,date
    20,0,80,2026-12-28
    56,-8,9,2026-12-28
    50,30,12,2026-12-28
    56,-8,15,2027-01-04
    50,30,44,2027-01-04

    """
  expected = """
    Holes:       3, from 5 readings (the latest at each position counts)
    Triangles:   0 retained, 1 discarded for a side longer than 20
    Road:        90.0 long, 20 wide
    Thin:        0.0 in 0 stretches estimated below 40
    Unmeasured:  90.0 in 1 stretch outside the retained triangles
    Thinnest:    measured 15 at 50.0 along the road, near (56, -8)

    Stretches, by distance along the road
    finding     from    to  length  thinnest  left  right  starts near  ends near
    UNMEASURED   0.0  90.0    90.0   unknown   0.0    0.0  (0, 0)       (50, 40)

    Holes measured below 40, on or off the road
    position  thickness
    (56, -8)         15

    More holes are needed. Raise --suggest to list them.

    Thickness between holes is only an estimate. It does not show that the ice will bear a load.

    """
  with_tool(() => {
    expect report_for_file(
      holes,
      "0,0 50,0 50,40",
      "--threshold 40 --max-side 20 --width 20 --latest",
    ) == expected
  })
}

test "with --latest, a missing column or a bad date stops the run before any output"
    with scenarios {
  first_day = ["0,-10,50", "0,10,50", "50,-10,20", "50,10,20", "100,-10,50", "100,10,50"]
  rows = first_day.map(row => "{row},2026-12-28\n")
  bad_cell = "date: must be a date, such as 2026-01-02"
  (holes, message) = each(
    (
      "x,y,thickness\n{first_day.join("\n")}\n",
      "the first line has to name the columns, and it has no \"date\"",
    ),
    ("x,y,thickness,date\n{rows.join("")}50,-10,35,2027-02-29\n", "{bad_cell}, on line 8"),
    ("x,y,thickness,date\n50,0,20,2026-12-28\n50,0,60,2027-01-04-14:30\n", "{bad_cell}, on line 3"),
    ("x,y,thickness,date\n{rows[..5].join("")}100,10,50,\n", "{bad_cell}, on line 7"),
  )

  with_tool(() => {
    write_file("holes.csv", holes)
    expect run_command("{usual} --latest --map m.svg --contours c.csv")
      == refused("holes.csv: {message}")
    expect read_file("m.svg") is none and read_file("c.csv") is none
  })
}

test "with --latest, last year's number doesn't hide new thin ice" with scenarios {
  (rows, days) = each(
    ("50,0,60,2026-12-28 50,0,20,2026-01-04", "2026-01-04 to 2026-12-28"),
    ("50,0,45,2027-02-01 50,0,60,2027-05-01 50,0,20,2026-11-01", "2026-11-01 to 2027-05-01"),
  )

  with_tool(() => {
    write_file("holes.csv", "x,y,thickness,date {rows}".replace(" ", "\n"))
    expect run_command("{usual} --latest --map m.svg --contours c.csv") == refused(
      "holes.csv: the dates at (50, 0) run from {days}, which is more than 180 days (check the years)"
    )
    expect saved_outputs() == (none, none)
  })
}

test "a position's days may be 180 apart, and different positions any time apart" with scenarios {
  holes = """
    x,y,thickness,date
    0,-10,50,2024-02-29
    0,10,50,2024-02-29
    50,-10,30,2027-04-30
    50,10,30,2027-04-30
    100,-10,50,2026-11-01
    100,10,50,2026-11-01
    50,-10,12,2026-11-01
    50,10,12,2026-11-01

    """
  expected = """
    Holes:       6, from 8 readings (the latest at each position counts)
    Triangles:   4 retained, 0 discarded for a side longer than 60
    Road:        100.0 long
    Thin:        50.0 in 1 stretch estimated below 40
    Unmeasured:  0.0 in 0 stretches outside the retained triangles
    Thinnest:    estimated 30.0 at 50.0 along the road, near (50, 0)

    Stretches, by distance along the road
    finding  from    to  length  thinnest  starts near  ends near
    THIN     25.0  75.0    50.0      30.0  (25, 0)      (75, 0)

    Holes measured below 40, on or off the road
    position   thickness
    (50, -10)         30
    (50, 10)          30

    More holes are needed. Raise --suggest to list them.

    Thickness between holes is only an estimate. It does not show that the ice will bear a load.

    """
  with_tool(() => {
    expect report_for_file(holes, "0,0 100,0", "--threshold 40 --max-side 60 --latest") == expected
  })
}

fn as_dated_csv(readings: [DatedReading]) -> Text {
  rows = readings.map(each => "{each.at.x},{each.at.y},{each.thickness},{each.date}\n")
  "x,y,thickness,date\n" + rows.join("")
}

// The job's holes in any order. Up to ten are drilled again, and some of those readings are thick
// enough to change the contours' default interval.
fn drilled_again(edit rng: random.Rng, job: Job) -> List<Hole> {
  var readings = job.readings
  for first in job.readings.first_items(rng.below(11)) {
    readings.push(Hole { ..first, thickness: [0, 2, 4, 900][rng.below(4)] })
  }

  rng.shuffle(edit readings)
  readings
}

test "with --latest, all is as if the replaced readings had never been taken" (seed: u64)
    with scenarios {
  job = any_job(seed)
  var rng = random.new(seed)
  season = in_random_seasons(edit rng, drilled_again(edit rng, job))
  current = Job { ..job, readings: not_replaced(season) }
  var count = "Holes:       {current.holes().size}"
  if season.size > current.holes().size {
    count.add(", from {season.size} readings (the latest at each position counts)")
  }

  with_tool(() => {
    (plain, saved) = (run_job(current).stdout, saved_outputs())
    (_, some(rest)) = plain.cut('\n') else panic("a report has several lines")
    for name in ["m.svg", "c.csv"] { write_file(name, "") }
    result = run_job_on(as_dated_csv(season), job, "--latest")
    expect result == CommandResult { stdout: "{count}\n{rest}" }
    expect saved_outputs() == saved
    expect unlisted_words(result.stdout) == []
  })
}

test "without --latest, dates change no output" (seed: u64) with scenarios {
  job = any_job(seed)
  var rng = random.new(seed)
  undated = drilled_again(edit rng, job)
  season = on_random_days(edit rng, undated)
  with_tool(() => {
    (plain, saved) = (run_job(Job { ..job, readings: undated }), saved_outputs())
    expect plain.exit_code == 0 and run_job_on(as_dated_csv(season), job, "") == plain
    expect saved_outputs() == saved
  })
}

// These tests run the real main on a simulated machine.
import random
import server/scenarios { CommandResult, check_all_or_nothing, read_file, run_command, write_file }
import ./command/harness {
  as_csv, holes_csv, refused, report_for, report_for_file, run_job, run_job_on, saved_outputs,
  usual, with_tool,
}
import ./model { Job, any_job }
import ./samples { in_random_seasons, not_replaced, on_random_days, scatter }
import ./survey { DatedReading, Hole }

// main is private, so the tests in command/ reach it through this.
pub fn with_files(files: [(Str, [u8])], scene: fn()) {
  scenarios.run(main, autostart: false, files: files, scene)
}

fn as_dated_csv(readings: [DatedReading]) -> Text {
  rows = readings.map(each => "{each.at.x},{each.at.y},{each.thickness},{each.date}\n")
  "x,y,thickness,date\n" + rows.join("")
}

test "the whole report" with scenarios {
  stdout = """
    Holes:       11, from 12 readings (the thinnest at each position counts)
    Triangles:   6 retained, 6 discarded for a side longer than 30
    Road:        120.0 long
    Thin:        16.7 in 1 stretch estimated below 40
    Unmeasured:  60.0 in 1 stretch outside the retained triangles
    Thinnest:    estimated 30.0 at 20.0 along the road, near (20, 0)

    Stretches, by distance along the road
    finding     from     to  length  thinnest  starts near  ends near
    THIN        10.0   26.7    16.7      30.0  (10, 0)      (27, 0)
    UNMEASURED  40.0  100.0    60.0   unknown  (40, 0)      (100, 0)

    Holes measured below 40, on or off the road
    position   thickness
    (20, -10)         30
    (20, 10)          30
    (70, 90)          12

    Suggested places for further holes, which may be on thin ice or on land
    no.  position  along road  purpose
      1  (20, 0)         20.0  check the thinnest estimate
      2  (33, 8)         32.5  measure a gap
      3  (33, -8)        32.5  measure a gap
    More holes are needed. Raise --suggest to list them.

    Thickness between holes is only an estimate. It does not show that the ice will bear a load.

    """
  with_tool(() => {
    expect run_command("{usual} --suggest 3") == CommandResult { stdout }
  })
}

test "with no holes, the whole road is unmeasured" with scenarios {
  with_tool(() => {
    write_file("holes.csv", "x,y,thickness\n")
    printed = run_command("{usual} --map map.svg").stdout
    expect read_file("map.svg") is some(picture) and picture.count(`class="road-unmeasured"`) == 2
    expect printed.contains("Unmeasured:  120.0 in 1 stretch")
    expect printed.contains("no estimate anywhere on the road")
  })
}

test "a road with nothing to list is still not approved" with scenarios {
  with_tool(() => {
    printed = run_command("holes.csv road.csv --threshold 5 --max-side 500").stdout
    expect printed.contains("Thin:        0.0 in 0 stretches")
    expect printed.contains("Unmeasured:  0.0 in 0 stretches")
    expect printed.contains(report.caution)
    expect not ["safe", "ok", "good", "clear", "pass"].any(
      word => printed.lower_ascii().contains(word)
    )
  })
}

test "with --latest, ice that has grown counts as it is now" with scenarios {
  holes = """
    x,y,thickness,date
    0,-10,50,2026-12-28
    0,10,50,2026-12-28
    50,-10,20,2026-12-28
    50,10,20,2026-12-28
    100,-10,50,2026-12-28
    100,10,50,2026-12-28
    50,-10,35,2027-01-04
    50,10,35,2027-01-04

    """
  expected = """
    Holes:       6, from 8 readings (the latest at each position counts)
    Triangles:   4 retained, 0 discarded for a side longer than 60
    Road:        100.0 long
    Thin:        33.4 in 1 stretch estimated below 40
    Unmeasured:  0.0 in 0 stretches outside the retained triangles
    Thinnest:    estimated 35.0 at 50.0 along the road, near (50, 0)

    Stretches, by distance along the road
    finding  from    to  length  thinnest  starts near  ends near
    THIN     33.3  66.7    33.4      35.0  (33, 0)      (67, 0)

    Holes measured below 40, on or off the road
    position   thickness
    (50, -10)         35
    (50, 10)          35

    More holes are needed. Raise --suggest to list them.

    Thickness between holes is only an estimate. It does not show that the ice will bear a load.

    """
  with_tool(() => {
    expect report_for_file(holes, "0,0 100,0", "--threshold 40 --max-side 60 --latest") == expected
  })
}

test "without --latest, the dates are ignored, even a bad one" with scenarios {
  holes = """
    x,y,thickness,date
    0,-10,50,2026-12-28
    0,10,50,2026-12-28
    50,-10,20,2026-12-28
    50,10,20,2026-12-28
    100,-10,50,2026-12-28
    100,10,50,2026-12-28
    50,-10,35,2027-01-04
    50,10,35,last Monday

    """
  expected = """
    Holes:       6, from 8 readings (the thinnest at each position counts)
    Triangles:   4 retained, 0 discarded for a side longer than 60
    Road:        100.0 long
    Thin:        66.8 in 1 stretch estimated below 40
    Unmeasured:  0.0 in 0 stretches outside the retained triangles
    Thinnest:    estimated 20.0 at 50.0 along the road, near (50, 0)

    Stretches, by distance along the road
    finding  from    to  length  thinnest  starts near  ends near
    THIN     16.6  83.4    66.8      20.0  (17, 0)      (83, 0)

    Holes measured below 40, on or off the road
    position   thickness
    (50, -10)         20
    (50, 10)          20

    More holes are needed. Raise --suggest to list them.

    Thickness between holes is only an estimate. It does not show that the ice will bear a load.

    """
  with_tool(() => {
    expect report_for_file(holes, "0,0 100,0", "--threshold 40 --max-side 60") == expected
  })
}

test "the latest reading counts even if it's thinner, or isn't the last in the file"
    with scenarios {
  holes = """
    x,y,thickness,date
    0,-10,50,2026-12-28
    0,10,50,2026-12-28
    50,-10,20,2026-12-28
    50,10,20,2026-12-28
    100,-10,60,2026-12-28
    100,10,60,2026-12-28
    50,-10,50,2027-01-08
    50,10,50,2027-01-08
    100,-10,30,2027-01-04
    100,10,30,2027-01-04
    50,-10,55,2027-01-04
    50,10,55,2027-01-04

    """
  expected = """
    Holes:       6, from 12 readings (the latest at each position counts)
    Triangles:   4 retained, 0 discarded for a side longer than 60
    Road:        100.0 long
    Thin:        25.0 in 1 stretch estimated below 40
    Unmeasured:  0.0 in 0 stretches outside the retained triangles
    Thinnest:    estimated 30.0 at 100.0 along the road, near (100, 0)

    Stretches, by distance along the road
    finding  from     to  length  thinnest  starts near  ends near
    THIN     75.0  100.0    25.0      30.0  (75, 0)      (100, 0)

    Holes measured below 40, on or off the road
    position    thickness
    (100, -10)         30
    (100, 10)          30

    More holes are needed. Raise --suggest to list them.

    Thickness between holes is only an estimate. It does not show that the ice will bear a load.

    """
  with_tool(() => {
    expect report_for_file(holes, "0,0 100,0", "--threshold 40 --max-side 60 --latest") == expected
  })
}

test "with --latest and no hole drilled twice, the summary gives the holes alone" with scenarios {
  holes = """
    Date,x,y,thickness,note
    2024-02-29,0,-10,50,
     2024-02-29 ,0,10,50,slush
    2024-03-01,20,-10,30,
    2024-03-01,20,10,30,

    """
  expected = """
    Holes:       4
    Triangles:   2 retained, 0 discarded for a side longer than 30
    Road:        50.0 long
    Thin:        10.0 in 1 stretch estimated below 40
    Unmeasured:  30.0 in 1 stretch outside the retained triangles
    Thinnest:    estimated 30.0 at 20.0 along the road, near (20, 0)

    Stretches, by distance along the road
    finding     from    to  length  thinnest  starts near  ends near
    THIN        10.0  20.0    10.0      30.0  (10, 0)      (20, 0)
    UNMEASURED  20.0  50.0    30.0   unknown  (20, 0)      (50, 0)

    Holes measured below 40, on or off the road
    position   thickness
    (20, -10)         30
    (20, 10)          30

    More holes are needed. Raise --suggest to list them.

    Thickness between holes is only an estimate. It does not show that the ice will bear a load.

    """
  with_tool(() => {
    expect report_for_file(holes, "0,0 50,0", "--threshold 40 --max-side 30 --latest") == expected
  })
}

test "the strip's thinnest hole goes by its latest reading" with scenarios {
  holes = """
    x,y,thickness,date
    20,0,80,2026-12-28
    56,-8,9,2026-12-28
    50,30,12,2026-12-28
    56,-8,15,2027-01-04
    50,30,44,2027-01-04

    """
  expected = """
    Holes:       3, from 5 readings (the latest at each position counts)
    Triangles:   0 retained, 1 discarded for a side longer than 20
    Road:        90.0 long, 20 wide
    Thin:        0.0 in 0 stretches estimated below 40
    Unmeasured:  90.0 in 1 stretch outside the retained triangles
    Thinnest:    measured 15 at 50.0 along the road, near (56, -8)

    Stretches, by distance along the road
    finding     from    to  length  thinnest  left  right  starts near  ends near
    UNMEASURED   0.0  90.0    90.0   unknown   0.0    0.0  (0, 0)       (50, 40)

    Holes measured below 40, on or off the road
    position  thickness
    (56, -8)         15

    More holes are needed. Raise --suggest to list them.

    Thickness between holes is only an estimate. It does not show that the ice will bear a load.

    """
  with_tool(() => {
    expect report_for_file(
      holes,
      "0,0 50,0 50,40",
      "--threshold 40 --max-side 20 --width 20 --latest",
    ) == expected
  })
}

test "with --latest, a missing column or a bad date stops the run before any output"
    with scenarios {
  first_day = ["0,-10,50", "0,10,50", "50,-10,20", "50,10,20", "100,-10,50", "100,10,50"]
  rows = first_day.map(row => "{row},2026-12-28\n")
  bad_cell = "date: must be a date, such as 2026-01-02"
  (holes, message) = each(
    (
      "x,y,thickness\n{first_day.join("\n")}\n",
      "the first line has to name the columns, and it has no \"date\"",
    ),
    ("x,y,thickness,date\n{rows.join("")}50,-10,35,2027-02-29\n", "{bad_cell}, on line 8"),
    ("x,y,thickness,date\n50,0,20,2026-12-28\n50,0,60,2027-01-04-14:30\n", "{bad_cell}, on line 3"),
    ("x,y,thickness,date\n{rows[..5].join("")}100,10,50,\n", "{bad_cell}, on line 7"),
  )

  with_tool(() => {
    write_file("holes.csv", holes)
    expect run_command("{usual} --latest --map m.svg --contours c.csv")
      == refused("holes.csv: {message}")
    expect read_file("m.svg") is none and read_file("c.csv") is none
  })
}

test "with --latest, last year's number doesn't hide new thin ice" with scenarios {
  (rows, days) = each(
    ("50,0,60,2026-12-28 50,0,20,2026-01-04", "2026-01-04 to 2026-12-28"),
    ("50,0,45,2027-02-01 50,0,60,2027-05-01 50,0,20,2026-11-01", "2026-11-01 to 2027-05-01"),
  )

  with_tool(() => {
    write_file("holes.csv", "x,y,thickness,date {rows}".replace(" ", "\n"))
    expect run_command("{usual} --latest --map m.svg --contours c.csv") == refused(
      "holes.csv: the dates at (50, 0) run from {days}, which is more than 180 days (check the years)"
    )
    expect saved_outputs() == (none, none)
  })
}

test "a position's days may be 180 apart, and different positions any time apart" with scenarios {
  holes = """
    x,y,thickness,date
    0,-10,50,2024-02-29
    0,10,50,2024-02-29
    50,-10,30,2027-04-30
    50,10,30,2027-04-30
    100,-10,50,2026-11-01
    100,10,50,2026-11-01
    50,-10,12,2026-11-01
    50,10,12,2026-11-01

    """
  expected = """
    Holes:       6, from 8 readings (the latest at each position counts)
    Triangles:   4 retained, 0 discarded for a side longer than 60
    Road:        100.0 long
    Thin:        50.0 in 1 stretch estimated below 40
    Unmeasured:  0.0 in 0 stretches outside the retained triangles
    Thinnest:    estimated 30.0 at 50.0 along the road, near (50, 0)

    Stretches, by distance along the road
    finding  from    to  length  thinnest  starts near  ends near
    THIN     25.0  75.0    50.0      30.0  (25, 0)      (75, 0)

    Holes measured below 40, on or off the road
    position   thickness
    (50, -10)         30
    (50, 10)          30

    More holes are needed. Raise --suggest to list them.

    Thickness between holes is only an estimate. It does not show that the ice will bear a load.

    """
  with_tool(() => {
    expect report_for_file(holes, "0,0 100,0", "--threshold 40 --max-side 60 --latest") == expected
  })
}

// report.tests and map.tests compare these functions with the model.
test "the command prints and saves the report and the map of its files" (seed: u64) with scenarios {
  job = any_job(seed)
  found = job.assessed()
  plan = suggestions.plan(found, 9)
  levels = contours.levels(found.triangles, contours.round_interval(found.triangles), 3)
  lines = contours.trace_all(found.triangles, levels)
  with_tool(() => {
    expect run_job(job) == CommandResult { stdout: report.write(found, plan) }
    expect read_file("m.svg") == map.draw(found, lines, plan)
    expect read_file("c.csv") == contour_file.write(lines)
  })
}

// The job's holes in any order. Up to ten are drilled again, and some of those readings are thick
// enough to change the contours' default interval.
fn drilled_again(edit rng: random.Rng, job: Job) -> List<Hole> {
  var readings = job.readings
  for first in job.readings.first_items(rng.below(11)) {
    readings.push(Hole { ..first, thickness: [0, 2, 4, 900][rng.below(4)] })
  }

  rng.shuffle(edit readings)
  readings
}

test "with --latest, all is as if the replaced readings had never been taken" (seed: u64)
    with scenarios {
  job = any_job(seed)
  var rng = random.new(seed)
  season = in_random_seasons(edit rng, drilled_again(edit rng, job))
  current = Job { ..job, readings: not_replaced(season) }
  var count = "Holes:       {current.holes().size}"
  if season.size > current.holes().size {
    count.add(", from {season.size} readings (the latest at each position counts)")
  }

  with_tool(() => {
    (plain, saved) = (run_job(current).stdout, saved_outputs())
    (_, some(rest)) = plain.cut('\n') else panic("a report has several lines")
    for name in ["m.svg", "c.csv"] { write_file(name, "") }
    result = run_job_on(as_dated_csv(season), job, "--latest")
    expect result == CommandResult { stdout: "{count}\n{rest}" }
    expect saved_outputs() == saved
    expect unlisted_words(result.stdout) == []
  })
}

test "without --latest, dates change no output" (seed: u64) with scenarios {
  job = any_job(seed)
  var rng = random.new(seed)
  undated = drilled_again(edit rng, job)
  season = on_random_days(edit rng, undated)
  with_tool(() => {
    (plain, saved) = (run_job(Job { ..job, readings: undated }), saved_outputs())
    expect plain.exit_code == 0 and run_job_on(as_dated_csv(season), job, "") == plain
    expect saved_outputs() == saved
  })
}

// A list of forbidden words would miss the next way to say "safe", so this lists the allowed ones.
// Before you add a word, be sure that nobody could take its sentence for approval of the road.
const vocabulary = """
  a along an and anywhere are at be bear below between by check contour counts denominator discarded
  distance does each ends equal estimate estimated finding for from further gap hole holes ice in is
  it its land latest left length list load long longer make may measure measured more near needed no
  north not numerator of off on ones only or other out outline outside places position purpose raise
  reading readings retained right road room show side start starts stretch stretches strip suggest
  suggested than that the them thickness thin thinner thinnest to triangles unit units unknown
  unmeasured up which wide will with x y
  """

// A symbol such as a check mark counts as a word.
fn unlisted_words(text: Str) -> List<Text> {
  allowed = vocabulary.words().list()
  lower = text.lower_ascii()
  words = lower.split_in(ascii_set(" \n0123456789.,:()+-_"))
  words.filter(word => not word.is_empty() and not allowed.has(word)).map(word => "{word}")
}

fn without_tags(svg: Str) -> Text {
  [_, .., body] = svg.split_text("</style>").list() else panic("the map has no style sheet")
  body.split('<').map(part => part.cut('>').1 else "").join(" ")
}

test "no output has a word that could approve of the road" (seed: u64) with scenarios {
  var job = any_job(seed)

  // Half of the roads have nothing to list, which is where a word of approval would be likeliest.
  if each(false, true) and job.readings.size > 1 and job.readings[0].at != job.readings[1].at {
    job.points = job.readings.map(each => each.at)
    job.limits = Limits { ..job.limits, threshold: 0, max_side: 1_000 }
  }

  with_tool(() => {
    result = run_job(job)
    (some(svg), some(lines)) = (read_file("m.svg"), read_file("c.csv")) else panic("both are saved")
    expect unlisted_words("{result.stdout} {result.stderr} {without_tags(svg)} {lines}") == []
    expect result.stdout.ends_with("It does not show that the ice will bear a load.\n")
  })
}

test "the order of the rows changes nothing" (seed: u64) with scenarios {
  var rng = random.new(seed)
  var holes = scatter(edit rng, 30, 6, 4)
  with_tool(() => {
    write_file("road.csv", "x,y\n-1,1\n4,2\n1,6\n")
    command = "holes.csv road.csv --threshold 2 --max-side 3 --map m.svg --contours c.csv"
    write_file("holes.csv", as_csv(holes))
    first = run_command(command)
    files = (read_file("m.svg"), read_file("c.csv"))
    rng.shuffle(edit holes)
    write_file("holes.csv", as_csv(holes))
    expect first.exit_code == 0 and run_command(command) == first
    expect (read_file("m.svg"), read_file("c.csv")) == files
  })
}

test "bad input gives no report" with scenarios {
  with_tool(() => {
    expect run_command("none.csv road.csv --threshold 40 --max-side 30")
      == refused("none.csv: no such file or folder")
    expect run_command("holes.csv road.csv --max-side 30").exit_code == 2
    expect run_command("holes.csv road.csv --threshold 40 --max-side 0").exit_code == 2
    expect run_command("{usual} --threshold 4").exit_code == 2

    write_file("road.csv", "x,y\n0,0\n5,\n9,9\n")
    expect run_command(usual)
      == refused("road.csv: y: is empty, but must be a whole number, on line 3")

    write_file("road.csv", "x,y\n5,5\n5,5\n")
    expect run_command(usual) == refused("road.csv: a road needs at least two different points")

    write_file("holes.csv", "x,y,thickness\n0,0,40\n9,9,4O\n")
    expect run_command(usual) == refused("holes.csv: thickness: must be a whole number, on line 3")
  })
}

test "a surveyor's three decimals are read in both files" with scenarios {
  holes = "512340.000,-10.000,50.000 512340.000,10.000,50.000 512390.000,-10.000,1.000"
    + " 512390.000,10.000,1.000 512440.000,-10.000,50.000 512440.000,10.000,50.000"
  (road, limits) = ("512340.000,0.000 512440.000,0.000", "--threshold 40 --max-side 60")
  with_tool(() => {
    printed = report_for(holes, road, limits)
    expect printed.contains("THIN     10.2  89.8    79.6       1.0  (512350, 0)  (512430, 0)\n")
    expect printed == report_for(holes.replace(".000", ""), road.replace(".000", ""), limits)
  })
}

test "the contours' file has exact points" with scenarios {
  expected = """
    contour,thickness,x,y,x_numerator,y_numerator,denominator
    1,35,1.667,0.000,5,0,3
    1,35,0.000,2.500,0,5,2
    2,40,3.333,0.000,10,0,3
    2,40,0.000,5.000,0,5,1

    """
  with_tool(() => {
    write_file("holes.csv", "x,y,thickness\n0,0,30\n10,0,60\n0,10,50\n")
    expect run_command("{usual} --interval 35 --contours lines.csv").exit_code == 0
    expect read_file("lines.csv") == expected
  })
}

test "an output never overwrites an input, or the other output" with scenarios {
  with_tool(() => {
    expect run_command("{usual} --contours ./holes.csv")
      == refused("writing ./holes.csv would overwrite holes.csv")
    expect run_command("{usual} --contours road.csv").exit_code == 2
    expect run_command("{usual} --map holes.csv").exit_code == 2
    expect run_command("{usual} --map new --contours ./new")
      == refused("writing ./new would overwrite new")
    expect read_file("holes.csv") == holes_csv
  })
}

const december = "x,y,thickness\n0,-10,50\n0,10,50\n50,-10,20\n50,10,20\n100,-10,50\n100,10,50\n"

test "a forgotten name for the contours doesn't cost a month's readings" with scenarios {
  with_tool(() => {
    write_file("holes-dec.csv", december)
    write_file("holes-jan.csv", december.replace(",20", ",35"))
    write_file("road.csv", "x,y\n0,0\n100,0\n")
    result =
      run_command("--threshold 40 --max-side 60 --contours holes-dec.csv holes-jan.csv road.csv")
    expect result.exit_code == 3 and result.stdout == "" and result.stderr.contains("holes-dec.csv")
    expect read_file("holes-dec.csv") == december

    // December's readings can still be used, and an earlier contours' file is still replaced.
    write_file("lines.csv", contour_file.header + "1,40,10.000,-10.000,10,-10,1\n")
    expect report_for_file(
      december,
      "0,0 100,0",
      "--threshold 40 --max-side 60 --contours lines.csv",
    ).contains("THIN     16.6  83.4    66.8      20.0  (17, 0)      (83, 0)\n")
    expect read_file("lines.csv") is some(lines) and lines.contains(",40,16.667,-10.000,50,-30,3\n")
  })
}

// What may be at an output's name before a run.
table Earlier   | is_replaceable: Bool | contents: Str? {
  nothing       | true                 | none
  empty         | true                 | ""
  old_map       | true                 | "<svg xmlns=\"http://www.w3.org/2000/svg\">\n</svg>\n"
  old_contours  | true                 | contour_file.header
  readings      | false                | december
  exported      | false                | "\u{feff}Thickness;X;Y\r\n35;0;0\r\n"
  other_road    | false                | "x,y\n0,0\n9,9\n"
  like_contours | false                | "contour,thickness,x,y\n1,35,0,0\n"
  one_number    | false                | "7"
}

test "whatever the outputs name, only what's empty, a map or a contours' file is replaced"
    with scenarios {
  outputs = [("m.svg", each(Earlier.all)), ("c.csv", each(Earlier.all))]
  with_tool(() => {
    for (name, earlier) in outputs {
      if earlier.contents is some(contents) { write_file(name, contents) }
    }

    before = saved_outputs()
    result = run_command("{usual} --map m.svg --contours c.csv")
    if outputs.first_where(output => not output.1.is_replaceable) is some((name, _)) {
      expect result.exit_code == 3 and result.stdout == "" and result.stderr.contains(name)
      expect saved_outputs() == before
    } else {
      saved = saved_outputs()
      expect result == run_command("{usual} --map new.svg --contours new.csv")
      expect result.exit_code == 0 and saved == (read_file("new.svg"), read_file("new.csv"))
    }
  })
}

test "a clash exits with 2, even if an output may also hold measurements" with scenarios {
  (first, second) = each(("dec.csv", "holes.csv"), ("road.csv", "dec.csv"), ("dec.csv", "dec.csv"))
  with_tool(() => {
    write_file("dec.csv", december)
    result = run_command("{usual} --map {first} --contours {second}")
    expect result.exit_code == 2 and result.stdout == "" and read_file("dec.csv") == december
  })
}

test "if an output can't be saved, the report is printed and the run fails" with scenarios {
  with_tool(() => {
    result = run_command("{usual} --contours nowhere/lines.csv")
    expect result.exit_code == 3 and result.stdout == run_command(usual).stdout
  })
}

test "an output is saved whole or not at all" with scenarios {
  with_tool(() => check_all_or_nothing("{usual} --contours lines.csv"))
}

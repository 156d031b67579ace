// These tests run the real main on a simulated machine, to see that it puts the parts together. The
// tests of each of its rules are in command/.
import random
import server/scenarios { CommandResult, read_file, run_command, write_file }
import ./command/harness { as_csv, run_job, saved_outputs, usual, with_tool }
import ./model { any_job }
import ./samples { scatter }

// main is private, so the tests in command/ reach it through this.
pub fn with_files(files: [(Str, [u8])], scene: fn()) {
  scenarios.run(main, autostart: false, files: files, scene)
}

test "the whole report" with scenarios {
  stdout = """
    Holes:       11, from 12 readings (the thinnest at each position counts)
    Triangles:   6 retained, 6 discarded for a side longer than 30
    Road:        120.0 long
    Thin:        16.7 in 1 stretch estimated below 40
    Unmeasured:  60.0 in 1 stretch outside the retained triangles
    Thinnest:    estimated 30.0 at 20.0 along the road, near (20, 0)

    Stretches, by distance along the road
    finding     from     to  length  thinnest  starts near  ends near
    THIN        10.0   26.7    16.7      30.0  (10, 0)      (27, 0)
    UNMEASURED  40.0  100.0    60.0   unknown  (40, 0)      (100, 0)

    Holes measured below 40, on or off the road
    position   thickness
    (20, -10)         30
    (20, 10)          30
    (70, 90)          12

    Suggested places for further holes, which may be on thin ice or on land
    no.  position  along road  purpose
      1  (20, 0)         20.0  check the thinnest estimate
      2  (33, 8)         32.5  measure a gap
      3  (33, -8)        32.5  measure a gap
    More holes are needed. Raise --suggest to list them.

    Thickness between holes is only an estimate. It does not show that the ice will bear a load.

    """
  with_tool(() => {
    expect run_command("{usual} --suggest 3") == CommandResult { stdout }
  })
}

test "with no holes, the whole road is unmeasured" with scenarios {
  with_tool(() => {
    write_file("holes.csv", "x,y,thickness\n")
    printed = run_command("{usual} --map map.svg").stdout
    expect read_file("map.svg") is some(picture) and picture.count(`class="road-unmeasured"`) == 2
    expect printed.contains("Unmeasured:  120.0 in 1 stretch")
    expect printed.contains("no estimate anywhere on the road")
  })
}

// report.tests and map.tests compare these functions with the model.
test "the command prints and saves the report and the map of its files" (seed: u64) with scenarios {
  job = any_job(seed)
  found = job.assessed()
  plan = suggestions.plan(found, 9)
  levels = contours.levels(found.triangles, contours.round_interval(found.triangles), 3)
  lines = contours.trace_all(found.triangles, levels)
  with_tool(() => {
    expect run_job(job) == CommandResult { stdout: report.write(found, plan) }
    expect read_file("m.svg") == map.draw(found, lines, plan)
    expect read_file("c.csv") == contour_file.write(lines)
  })
}

test "the order of the rows changes nothing" (seed: u64) with scenarios {
  var rng = random.new(seed)
  var holes = scatter(edit rng, 30, 6, 4)
  with_tool(() => {
    write_file("road.csv", "x,y\n-1,1\n4,2\n1,6\n")
    command = "holes.csv road.csv --threshold 2 --max-side 3 --map m.svg --contours c.csv"
    write_file("holes.csv", as_csv(holes))
    first = run_command(command)
    files = saved_outputs()
    rng.shuffle(edit holes)
    write_file("holes.csv", as_csv(holes))
    expect first.exit_code == 0 and run_command(command) == first
    expect saved_outputs() == files
  })
}

test "the contours' file has exact points" with scenarios {
  expected = """
    contour,thickness,x,y,x_numerator,y_numerator,denominator
    1,35,1.667,0.000,5,0,3
    1,35,0.000,2.500,0,5,2
    2,40,3.333,0.000,10,0,3
    2,40,0.000,5.000,0,5,1

    """
  with_tool(() => {
    write_file("holes.csv", "x,y,thickness\n0,0,30\n10,0,60\n0,10,50\n")
    expect run_command("{usual} --interval 35 --contours lines.csv").exit_code == 0
    expect read_file("lines.csv") == expected
  })
}

// These tests run the real main on a simulated machine.
import random
import server/scenarios { CommandResult, check_all_or_nothing, read_file, run_command, write_file }
import ./command/harness {
  as_csv, holes_csv, refused, report_for, report_for_file, run_job, saved_outputs, usual, with_tool,
}
import ./model { any_job }
import ./samples { scatter }

// main is private, so the tests in command/ reach it through this.
pub fn with_files(files: [(Str, [u8])], scene: fn()) {
  scenarios.run(main, autostart: false, files: files, scene)
}

test "the whole report" with scenarios {
  stdout = """
    Holes:       11, from 12 readings (the thinnest at each position counts)
    Triangles:   6 retained, 6 discarded for a side longer than 30
    Road:        120.0 long
    Thin:        16.7 in 1 stretch estimated below 40
    Unmeasured:  60.0 in 1 stretch outside the retained triangles
    Thinnest:    estimated 30.0 at 20.0 along the road, near (20, 0)

    Stretches, by distance along the road
    finding     from     to  length  thinnest  starts near  ends near
    THIN        10.0   26.7    16.7      30.0  (10, 0)      (27, 0)
    UNMEASURED  40.0  100.0    60.0   unknown  (40, 0)      (100, 0)

    Holes measured below 40, on or off the road
    position   thickness
    (20, -10)         30
    (20, 10)          30
    (70, 90)          12

    Suggested places for further holes, which may be on thin ice or on land
    no.  position  along road  purpose
      1  (20, 0)         20.0  check the thinnest estimate
      2  (33, 8)         32.5  measure a gap
      3  (33, -8)        32.5  measure a gap
    More holes are needed. Raise --suggest to list them.

    Thickness between holes is only an estimate. It does not show that the ice will bear a load.

    """
  with_tool(() => {
    expect run_command("{usual} --suggest 3") == CommandResult { stdout }
  })
}

test "with no holes, the whole road is unmeasured" with scenarios {
  with_tool(() => {
    write_file("holes.csv", "x,y,thickness\n")
    printed = run_command("{usual} --map map.svg").stdout
    expect read_file("map.svg") is some(picture) and picture.count(`class="road-unmeasured"`) == 2
    expect printed.contains("Unmeasured:  120.0 in 1 stretch")
    expect printed.contains("no estimate anywhere on the road")
  })
}

// report.tests and map.tests compare these functions with the model.
test "the command prints and saves the report and the map of its files" (seed: u64) with scenarios {
  job = any_job(seed)
  found = job.assessed()
  plan = suggestions.plan(found, 9)
  levels = contours.levels(found.triangles, contours.round_interval(found.triangles), 3)
  lines = contours.trace_all(found.triangles, levels)
  with_tool(() => {
    expect run_job(job) == CommandResult { stdout: report.write(found, plan) }
    expect read_file("m.svg") == map.draw(found, lines, plan)
    expect read_file("c.csv") == contour_file.write(lines)
  })
}

test "the order of the rows changes nothing" (seed: u64) with scenarios {
  var rng = random.new(seed)
  var holes = scatter(edit rng, 30, 6, 4)
  with_tool(() => {
    write_file("road.csv", "x,y\n-1,1\n4,2\n1,6\n")
    command = "holes.csv road.csv --threshold 2 --max-side 3 --map m.svg --contours c.csv"
    write_file("holes.csv", as_csv(holes))
    first = run_command(command)
    files = (read_file("m.svg"), read_file("c.csv"))
    rng.shuffle(edit holes)
    write_file("holes.csv", as_csv(holes))
    expect first.exit_code == 0 and run_command(command) == first
    expect (read_file("m.svg"), read_file("c.csv")) == files
  })
}

test "bad input gives no report" with scenarios {
  with_tool(() => {
    expect run_command("none.csv road.csv --threshold 40 --max-side 30")
      == refused("none.csv: no such file or folder")
    expect run_command("holes.csv road.csv --max-side 30").exit_code == 2
    expect run_command("holes.csv road.csv --threshold 40 --max-side 0").exit_code == 2
    expect run_command("{usual} --threshold 4").exit_code == 2

    write_file("road.csv", "x,y\n0,0\n5,\n9,9\n")
    expect run_command(usual)
      == refused("road.csv: y: is empty, but must be a whole number, on line 3")

    write_file("road.csv", "x,y\n5,5\n5,5\n")
    expect run_command(usual) == refused("road.csv: a road needs at least two different points")

    write_file("holes.csv", "x,y,thickness\n0,0,40\n9,9,4O\n")
    expect run_command(usual) == refused("holes.csv: thickness: must be a whole number, on line 3")
  })
}

test "a surveyor's three decimals are read in both files" with scenarios {
  holes = "512340.000,-10.000,50.000 512340.000,10.000,50.000 512390.000,-10.000,1.000"
    + " 512390.000,10.000,1.000 512440.000,-10.000,50.000 512440.000,10.000,50.000"
  (road, limits) = ("512340.000,0.000 512440.000,0.000", "--threshold 40 --max-side 60")
  with_tool(() => {
    printed = report_for(holes, road, limits)
    expect printed.contains("THIN     10.2  89.8    79.6       1.0  (512350, 0)  (512430, 0)\n")
    expect printed == report_for(holes.replace(".000", ""), road.replace(".000", ""), limits)
  })
}

test "the contours' file has exact points" with scenarios {
  expected = """
    contour,thickness,x,y,x_numerator,y_numerator,denominator
    1,35,1.667,0.000,5,0,3
    1,35,0.000,2.500,0,5,2
    2,40,3.333,0.000,10,0,3
    2,40,0.000,5.000,0,5,1

    """
  with_tool(() => {
    write_file("holes.csv", "x,y,thickness\n0,0,30\n10,0,60\n0,10,50\n")
    expect run_command("{usual} --interval 35 --contours lines.csv").exit_code == 0
    expect read_file("lines.csv") == expected
  })
}

test "an output never overwrites an input, or the other output" with scenarios {
  with_tool(() => {
    expect run_command("{usual} --contours ./holes.csv")
      == refused("writing ./holes.csv would overwrite holes.csv")
    expect run_command("{usual} --contours road.csv").exit_code == 2
    expect run_command("{usual} --map holes.csv").exit_code == 2
    expect run_command("{usual} --map new --contours ./new")
      == refused("writing ./new would overwrite new")
    expect read_file("holes.csv") == holes_csv
  })
}

const december = "x,y,thickness\n0,-10,50\n0,10,50\n50,-10,20\n50,10,20\n100,-10,50\n100,10,50\n"

test "a forgotten name for the contours doesn't cost a month's readings" with scenarios {
  with_tool(() => {
    write_file("holes-dec.csv", december)
    write_file("holes-jan.csv", december.replace(",20", ",35"))
    write_file("road.csv", "x,y\n0,0\n100,0\n")
    result =
      run_command("--threshold 40 --max-side 60 --contours holes-dec.csv holes-jan.csv road.csv")
    expect result.exit_code == 3 and result.stdout == "" and result.stderr.contains("holes-dec.csv")
    expect read_file("holes-dec.csv") == december

    // December's readings can still be used, and an earlier contours' file is still replaced.
    write_file("lines.csv", contour_file.header + "1,40,10.000,-10.000,10,-10,1\n")
    expect report_for_file(
      december,
      "0,0 100,0",
      "--threshold 40 --max-side 60 --contours lines.csv",
    ).contains("THIN     16.6  83.4    66.8      20.0  (17, 0)      (83, 0)\n")
    expect read_file("lines.csv") is some(lines) and lines.contains(",40,16.667,-10.000,50,-30,3\n")
  })
}

// What may be at an output's name before a run.
table Earlier   | is_replaceable: Bool | contents: Str? {
  nothing       | true                 | none
  empty         | true                 | ""
  old_map       | true                 | "<svg xmlns=\"http://www.w3.org/2000/svg\">\n</svg>\n"
  old_contours  | true                 | contour_file.header
  readings      | false                | december
  exported      | false                | "\u{feff}Thickness;X;Y\r\n35;0;0\r\n"
  other_road    | false                | "x,y\n0,0\n9,9\n"
  like_contours | false                | "contour,thickness,x,y\n1,35,0,0\n"
  one_number    | false                | "7"
}

test "whatever the outputs name, only what's empty, a map or a contours' file is replaced"
    with scenarios {
  outputs = [("m.svg", each(Earlier.all)), ("c.csv", each(Earlier.all))]
  with_tool(() => {
    for (name, earlier) in outputs {
      if earlier.contents is some(contents) { write_file(name, contents) }
    }

    before = saved_outputs()
    result = run_command("{usual} --map m.svg --contours c.csv")
    if outputs.first_where(output => not output.1.is_replaceable) is some((name, _)) {
      expect result.exit_code == 3 and result.stdout == "" and result.stderr.contains(name)
      expect saved_outputs() == before
    } else {
      saved = saved_outputs()
      expect result == run_command("{usual} --map new.svg --contours new.csv")
      expect result.exit_code == 0 and saved == (read_file("new.svg"), read_file("new.csv"))
    }
  })
}

test "a clash exits with 2, even if an output may also hold measurements" with scenarios {
  (first, second) = each(("dec.csv", "holes.csv"), ("road.csv", "dec.csv"), ("dec.csv", "dec.csv"))
  with_tool(() => {
    write_file("dec.csv", december)
    result = run_command("{usual} --map {first} --contours {second}")
    expect result.exit_code == 2 and result.stdout == "" and read_file("dec.csv") == december
  })
}

test "if an output can't be saved, the report is printed and the run fails" with scenarios {
  with_tool(() => {
    result = run_command("{usual} --contours nowhere/lines.csv")
    expect result.exit_code == 3 and result.stdout == run_command(usual).stdout
  })
}

test "an output is saved whole or not at all" with scenarios {
  with_tool(() => check_all_or_nothing("{usual} --contours lines.csv"))
}

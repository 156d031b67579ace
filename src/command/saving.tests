// What an output may replace, and how it's saved. Links, pipes and streams are in test/.
import server/scenarios { CommandResult, check_all_or_nothing, read_file, run_command, write_file }
import ../contour_file
import ./harness { holes_csv, refused, report_for_file, run_on, saved_outputs, usual, with_tool }

test "an output never overwrites an input, or the other output" with scenarios {
  with_tool(() => {
    expect run_command("{usual} --contours ./holes.csv")
      == refused("writing ./holes.csv would overwrite holes.csv")
    expect run_command("{usual} --contours road.csv").exit_code == 2
    expect run_command("{usual} --map holes.csv").exit_code == 2
    expect run_command("{usual} --map new --contours ./new")
      == refused("writing ./new would overwrite new")
    expect read_file("holes.csv") == holes_csv
  })
}

test "two names for one new file clash" with scenarios {
  options = "--threshold 40 --max-side 60 --map out.svg --contours ./out.svg"
  with_tool(() => {
    expect run_on("x,y,thickness\n0,0,50\n", "x,y\n0,0\n30,0\n", options)
      == refused("writing ./out.svg would overwrite out.svg")
    expect read_file("out.svg") is none
  })
}

const december = "x,y,thickness\n0,-10,50\n0,10,50\n50,-10,20\n50,10,20\n100,-10,50\n100,10,50\n"

test "a forgotten name for the contours doesn't cost a month's readings" with scenarios {
  with_tool(() => {
    write_file("holes-dec.csv", december)
    write_file("holes-jan.csv", december.replace(",20", ",35"))
    write_file("road.csv", "x,y\n0,0\n100,0\n")
    result =
      run_command("--threshold 40 --max-side 60 --contours holes-dec.csv holes-jan.csv road.csv")
    expect result.exit_code == 3 and result.stdout == "" and result.stderr.contains("holes-dec.csv")
    expect read_file("holes-dec.csv") == december

    // December's readings can still be used, and an earlier contours' file is still replaced.
    write_file("lines.csv", contour_file.header + "1,40,10.000,-10.000,10,-10,1\n")
    expect report_for_file(
      december,
      "0,0 100,0",
      "--threshold 40 --max-side 60 --contours lines.csv",
    ).contains("THIN     16.6  83.4    66.8      20.0  (17, 0)      (83, 0)\n")
    expect read_file("lines.csv") is some(lines) and lines.contains(",40,16.667,-10.000,50,-30,3\n")
  })
}

// What may be at an output's name before a run.
table Earlier   | is_replaceable: Bool | contents: Str? {
  nothing       | true                 | none
  empty         | true                 | ""
  old_map       | true                 | "<svg xmlns=\"http://www.w3.org/2000/svg\">\n</svg>\n"
  old_contours  | true                 | contour_file.header
  readings      | false                | december
  exported      | false                | "\u{feff}Thickness;X;Y\r\n35;0;0\r\n"
  other_road    | false                | "x,y\n0,0\n9,9\n"
  like_contours | false                | "contour,thickness,x,y\n1,35,0,0\n"
  one_number    | false                | "7"
}

test "whatever the outputs name, only what's empty, a map or a contours' file is replaced"
    with scenarios {
  outputs = [("m.svg", each(Earlier.all)), ("c.csv", each(Earlier.all))]
  with_tool(() => {
    for (name, earlier) in outputs {
      if earlier.contents is some(contents) { write_file(name, contents) }
    }

    before = saved_outputs()
    result = run_command("{usual} --map m.svg --contours c.csv")
    if outputs.first_where(output => not output.1.is_replaceable) is some((name, _)) {
      expect result.exit_code == 3 and result.stdout == "" and result.stderr.contains(name)
      expect saved_outputs() == before
    } else {
      saved = saved_outputs()
      expect result == run_command("{usual} --map new.svg --contours new.csv")
      expect result.exit_code == 0 and saved == (read_file("new.svg"), read_file("new.csv"))
    }
  })
}

test "a clash exits with 2, even if an output may also hold measurements" with scenarios {
  (first, second) = each(("dec.csv", "holes.csv"), ("road.csv", "dec.csv"), ("dec.csv", "dec.csv"))
  with_tool(() => {
    write_file("dec.csv", december)
    result = run_command("{usual} --map {first} --contours {second}")
    expect result.exit_code == 2 and result.stdout == "" and read_file("dec.csv") == december
  })
}

test "if an output can't be saved, the report is printed and the run fails" with scenarios {
  with_tool(() => {
    result = run_command("{usual} --contours nowhere/lines.csv")
    expect result.exit_code == 3 and result.stdout == run_command(usual).stdout
  })
}

test "an output is saved whole or not at all" with scenarios {
  with_tool(() => check_all_or_nothing("{usual} --contours lines.csv"))
}

test "contours that are sent to /dev/stdout follow the report" with scenarios {
  holes = "x,y,thickness\n30,30,90\n0,30,40\n0,0,20\n30,0,30\n"
  road = "x,y\n0,15\n30,15\n"
  stdout = """
    Holes:       4
    Triangles:   2 retained, 0 discarded for a side longer than 43
    Road:        30.0 long
    Thin:        18.0 in 1 stretch estimated below 40
    Unmeasured:  0.0 in 0 stretches outside the retained triangles
    Thinnest:    estimated 30.0 at 0.0 along the road, near (0, 15)

    Stretches, by distance along the road
    finding  from    to  length  thinnest  starts near  ends near
    THIN      0.0  18.0    18.0      30.0  (0, 15)      (18, 15)

    Holes measured below 40, on or off the road
    position  thickness
    (0, 0)           20
    (30, 0)          30

    Suggested places for further holes, which may be on thin ice or on land
    no.  position  along road  purpose
      1  (0, 15)          0.0  check the thinnest estimate

    Thickness between holes is only an estimate. It does not show that the ice will bear a load.
    contour,thickness,x,y,x_numerator,y_numerator,denominator
    1,25,15.000,0.000,15,0,1
    1,25,0.000,7.500,0,15,2
    2,40,30.000,5.000,30,5,1
    2,40,0.000,30.000,0,30,1
    3,50,30.000,10.000,30,10,1
    3,50,6.000,30.000,6,30,1
    4,75,30.000,22.500,60,45,2
    4,75,21.000,30.000,21,30,1

    """
  with_tool(() => {
    expect run_on(holes, road, "--threshold 40 --max-side 43 --interval 25 --contours /dev/stdout")
      == CommandResult { stdout }
  })
}

// How the command reads its files and options, and what it says of bad ones.
import server/scenarios { CommandResult, run_command, write_file }
import ./harness { refused, report_for, run_on, usual, with_tool }

test "bad input gives no report" with scenarios {
  with_tool(() => {
    expect run_command("none.csv road.csv --threshold 40 --max-side 30")
      == refused("none.csv: no such file or folder")
    expect run_command("holes.csv road.csv --max-side 30").exit_code == 2
    expect run_command("holes.csv road.csv --threshold 40 --max-side 0").exit_code == 2
    expect run_command("{usual} --threshold 4").exit_code == 2

    write_file("road.csv", "x,y\n0,0\n5,\n9,9\n")
    expect run_command(usual)
      == refused("road.csv: y: is empty, but must be a whole number, on line 3")

    write_file("road.csv", "x,y\n5,5\n5,5\n")
    expect run_command(usual) == refused("road.csv: a road needs at least two different points")

    write_file("holes.csv", "x,y,thickness\n0,0,40\n9,9,4O\n")
    expect run_command(usual) == refused("holes.csv: thickness: must be a whole number, on line 3")
  })
}

test "a surveyor's three decimals are read in both files" with scenarios {
  holes = "512340.000,-10.000,50.000 512340.000,10.000,50.000 512390.000,-10.000,1.000"
    + " 512390.000,10.000,1.000 512440.000,-10.000,50.000 512440.000,10.000,50.000"
  (road, limits) = ("512340.000,0.000 512440.000,0.000", "--threshold 40 --max-side 60")
  with_tool(() => {
    printed = report_for(holes, road, limits)
    expect printed.contains("THIN     10.2  89.8    79.6       1.0  (512350, 0)  (512430, 0)\n")
    expect printed == report_for(holes.replace(".000", ""), road.replace(".000", ""), limits)
  })
}

test "a spreadsheet's export is read, and so is a road that repeats a point" with scenarios {
  holes = "\u{feff}Note, Thickness ,Y,X\r\n\"slush, deep\",50,-12,100\r\n,50,12,100\r\n\r\n"
    + ",20,-12,130\r\n,30,12,130\r\n,55,-12,160\r\n,55,12,160\r\n"
  road = "x,y\n0,0\n0,0\n160,0\n"
  stdout = """
    Holes:       6
    Triangles:   4 retained, 0 discarded for a side longer than 40
    Road:        160.0 long
    Thin:        37.2 in 1 stretch estimated below 40
    Unmeasured:  100.0 in 1 stretch outside the retained triangles
    Thinnest:    estimated 25.0 at 130.0 along the road, near (130, 0)

    Stretches, by distance along the road
    finding      from     to  length  thinnest  starts near  ends near
    UNMEASURED    0.0  100.0   100.0   unknown  (0, 0)       (100, 0)
    THIN        110.0  147.2    37.2      25.0  (110, 0)     (147, 0)

    Holes measured below 40, on or off the road
    position    thickness
    (130, -12)         20
    (130, 12)          30

    Suggested places for further holes, which may be on thin ice or on land
    no.  position    along road  purpose
      1  (130, 0)         130.0  check the thinnest estimate
      2  (-10, 10)          0.0  measure a gap
      3  (-10, -10)         0.0  measure a gap
    More holes are needed. Raise --suggest to list them.

    Thickness between holes is only an estimate. It does not show that the ice will bear a load.

    """
  with_tool(() => {
    expect run_on(holes, road, "--threshold 40 --max-side 40 --suggest 3")
      == CommandResult { stdout }
  })
}

test "ditto marks that would swallow a reading stop the run" with scenarios {
  holes = "x,y,thickness,note\n0,0,50,slush\n10,0,50,\"\n20,0,10,crack\n30,0,50,\"\n"
  with_tool(() => {
    expect run_on(holes, "x,y\n0,0\n30,0\n", "--threshold 40 --max-side 60") == refused(
      "holes.csv: a quote on line 3 runs on over what looks like another row"
        + " (remove any ditto marks, or put the note on one line)"
    )
  })
}

test "a road that has no length is refused" with scenarios {
  with_tool(() => {
    expect run_on("x,y,thickness\n0,0,50\n", "x,y\n5,5\n5,5\n", "--threshold 40 --max-side 60")
      == refused("road.csv: a road needs at least two different points")
  })
}

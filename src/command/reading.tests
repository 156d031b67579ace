// How the command reads its files and options, and what it says of bad ones.
import server/scenarios { run_command, write_file }
import ./harness { refused, report_for, usual, with_tool }

test "bad input gives no report" with scenarios {
  with_tool(() => {
    expect run_command("none.csv road.csv --threshold 40 --max-side 30")
      == refused("none.csv: no such file or folder")
    expect run_command("holes.csv road.csv --max-side 30").exit_code == 2
    expect run_command("holes.csv road.csv --threshold 40 --max-side 0").exit_code == 2
    expect run_command("{usual} --threshold 4").exit_code == 2

    write_file("road.csv", "x,y\n0,0\n5,\n9,9\n")
    expect run_command(usual)
      == refused("road.csv: y: is empty, but must be a whole number, on line 3")

    write_file("road.csv", "x,y\n5,5\n5,5\n")
    expect run_command(usual) == refused("road.csv: a road needs at least two different points")

    write_file("holes.csv", "x,y,thickness\n0,0,40\n9,9,4O\n")
    expect run_command(usual) == refused("holes.csv: thickness: must be a whole number, on line 3")
  })
}

test "a surveyor's three decimals are read in both files" with scenarios {
  holes = "512340.000,-10.000,50.000 512340.000,10.000,50.000 512390.000,-10.000,1.000"
    + " 512390.000,10.000,1.000 512440.000,-10.000,50.000 512440.000,10.000,50.000"
  (road, limits) = ("512340.000,0.000 512440.000,0.000", "--threshold 40 --max-side 60")
  with_tool(() => {
    printed = report_for(holes, road, limits)
    expect printed.contains("THIN     10.2  89.8    79.6       1.0  (512350, 0)  (512430, 0)\n")
    expect printed == report_for(holes.replace(".000", ""), road.replace(".000", ""), limits)
  })
}

// Helpers for the tests that run the whole command. Each other file in this folder has one topic.
import server/scenarios { CommandResult, read_file, run_command, write_file }
import ../assessment { Limits }
import ../main { with_files }
import ../model { Job }
import ../survey { Hole }

// Two groups of holes with a gap between them, and one thin hole that's far from the others.
pub const holes_csv = """
  x,y,thickness
  0,-10,50
  0,10,50
  20,-10,30
  20,10,30
  20,10,45
  40,-10,60
  40,10,60
  100,-10,55
  100,10,55
  120,-10,55
  120,10,55
  70,90,12
  """

pub const usual = "holes.csv road.csv --threshold 40 --max-side 30"

// Runs the scene on a machine that has the command, those holes and a road through them.
pub fn with_tool(scene: fn()) {
  with_files([("holes.csv", holes_csv), ("road.csv", "x,y\n0,0\n120,0\n")], scene)
}

pub fn refused(message: Str) -> CommandResult {
  CommandResult { exit_code: 2, stderr: "icemap: {message}\n" }
}

pub fn as_csv(holes: [Hole]) -> Text {
  "x,y,thickness\n" + holes.map(hole => "{hole.at.x},{hole.at.y},{hole.thickness}\n").join("")
}

pub fn run_on(holes: Str, road: Str, options: Str) -> CommandResult {
  write_file("holes.csv", holes)
  write_file("road.csv", road)
  run_command("holes.csv road.csv {options}")
}

// Rows are written with spaces between them.
pub fn report_for(holes: Str, road: Str, limits: Str) -> Text {
  report_for_file("x,y,thickness {holes}".replace(" ", "\n"), road, limits)
}

pub fn report_for_file(holes: Str, road: Str, limits: Str) -> Text {
  result = run_on(holes, "x,y {road}".replace(" ", "\n"), "{limits} --suggest 0")
  expect result.exit_code == 0 and result.stderr == ""
  result.stdout
}

// Writes the job's files, and runs the command with both outputs.
pub fn run_job(job: Job) -> CommandResult { run_job_on(as_csv(job.readings), job, "") }

pub fn run_job_on(holes: Str, job: Job, flags: Str) -> CommandResult {
  road = "x,y\n" + job.points.map(at => "{at.x},{at.y}\n").join("")
  Limits { threshold, max_side, width } = job.limits
  var limits = "--threshold {threshold} --max-side {max_side} --suggest 9"
  if width is some(across) { limits.add(" --width {across}") }
  run_on(holes, road, "{limits} --map m.svg --contours c.csv {flags}")
}

pub fn saved_outputs() -> (Text?, Text?) { (read_file("m.svg"), read_file("c.csv")) }

import random
import ./samples { dated, hole, point }

test "columns are found by name, as a spreadsheet might save them" {
  text = "\u{feff}Note, Thickness ,Y,X\r\n\"slush, deep\", 35 ,-2,1\r\n\r\n,0,1000000000,7\r\n"
  expect readings(text) == [hole(1, -2, 35), hole(7, 1_000_000_000, 0)]
  expect road_points("x,y\n0,0\n5,-6") == [point(0, 0), point(5, -6)]
  expect readings("x,y,thickness\n").is_empty()
}

fn refusal(text: Str) -> Text {
  _ = readings(text) catch e { return "{e}" }
  "accepted"
}

test refusal {
  ""                                => "the first line has to name the columns, and it has no \"x\""
  "1,2,30\n"                        => "the first line has to name the columns, and it has no \"x\""
  "x,y,depth\n"                     => "the first line has to name the columns, and it has no \"thickness\""
  "x,y,thickness\n1,2,30\n1,2\n"    => "a row has a different number of cells than the header, on line 3"
  "x,y,thickness\n1,2,\n"           => "thickness: is empty, but must be a whole number, on line 2"
  "x,y,thickness\n1,2,30.5\n"       => "thickness: must be a whole number, on line 2"
  "x,y,thickness\n1,2,-1\n"         => "thickness: must be between 0 and 1,000,000, on line 2"
  "x,y,thickness\n1000000001,2,1\n" => "x: must be between -1,000,000,000 and 1,000,000,000, on line 2"
}

test "any count of zeros may follow a point, in both files" (reading: Hole) {
  zeros = "0".repeat(each(1, 2, 3, 4, 6, 30, 400))
  (x, y, thickness) =
    ("{reading.at.x}.{zeros}", "{reading.at.y}.{zeros}", "{reading.thickness}.{zeros}")
  expect readings("x,y,thickness\n{x},{y},{thickness}\n") == [reading]
  expect dated_readings("x,y,thickness,date\n{x},{y},{thickness},2027-01-04\n")
    == [dated(reading, "2027-01-04")]
  expect road_points("x,y\n{x},{y}\n") == [reading.at]
}

test "a point is always a decimal point" {
  expect readings("x,y,thickness\n512340.000,-10.000,1.000\n") == [hole(512_340, -10, 1)]
  cell = each("35.001", "1.500", "35.0000000000000000000001", "1.000.000", "\"1,000\"")
  expect refusal("x,y,thickness\n0,0,50.000\n50,0,{cell}\n")
    == "thickness: must be a whole number, on line 3"
  expect road_points("x,y\n{cell},0\n") fails csv.RecordError { line: 2, .. }
}

test "ditto marks don't swallow the rows between them" {
  (text, line) = each(
    ("x,y,thickness,note\n0,0,50,slush\n1,1,50,\"\n2,2,10,crack\n3,3,50,\"\n", 3),
    ("x,y,thickness,note\r\n1,1,50,\"\r\n2,2,10,\"\r\n", 2),
    ("note,x,y,thickness\n\",1,1,10\n\",2,2,50\n", 2),
    ("x,note,y,thickness\n1,\",1,10\n2,\",2,50\n", 2),
    ("x,y,thickness,\"note\n1,1,10,auger 6\"\n", 1),
    ("x,y,thickness,note,crew\n1,1,50,\"\n2,2,10.5,\",Ann\n", 2),
  )

  expect refusal(text)
    == "a quote on line {line} runs on over what looks like another row"
      + " (remove any ditto marks, or put the note on one line)"
}

test "nor do they swallow a reading that isn't written as a plain whole number" {
  row = each("\n4,4,10.0,", "\n4,4,10.5,", "\n4,4,10cm,", "\n4,4,,", "\r4,4,10,")
  expect readings("x,y,thickness,note\n9,0,50,\"{row}\"\n0,9,50,\n") fails RowInQuotes { line: 2 }
}

test "nor do they swallow a bend in the road" {
  expect road_points("x,y,note\n0,0,\"\n5,5,\"\n9,0,\n") fails RowInQuotes { line: 2 }
}

test "a note may have several lines, or a list of numbers" {
  text = "x,y,thickness,note\n1,2,30,\"slush,\n5, then 6\"\n3,4,50,\"50, 51, 52\"\n"
  expect readings(text) == [hole(1, 2, 30), hole(3, 4, 50)]
}

table Note  | cell: Str {
  blank     | ""
  plain     | "slush"
  quoted    | "\"slush, deep\""
  two_lines | "\"slush\nby the shore\""
  ditto     | "\""
}

test "every row is read, in order, or else the file is refused" (written: List<(Hole, Note)>) {
  var text = "x,y,thickness,note"
  for (reading, note) in written {
    text.add("\n{reading.at.x},{reading.at.y},{reading.thickness},{note.cell}")
  }

  if written.any(row => row.1 is :ditto) {
    expect refusal(text) != "accepted"
  } else {
    expect readings(text) == written.map(row => row.0)
  }
}

// This doesn't go by what the check looks for. Each line is a row, however badly it's written.
test "no file is accepted with fewer readings than it has rows" (seed: u64) {
  has_dates = each(false, true)
  var rng = random.new(seed)
  var names: List<Str> = ["x", "y", "thickness"] + ["note", "crew", "auger"][..1 + rng.below(3)]
  if has_dates { names.push("date") }
  rng.shuffle(edit names)

  row_count = 1 + rng.below(4)
  var text = names.join(",")
  for _ in 0..row_count {
    var cells = List<Str>()
    for name in names {
      choices: List<Str> = if ["x", "y", "thickness"].has(name) {
        ["4", "4", "4", "-0", "10.0", "10.0", "10.5", "10cm", "", "\""]
      } else if name == "date" {
        ["2027-01-04", "2027-01-04", "2027-01-04", "\""]
      } else {
        ["", "slush", "\"", "\""]
      }

      cells.push(choices[rng.below(choices.size)])
    }

    text.add(["\n", "\n", "\r\n", "\r"][rng.below(4)] + cells.join(","))
  }

  found = (if has_dates { dated_readings(text).size } else { readings(text).size }) catch _ {
    return
  }

  expect found == row_count
}

test "the dates' column is found like the others, and a date may have spaces around it" {
  text =
    "\u{feff} DATE ,Thickness,Y,X,note\r\n 2024-02-29 ,35,-2,1,\r\n\r\n\"2000-02-29\",0,9,7,a\r\n"
  expect dated_readings(text)
    == [dated(hole(1, -2, 35), "2024-02-29"), dated(hole(7, 9, 0), "2000-02-29")]
  expect dated_readings("x,y,thickness,date\n").is_empty()
}

fn dated_refusal(text: Str) -> Text {
  _ = dated_readings(text) catch e { return "{e}" }
  "accepted"
}

test "the dates' column is needed, even if there are no rows" {
  expect dated_refusal(each("x,y,thickness\n", "x,y,thickness,day\n1,2,30,2027-01-04\n"))
    == "the first line has to name the columns, and it has no \"date\""
}

test "a date that's empty, in another form or not in the calendar is refused, with its line" {
  cell = each(
    "",
    " ",
    "last Monday",
    "2027-1-4",
    "27-01-04",
    "20270104",
    "2027/01/04",
    "04-01-2027",
    "2027-W01-1",
    "+027-01-04",
    "2027-01-04T10:00:00Z",
    "2027-01-04 10:00",
    "2027-01-04-14:30",
    "2027-01-04Z",
    "2027-01-04+02:00",
    "2027-01-04T00:00:00",
    "2027-01-04 00:00:00",
    "2027-01-04T00:00:00.000Z",
    "2027-02-29",
    "2100-02-29",
    "2027-04-31",
    "2027-13-01",
    "2027-01-00",
    "\"\n4,4,10,\"",
  )

  expect dated_refusal("x,y,thickness,date\n1,2,30,2027-01-04\n\n1,2,20,{cell}\n")
    == "date: must be a date, such as 2026-01-02, on line 4"
}

test "nothing but spaces may stand around a date" (before: Text, after: Text) {
  extra = each((before, ""), ("", after))
  cell = "{extra.0}2027-01-04{extra.1}".replace("\"", "\"\"")
  is_plain = cell.trim_chars(ascii_set(" \t")) == "2027-01-04"
  expect dated_refusal("x,y,thickness,date\n1,2,20,\"{cell}\"\n")
    == if is_plain { "accepted" } else { "date: must be a date, such as 2026-01-02, on line 2" }
}

test "a date that breaks its row is refused too" {
  row = each("1,2,20", "1,2,20,Jan 4, 2027", "1,2,20,\"")
  expect dated_refusal("x,y,thickness,date\n1,2,30,2027-01-04\n{row}\n")
    .ends_with(", on line 3 (with --latest, each row needs a date such as 2027-01-04)")
}

test "ditto marks don't swallow a dated row that leaves off its empty columns" {
  text = "x,y,thickness,date,a,b,c,note\n1,1,50,2027-01-04,,,,\"\n1,1,10,2027-01-05,\"\n"
  expect dated_readings(text) fails RowInQuotes { line: 2 }
}

test "where dates aren't asked for, their column may hold anything" {
  cell = each("", "last Monday", "2027-02-29", "\"Jan 4, 2027\"")
  expect readings("x,y,thickness,date\n1,2,30,{cell}\n") == [hole(1, 2, 30)]
  expect road_points("x,y,date\n1,2,{cell}\n") == [point(1, 2)]
}

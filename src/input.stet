// Reads the crew's files. They're CSV with a header, and columns that we don't use are ignored.
import csv
import time { Date }
import ./geometry { Coordinate, Point }
import ./survey { DatedReading, Hole, Thickness }

data HoleRow { x: Coordinate, y: Coordinate, thickness: Thickness }
HoleRow is csv.Csv

// The reader would let a time or a zone follow a plain Date.
data DateCell { day: Date }

DateCell is Shown {
  fn text(self) -> Text { "{@day}" }
}

DateCell is FromText {
  misfit = "must be a date, such as 2026-01-02"
  fn read(text: Str) -> DateCell? { DateCell { day: try Date.parse(text) } }
}

data DatedRow { x: Coordinate, y: Coordinate, thickness: Thickness, date: DateCell }
DatedRow is csv.Csv

data RoadRow { x: Coordinate, y: Coordinate }
RoadRow is csv.Csv

pub data MissingColumn { name: Text }

pub MissingColumn is Shown {
  fn text(self) -> Text {
    "the first line has to name the columns, and it has no \"{@name}\""
  }
}

pub data RowInQuotes { line: Size }

pub RowInQuotes is Shown {
  fn text(self) -> Text {
    "a quote on line {@line} runs on over what looks like another row"
      + " (remove any ditto marks, or put the note on one line)"
  }
}

// A date that's left off, or written as `Jan 4, 2027` or a ditto mark, breaks its row before any
// cell is read. The reader can't tell which column did that.
pub data BrokenDatedRow { cause: csv.ParseError }

pub BrokenDatedRow is Shown {
  fn text(self) -> Text {
    "{@cause} (with --latest, each row needs a date such as 2027-01-04)"
  }
}

pub fn readings(text: Str) -> List<Hole> {
  rows<HoleRow>(text, row_numbers: 3)
    .map(row => Hole { at: Point { x: row.x, y: row.y }, thickness: row.thickness })
}

pub fn dated_readings(text: Str) -> List<DatedReading> {
  found = rows<DatedRow>(text, row_numbers: 3) catch csv.ParseError(cause) {
    fail BrokenDatedRow { cause }
  }

  found.map(row => {
    DatedReading { at: Point { x: row.x, y: row.y }, date: row.date.day, thickness: row.thickness }
  })
}

pub fn road_points(text: Str) -> List<Point> {
  rows<RoadRow>(text, row_numbers: 2).map(row => Point { x: row.x, y: row.y })
}

// `row_numbers` is how many of T's columns hold a number, which a date isn't.
fn rows<T: csv.Csv + Owned>(text: Str, row_numbers: Size) -> List<T> {
  // The reader takes any zero fraction but .000, which it fears may mark thousands, even if it's
  // given a decimal mark. Another zero changes no whole number, and makes no other number whole.
  padded = text.replace(".000", ".0000")
  var reader = csv.named_reader(padded, ',')
  reader.rename_columns(name => name.trim().lower_ascii())

  // Without this, a file with one reading and no header would pass for an empty survey.
  for name in csv.column_names<T>() {
    if not reader.names.has(name) { fail MissingColumn { name } }
  }

  if hides_row(reader.names, row_numbers) { fail RowInQuotes { line: reader.line } }

  var found = List<T>()
  while reader.next() {
    found.push(reader.decode<T>(csv.RecordOptions { trim_cells: true }))
    if hides_row(reader.row, row_numbers) { fail RowInQuotes { line: reader.line } }
  }

  found
}

// Two stray quotes in a column of notes, such as ditto marks, are valid CSV. They make one cell of
// all that's between them, and so join several rows into one. That leaves a line break and a row's
// worth of commas inside the cells, whatever the rows held. If they left off their empty columns,
// it still leaves a row's worth of numbers.
fn hides_row(cells: [Text], row_numbers: Size) -> Bool {
  cells.any(cell => {
    (cell.has('\n') or cell.has('\r'))
      and (cells.sum(each => each.count(",")) >= cells.size - 1 or numbers_in(cell) >= row_numbers)
  })
}

fn numbers_in(cell: Str) -> Size {
  cell.split_in(ascii_set(",\r\n")).count(part => part.trim().to_float() is not none)
}

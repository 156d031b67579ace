import ./samples { hole, point }

test "columns are found by name, as a spreadsheet might save them" {
  text = "\u{feff}Note, Thickness ,Y,X\r\n\"slush, deep\", 35 ,-2,1\r\n\r\n,0,1000000000,7\r\n"
  expect readings(text) == [hole(1, -2, 35), hole(7, 1_000_000_000, 0)]
  expect road_points("x,y\n0,0\n5,-6") == [point(0, 0), point(5, -6)]
  expect readings("x,y,thickness\n").is_empty()
}

fn refusal(text: Str) -> Text {
  _ = readings(text) catch e { return "{e}" }
  "accepted"
}

test refusal {
  ""                                => "the first line has to name the columns, and it has no \"x\""
  "1,2,30\n"                        => "the first line has to name the columns, and it has no \"x\""
  "x,y,depth\n"                     => "the first line has to name the columns, and it has no \"thickness\""
  "x,y,thickness\n1,2,30\n1,2\n"    => "a row has a different number of cells than the header, on line 3"
  "x,y,thickness\n1,2,\n"           => "thickness: is empty, but must be a whole number, on line 2"
  "x,y,thickness\n1,2,30.5\n"       => "thickness: must be a whole number, on line 2"
  "x,y,thickness\n1,2,-1\n"         => "thickness: must be between 0 and 1,000,000, on line 2"
  "x,y,thickness\n1000000001,2,1\n" => "x: must be between -1,000,000,000 and 1,000,000,000, on line 2"
}

import ./samples { hole }

test "holes are sorted, and the thinnest reading at a position counts" {
  readings = [hole(5, 0, 40), hole(0, 9, 50), hole(5, 0, 30), hole(0, -1, 60), hole(5, 0, 35)]
  expect Survey(readings).holes == [hole(0, -1, 60), hole(0, 9, 50), hole(5, 0, 30)]
}

expect Survey([]).holes.is_empty()

import ./samples { hole }

test "a side may be exactly as long as the limit, wherever it is in the triangle" {
  (a, b, c) = (hole(0, 0, 9), hole(40, 0, 9), hole(0, 30, 9))
  triangle =
    each(Triangle { a, b, c }, Triangle { a: b, b: c, c: a }, Triangle { a: c, b: a, c: b })
  expect retained([triangle], 50) == [triangle]
  expect retained([triangle], 49).is_empty()
}

fn sixths(from: i128, to: i128) -> Span {
  Span { from: Fraction { part: from, whole: 6 }, to: Fraction { part: to, whole: 6 } }
}

expect sixths(0, 4).overlap(sixths(1, 6)) == sixths(1, 4)
expect sixths(0, 2).overlap(sixths(2, 6)) == sixths(2, 2)
expect sixths(0, 2).overlap(sixths(3, 6)) is none

expect Ramp { start: -2, end: 4 }.where_not_negative() == Span { ..sixths(2, 6), to: leg_end }
expect Ramp { start: -2, end: -1 }.where_not_negative() is none

test "places that no float could tell apart are in order" {
  huge: i128 = 1 << 90
  (a, b) = (Fraction { part: huge - 2, whole: huge - 1 }, Fraction { part: huge - 1, whole: huge })
  expect a.is_before(b) and not b.is_before(a) and not a.is_before(a)
}

import ./samples { hole }

// Tries a fourth hole against three on the circle of radius 5 around the origin, all 40 thick.
fn rules_out_flat(other: Hole) -> Bool {
  rules_out(hole(5, 0, 40), hole(0, 5, 40), hole(-3, -4, 40), other)
}

test rules_out_flat {
  hole(3, -3, 99) => true   // inside
  hole(4, -4, 0)  => false  // outside
  hole(3, -4, 39) => true   // on the circle, and thinner
  hole(3, -4, 41) => false  // on the circle, and thicker
  hole(3, -4, 40) => false  // a full tie, and the triangle has the diagonal from the first hole
  hole(3, 4, 40)  => true   // a full tie, and the diagonal from the first hole goes to this one
  hole(-5, 0, 40) => true   // a full tie, and this is the first hole
  hole(5, 0, 40)  => false  // one of the triangle's own corners
}

test "a full tie is settled the same way from each corner" {
  (a, b, c, other) = (hole(5, 0, 40), hole(0, 5, 40), hole(-3, -4, 40), hole(3, 4, 40))
  expect rules_out(a, b, c, other) and rules_out(b, c, a, other) and rules_out(c, a, b, other)
}

test "one unit decides, at the largest coordinates" {
  far = 1_000_000_000
  (a, b, c) = (hole(-far, -far, 0), hole(far, -far, 0), hole(far, far, 0))
  expect rules_out(a, b, c, hole(-far, far - 1, 1_000_000))
  expect not rules_out(a, b, c, hole(-far, far, 1))
}

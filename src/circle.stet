// The test that decides which holes are joined: is a fourth hole inside a triangle's circle?
must only panic explicitly

import ./geometry { Area, Point, squared_distance, turn }
import ./survey { Hole }

// Whether `other` rules out the triangle a, b, c, which is counterclockwise.
//
// It does if it's inside the triangle's circle. If it's exactly on the circle, it does when it's
// thinner than the triangle's slope predicts, so that ties give the thinnest estimate. If that's a
// tie too, the estimates are the same either way, and the diagonal goes to the first of the four
// holes from the west. None of this depends on the order of the holes.
pub fn rules_out(a: Hole, b: Hole, c: Hole, other: Hole) -> Bool {
  (p, q, r, s) = (a.at, b.at, c.at, other.at)
  if s == p or s == q or s == r { return false }
  weights = [turn(s, q, r), turn(s, r, p), turn(s, p, q)]

  // Lifted onto a paraboloid, the points inside the circle are the ones below the triangle's plane.
  by_circle =
    sign_of_sum(weights, [squared_distance(s, p), squared_distance(s, q), squared_distance(s, r)])
  if by_circle != 0 { return by_circle > 0 }

  base = other.thickness
  by_thickness = sign_of_sum(weights, [a.thickness - base, b.thickness - base, c.thickness - base])
  if by_thickness != 0 { return by_thickness > 0 }

  // This is the same test again, with just the first hole pushed down.
  if s < p and s < q and s < r {
    true
  } else if p < q and p < r {
    weights[0] < 0
  } else if q < r {
    weights[1] < 0
  } else {
    weights[2] < 0
  }
}

// The sign of the sum of each weight times its height.
fn sign_of_sum(weights: [Area; 3], heights: [Area; 3]) -> Int {
  claim result
    == (weights[0] * heights[0] + weights[1] * heights[1] + weights[2] * heights[2]).sign()

  // All three terms together might not fit, so two are compared with the third.
  two = i128(weights[0]) * heights[0] + i128(weights[1]) * heights[1]
  third = i128(weights[2]) * heights[2]
  if two > -third { 1 } else if two < -third { -1 } else { 0 }
}

spec fn is_convex(a: Point, b: Point, c: Point, d: Point) -> Bool {
  turn(a, b, c) > 0 and turn(b, c, d) > 0 and turn(c, d, a) > 0 and turn(d, a, b) > 0
}

// Of the two diagonals of four holes, exactly one is allowed, whichever hole we start from.
pub proof fn one_diagonal_wins(a: Hole, b: Hole, c: Hole, d: Hole) {
  require is_convex(a.at, b.at, c.at, d.at)

  claim rules_out(a, b, c, d) != rules_out(b, c, d, a)
  claim rules_out(a, b, c, d) == rules_out(b, c, a, d)

  // Starting from the next hole changes the sign of both sums.
  prove circle_sum(a.at, b.at, c.at, d.at) == -circle_sum(b.at, c.at, d.at, a.at)

  // This is the one that breaks a tie on the circle.
  prove thickness_sum(a, b, c, d) == -thickness_sum(b, c, d, a)
  prove turn(d.at, b.at, c.at) > 0 and turn(d.at, c.at, a.at) < 0 and turn(d.at, a.at, b.at) > 0

  // The weights have the same signs when we start from the next hole.
  prove turn(a.at, c.at, d.at) > 0 and turn(a.at, d.at, b.at) < 0 and turn(a.at, b.at, c.at) > 0
}

spec fn circle_sum(p: Point, q: Point, r: Point, s: Point) -> Int {
  turn(s, q, r) * squared_distance(s, p)
    + turn(s, r, p) * squared_distance(s, q)
    + turn(s, p, q) * squared_distance(s, r)
}

spec fn thickness_sum(a: Hole, b: Hole, c: Hole, d: Hole) -> Int {
  turn(d.at, b.at, c.at) * (a.thickness - d.thickness)
    + turn(d.at, c.at, a.at) * (b.thickness - d.thickness)
    + turn(d.at, a.at, b.at) * (c.thickness - d.thickness)
}

test "arithmetic goes on past 128 bits, and comes back" (a: i128, b: i128, c: i128) {
  (x, y, z) = (Whole(a), Whole(b), Whole(c))
  expect x.plus(y).times(z) == x.times(z).plus(y.times(z))
  expect x.times(y).plus(z).minus(y.times(x)).to_i128() == c
  expect x.times(y).sign() == Int(a.sign() * b.sign())
  if b > 0 {
    expect x.times(y).minus(Whole(1)).floor_div(y) == x.minus(Whole(1))
  }
}

test "a root is rounded down, on both sides of a square" (a: i128) {
  root = Whole(a).squared().plus(Whole(1)).floor_root()
  next = root.plus(Whole(1))
  expect next.squared().floor_root() == next
  expect next.squared().minus(Whole(1)).floor_root() == root
}

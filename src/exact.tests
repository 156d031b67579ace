import random

fn number(plain: i128, multiple: i128, square: i128, divisor: i128) -> Exact {
  Exact.root_of(Whole(square)).scaled(Whole(multiple)).plus(Exact(plain)).over(Whole(divisor))
}

// Small numbers often tie, and those that don't are much further apart than a float's error.
fn drawn(edit rng: random.Rng, square: Int) -> (Exact, F64) {
  (plain, multiple, divisor) = (rng.below(9) - 4, rng.below(7) - 3, [-2, 1, 2, 3][rng.below(4)])
  float = (F64(plain) + F64(multiple) * F64(square).sqrt()) / F64(divisor)
  (number(plain, multiple, square, divisor), float)
}

fn float_sign(x: F64) -> Int {
  if x.abs() < 1e-9 { 0 } else if x < 0.0 { -1 } else { 1 }
}

test "numbers compare and round as floats do, whatever their roots" (seed: u64) {
  var rng = random.new(seed)
  for _ in 0..20 {
    (first, second) = (rng.below(10), rng.below(10))
    (a, x) = drawn(edit rng, first)
    (b, y) = drawn(edit rng, second)
    expect a.compare(b) == float_sign(x - y) and a.sign() == float_sign(x)
    expect a.floor() == Whole(x.floor().to_int() else panic("it's small"))
    expect a.ceiling() == Whole(x.ceil().to_int() else panic("it's small"))
  }
}

test "sums and products are those of floats" (seed: u64) {
  var rng = random.new(seed)
  square = rng.below(10)
  (a, x) = drawn(edit rng, square)
  (b, y) = drawn(edit rng, square)
  for (exact, float) in [(a.plus(b), x + y), (a.minus(b), x - y), (a.times(b), x * y)] {
    millionths = exact.scaled(Whole(1_000_000)).floor().to_i128() else panic("it's small")
    expect (F64(millionths) - float * 1e6).abs() < 1.001
  }
}

test "numbers that no float could tell apart are ordered, and equal ones tie" {
  large: i128 = 1_000_000_000_000_000_000
  expect number(0, 1, large * large + 1, 1).compare(Exact(large)) == 1
  expect number(0, 1, large * large - 1, 1).floor() == Whole(large - 1)
  expect number(1, large, 8, 2).compare(number(1, 2 * large, 2, 2)) == 0
  expect number(0, large, large * large + 1, 1).compare(number(0, large, large * large + 2, 1))
    == -1
}

test "a half rounds to the even number" {
  expect [-3, -1, 1, 3, 5].map(n => number(n, 0, 0, 2).nearest())
    == [-2, 0, 0, 2, 2].map(n => Whole(n))
  expect number(0, -1, 7, 1).nearest() == Whole(-3)
}

expect number(1, 2, 9, -2).to_ratio() == (-7, 2)
expect number(1, 2, 8, 2).to_ratio() is none

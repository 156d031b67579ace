// Exact numbers that have a square root in them.
//
// The edge of a slanting leg's strip, and the arc at a bend, pass through few rational points.
// These numbers can still say whether two stretches touch, and whether two estimates tie.
import ./whole { Whole }

// (plain + multiple * √square) / divisor, where the divisor is positive. Two numbers can be added
// or multiplied unless they have different roots, and any two can be compared.
pub type Exact { plain: Whole, multiple: Whole, square: Whole, divisor: Whole }

const zero = Whole(0)
const one = Whole(1)

pub fn Exact.new(number: i128) -> Exact { Exact.of(Whole(number)) }

pub fn Exact.of(take number: Whole) -> Exact {
  Exact { plain: number, multiple: zero, square: zero, divisor: one }
}

pub fn Exact.root_of(take square: Whole) -> Exact {
  root = square.floor_root()
  if root.squared() == square { return Exact.of(root) }
  Exact { plain: zero, multiple: one, square, divisor: one }
}

fn Exact.is_rational(self) -> Bool { @multiple.sign() == 0 }

fn Exact.shared_square(self, other: Exact) -> Whole {
  require @is_rational() or other.is_rational() or @square == other.square

  if @is_rational() { other.square } else { @square }
}

pub fn Exact.plus(self, other: Exact) -> Exact {
  square = @shared_square(other)
  if @divisor == other.divisor {
    (plain, multiple) = (@plain.plus(other.plain), @multiple.plus(other.multiple))
    return Exact { plain, multiple, square, divisor: @divisor }
  }

  Exact {
    plain: @plain.times(other.divisor).plus(other.plain.times(@divisor)),
    multiple: @multiple.times(other.divisor).plus(other.multiple.times(@divisor)),
    square,
    divisor: @divisor.times(other.divisor),
  }
}

pub fn Exact.minus(self, other: Exact) -> Exact { @plus(other.scaled(Whole(-1))) }

pub fn Exact.times(self, other: Exact) -> Exact {
  square = @shared_square(other)
  Exact {
    plain: @plain.times(other.plain).plus(@multiple.times(other.multiple).times(square)),
    multiple: @plain.times(other.multiple).plus(@multiple.times(other.plain)),
    square,
    divisor: @divisor.times(other.divisor),
  }
}

pub fn Exact.scaled(self, factor: Whole) -> Exact {
  Exact { ..self, plain: @plain.times(factor), multiple: @multiple.times(factor) }
}

pub fn Exact.over(self, divisor: Whole) -> Exact {
  require divisor.sign() != 0

  if divisor.sign() < 0 { return @scaled(Whole(-1)).over(divisor.negated()) }
  Exact { ..self, divisor: @divisor.times(divisor) }
}

pub fn Exact.sign(self) -> Int {
  sign_of_sum(@plain.sign(), @multiple.sign(), () => {
    @plain.squared().minus(@multiple.squared().times(@square)).sign()
  })
}

// Where two terms pull opposite ways, the one with the larger square wins.
fn sign_of_sum(first: Int, second: Int, compare_squares: fn() -> Int) -> Int {
  if first == 0 { second } else if first != -second { first } else { first * compare_squares() }
}

// The sign of this number less the other.
pub fn Exact.compare(self, other: Exact) -> Int {
  if @is_rational() or other.is_rational() or @square == other.square {
    return @minus(other).sign()
  }

  // The difference is `rest` less the other's root, and squaring each leaves just one root.
  rest = @scaled(other.divisor).minus(Exact.of(other.plain))
  sign_of_sum(rest.sign(), -other.multiple.sign(), () => {
    rest.times(rest).minus(Exact.of(other.multiple.squared().times(other.square))).sign()
  })
}

pub fn Exact.floor(self) -> Whole {
  if @is_rational() { return @plain.floor_div(@divisor) }

  // The root is never whole, since `root_of` takes out those that are.
  size = @multiple.squared().times(@square).floor_root()
  below = if @multiple.sign() > 0 { size } else { Whole(-1).minus(size) }
  @plain.plus(below).floor_div(@divisor)
}

pub fn Exact.ceiling(self) -> Whole { @scaled(Whole(-1)).floor().negated() }

// The nearest whole number, or the even one in a tie.
pub fn Exact.nearest(self) -> Whole {
  raised = @plus(Exact(1).over(Whole(2)))
  above = raised.floor()
  is_tie = raised.compare(Exact.of(above)) == 0
  if is_tie { above.floor_div(Whole(2)).times(Whole(2)) } else { above }
}

// The numerator and the positive denominator, if it has them and they fit.
pub fn Exact.to_ratio(self) -> (i128, i128)? {
  if @is_rational() { (try @plain.to_i128(), try @divisor.to_i128()) } else { none }
}

pub fn least(numbers: [Exact]) -> Exact? { furthest(numbers, -1) }
pub fn greatest(numbers: [Exact]) -> Exact? { furthest(numbers, 1) }

fn furthest(numbers: [Exact], sign: Int) -> Exact? {
  var best = 0
  for i in 1..numbers.size {
    if numbers[i].compare(numbers[best]) == sign { best = i }
  }

  numbers.get(best)
}

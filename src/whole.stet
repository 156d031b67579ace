// Whole numbers of any size. Most surveys never need more than 128 bits, and those are kept without
// allocating.
import big { Integer }

pub type Whole = small(i128) | large(Frozen<Integer>)

pub spec fn Whole.value(self) -> Int {
  match self {
    :small(number) => number
    :large(number) => number.value.value()
  }
}

pub fn Whole.new(number: i128) -> Whole { :small(number) }

fn narrowed(take number: Integer) -> Whole {
  claim result.value() == (old number).value()

  if number.to_i128() is some(fits) { :small(fits) } else { :large(Frozen.of(number)) }
}

fn Whole.widened(self) -> Integer {
  claim result.value() == @value()

  match self {
    :small(number) => Integer.from_i128(number)
    :large(number) => number.value
  }
}

pub fn Whole.to_i128(self) -> i128? {
  if self is :small(number) { number } else { none }
}

// This is for a number that's known to fit.
pub fn Whole.as_int(self) -> Int { Int(@to_i128() else panic("it fits in an Int")) }

pub fn Whole.sign(self) -> Int {
  claim result == if @value() < 0 { -1 } else if @value() == 0 { 0 } else { 1 }

  match self {
    :small(number) => Int(number.sign())
    :large(number) => number.value.sign()
  }
}

pub fn Whole.plus(self, other: Whole) -> Whole {
  claim result.value() == @value() + other.value()

  if self is :small(a) and other is :small(b) and a.checked_add(b) is some(sum) {
    return :small(sum)
  }

  narrowed(@widened().add(other.widened()))
}

pub fn Whole.minus(self, other: Whole) -> Whole {
  claim result.value() == @value() - other.value()

  if self is :small(a) and other is :small(b) and a.checked_sub(b) is some(rest) {
    return :small(rest)
  }

  narrowed(@widened().sub(other.widened()))
}

pub fn Whole.times(self, other: Whole) -> Whole {
  claim result.value() == @value() * other.value()

  if self is :small(a) and other is :small(b) and a.checked_mul(b) is some(product) {
    return :small(product)
  }

  narrowed(@widened().mul(other.widened()))
}

pub fn Whole.negated(self) -> Whole { Whole(0).minus(self) }
pub fn Whole.squared(self) -> Whole { @times(self) }

// The quotient, rounded down.
pub fn Whole.floor_div(self, divisor: Whole) -> Whole {
  require divisor.sign() > 0

  claim result.value() * divisor.value() <= @value() < (result.value() + 1) * divisor.value()

  if self is :small(a) and divisor is :small(b) { return :small(a.floor_div(b)) }
  division = @widened().div_rem_floor(divisor.widened()) else panic("the divisor isn't 0")
  narrowed(division.quotient)
}

// The square root, rounded down.
pub fn Whole.floor_root(self) -> Whole {
  require @sign() >= 0

  if self is :small(number) and number <= Int.max_value() { return :small(Int(number).isqrt()) }
  narrowed(@widened().magnitude.sqrt().to_integer())
}

// Exact places along one straight leg of the road, and the spans between them.
must only panic explicitly

// How far along a leg a place is, from 0 at its start to 1 at its end. It needn't be in lowest
// terms, so `==` doesn't tell whether two places are the same.
pub data Fraction { part: i128, whole: i128 } where 0 <= part <= whole, whole > 0

pub const leg_start = Fraction { part: 0, whole: 1 }
pub const leg_end = Fraction { part: 1, whole: 1 }

pub fn Fraction.is_before(self, other: Fraction) -> Bool {
  claim result == not other.is_at_most(self)

  if @whole <= Int.max_value() and other.whole <= Int.max_value() {
    return @part * other.whole < other.part * @whole
  }

  // Rounding down doesn't change whether a number is below a whole one.
  scaled = other.whole.mul_div(@part, @whole, :floor) else never
  scaled < other.part
}

// The whole number that's this far along the way from `from` to `to`.
pub fn Fraction.between(self, from: i128, to: i128, rounding: Round) -> i128 {
  require -(1 << 120) <= from <= 1 << 120, -(1 << 120) <= to <= 1 << 120

  spec exact = from * (@whole - @part) + to * @part
  claim min(from, to) <= result <= max(from, to)
  claim if rounding is :floor { result * @whole <= exact < (result + 1) * @whole }
  claim if rounding is :ceiling { (result - 1) * @whole < exact <= result * @whole }

  step = (to - from).mul_div(@part, @whole, rounding) else panic("a share always fits")
  from.checked_add(step) else panic("it's between the ends")
}

pub spec fn Fraction.is_at_most(self, other: Fraction) -> Bool {
  opaque
  @part * other.whole <= other.part * @whole
}

pub proof fn order_is_transitive() {
  claim every a: Fraction, b: Fraction, c: Fraction {
    if a.is_at_most(b) and b.is_at_most(c) { a.is_at_most(c) }
  }

  claim every a: Fraction, b: Fraction { a.is_at_most(b) or b.is_at_most(a) }
  claim every a: Fraction { leg_start.is_at_most(a) and a.is_at_most(leg_end) }
}

// A span includes both of its ends, which may be one place.
pub data Span { from: Fraction, to: Fraction }

pub spec fn Span.has(self, place: Fraction) -> Bool {
  @from.is_at_most(place) and place.is_at_most(@to)
}

// Whether the place is in the span, and is neither of its ends.
pub spec fn Span.surrounds(self, place: Fraction) -> Bool {
  not place.is_at_most(@from) and not @to.is_at_most(place)
}

pub spec fn is_in(span: Span?, place: Fraction) -> Bool { span is some(found) and found.has(place) }

pub fn Span.overlap(self, other: Span) -> Span? {
  claim if result is some(span) { span.from.is_at_most(span.to) }
  claim every place: Fraction { is_in(result, place) == (@has(place) and other.has(place)) }
  claim if result is some(span) {
    (span.from == @from or span.from == other.from) and (span.to == @to or span.to == other.to)
  }

  proof order_is_transitive()
  from = if @from.is_before(other.from) { other.from } else { @from }
  to = if other.to.is_before(@to) { other.to } else { @to }
  if to.is_before(from) { none } else { Span { from, to } }
}

// This is room for an area times a thickness, several times over.
pub type Height = i128 where -(1 << 90) <= it <= 1 << 90

// A quantity that changes evenly from the start of a leg to its end.
pub data Ramp { start: Height, end: Height }

// The ramp's value at a place, times that place's `whole`.
pub spec fn Ramp.at(self, place: Fraction) -> Int {
  @start * (place.whole - place.part) + @end * place.part
}

pub fn Ramp.where_not_negative(self) -> Span? {
  claim every place: Fraction { is_in(result, place) == (@at(place) >= 0) }

  // The span only ends before the leg does where the ramp is zero.
  claim if result is some(span) {
    every place: Fraction {
      if @at(place) > 0 {
        (span.from == leg_start or not place.is_at_most(span.from))
          and (span.to == leg_end or not span.to.is_at_most(place))
      }
    }
  }

  match (@start >= 0, @end >= 0) {
    (true, true) => Span { from: leg_start, to: leg_end }
    (true, false) => Span { from: leg_start, to: Fraction { part: @start, whole: @start - @end } }
    (false, true) => Span { from: Fraction { part: -@start, whole: @end - @start }, to: leg_end }
    (false, false) => none
  }
}

pub fn Ramp.where_zero(self) -> Span? {
  claim every place: Fraction { is_in(result, place) == (@at(place) == 0) }

  (try @where_not_negative()).overlap(try Ramp { start: -@start, end: -@end }.where_not_negative())
}

pub proof fn stays_above_zero(start: Int, end: Int, ends: Span, place: Fraction) {
  require start * (ends.from.whole - ends.from.part) + end * ends.from.part >= 0
  require start * (ends.to.whole - ends.to.part) + end * ends.to.part >= 0
  require ends.has(place)

  claim start * (place.whole - place.part) + end * place.part >= 0
}

// A later place is never nearer to the start of the road.
part of road

pub proof fn Road.distance_grows(self, first: Place, second: Place, tenths: Int) {
  require first.is_at_most(second), second.leg < @legs.size

  claim if @has_passed(first, tenths) { @has_passed(second, tenths) }
  claim if @is_within(second, tenths) { @is_within(first, tenths) }

  (a, b, c, d) =
    (@starts[first.leg], @starts[first.leg + 1], @starts[second.leg], @starts[second.leg + 1])
  @starts_grow(first.leg, first.leg + 1)
  @starts_grow(second.leg, second.leg + 1)
  mark = tenths * fine
  if first.leg == second.leg {
    is_further(10 * a.low, 10 * b.low, first.along, second.along, mark)
    is_further(10 * a.high, 10 * b.high, first.along, second.along, mark)
  } else {
    @starts_grow(first.leg + 1, second.leg)
    span.order_is_transitive()
    is_further(10 * a.low, 10 * b.low, first.along, leg_end, mark)
    is_further(10 * c.low, 10 * d.low, leg_start, second.along, mark)
    is_further(10 * a.high, 10 * b.high, first.along, leg_end, mark)
    is_further(10 * c.high, 10 * d.high, leg_start, second.along, mark)
  }
}

proof fn Road.starts_grow(self, first: Int, last: Int) {
  require 0 <= first <= last <= @legs.size
  decreases last - first

  claim @starts[first].low <= @starts[last].low and @starts[first].high <= @starts[last].high

  if first < last {
    @starts_grow(first, last - 1)
    prove measures(@legs[last - 1], @starts[last - 1], @starts[last])
  }
}

proof fn is_further(start: Int, end: Int, first: Fraction, second: Fraction, mark: Int) {
  require start <= end, first.is_at_most(second)

  spec near = start * (first.whole - first.part) + end * first.part
  spec far = start * (second.whole - second.part) + end * second.part
  claim if mark * first.whole <= near { mark * second.whole <= far }
  claim if far <= mark * second.whole { near <= mark * first.whole }

  prove (end - start) * (second.part * first.whole - first.part * second.whole) >= 0
  prove near * second.whole <= far * first.whole
}

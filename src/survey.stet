// The crew's readings, in a form that doesn't depend on the order they were written in.
must only panic explicitly

import time { Date }
import ./geometry { Point }

// A kilometer of ice, in millimeters. The exact arithmetic needs some bound.
pub const max_thickness = 1_000_000

pub type Thickness = Int where 0 <= it <= max_thickness, "must be between 0 and 1,000,000"

// Holes are ordered by position, and then by thickness.
pub data Hole { at: Point, thickness: Thickness }
pub Hole is Ordered

// These are ordered by position, then by date, and then by thickness.
pub data DatedReading { at: Point, date: Date, thickness: Thickness }
pub DatedReading is Ordered

// Which reading counts at a position that was drilled more than once. The summary prints its name.
pub type Choice = thinnest | latest

// One hole for each position that was drilled, from west to east.
pub type Survey {
  pub readonly holes: List<Hole>,
  pub readonly reading_count: Size,
  pub readonly choice: Choice,
}
  claim every i in 0..@holes.size {
    every j in i + 1..@holes.size { @holes[i].at < @holes[j].at }
  }

// If a position was drilled more than once, its thinnest reading counts.
pub fn Survey.new(readings: [Hole]) -> Survey {
  claim every hole in result.holes { readings.has(hole) }
  claim every reading in readings { stands_for(result.holes, reading) }
  claim result.reading_count == readings.size and result.choice is :thinnest

  sorted = readings.sorted()
  var holes = List<Hole>()
  for done, reading in sorted {
    invariant every hole in holes { sorted[..done].has(hole) }

    is_repeat = holes.last() is some(last) and last.at == reading.at
    if not is_repeat { holes.push(reading) }
  }

  Survey { holes, reading_count: readings.size, choice: :thinnest }
}

// A position's days are all of one season, unless a year was mistyped.
const max_days_apart = 180

pub data DatesFarApart { at: Point, earliest: Date, latest: Date }

pub DatesFarApart is Shown {
  fn text(self) -> Text {
    "the dates at ({@at.x}, {@at.y}) run from {@earliest} to {@latest},"
      + " which is more than {max_days_apart} days (check the years)"
  }
}

// Only a position's latest day counts. If that day has several readings, nothing but the order of
// the rows says which came last, so the thinnest of them counts.
pub fn Survey.of_latest(readings: [DatedReading]) -> Survey {
  claim succeeds == has_close_dates(readings)
  claim if succeeds {
    result.reading_count == readings.size and result.choice is :latest
  }

  // Each hole has a reading that was really taken there, and that no later day's has replaced.
  claim if succeeds {
    every hole in result.holes {
      any reading in readings {
        reading.at == hole.at
          and reading.thickness == hole.thickness
          and is_current(reading, readings)
      }
    }
  }

  // No position is lost, and a thin reading is only ever hidden by one from a later day.
  claim if succeeds {
    every reading in readings {
      any hole in result.holes {
        hole.at == reading.at
          and (hole.thickness <= reading.thickness or not is_current(reading, readings))
      }
    }
  }

  // Whatever replaces a reading was taken in the same season.
  claim if succeeds {
    every reading in readings {
      any hole in result.holes {
        any source in readings {
          hole == Hole { at: reading.at, thickness: source.thickness }
            and source.at == reading.at
            and source.date.day_number() - reading.date.day_number() <= 180
            and is_current(source, readings)
        }
      }
    }
  }

  sorted = readings.sorted()
  check_dates(sorted)
  kept = latest_readings(sorted)
  holes = kept.map(each => Hole { at: each.at, thickness: each.thickness })

  // The hole that stands for a reading is the one that's made from what outranks it.
  prove every reading in readings {
    any i in 0..kept.size { outranks(kept[i], reading) and holes[i].at == reading.at }
  }

  prove every each in kept { readings.has(each) and is_current(each, readings) }
  Survey { holes, reading_count: readings.size, choice: :latest }
}

fn latest_readings(sorted: [DatedReading]) -> List<DatedReading> {
  proved require sorted.is_sorted()
  claim every each in result { sorted.has(each) and is_current(each, sorted) }
  claim every i in 0..result.size {
    every j in i + 1..result.size { result[i].at < result[j].at }
  }

  claim every seen in sorted {
    any each in result { outranks(each, seen) }
  }

  var kept = List<DatedReading>()
  for done, reading in sorted {
    invariant every each in kept { sorted[..done].has(each) }
    invariant every i in 0..kept.size {
      every j in i + 1..kept.size { kept[i].at < kept[j].at }
    }

    invariant every seen in sorted[..done] {
      any each in kept { outranks(each, seen) }
    }

    if kept.last() is some(last) and last.at == reading.at {
      if last.date < reading.date { kept[kept.size - 1] = reading }
    } else {
      kept.push(reading)
    }
  }

  kept
}

// Refuses the first position whose days are too far apart.
fn check_dates(sorted: [DatedReading]) {
  proved require sorted.is_sorted()
  claim succeeds == has_close_dates(sorted)

  var first = 0
  for done, reading in sorted {
    invariant first <= done
    invariant every i in 0..first { sorted[i].at < sorted[first].at }
    invariant every i in first..done { sorted[i].at == sorted[first].at }
    invariant every i in 0..done, j in 0..done { are_close(sorted[i], sorted[j]) }

    if reading.at != sorted[first].at { first = done }
    earliest = sorted[first].date
    if time.days_between(earliest, reading.date) > max_days_apart {
      last = sorted.last_where(each => each.at == reading.at) else panic("this reading is there")
      fail DatesFarApart { at: reading.at, earliest, latest: last.date }
    }
  }
}

spec fn has_close_dates(readings: [DatedReading]) -> Bool {
  every one in readings, other in readings { are_close(one, other) }
}

spec fn are_close(one: DatedReading, other: DatedReading) -> Bool {
  one.at != other.at or other.date.day_number() - one.date.day_number() <= 180
}

spec fn stands_for(holes: [Hole], reading: Hole) -> Bool {
  any hole in holes {
    hole.at == reading.at and hole.thickness <= reading.thickness
  }
}

spec fn is_current(reading: DatedReading, readings: [DatedReading]) -> Bool {
  every other in readings {
    other.at != reading.at or other.date.day_number() <= reading.date.day_number()
  }
}

spec fn outranks(one: DatedReading, other: DatedReading) -> Bool {
  one.at == other.at
    and (other.date < one.date or (other.date == one.date and one.thickness <= other.thickness))
}

// Everything else is worked out from a Survey, so this is why order never matters.
pub proof fn order_is_ignored(readings: [Hole], shuffled: [Hole]) {
  require is_permutation(readings, shuffled)
  claim Survey(readings) == Survey(shuffled)
}

pub proof fn dated_order_is_ignored(readings: [DatedReading], shuffled: [DatedReading]) {
  require is_permutation(readings, shuffled)
  claim (Survey.of_latest(readings) fails) == (Survey.of_latest(shuffled) fails)
  claim if Survey.of_latest(readings) returns one { Survey.of_latest(shuffled) == one }
}

import random
import ./samples { dated, hole, in_random_seasons, not_replaced, on_random_days, scatter }

test "holes are sorted, and the thinnest reading at a position counts" {
  readings = [hole(5, 0, 40), hole(0, 9, 50), hole(5, 0, 30), hole(0, -1, 60), hole(5, 0, 35)]
  expect Survey(readings).holes == [hole(0, -1, 60), hole(0, 9, 50), hole(5, 0, 30)]
}

expect Survey([]).holes.is_empty()
expect Survey.of_latest([]).holes.is_empty()

test "the latest reading counts, thicker or thinner, and a lone one stays however old" {
  readings = [
    dated(hole(5, 0, 20), "2026-12-28"),
    dated(hole(5, 0, 35), "2027-01-04"),
    dated(hole(0, 9, 30), "2027-02-01"),
    dated(hole(0, 9, 50), "2027-01-31"),
    dated(hole(5, 1, 10), "1999-03-01"),
  ]
  expect Survey.of_latest(readings).holes == [hole(0, 9, 30), hole(5, 0, 35), hole(5, 1, 10)]
}

test "of several readings on the latest day, the thinnest counts, wherever its row is" {
  var readings = [45, 60].map(thickness => dated(hole(0, 0, thickness), "2027-01-04"))
  readings.insert(each(0..=2), dated(hole(0, 0, 38), "2027-01-04"))
  readings.insert(each(0..=3), dated(hole(0, 0, 20), "2027-01-03"))
  expect Survey.of_latest(readings).holes == [hole(0, 0, 38)]
}

test "the holes are those of a survey that never had the replaced readings" (seed: u64) {
  var rng = random.new(seed)
  holes = scatter(edit rng, each(5, 40), 3, 6)
  readings = in_random_seasons(edit rng, holes)
  expect Survey.of_latest(readings).holes == Survey(not_replaced(readings)).holes
}

test "a position's days may be 180 apart and no more, and a leap day is one of them" {
  (earliest, last_allowed, too_late) =
    each(("2026-11-01", "2027-04-30", "2027-05-01"), ("2027-11-01", "2028-04-29", "2028-04-30"))
  first = dated(hole(0, 0, 20), earliest)
  expect Survey.of_latest([first, dated(hole(0, 0, 60), last_allowed)]).holes == [hole(0, 0, 60)]
  expect Survey.of_latest([first, dated(hole(0, 0, each(9, 60)), too_late)]) fails DatesFarApart {
    ..,
  }
}

test "a refusal gives the first such position, with its earliest and latest days" (seed: u64) {
  var rng = random.new(seed)
  holes = scatter(edit rng, each(3, 20), 2, 6)
  readings = on_random_days(edit rng, holes)
  for at in Survey(holes).holes.map(each => each.at) {
    days = readings.filter(each => each.at == at).map(each => each.date).sorted()
    (earliest, latest) = (days[0], days[days.size - 1])
    if latest.start_of_day() - earliest.start_of_day() <= 24h * 180 { continue }
    _ = Survey.of_latest(readings) catch refusal {
      expect refusal == DatesFarApart { at, earliest, latest }
      return
    }

    panic("the dates at {at} were accepted")
  }

  expect Survey.of_latest(readings).holes == Survey(not_replaced(readings)).holes
}

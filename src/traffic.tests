import random
import ./calendar { Shift }
import ./shop

// Day 0 was a Thursday, so its hour 1 is slot 73. The basket at time 10 is before opening.
fn sample() -> Traffic {
  calendar = Calendar {
    shifts: [Shift { days: :date(0), opens: 3600, closes: 20_000 }],
    outages: [],
  }

  Traffic([3700, 10, 3600, 3700, 11_000, 11_500], calendar)
}

test "baskets are grouped by the hour of the week" {
  expect sample().hours.map(hour => (hour.slot, hour.baskets.size())) == [(73, 3), (75, 2)]
  positions = [10, 3700, 11_000].map(time => sample().position_of(time))
  expect positions.map(found => found.map(position => sample().hour_at(position))) == [none, 0, 1]
}

test "a span takes in only its own baskets" {
  span = Span { from: 3600, to: 11_500 }
  var shares = [10.0; hours_per_week]
  shares[73] = 1.0
  expect sample().hours_beginning_in(span) == Range { first: 1, end: 2 }
  expect sample().weigh(sample().range_of(span), shares) == 12.0
}

test "spans overlap where both last, and one without an end lasts on" {
  ongoing = Span { from: 5, to: none }
  expect ongoing.overlap(Span { from: 0, to: 9 }) == Span { from: 5, to: 9 }
  expect ongoing.overlap(Span { from: 7, to: none }) == Span { from: 7, to: none }
  expect ongoing.overlap(Span { from: 0, to: 5 }) == none
}

fn week_of(days: [Int]) -> Int {
  Traffic(days.map(day => shop.at(day, 12)), shop.opening_hours()).baskets_per_week
}

test "a week's traffic takes in the days with none, but not whole weeks of them" {
  expect week_of([0, 1, 2]) == 7
  expect week_of([0, 1, 2, 3, 4, 7, 8, 9, 10, 13]) == 5
  expect week_of([0, 1, 2, 3, 4, 707, 708, 709, 710, 713]) == 5
  expect week_of([0, 7, 14]) == 2 and week_of([0, 8, 16]) == 7
  expect week_of([]) == 0
}

test "traffic without some periods is what it would be if they were outages" (seed: u32) {
  var rng = random.new(seed)
  times = List.filled_by(rng.below(300), _ => Time(shop.at(rng.below(28)) + 900 * rng.below(96)))
  outages = List.filled_by(rng.below(5), _ => {
    from = shop.at(rng.below(28)) + 900 * rng.below(96)
    Period { from, to: from + 900 * rng.below([4, 96, 2000][rng.below(3)]) }
  })

  rest = Traffic(times, shop.opening_hours()).without(outages)
  expected = Traffic(times, Calendar { ..shop.opening_hours(), outages })
  expect rest.hours.value == expected.hours.value
  expect rest.baskets_per_week == expected.baskets_per_week
  for at in 0..=times.size { expect rest.times.get(at) == expected.times.get(at) }
}

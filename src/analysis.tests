import ./shop { at, baskets, entry, goods, opening_hours }
import ./traffic { Span }

fn store_of(day_count: Int, take products: List<Product>) -> Store {
  times = baskets(day_count).map(basket => basket.time)
  Store { products, baskets: times, calendar: opening_hours(), substitutes: [] }
}

// From 360 purchases a day down to five. Each divides an hour or is a prime, so that no hour of the
// day is passed over.
const periods = [1, 2, 5, 7, 13, 30, 47, 71]

type Percent = Int where 0 <= it <= 100

test "a steady seller's gap of thirty purchases or more is found, wherever it falls" (
  pace: u8,
  length: Percent,
  place: Percent,
) {
  set_time_limit(120s)
  period = periods[pace % 8]
  all = baskets(28)
  purchases = all.size.ceil_div(period)
  missed = 30 + (purchases / 3 - 30) * length / 100
  first = (purchases - missed) * place / 100
  tea = goods(28, [entry(at(0), :count, 99_999)], b => {
    b.number % period == 0 and not (first <= b.number / period < first + missed)
  })

  [finding] =
    analyze(store_of(28, [tea]), episodes.usual_odds).findings else panic("there's one finding")
  expect finding.silence.span == Span {
    from: all[max(first - 1, 0) * period].time,
    to: all.get((first + missed) * period).map(basket => basket.time),
  }

  // The hour in which the gap began is learned from, as one of four or more like it.
  error = finding.lost_purchases - missed
  expect -(2 + missed / 20 + 30 / period / 4) <= error <= 2 + missed / 20
}

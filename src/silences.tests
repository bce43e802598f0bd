import ./book { Entry, Kind }
import ./calendar { Calendar, Shift }
import ./period { Period }
import ./promotion { Promotion }

// Day 0 is open from second 100 to second 200, with an outage from 150 to 160. A basket passes
// every second, even outside those hours.
fn steady_traffic() -> Traffic {
  calendar = Calendar {
    shifts: [Shift { days: :date(0), opens: 100, closes: 200 }],
    outages: [Period { from: 150, to: 160 }],
  }

  Traffic(List.filled_by(300, second => Time(299 - second)), calendar)
}

fn silences_of(entries: [(Time, Kind)]) -> List<(Time, Time?, Size)> {
  book = Book(entries.map(((time, kind)) => Entry { time, kind, units: 1 }))
  all_silences(book, steady_traffic()).map(s => (s.span.from, s.span.to, s.baskets))
}

test "a silence counts only the baskets of trading time" {
  expect silences_of([(140, :sale), (170, :sale)]) == [(140, 170, 19), (170, none, 29)]
}

test "a sale ends a silence even in an outage or after hours, and a return doesn't" {
  expect silences_of([(140, :sale), (145, :customer_return), (155, :sale), (250, :sale)])
    == [(140, 155, 9), (155, 250, 40), (250, none, 0)]
}

test "the first silence begins when there are goods to sell, and traffic to buy them" {
  expect silences_of([(120, :delivery), (130, :sale)])[0] == (120, 130, 9)
  expect silences_of([(5, :count), (130, :sale)])[0] == (100, 130, 29)
  expect silences_of([(130, :sale), (140, :delivery)])[0] == (130, none, 59)
  expect silences_of([]).is_empty()
}

test "a count of none doesn't begin the first silence" {
  book =
    Book([Entry { time: 110, kind: :count, units: 0 }, Entry { time: 130, kind: :sale, units: 1 }])
  expect all_silences(book, steady_traffic()).map(silence => silence.span.from) == [130]
}

fn long_lengths(lengths: [Size]) -> List<Size> {
  all = lengths.map(baskets => Silence { span: Span { from: 0, to: none }, baskets })
  long_silences(all, Yardstick { usual: all, promoted: [] }, steady_traffic())
    .map(silence => silence.baskets)
}

test "a silence is long at eight times the usual, once there are ten to compare" {
  expect long_lengths([9, 9, 9, 9, 9, 9, 9, 9, 79, 80]) == [80]
  expect long_lengths([9, 9, 9, 9, 9, 9, 9, 9, 9999]).is_empty()
  expect long_lengths([9, 9, 9, 9, 9, 80, 80, 80, 80, 80]).is_empty()
}

// A product that's promoted from second 110 to second 150, and sold at these times.
fn promoted_goods(sales: [Time]) -> Product {
  Product {
    name: "tea",
    book: Book(sales.map(time => Entry { time, kind: :sale, units: 1 })),
    purchases: sales,
    promotions: [Promotion { period: Period { from: 110, to: 150 } }],
  }
}

test "a promotion has the parts of silences that fell in it, and the usual ones pass over it" {
  yardstick = Yardstick(promoted_goods([101, 105, 113, 120, 145, 170]), steady_traffic())
  expect yardstick.promoted[0].silences.map(silence => silence.baskets) == [3, 6, 24, 4]
  expect yardstick.usual.map(silence => silence.baskets) == [3, 4 + 10, 29]
}

test "only a silence's part in a promotion can be long for it, and that takes ten to compare" {
  (first, last, is_found) = each((133, 141, true), (134, 141, false), (134, 142, false))
  tea = promoted_goods([Time(101)][..] + List.filled_by(last - first + 1, n => Time(first + n)))
  traffic = steady_traffic()
  long = long_silences(all_silences(tea.book, traffic), Yardstick(tea, traffic), traffic)
  expect long.any(silence => silence.span.from == last) == is_found
  expect can_be_judged(tea, traffic) == (last - first >= 8)
}

import ./history { history_of }
import ./product { Product }
import ./shop { at, days, entry, footfall, goods }
import ./book

// The purchases that are expected in a span of a shop with eight weeks of records.
fn expected(product: Product, span: Span) -> F64 {
  traffic = footfall(56)
  Demand.around(history_of(product, traffic), span, traffic).expected(span, traffic).round()
}

test "a silence doesn't lower the share that it's judged by" {
  tea = goods(56, [], b => b.number % 10 == 0 and not (20 <= b.day < 40))
  expect expected(tea, days(20, 40)) == 720.0
}

test "the hours and weekdays on which a product sells are learned" {
  rolls = goods(56, [], b => b.hour < 11 and b.number % 3 == 0)
  expect expected(rolls, Span { from: at(30, 11), to: at(30, 20) }) == 0.0
  expect expected(rolls, Span { from: at(30), to: at(30, 11) }) == 30.0

  cake = goods(56, [], b => b.day % 7 == 5 and b.number % 10 == 0)
  expect expected(cake, days(28, 33)) <= 2.0 and expected(cake, days(33, 34)) >= 33.0
}

test "hours that bursts happened to miss don't raise what's expected of the others" {
  (traffic, monday) = (footfall(15), days(14, 15))
  tea = goods(15, [], b => b.day is 0 | 2 | 8 | 10 and b.number % 5 == 0)
  demand = Demand.around(history_of(tea, traffic), monday, traffic)
  expect demand.expected(days(4, 7), traffic) == 0.0

  // That's the mean of all days, and not of the two weekdays that sold.
  expect demand.expected(monday, traffic).round() == 20.0
}

test "a promotion isn't usual" {
  tea = goods(56, [], b => b.number % (if 21 <= b.day < 28 { 3 } else { 360 }) == 0)
  expect expected(tea, days(30, 35)) == 5.0
}

test "where demand has stepped down, the lower level is usual" {
  tea = goods(56, [], b => b.number % (if b.day < 28 { 10 } else { 60 }) == 0)
  expect expected(tea, days(28, 29)) == 6.0
}

test "days without goods, or before the first sale, aren't learned from" {
  var counts = List<book.Entry>()
  for week in 0..8 {
    counts.push(entry(at(7 * week + 5, 23), :count, 0))
    counts.push(entry(at(7 * week + 7, 6), :delivery, 500))
  }

  sold_out_on_sundays = goods(56, counts, b => b.day % 7 != 6 and b.number % 10 == 0)
  expect expected(sold_out_on_sundays, days(27, 28)) == 36.0
  expect expected(goods(56, [], b => b.day >= 45 and b.number % 10 == 0), days(50, 51)) == 36.0
}

test "the time before a count of none isn't learned from, whatever the book said" {
  records = [
    entry(at(0), :count, 9999),
    entry(at(45, 6), :count, 0),
    entry(at(45, 7), :delivery, 9999),
  ]
  tea = goods(56, records, b => b.number % 10 == 0 and not (5 <= b.day < 45))
  expect expected(tea, days(50, 51)) == 36.0
}

test "a product that sells on while its book is below zero isn't taken to have no goods" {
  deliveries = List.filled_by(56, day => entry(at(day, 12), :delivery, 1))
  tea = goods(56, deliveries + [entry(at(0), :count, 0)], b => b.number % 180 == 90)
  expect expected(tea, days(20, 30)) == 20.0
}

test "a product sells in bursts if lulls take up over two fifths of its time" {
  // Of every nine days, so that the lulls don't fall on the same weekdays.
  (silent_days, is_ordinary) = each((3, false), (4, true))
  traffic = footfall(63)
  tea = goods(63, [], b => b.number % 5 == 0 and b.day % 9 >= silent_days)
  samples = history_of(tea, traffic).samples
  expect (clump_size_by_lulls(samples, Demand.flat(0.1).shares) > 1.0) == is_ordinary
}

fn steady(purchases: Int) -> Demand { Demand { ..Demand.flat(0.1), purchases } }

test "a rise counts only if it's more than two standard deviations" {
  // The variance is 99 for chance, 1 for the error in the share, and 1 to spare.
  expect steady(9801).excess(119, 99.0) == 0.0
  expect steady(9801).excess(120, 99.0) == 21.0
}

test "no history makes a share more certain than fifty purchases do" {
  expect steady(5000).chance_of_silence(20.0) == steady(50).chance_of_silence(20.0)
  expect steady(49).chance_of_silence(20.0) > steady(50).chance_of_silence(20.0)
}

fn chance_of_missing_ten(product: Product) -> F64 {
  traffic = footfall(56)
  Demand.around(history_of(product, traffic), days(30, 31), traffic).chance_of_silence(10.0)
}

test "a silence is likelier if purchases are few, or come in bursts" {
  steady = chance_of_missing_ten(goods(56, [], b => b.number % 97 == 0))
  expect (-10.0).exp() < steady < 0.0002
  expect chance_of_missing_ten(goods(56, [], b => b.number % 1999 == 0)) > 5.0 * steady
  expect chance_of_missing_ten(goods(56, [], b => b.number % 997 < 10)) > 100.0 * steady
  expect chance_of_missing_ten(goods(56, [], _ => false)) == 1.0
}

import random
import ./book { Entry, Kind, Units }
import ./period { Period }
import ./promotion { Lift }
import ./shop { at, baskets, entry, goods, opening_hours, unplanned }
import ./traffic { Span }
import ./wall_time { Time, seconds_per_day }

fn store_of(day_count: Int, take products: List<Product>) -> Store {
  times = baskets(day_count).map(basket => basket.time)
  Store { products, baskets: times, calendar: opening_hours(), substitutes: [] }
}

// From 360 purchases a day down to five. Each divides an hour or is a prime, so that no hour of the
// day is passed over.
const periods = [1, 2, 5, 7, 13, 30, 47, 71]

type Percent = Int where 0 <= it <= 100

test "a steady seller's gap of thirty purchases or more is found, wherever it falls" (
  pace: u8,
  length: Percent,
  place: Percent,
) {
  set_time_limit(120s)
  period = periods[pace % 8]
  all = baskets(28)
  purchases = all.size.ceil_div(period)
  missed = 30 + (purchases / 3 - 30) * length / 100
  first = (purchases - missed) * place / 100
  tea = goods(28, [entry(at(0), :count, 99_999)], b => {
    b.number % period == 0 and not (first <= b.number / period < first + missed)
  })

  [finding] =
    analyze(store_of(28, [tea]), episodes.usual_odds).findings else panic("there's one finding")
  expect finding.silence.span == Span {
    from: all[max(first - 1, 0) * period].time,
    to: all.get((first + missed) * period).map(basket => basket.time),
  }

  expect (finding.lost_purchases - missed).abs() <= 2 + missed / 20
}

// A store of four weeks in which anything may happen. It trades at changing paces, some baskets
// share a time or come at night, and its stock records needn't agree with its sales.
fn unruly_store(edit rng: random.Rng) -> Store {
  var times = List<Time>()
  for day in 0..28 {
    for _ in 0..rng.below(120) { times.push(at(day, 7 + rng.below(14)) + 600 * rng.below(6)) }
  }

  var products = List<Product>()
  for name in ["coffee", "jam", "tea"] {
    usual = rng.float()
    paces = List.filled_by(28, _ => [0.0, rng.float(), usual, usual, usual, usual][rng.below(6)])
    purchases = times.filter(time => rng.chance(paces[(time - at(0)) / seconds_per_day]))
    var entries = purchases.map(time => entry(time, :sale, Units(1 + rng.below(3))))
    for _ in 0..rng.below(40) {
      kind = [Kind.delivery, :delivery, :count, :count, :write_off, :customer_return][rng.below(6)]
      entries.push(entry(at(rng.below(28), rng.below(24)), kind, Units(rng.below(3) * 100)))
    }

    products.push(Product { name, book: Book(entries), purchases })
  }

  outage = Period { from: at(rng.below(28), 10), to: at(rng.below(28), 15) }
  Store {
    products,
    baskets: times,
    calendar: Calendar { ..opening_hours(), outages: [outage] },
    substitutes: [(0, 2), (1, 2), (2, 0)].map(((product, substitute)) => Pair {
      product,
      substitute,
    }),
  }
}

test "any store can be analyzed, and each of its episodes lost something" (seed: u32) {
  var rng = random.new(seed)
  store = unruly_store(edit rng)
  for finding in analyze(store, each(2, 1000)).findings {
    expect finding.lost_purchases <= finding.silence.baskets
    expect 0 < finding.lost_purchases <= finding.lost_units <= 3 * finding.lost_purchases + 2
    expect (finding.unshelved_units > 0) == (finding.diagnosis.unshelved is not none)
  }
}

test "baskets in closed hours and outages change no finding" (seed: u32) {
  var rng = random.new(seed)
  store = unruly_store(edit rng)
  trading_only = Store { ..store, baskets: store.calendar.trading_times(store.baskets) }
  expect analyze(store, 2) == analyze(trading_only, 2)
}

// The same product, with these sales as well, each of `units`.
fn with_sales(product: Product, times: [Time], units: Units) -> Product {
  Product {
    ..product,
    book: Book(product.book.entries + times.map(time => entry(time, :sale, units))),
    purchases: product.purchases + times,
  }
}

fn night_sales(day: Int, count: Size) -> List<Time> { List.filled_by(count, n => at(day, 21) + n) }

test "sales after closing don't give a slow seller an episode" {
  tea = goods(28, [entry(at(0), :count, 99)], b => b.number % 100 == 0 and 0 < b.number < 800)
  found = analyze(store_of(28, [with_sales(tea, night_sales(0, 12), 1)]), episodes.usual_odds)
  expect found.findings.is_empty() and found.unjudged == [0]
}

test "a large order after closing doesn't raise the lost units" {
  tea = goods(28, [], b => b.number % 10 == 0 and not (10 <= b.day < 16))
  found = analyze(store_of(28, [with_sales(tea, night_sales(3, 1), 5000)]), episodes.usual_odds)
  expect found.findings.map(finding => finding.lost_units) == [216]
}

test "how much was sold in a closed night changes no verdict or estimate" (seed: u32) {
  set_time_limit(120s)
  var rng = random.new(seed)
  (share, gap_begins, gap_days) = (0.2 * rng.float().powi(4), rng.below(28), rng.below(28))
  tea = goods(28, [], b => rng.chance(share) and not (0 <= b.day - gap_begins < gap_days))
  night = rng.below(28)
  [quiet, busy] = [(1, 1), (1 + rng.below(3000), 1 + rng.below(50))].map(((count, units)) => {
    found = analyze(store_of(28, [with_sales(tea, night_sales(night, count), units)]), 2)
    (found.unjudged, found.findings.map(finding => (finding.silence.baskets, finding.lost_units)))
  }) else panic("there are two")

  expect busy == quiet
}

// The causes of tea's episodes, if it sells only in the `strays` baskets from day 10 until a
// delivery on day 19. The book has 12 as that begins.
fn causes_around(strays: [Int], records: [Entry]) -> List<Cause> {
  stocked = records + [entry(at(0), :count, 372), entry(at(19, 7), :delivery, 999)]
  tea = goods(42, stocked, b => if 10 <= b.day < 19 {
    strays.has(b.number)
  } else {
    b.number % 10 == 0
  })

  analyze(store_of(42, [tea]), episodes.usual_odds).findings.map(f => f.diagnosis.cause)
}

test "sales are strays if they come to no more than a remnant" {
  expect causes_around([4700, 4710], []) == [:phantom_stock, :phantom_stock]
  expect causes_around([4700, 4710, 4720], []) == [:back_room, :phantom_stock]
}

test "a slip that's taken off at the till doesn't make a stray sale more than that" {
  time = baskets(42)[each(4700, 4710)].time
  slip = [entry(time, :sale, 5), entry(time, :customer_return, 5)]
  expect causes_around([4700, 4710], slip) == [:phantom_stock, :phantom_stock]
}

test "a cause passes back through a run of stray sales" {
  expect causes_around([4700, 4710, 5800], []) == [:phantom_stock, :phantom_stock, :phantom_stock]
}

test "a delivery or a count between two episodes keeps their causes apart, and nothing else does" {
  (kind, cause) = each(
    (Kind.delivery, Cause.back_room),
    (Kind.count, Cause.back_room),
    (Kind.write_off, Cause.phantom_stock),
    (Kind.customer_return, Cause.phantom_stock),
  )

  expect causes_around([4700, 4710], [entry(baskets(42)[4705].time, kind, 5)])
    == [cause, :phantom_stock]
}

test "goods that were counted before a stray sale stay in the back room" {
  expect causes_around([4700], [entry(at(11), :count, 12)]) == [:back_room, :phantom_stock]
}

// Up to three periods in the unruly store's four weeks, which may begin and end within an hour.
fn some_periods(edit rng: random.Rng) -> List<Period> {
  List.filled_by(rng.below(4), _ => {
    from = at(rng.below(28), rng.below(24)) + 600 * rng.below(6)
    Period { from, to: from + 600 * rng.below([12, 300, 1500][rng.below(3)]) }
  })
}

// What was found of one product, apart from where its purchases shifted.
fn own_findings(position: Int, store: Store) -> List<Finding> {
  analyze(store, 2).findings
    .filter(finding => finding.product == position)
    .map(finding => Finding { ..finding, shifted: [] })
}

test "a delisting is an outage for its product, and nothing for any other" (seed: u32) {
  set_time_limit(120s)
  var rng = random.new(seed)
  (store, delistings) = (unruly_store(edit rng), period.joined(some_periods(edit rng), true))
  var delisted = copy store, interrupted = copy store
  delisted.products[2].delistings = delistings
  interrupted.calendar.outages.extend(delistings)
  var expected = own_findings(2, interrupted)
  last_basket = store.calendar.trading_times(store.baskets).max() else panic("it has baskets")
  if edit expected.last() is some(last) and last.silence.span.to is none {
    for delisting in delistings {
      if delisting.has(last_basket) { last.diagnosis.ending = :left_range(delisting.from) }
    }
  }

  expect own_findings(2, delisted) == expected
  expect own_findings(0, delisted) == own_findings(0, store)
}

// An unruly store in which each product may have promotions and delistings, which may overlap.
fn unruly_store_with_lists(edit rng: random.Rng) -> Store {
  var store = unruly_store(edit rng)
  for edit product in store.products {
    product.promotions =
      unplanned(period.joined(some_periods(edit rng) + some_periods(edit rng), false))
    product.delistings = period.joined(some_periods(edit rng), true)
  }

  store
}

test "with any lists, an episode has promoted units only for its baskets in promotions" (
  seed: u32,
) {
  set_time_limit(120s)
  var rng = random.new(seed)
  listed = unruly_store_with_lists(edit rng)
  store = each(listed, with_lifts(listed, edit rng))
  traded = store.calendar.trading_times(store.baskets)
  for finding in analyze(store, 2).findings {
    (product, span) = (store.products[finding.product], finding.silence.span)
    baskets = traded.filter(time => {
      span.from < time < (span.to else wall_time.latest)
        and not product.delistings.any(p => p.has(time))
    })

    promoted = baskets.count(time => product.promotions.any(p => p.period.has(time)))
    expect finding.silence.baskets == baskets.size
    expect 0 < finding.lost_purchases and finding.promoted_units <= finding.lost_units
    expect promoted > 0 or finding.promoted_units == 0
    expect promoted < baskets.size or finding.promoted_units == finding.lost_units
  }
}

test "with promotions too, delisted time is as an outage, and others' lists change nothing" (
  seed: u32,
) {
  set_time_limit(120s)
  var rng = random.new(seed)
  listed = unruly_store_with_lists(edit rng)
  store = each(listed, with_lifts(listed, edit rng))
  var alone = copy store
  alone.calendar.outages.extend(store.products[2].delistings)
  for at, edit product in alone.products {
    product.delistings = []
    if at != 2 { product.promotions = [] }
  }

  var found = own_findings(2, store)
  for edit finding in found {
    if finding.diagnosis.ending is :left_range(_) { finding.diagnosis.ending = :ongoing }
  }

  expect found == own_findings(2, alone)
}

test "lists that are outside the records change nothing" (seed: u32) {
  set_time_limit(120s)
  var rng = random.new(seed)
  store = unruly_store(edit rng)
  var listed = copy store
  for edit product in listed.products {
    product.promotions = unplanned([Period { from: wall_time.earliest, to: at(0) }])
    product.delistings = [Period { from: at(28), to: period.never_ends }]
  }

  expect analyze(listed, 2) == analyze(store, 2)
}

test "a product that's delisted all along has no episode, and can't be judged" {
  always = [Period { from: wall_time.earliest, to: period.never_ends }]
  tea = goods(28, [entry(at(0), :count, 999)], b => b.number % 10 == 0 and b.day < 14)
  found = analyze(store_of(28, [Product { ..tea, delistings: always }]), 2)
  expect found.findings.is_empty() and found.unjudged == [0]
}

test "a product that's promoted all along is judged, and all of its loss is promoted" {
  always = [Period { from: wall_time.earliest, to: period.never_ends }]
  tea = goods(28, [], b => b.number % 10 == 0 and b.day < 14)
  found = analyze(store_of(28, [Product { ..tea, promotions: unplanned(always) }]), 2)
  expect found.findings.map(finding => (finding.lost_units, finding.promoted_units)) == [(505, 505)]
  expect found.unjudged.is_empty()
}

// The same store, with a lift for most of its promotions.
fn with_lifts(take store: Store, edit rng: random.Rng) -> Store {
  for edit product in store.products {
    for edit promotion in product.promotions {
      promotion.lift = Lift.of([0.0, 1.0, 1.0 + 4.0 * rng.float(), 100.0][rng.below(4)])
    }
  }

  store
}

// Whether a finding has a basket in a promotion that has a lift and fewer than ten purchases.
fn is_planned(finding: Finding, store: Store) -> Bool {
  (product, span) = (store.products[finding.product], finding.silence.span)
  [baskets, purchases] = [store.baskets, product.purchases].map(times => {
    store.calendar.trading_times(times).filter(time => not product.delistings.any(p => p.has(time)))
  }) else panic("there are two")

  product.promotions.any(listed => {
    listed.lift is not none
      and purchases.count(time => listed.period.has(time)) < 10
      and baskets.any(time => {
        span.from < time < (span.to else wall_time.latest) and listed.period.has(time)
      })
  })
}

test "lifts change only the losses in promotions that hardly sold, and keep them within the baskets" (
  seed: u32,
) {
  set_time_limit(120s)
  var rng = random.new(seed)
  store = unruly_store_with_lists(edit rng)
  lifted = with_lifts(store, edit rng)
  (before, after) = (analyze(store, 2).findings, analyze(lifted, 2).findings)
  expect after.map(f => (f.product, f.silence, f.diagnosis))
    == before.map(f => (f.product, f.silence, f.diagnosis))
  for at, finding in after {
    if is_planned(finding, lifted) {
      expect 0 < finding.lost_purchases <= finding.silence.baskets
    } else {
      expect Finding { ..finding, shifted: [] } == Finding { ..before[at], shifted: [] }
    }
  }
}

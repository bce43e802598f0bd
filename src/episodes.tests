import random
import ./book { Book, Units }
import ./calendar { Calendar }
import ./period { Period }
import ./promotion { Lift }
import ./shop { Basket, at, baskets, entry, footfall, goods, opening_hours, unplanned }
import ./traffic { Span }
import ./wall_time { Time }

fn spans(product: Product, traffic: Traffic) -> List<Span> {
  find(product, traffic, usual_odds).map(episode => episode.silence.span)
}

// One basket in ten has tea, apart from those in the gap.
fn tea_with_gap(day_count: Int, is_in_gap: fn(Basket) -> Bool) -> Product {
  goods(day_count, [], b => b.number % 10 == 0 and not is_in_gap(b))
}

test "an episode runs from the last sale to the next, and its lost purchases are estimated" {
  [episode] = find(tea_with_gap(28, b => 10 <= b.day < 13), footfall(28), usual_odds)
    else panic("there's one episode")
  expect episode.silence.span == Span { from: at(9, 20) - 1200, to: at(13, 8) }
  expect episode.silence.baskets == 3 * 360 + 9
  expect (episode.lost_purchases(footfall(28)) - 108.0).abs() < 1.0
  expect episode.is_stalled(Wait { since: at(12, 16) }, footfall(28))
  expect not episode.is_stalled(Wait { since: at(12, 19) }, footfall(28))
}

test "a wait has stalled once its chance is under 1 in 100" {
  // With a share of a tenth, that takes 49 baskets.
  [episode] = find(tea_with_gap(28, b => 10 <= b.day < 13), footfall(28), usual_odds)
    else panic("there's one episode")
  expect episode.is_stalled(Wait { since: at(12, 20) - 50 * 120 - 1 }, footfall(28))
  expect not episode.is_stalled(Wait { since: at(12, 20) - 47 * 120 - 1 }, footfall(28))
}

test "higher odds take a longer silence" {
  (odds, too_few, enough) = each((2, 7, 9), (1000, 14, 17), (1_000_000, 24, 28))
  for (missed, episode_count) in [(too_few, 0), (enough, 1)] {
    tea = tea_with_gap(28, b => 3600 <= b.number < 3600 + 10 * missed)
    expect find(tea, footfall(28), odds).size == episode_count
  }
}

test "a silence that hasn't ended is an episode, even if it's most of the records" {
  expect spans(tea_with_gap(28, b => b.day >= 5), footfall(28))
    == [Span { from: at(4, 20) - 1200, to: none }]
}

test "one day of records is enough for a fast seller" {
  expect spans(goods(1, [], b => b.number % 2 == 0 and not (12 <= b.hour < 15)), footfall(1)).size
    == 1
}

test "a gap that straddles two hours of a very fast seller is estimated in full" {
  product = goods(28, [], b => not (3726 <= b.number < 3756))
  expect lost_in_all(product, footfall(28)).round() == 29.0
}

test "a short episode is found beside long ones" {
  tea = tea_with_gap(28, b => b.day is 3..=6 | 12..=15 | 20 | 23..=25)
  expect spans(tea, footfall(28)).size == 4
}

test "a product that sells out within an hour of each delivery has an episode every day" {
  var records = List.filled_by(14, day => entry(at(day, 7), :delivery, 14))
  records.push(entry(at(0), :count, 0))
  rolls = goods(14, records, b => b.hour == 8 and b.number % 2 == 1 and b.number % 30 != 29)
  expect spans(rolls, footfall(14)).size == 14
}

// Eight weeks of a product that's wanted by one basket in ten, and whose deliveries last `supplied`
// days of every `period`. Its first delivery is booked `error` units too low.
fn short_supply(period: Int, supplied: Int, error: Units) -> Product {
  var records: List<book.Entry> = [entry(at(0), :count, 0)]
  for day in 0..56 by period {
    records.push(entry(at(day, 7), :delivery, 36 * supplied - if day == 0 { error } else { 0 }))
  }

  goods(56, records, b => b.number % 10 == 0 and b.day % period < supplied)
}

test "a product that keeps selling out is reported, even if its book ends at minus one" {
  expect spans(short_supply(14, 4, 1), footfall(56)).size == 4
}

// Four weeks of rolls, which one basket in three wants. Each morning's delivery is `supply(day)`.
fn rolls(supply: fn(Int) -> Units) -> Product {
  supplies = List.filled_by(28, supply)
  deliveries = List.filled_by(28, day => entry(at(day, 7), :delivery, supplies[day]))
  goods(
    28,
    deliveries + [entry(at(0), :count, 0)],
    b => b.number % 3 == 0 and b.number % 360 / 3 < supplies[b.day],
  )
}

fn lost_in_all(product: Product, traffic: Traffic) -> F64 {
  find(product, traffic, usual_odds).sum(episode => episode.lost_purchases(traffic))
}

test "a daily sell-out's loss isn't lowered by the hour in which the goods run out" {
  // Of 120 that are wanted, 72 are missed each day.
  expect (lost_in_all(rolls(day => 43 + day % 2 * 10), footfall(28)) / (28.0 * 72.0) - 1.0).abs()
    < 0.03
}

type Supply = Int where 25 <= it <= 80

test "a daily sell-out is estimated at what was missed, whenever in the hour it comes" (
  least: Supply,
  spread: u8,
) {
  set_time_limit(120s)
  product = rolls(day => least + day % (1 + Int(spread) % 10))
  missed = F64(28 * 120 - product.purchases.size)
  expect (lost_in_all(product, footfall(28)) / missed - 1.0).abs() < 0.05
}

// Goods that come with the day's basket number `first`, and are in every `period`th until they're
// gone. Their delivery is booked then, or just after the first sale.
data Batch { first: FirstBasket, period: BatchPeriod, units: BatchUnits, is_booked_late: Bool }

type FirstBasket = Int where 30 <= it < 90
type BatchPeriod = Int where 1 <= it <= 3
type BatchUnits = Int where 10 <= it <= 20

fn Batch.is_in(self, b: Basket) -> Bool {
  since = b.number % 360 - @first
  0 <= since < @period * @units and since % @period == 0
}

fn Batch.delivery(self, day: Int) -> book.Entry {
  entry(at(day, 8) + 120 * @first + if @is_booked_late { 60 } else { 0 }, :delivery, @units)
}

// Whether the product has this many episodes, and they lose within a tenth of what was `missed`.
fn loses_about(product: Product, day_count: Int, episode_count: Int, missed: Int) -> Bool {
  traffic = footfall(day_count)
  found = find(product, traffic, usual_odds)
  lost = found.sum(episode => episode.lost_purchases(traffic))
  found.size == episode_count and (lost / F64(missed) - 1.0).abs() < 0.1
}

test "a daily sell-out is found and estimated, at whatever minute its goods come" (batch: Batch) {
  set_time_limit(120s)
  records = List.filled_by(14, day => batch.delivery(day)) + [entry(at(0), :count, 0)]
  missed = (14 * 360 - batch.first) / batch.period - 14 * batch.units
  expect loses_about(goods(14, records, b => batch.is_in(b)), 14, 14, missed)
}

test "a sell-out that has just one sale in its first or last hour is estimated as well as others" {
  (first, units) = each((33, 10), (57, 12))
  batch = Batch { first, period: 3, units, is_booked_late: each(false, true) }
  records = List.filled_by(14, day => batch.delivery(day)) + [entry(at(0), :count, 0)]
  expect loses_about(
    goods(14, records, b => batch.is_in(b)),
    14,
    14,
    (5040 - first) / 3 - 14 * units,
  )
}

test "a slow seller's eight days are ordinary, even if it sells before its delivery is booked" {
  var records = List<book.Entry>()
  for day in 0..84 {
    records.extend([entry(at(day, 12), :delivery, 3), entry(at(day, 21), :count, 0)])
  }

  place = each(60, 65, 89)
  cake = goods(84, records, b => b.number % 360 == place and not (42 <= b.day < 50))
  expect spans(cake, footfall(84)) == []
}

test "a promotion that sells out is lost at its own pace, at whatever minute its goods come" (
  batch: Batch,
) {
  set_time_limit(120s)

  // Its book is at 0 as the promotion begins, or has too many, or it has never been counted.
  counts = each([126][..], [138][..], List<Int>()[..]).map(units => entry(at(0), :count, units))
  records = counts + [batch.delivery(9), entry(at(14, 7), :delivery, 999)]
  tea = goods(21, records, b => if b.day / 7 == 1 {
    b.day == 9 and batch.is_in(b)
  } else {
    b.number % 20 == 0
  })

  expect loses_about(promoted(tea, [(7, 14)]), 21, 2, 7 * 360 / batch.period - batch.units)
}

test "a new line that sells out is missed, at whatever minute its first goods come" (batch: Batch) {
  product = goods(7, [batch.delivery(2)], b => b.day == 2 and batch.is_in(b))
  expect loses_about(product, 7, 1, (5 * 360 - batch.first) / batch.period - batch.units)
}

test "goods that come every hour and sell out are missed, at whatever minute they come" {
  set_time_limit(120s)
  first = each(0, 1, 15, 28, 29)
  all = baskets(3).filter(b => b.number % 30 == first)
  records = all.map(b => entry(b.time, :delivery, 4)) + [entry(at(0), :count, 0)]
  rolls = goods(3, records, b => b.number >= first and (b.number - first) % 30 < 4)
  whole =
    find(rolls, footfall(3), usual_odds).filter(episode => episode.silence.span.to is not none)
  expect whole.map(episode => episode.expected.round()) == List.filled(35, 26.0)
}

type Cycle = Int where 2 <= it <= 14
type BookError = Int where 0 <= it < 36

test "each sell-out is an episode, whether it leaves the book at zero or below" (
  period: Cycle,
  days: u8,
  error: BookError,
) {
  set_time_limit(120s)
  supplied = 1 + Int(days) % (period - 1)
  last_sales = List
    .filled_by(56, day => day)
    .filter(day => day % period == supplied - 1 and day < 55)
    .map(day => at(day, 20) - 1200)
  expect spans(short_supply(period, supplied, error), footfall(56)).map(span => span.from)
    == last_sales
}

test "a sale ends an episode even if it's made at night" {
  tea = tea_with_gap(28, b => 10 <= b.day < 14)
  night = at(12, 3)
  with_sale = Product {
    ..tea,
    book: Book(tea.book.entries + [entry(night, :sale, 1)]),
    purchases: tea.purchases + [night],
  }

  [first, second] = spans(with_sale, footfall(28)) else panic("there are two episodes")
  expect first.to == night and second.from == night
}

test "baskets that were rung up in an outage or a closure are no evidence" {
  tea = tea_with_gap(28, b => 10 <= b.day < 13)
  times = baskets(28).map(basket => basket.time)
  outage = Calendar { ..opening_hours(), outages: [Period { from: at(10), to: at(13) }] }
  expect spans(tea, Traffic(times, outage)).is_empty()

  var holidays = opening_hours()
  for day in 10..13 {
    holidays.shifts.push(calendar.Shift {
      days: :date(wall_time.day_of(at(day))),
      opens: 0,
      closes: 0,
    })
  }

  expect spans(tea, Traffic(times, holidays)).is_empty()
}

test "an outage that nobody recorded is no evidence either, since it has no baskets" {
  times = baskets(28).filter(b => not (10 <= b.day < 13)).map(basket => basket.time)
  expect spans(tea_with_gap(28, b => 10 <= b.day < 13), Traffic(times, opening_hours())).is_empty()
}

// The length of each episode, and the purchases that were expected in it, if every basket of eight
// weeks is given the time that `dated` says. Cake sells most on Saturdays, and is out on one.
fn cake_episodes(dated: fn(Time) -> Time) -> List<(Size, F64)> {
  cake = goods(56, [], b => b.number % (if b.day % 7 == 5 { 3 } else { 30 }) == 0 and b.day != 26)
  redated = Product {
    ..cake,
    book: Book(cake.book.entries.map(sale => entry(dated(sale.time), :sale, 1))),
    purchases: cake.purchases.map(time => dated(time)),
  }

  traffic = Traffic(baskets(56).map(basket => dated(basket.time)), opening_hours())
  find(redated, traffic, usual_odds).map(episode => (episode.silence.baskets, episode.expected))
}

test "weeks in which the store was shut change no episode or estimate" {
  (shut_from, shut_for) = (at(each(10, 26, 40)), each(1, 520) * 7 * wall_time.seconds_per_day)
  [always_open] = cake_episodes(time => time) else panic("there's one episode")
  expect cake_episodes(time => if time < shut_from { time } else { time + shut_for })
    == [always_open]
}

test "a basket that's misdated by years changes no episode" {
  wrong = at(each(-20_000, 20_000), 12)
  found = cake_episodes(time => if time == at(3, 12) + 120 { wrong } else { time })
  expect found.map(episode => episode.0) == [389]
}

// The chance that a basket has a product whose shelf is never empty.
table Habit | is_slow: Bool {
  monthly   | true
  weekly    | true
  daily     | true
  promoted  | true
  fast      | false
  breakfast | false
  saturday  | false
  fading    | false
}

fn Habit.chance(self, b: Basket) -> F64 {
  match self {
    :monthly => 0.0001
    :weekly => 0.0004
    :daily => 0.003
    :promoted => if b.day / 7 == 3 { 0.05 } else { 0.001 }
    :fast => 0.2
    :breakfast => if b.hour < 10 { 0.2 } else { 0.0 }
    :saturday => if b.day % 7 == 5 { 0.1 } else { 0.0 }
    :fading => 0.1 * 0.95.powi(b.day)
  }
}

test "a shelf that's never empty has no episodes, however its product sells" {
  set_time_limit(120s)
  habit = each(Habit.all)
  traffic = footfall(56)
  var rng = random.new(1)
  for _ in 0..(if habit.is_slow { 20 } else { 5 }) {
    expect spans(goods(56, [], b => rng.chance(habit.chance(b))), traffic) == []
  }
}

// Eight weeks of beer, which one basket in two has, apart from on Sunday mornings and in the gap.
fn beer(is_in_gap: fn(Basket) -> Bool) -> Product {
  goods(
    56,
    [],
    b => b.number % 2 == 0 and not (b.day % 7 == 6 and b.hour < 12) and not is_in_gap(b),
  )
}

test "a product that's never sold on Sunday mornings isn't reported every week" {
  expect spans(beer(_ => false), footfall(56)) == []
}

test "such a product's real gap is found, and nothing is lost in the hours when it isn't sold" {
  [episode] =
    find(beer(b => b.day is 26 | 27), footfall(56), usual_odds) else panic("there's one episode")
  expect (episode.lost_purchases(footfall(56)) - 300.0).abs() < 6.0
}

// The shop's open hours of the week, counted from Monday at eight.
type OpenHour = Int where 0 <= it < 84

test "a full shelf has no episodes, whichever hours of every week its product isn't sold in" (
  first: OpenHour,
  hours: OpenHour,
  seed: u32,
) {
  set_time_limit(120s)
  var rng = random.new(seed)
  (day_count, share) = (7 * rng.between(4, 9), 0.05 + 0.7 * rng.float())
  tea = goods(
    day_count,
    [],
    b => (b.number / 30 - first).floor_mod(84) > hours / 2 and rng.chance(share),
  )

  // At the usual odds, chance alone would fail about one draw in a thousand.
  expect find(tea, footfall(day_count), 1_000_000).is_empty()
}

test "a slow seller's silences stay ordinary after a rush, even in a short history" {
  rush_begins = each(4..20)
  stocked = [entry(at(0), :count, 500)]
  saffron = goods(
    28,
    stocked,
    b => b.number is 1700 | 2100 | 8500
      or (rush_begins <= b.day < rush_begins + 4 and b.number % 20 == 0),
  )
  expect spans(saffron, footfall(28)) == []
}

test "one busy day doesn't make a silence on that weekday improbable" {
  rush = each(3..11)
  saffron = goods(14, [entry(at(0), :count, 500)], b => b.day == rush and b.number % 12 == 0)
  expect spans(saffron, footfall(14)) == []
}

// The days from `first` up to, but not including, `end`, in which a product sells `per_day`.
data Season { first: Int, end: Int, per_day: Int }

// Thirteen weeks of a product that's never out of stock. Outside its seasons it sells
// `slow_per_day`.
fn seasonal_goods(seasons: [Season], slow_per_day: F64, edit rng: random.Rng) -> Product {
  paces = List.filled_by(91, day => {
    season =
      seasons.first_where(season => season.first <= day < season.end) else return slow_per_day
    F64(season.per_day)
  })

  goods(91, [entry(at(0), :count, 99_999)], b => rng.chance(paces[b.day] / 360.0))
}

// Whether the three days up to a time sold at least half as much as three days of a season do.
fn was_brisk(product: Product, time: Time, seasons: [Season]) -> Bool {
  sold = product.purchases.count(sale => time - 3 * wall_time.seconds_per_day < sale <= time)
  seasons.any(season => 2 * sold >= 3 * season.per_day)
}

// The episodes of such a product, apart from the one that can't be told from an empty shelf: a
// silence that starts straight from brisk sales, and is still going on.
fn false_alarms(product: Product, seasons: [Season], traffic: Traffic) -> List<Span> {
  spans(product, traffic)
    .filter(span => span.to is not none or not was_brisk(product, span.from, seasons))
}

test "a full shelf has no episodes, wherever a season of four weeks falls" {
  set_time_limit(120s)
  traffic = footfall(91)
  var rng = random.new(1)
  for _ in 0..200 {
    first = rng.between(0, 63)
    seasons = [Season { first, end: first + 28, per_day: 4 }]
    expect false_alarms(seasonal_goods(seasons, 0.4, edit rng), seasons, traffic) == []
  }
}

test "a full shelf has no episodes, however long its season is and however much that sells" {
  set_time_limit(120s)
  (day_count, per_day) = (each(14, 35, 56), each(3, 12, 100))
  traffic = footfall(91)
  var rng = random.new(day_count * per_day)
  for first in 0..=91 - day_count by 5 {
    seasons = [Season { first, end: first + day_count, per_day }]
    expect false_alarms(seasonal_goods(seasons, 0.5, edit rng), seasons, traffic) == []
  }
}

test "a full shelf has no episodes if it has two seasons, of different paces" {
  set_time_limit(120s)
  (early, late) = each((5, 50), (50, 5))
  traffic = footfall(91)
  var rng = random.new(early)
  for first in 0..=35 by 5 {
    seasons = [
      Season { first, end: first + 28, per_day: early },
      Season { first: 63, end: 91, per_day: late },
    ]

    expect false_alarms(seasonal_goods(seasons, 0.5, edit rng), seasons, traffic) == []
  }
}

// How the records deal with goods that come fresh after each count, and are thrown out before the
// next.
type Leftovers = written_off | not_written_off | written_off_after_count | never_delivered

// The same sales, from a shelf that's never empty in open hours, though a count on every `period`th
// night finds none.
fn cleared_out(product: Product, day_count: Int, period: Int, leftovers: Leftovers) -> Product {
  var entries = product.book.entries.filter(entry => entry.kind == :sale)
  entries.push(entry(at(0), :count, 999))
  for day in 0..day_count by period {
    counted = at(day + period - 1, 21)
    sold = product.purchases.count(time => at(day) < time < counted)
    entries.push(entry(counted, :count, 0))
    if leftovers != :never_delivered { entries.push(entry(at(day, 7), :delivery, sold + 2)) }
    if leftovers == :written_off { entries.push(entry(counted - 60, :write_off, 2)) }
    if leftovers == :written_off_after_count { entries.push(entry(counted + 60, :write_off, 2)) }
  }

  Product { ..product, book: Book(entries) }
}

test "a brisk seller's daily sell-out is found by counts of none, though its book has some left" {
  rolls = goods(56, [], b => b.hour < 12 and b.number % 3 == 0)
  expect spans(cleared_out(rolls, 56, 1, :not_written_off), footfall(56)).size == 56
  expect spans(cleared_out(rolls, 56, 1, :written_off), footfall(56)) == []
}

type CountPeriod = Int where 1 <= it <= 7

test "how often a slow seller is counted at none changes no episode or estimate" (
  period: CountPeriod,
  leftovers: Leftovers,
  seed: u32,
) {
  set_time_limit(120s)
  var rng = random.new(seed)

  // It sells up to nine times a week, in the mornings of any days. It may have a real gap, and its
  // last sale is in the last basket.
  (per_week, gap_begins, gap_days) = (rng.between(2, 9), rng.below(84), rng.below(42))
  places = List.filled_by(per_week, _ => 360 * rng.below(7) + rng.below(120))
  cake = goods(84, [entry(at(0), :count, 999)], b => {
    (places.has(b.number % 2520) and not (0 <= b.day - gap_begins < gap_days))
      or b.number == 84 * 360 - 1
  })

  traffic = footfall(84)
  [counted_once, counted_often] = [cake, cleared_out(cake, 84, period, leftovers)].map(product => {
    find(product, traffic, 2).map(episode => (episode.silence, episode.expected))
  }) else panic("there are two")

  expect counted_often == counted_once
}

test "a full shelf with a season has no episodes, however often it's counted at none" {
  set_time_limit(120s)
  (period, leftovers, per_day) = (each(1, 7), each(Leftovers.all), each(4, 30))
  traffic = footfall(91)
  var rng = random.new(period * per_day)
  for first in 0..=56 by 14 {
    seasons = [Season { first, end: first + 28, per_day }]
    product = cleared_out(seasonal_goods(seasons, 0.5, edit rng), 91, period, leftovers)
    expect false_alarms(product, seasons, traffic) == []
  }
}

// Twice a week until day `season_begins`, and from then on twelve a day.
fn charcoal(season_begins: Int, is_in_gap: fn(Basket) -> Bool) -> Product {
  goods(
    91,
    [entry(at(0), :count, 99_999)],
    b => not is_in_gap(b)
      and if b.day < season_begins { b.number % 2520 is 400 | 1000 } else { b.number % 30 == 0 },
  )
}

test "three slow weeks with six sales are enough to judge by" {
  expect spans(charcoal(each(21, 28, 42), _ => false), footfall(91)) == []
}

test "slow weeks on both sides of a season count together" {
  slow_sales = [150, 870, 3030, 24_990, 30_090, 30_390, 30_450, 30_810, 31_470, 32_460]
  product = goods(
    91,
    [entry(at(0), :count, 99_999)],
    b => slow_sales.has(b.number) or (10 <= b.day < 66 and b.number % 144 == 0),
  )
  expect spans(product, footfall(91)) == []
}

test "a silence that's ordinary for the slow weeks is no episode, even at the lowest odds" {
  expect find(charcoal(49, b => 35 <= b.day < 49), footfall(91), 2).is_empty()
}

test "a silence is long for the slow weeks at eight times as long as most of theirs" {
  (first_sale, episode_count) = each((2880, 0), (2881, 1))
  daily = goods(
    91,
    [entry(at(0), :count, 9999)],
    b => b.number == first_sale
      or (b.number > first_sale and b.number % (if b.day < 36 { 60 } else { 360 }) == 0),
  )
  expect find(daily, footfall(91), 2).size == episode_count
}

test "a gap in the slow weeks is an episode, and is estimated at their pace" {
  tea = goods(
    91,
    [],
    b => b.number % (if b.day < 21 { 36 } else { 3 }) == 0 and not (17 <= b.day < 21),
  )
  [episode] = find(tea, footfall(91), usual_odds) else panic("there's one episode")
  expect episode.silence.span.to == at(21, 8) and episode.expected.round() == 40.0
}

test "two gaps in a season are episodes, even with only a day between them" {
  expect spans(charcoal(28, b => b.day is 60..=63 | 65..=68), footfall(91)).size == 2
}

test "stray sales don't make a steady seller's empty weeks pass for slow ones" {
  strays = each(1, 2, 3)
  tea = goods(91, [], b => if 40 <= b.day < 60 {
    b.day % 5 == 0 and 0 < (b.day - 40) / 5 <= strays and b.number % 360 == 0
  } else {
    b.number % 30 == 0
  })

  expect spans(tea, footfall(91)).size == strays + 1
}

test "weeks of short supply don't pass for slow ones" {
  var records = [entry(at(0), :count, 12 * 28)][..] + [entry(at(56, 7), :delivery, 999)]
  for day in 32..56 by 4 { records.push(entry(at(day, 7), :delivery, 1)) }
  tea = goods(
    91,
    records,
    b => b.number % (if 28 <= b.day < 56 { 4 * 360 } else { 30 }) == 0 and b.day != 28,
  )
  expect spans(tea, footfall(91)).size == 7
}

test "a steady seller's wait for its first sale is an episode" {
  tea = goods(91, [entry(at(0), :count, 9999)], b => b.day >= 15 and b.number % 30 == 0)
  expect spans(tea, footfall(91)) == [Span { from: at(0, 8), to: at(15, 8) }]
}

// Twice a week, but twelve a day for the four weeks from day 28.
fn short_season(is_in_gap: fn(Basket) -> Bool) -> Product {
  goods(
    91,
    [],
    b => not is_in_gap(b)
      and if 28 <= b.day < 56 { b.number % 30 == 0 } else { b.number % 2520 is 400 | 1000 },
  )
}

test "a gap in a short season is an episode, and is estimated at the season's pace" {
  first = each(29, 40, 51)
  [episode] = find(short_season(b => first <= b.day < first + 4), footfall(91), usual_odds)
    else panic("there's one episode")
  expect episode.silence.span == Span { from: at(first - 1, 19), to: at(first + 4, 8) }
  expect episode.expected.round() == 49.0
}

test "a season's pace replaces the usual share only if it's a quarter higher" {
  (period, is_replaced) = each((18, false), (14, true))
  traffic = footfall(91)
  tea = goods(
    91,
    [],
    b => b.number % (if 35 <= b.day < 56 { period } else { 21 }) == 0 and b.day != 45,
  )
  silence =
    all_silences(tea.book, traffic).max_by(silence => silence.baskets) else panic("it has silences")
  verdict = judge_in_season(silence, [shop.days(35, 56)], Outlook(tea, traffic), usual_odds)
  expect (verdict is not none) == is_replaced
}

test "a silence at either end of a short season is no episode" {
  first = each(28, 52)
  expect spans(short_season(b => first <= b.day < first + 4), footfall(91)) == []
}

test "a slow seller's pauses between rushes aren't gaps in a season" {
  product = goods(91, [], b => if 28 <= b.day < 56 {
    b.day is 28 | 30 | 31 | 34 | 36 | 44 | 46 | 47 | 50 | 52 | 53 | 55 and b.number % 36 == 0
  } else {
    b.number % 2520 is 400 | 1000
  })

  expect spans(product, footfall(91)) == []
}

// The product, with a promotion from the start of one day to the start of another for each pair.
fn promoted(take product: Product, days: [(Int, Int)]) -> Product {
  product.promotions = unplanned(days.map(((from, to)) => Period { from: at(from), to: at(to) }))
  product
}

test "the usual share is learned outside promotions, however long they are" {
  tea = goods(56, [], b => b.number % (if b.day < 46 { 8 } else { 10 }) == 0 and b.day != 50)
  [episode] =
    find(promoted(tea, [(0, 46)]), footfall(56), usual_odds) else panic("there's one episode")
  expect episode.expected.round() == 37.0
}

// Eight weeks of tea, which is in one basket of twenty. In the fourth it's promoted, and is in
// those that `buys` picks.
fn promoted_tea(buys: fn(Basket) -> Bool) -> Product {
  promoted(goods(56, [], b => if b.day / 7 == 3 { buys(b) } else { b.number % 20 == 0 }), [
    (21, 28),
  ])
}

// The purchases that were expected in each episode of eight weeks.
fn expected_in_each(product: Product) -> List<F64> {
  find(product, footfall(56), usual_odds).map(episode => episode.expected.round())
}

test "a promotion's pace leaves out its other empty days" {
  expect expected_in_each(promoted_tea(b => b.number % 5 == 0 and b.day is not 22 | 24))
    == [73.0, 73.0]
}

test "a promotion has its own pace from its tenth purchase" {
  // One basket in three has tea, until it sells out. The usual share expects 2 of that hour, and
  // 126 of the week.
  (sold, expected) = each((9, 124.0), (10, 831.0))
  expect expected_in_each(promoted_tea(b => b.number % 3 == 0 and b.number % 2520 < 3 * sold))
    == [expected]
}

test "the usual share stands in for a promotion's lower pace" {
  expect expected_in_each(promoted_tea(b => b.number % 30 == 0 and b.day is not 23 | 24)) == [37.0]
}

test "promotions that touch each have their own pace" {
  tea = goods(56, [], b => match b.day {
    27 | 28 => false
    21..=26 => b.number % 2 == 0
    29..=34 => b.number % 5 == 0
    else => b.number % 20 == 0
  })

  expect expected_in_each(promoted(tea, [(21, 28), (28, 35)])) == [181.0 + 72.0]
}

test "a wait is judged at the pace of the promotion that it's in" {
  tea = promoted_tea(b => b.number % 2 == 0 and b.day != 24)
  [episode] = find(tea, footfall(56), usual_odds) else panic("there's one episode")
  expect episode.is_stalled(Wait { since: at(24, 19) }, footfall(56))
  expect not episode.is_stalled(Wait { since: at(24, 20) - 600 }, footfall(56))
}

test "a product that's never sold on Sunday mornings isn't reported on a promotion's" {
  expect spans(promoted(beer(_ => false), [(22, 29)]), footfall(56)) == []
}

test "a promotion that sells in hours that are usually idle is missed in them" {
  tea = goods(56, [], b => if b.day / 7 == 3 {
    b.day != 24
  } else {
    b.number % 2 == 0 and b.hour < 17
  })

  expect expected_in_each(promoted(tea, [(21, 28)])) == [360.0]
}

test "a gap that's ordinary outside a promotion is an episode inside it" {
  tea = goods(56, [], b => if b.day / 7 == 3 {
    b.number % 10 == 0 and b.day != 24
  } else {
    b.number % 360 == 0
  })

  expect expected_in_each(tea) == []
  expect expected_in_each(promoted(tea, [(21, 28)])) == [37.0]
}

test "a line that only sells on promotion is judged there, and loses nothing between them" {
  tea = goods(56, [], b => b.number % 10 == 0 and b.day is 7..=12 | 35..=41)
  expect expected_in_each(promoted(tea, [(7, 14), (35, 42)])) == [37.0]
}

test "a gap in a promotion is found in a seasonal product's slow weeks" {
  tea = goods(91, [], b => match b.day {
    24 => false
    21..=27 => b.number % 10 == 0
    42..=90 => b.number % 30 == 0
    else => b.number % 2520 is 400 | 1000
  })

  expect spans(promoted(tea, [(21, 28)]), footfall(91))
    == [Span { from: at(23, 20) - 1200, to: at(25, 8) }]
}

test "a full shelf has no episodes, however much its listed promotions sell" {
  set_time_limit(120s)
  (per_day, lift) = (each(0.0, 0.3, 3.0, 12.0), each(1.0, 4.0, 25.0))
  traffic = footfall(56)
  var rng = random.new(1)
  for first in 0..=21 by 3 {
    days = [(first, first + 1 + rng.below(14)), (42, 43 + rng.below(14))]
    tea = goods(56, [entry(at(0), :count, 99_999)], b => {
      is_promoted = days.any(((from, to)) => from <= b.day < to)
      rng.chance((if is_promoted { lift * max(per_day, 1.0) } else { per_day }) / 360.0)
    })

    expect spans(promoted(tea, days), traffic) == []
  }
}

test "a product that only sells in the morning isn't missed on a short promotion's afternoon" {
  day_count = each(1, 2)
  rolls = goods(
    56,
    [],
    b => b.hour < 12 and b.number % (if 0 <= b.day - 24 < day_count { 3 } else { 15 }) == 0,
  )
  expect spans(promoted(rolls, [(24, 24 + day_count)]), footfall(56)) == []
}

// The purchases that were lost in each episode of eight weeks, if every promotion has this lift.
fn lost_in_each(take product: Product, lift: Lift?) -> List<F64> {
  for edit promotion in product.promotions { promotion.lift = lift }
  traffic = footfall(56)
  find(product, traffic, usual_odds).map(episode => episode.lost_purchases(traffic).round())
}

test "a lift is used until a promotion's tenth purchase" {
  // The usual share expects 124.3 after nine purchases, and the one that ends the gap isn't lost.
  (sold, lost) = each((9, 248.0), (10, 830.0))
  expect lost_in_each(promoted_tea(b => b.number % 3 == 0 and b.number % 2520 < 3 * sold), 2.0)
    == [lost]
}

test "a lift isn't used for a promotion that sold, even at less than the usual share" {
  expect lost_in_each(promoted_tea(b => b.number % 30 == 0 and b.day is not 23 | 24), 5.0) == [36.0]
}

test "a planned pace follows the hours of the day, and is limited in each" {
  // Mornings are 120 baskets, with tea in half of them. Afternoons are 240, with it in a tenth.
  tea = goods(56, [], b => b.day / 7 != 3 and b.number % (if b.hour < 12 { 2 } else { 10 }) == 0)
  [lost] = lost_in_each(promoted(tea, [(21, 28)]), 4.0) else panic("there's one episode")
  expect (lost - 7.0 * (120.0 + 96.0)).abs() < 10.0
}

test "a lift can't help a line that only sells on promotion" {
  tea = goods(56, [], b => b.number % 10 == 0 and 7 <= b.day < 14)
  expect lost_in_each(promoted(tea, [(7, 14), (35, 42)]), 100.0) == []
}

test "a lift doesn't make an episode of a slow seller's ordinary silence, even a long one" {
  // It sells once a day, and its nine days' pause is long, but not improbable.
  tea = promoted(goods(56, [], b => b.number % 360 == 0 and not (21 <= b.day < 29)), [(21, 28)])
  traffic = footfall(56)
  expect long_silences(all_silences(tea.book, traffic), Yardstick(tea, traffic), traffic).size == 1
  expect lost_in_each(tea, 100.0) == []
}

test "no loss is over its baskets, with a lift or without, even where the usual share is too high" {
  // It's in every basket, but only one in ten on three days' afternoons. Hours and weekdays are
  // learned apart, so its share on Thursday until 14:00 comes out at over one purchase a basket.
  // It's then promoted, and its gap has 209 baskets.
  (hour, without_lift) = each((13, 147.0), (8, 209.0))
  tea = Product {
    ..goods(56, [], b => {
      not (at(24, hour) < b.time < at(24, hour + 7))
        and (b.day % 7 > 2 or b.hour < 14 or b.number % 10 == 0)
    }),
    promotions: unplanned([Period { from: at(24, 14), to: at(24, hour + 7) }]),
  }

  expect lost_in_each(tea, 2.0) == [209.0]
  expect lost_in_each(tea, none) == [without_lift]
}

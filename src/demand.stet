// Learns a product's usual share of the traffic, and says how unlikely a silence is.
//
// Every choice here leans toward calling a silence ordinary, since a false alarm sends someone to a
// full shelf.
import ./floats { is_not_negative, is_part_of }
import ./history { History, Sample, Stretch, Totals, ample_purchases, purchases_per_stretch }
import ./promotion { Lift }
import ./traffic { Range, Shares, Slot, Span, Traffic, fewer_weigh_less, hours_per_week }

// A weekday or an hour is taken to be like the others, with the weight of this many purchases.
const rhythm_prior = 3.0

// Hours of the week that had no purchase in this many weeks, though each should have brought this
// many, are ones in which the product isn't sold.
const min_idle_weeks = 2
const min_idle_purchases = 5.0

// Nor is it sold at times of day that had no purchase, though they should have brought this many in
// all of its history.
const min_unsold_purchases = 10

// The value that has this part of the total weight at or below it. Each item is a value and its
// weight.
fn weighted_quantile(take items: List<(F64, F64)>, part: F64) -> F64 {
  items.sort_by(item => item.0)
  total = items.sum(item => item.1)
  var passed = 0.0, quantile = 0.0
  for (value, weight) in items {
    quantile = value
    passed += weight
    if passed >= part * total { break }
  }

  quantile
}

// Drops the stretches that sold far more than a typical one, such as a promotion. Typical is a
// little below the median, so that where demand has stepped up or down, the lower level is kept.
fn ordinary_samples(stretches: [Stretch]) -> List<Sample> {
  typical_share = weighted_quantile(stretches.map(s => (s.share(), F64(s.baskets))), 0.4)
  var samples = List<Sample>()
  for stretch in stretches {
    typical = typical_share * F64(stretch.baskets)
    if F64(stretch.purchases) <= typical + 3.0 * typical.sqrt() + 1.0 {
      samples.extend(stretch.samples)
    }
  }

  samples
}

spec fn has_no_negative(numbers: [F64; hours_per_week]) -> Bool {
  every number in numbers { is_not_negative(number) }
}

// What a product usually sells. It was learned from this many `purchases`, which came in clumps of
// about `clump_size`.
pub type Demand { shares: Shares, purchases: Int, clump_size: F64 }
  claim has_no_negative(@shares)

// The purchases and the baskets in each hour of the week.
data Tally { purchases: [F64; hours_per_week], baskets: [F64; hours_per_week] }

// The tally as it would be if the `unseen` baskets had bought at these shares. The few minutes at
// either end of a sell-out then don't set the share of their whole hour.
fn Tally.filled_in(self, unseen: [F64; hours_per_week], shares: Shares) -> Tally {
  proved require has_no_negative(@purchases) and has_no_negative(@baskets)
  proved require has_no_negative(unseen) and has_no_negative(shares)
  claim has_no_negative(result.purchases) and has_no_negative(result.baskets)

  var whole = copy self
  for slot in 0..hours_per_week {
    whole.purchases[slot] += shares[slot] * unseen[slot]
    whole.baskets[slot] += unseen[slot]
  }

  whole
}

// Scales the shares of each group of hours toward what that group really sold.
fn Tally.fit(self, edit shares: Shares, prior: F64, group_of: fn(Slot) -> Int) {
  proved require has_no_negative(@purchases)
    and has_no_negative(@baskets)
    and has_no_negative(shares)
  proved require prior > 0.0 or identical(prior, 0.0)
  claim has_no_negative(shares)

  var sold = [prior; hours_per_week], expected = [prior; hours_per_week]
  for slot in 0..hours_per_week {
    invariant has_no_negative(sold)
    invariant every total in expected { is_not_negative(total) and not identical(total, -0.0) }

    sold[group_of(slot)] += @purchases[slot]
    expected[group_of(slot)] += shares[slot] * @baskets[slot]
  }

  for slot in 0..hours_per_week {
    shares[slot] *= sold[group_of(slot)] / expected[group_of(slot)]
  }
}

// Returns the hours of the week in which the product isn't sold, such as Sunday mornings. There are
// none if that's most of the time, as it's then more likely to sell in rushes.
fn idle_slots(stretches: [Stretch], shares: Shares) -> List<Slot> {
  var weeks = [0; hours_per_week], sold = [0; hours_per_week], baskets = [0; hours_per_week]
  for stretch in stretches {
    for sample in stretch.samples {
      weeks[sample.slot] += 1
      sold[sample.slot] += sample.purchases
      baskets[sample.slot] += sample.baskets()
    }
  }

  known = List
    .filled_by(hours_per_week, slot => Slot(slot))
    .filter(slot => sold[slot] > 0 or weeks[slot] >= min_idle_weeks)
  var idle = List<Slot>()
  for run in known.chunks_by(slot => sold[slot] == 0) {
    each_week = run.sum(slot => shares[slot] * F64(baskets[slot]) / F64(weeks[slot]))
    if sold[run[0]] == 0 and each_week >= min_idle_purchases { idle.extend(run) }
  }

  if 2 * idle.sum(slot => baskets[slot]) > baskets.sum() { [] } else { idle }
}

fn cleared(take shares: Shares, slots: [Slot]) -> Shares {
  proved require has_no_negative(shares)
  claim has_no_negative(result)

  for slot in slots { shares[slot] = 0.0 }
  shares
}

fn shares_by_hour(samples: [Sample], idle: [Slot], baskets_per_week: Int) -> Shares {
  claim has_no_negative(result)

  var tally = Tally { purchases: [0.0; hours_per_week], baskets: [0.0; hours_per_week] }
  var unseen = [0.0; hours_per_week]
  for sample in samples {
    tally.purchases[sample.slot] += F64(sample.purchases)
    tally.baskets[sample.slot] += F64(sample.baskets())
    unseen[sample.slot] += F64(Size(sample.all_baskets - sample.baskets()))
  }

  var shares = cleared([1.0; hours_per_week], idle)
  tally.fit(edit shares, 0.0, _ => 0)

  // Hours come before weekdays, or a day whose busy morning was left out would look like a slow
  // one.
  tally.filled_in(unseen, shares).fit(edit shares, rhythm_prior, slot => slot % 24)

  // One busy Tuesday isn't a habit, so weekdays are told apart only after two and a half weeks.
  if 2 * samples.sum(sample => sample.baskets()) >= 5 * baskets_per_week {
    tally.fit(edit shares, rhythm_prior, slot => slot / 24)

    // Saturday and Sunday may have hours of their own.
    tally.filled_in(unseen, shares)
      .fit(edit shares, rhythm_prior, slot => slot % 24 + if slot / 24 >= 5 { 24 } else { 0 })
  }

  tally.fit(edit shares, 0.0, _ => 0)
  shares
}

// Purchases that come in bursts leave longer silences between them. This compares blocks of hours
// with what was expected of them, and returns the mean size of a burst that would explain the
// scatter.
fn clump_size_by_scatter(samples: [Sample], shares: Shares) -> F64 {
  var scatter = 0.0, blocks = 0, sold = 0.0, expected = 0.0
  for sample in samples {
    sold += F64(sample.purchases)
    expected += shares[sample.slot] * F64(sample.baskets())
    if expected < 3.0 { continue }
    scatter += (sold - expected).powi(2) / expected
    blocks += 1
    sold = 0.0
    expected = 0.0
  }

  // Purchases that come one at a time have a scatter of 1 for each block.
  if scatter <= F64(blocks) { 1.0 } else { (1.0 + scatter / F64(blocks)) / 2.0 }
}

// A product that's silent for much of the time, and sells in a rush now and then, has a high share
// and long ordinary silences. If it spends two fifths of its time in lulls of some length, this
// returns the size of burst that would leave such lulls, which is about half of what's expected in
// one.
fn clump_size_by_lulls(samples: [Sample], shares: Shares) -> F64 {
  var lulls = List<(F64, F64)>()
  for run in samples.chunks_by(sample => sample.purchases == 0) {
    expected = run.sum(sample => shares[sample.slot] * F64(sample.baskets()))
    lulls.push((if run[0].purchases == 0 { expected } else { 0.0 }, expected))
  }

  weighted_quantile(lulls, 0.6) / 2.0
}

// Nothing is expected in the `idle` hours of the week, which have no purchases in the samples.
fn Demand.learned(samples: [Sample], idle: [Slot], traffic: Traffic) -> Demand {
  purchases = samples.sum(sample => sample.purchases)
  if purchases == 0 { return Demand.flat(0.0) }

  shares = shares_by_hour(samples, idle, traffic.baskets_per_week)
  clump_size = max(clump_size_by_scatter(samples, shares), clump_size_by_lulls(samples, shares))
  Demand { shares, purchases, clump_size }
}

// The hours of the day in which the product isn't sold, such as the afternoon for rolls.
pub fn unsold_hours(history: History) -> List<Int> {
  Totals { baskets, purchases } = history.totals()
  if purchases == 0 { return [] }
  var sold = [0; 24], seen = [0; 24]
  for sample in history.samples {
    if not sample.shows_demand { continue }
    sold[sample.slot % 24] += sample.purchases
    seen[sample.slot % 24] += sample.baskets()
  }

  var unsold = List<Int>()
  for run in List.filled_by(24, hour => Int(hour)).chunks_by(hour => sold[hour] == 0) {
    is_telling = purchases * run.sum(hour => seen[hour]) >= min_unsold_purchases * baskets
    if sold[run[0]] == 0 and is_telling { unsold.extend(run) }
  }

  unsold
}

// The hours of the week that `was_idle` picks, unless the history has a purchase in one of them at
// the same time of day.
pub fn still_idle(history: History, was_idle: fn(Slot) -> Bool) -> List<Slot> {
  sold = history.samples.filter(sample => sample.purchases > 0 and was_idle(sample.slot))
  List
    .filled_by(hours_per_week, slot => Slot(slot))
    .filter(slot => was_idle(slot) and not sold.any(sample => sample.slot % 24 == slot % 24))
}

// Learns the demand from the weeks around a span, and not from the span itself.
pub fn Demand.around(
  history: History,
  span: Span,
  traffic: Traffic,
  known_idle: [Slot] = [],
) -> Demand {
  stretches = history.stretches_around(span, traffic)
  samples = ordinary_samples(stretches)
  overall = Demand.learned(samples, [], traffic)
  idle = idle_slots(stretches, overall.shares) + known_idle
  if idle.is_empty() { return overall }

  habitual = Demand.learned(samples, idle, traffic)
  if not habitual.is_bursty() { return habitual }

  // Bursts can miss some hours by chance, so that's no reason to expect more of the others.
  Demand { ..overall, shares: cleared(overall.shares, idle) }
}

// A share that's the same in every hour, and wasn't learned from any purchases.
pub fn Demand.flat(share: F64) -> Demand {
  require share >= 0.0

  Demand { shares: [share; hours_per_week], purchases: 0, clump_size: 1.0 }
}

// This many times the share, but at most one purchase a basket in each hour.
pub fn Demand.lifted(self, lift: Lift) -> Demand {
  claim every share in result.shares { not (share > 1.0) }

  var shares = @shares
  for edit share in shares { share = min(share * lift, 1.0) }
  Demand { ..self, shares }
}

// Whether purchases come in bursts, well beyond what chance gives a steady seller.
pub fn Demand.is_bursty(self) -> Bool { @clump_size >= 1.5 }

pub fn Demand.is_idle(self, slot: Slot) -> Bool { @purchases > 0 and @shares[slot] == 0.0 }

pub fn Demand.is_thin(self) -> Bool { @purchases < purchases_per_stretch }

// The purchases that the span's traffic would usually bring.
pub fn Demand.expected(self, span: Span, traffic: Traffic) -> F64 {
  @expected_of(traffic.range_of(span), traffic)
}

pub fn Demand.expected_of(self, baskets: Range, traffic: Traffic) -> F64 {
  traffic.weigh(baskets, @shares)
}

// The same, leaving out the hours that say nothing about demand.
pub fn Demand.expected_while_stocked(
  self,
  history: History,
  baskets: Range,
  traffic: Traffic,
) -> F64 {
  traffic.weigh_hours(baskets, at => {
    sample = history.samples[at]
    if sample.shows_demand { @shares[sample.slot] } else { 0.0 }
  })
}

// No more is expected of some baskets than of all of them.
pub proof fn fewer_bring_less(demand: Demand, part: Range, whole: Range, traffic: Traffic) {
  require part.size() == 0 or (whole.first <= part.first and part.end <= whole.end)
  claim is_part_of(demand.expected_of(part, traffic), demand.expected_of(whole, traffic))

  fewer_weigh_less(traffic.hours, traffic.hours.size, part, whole, demand.shares)
}

// The chance that a stocked shelf sells nothing when this many purchases are expected. It's more
// than Poisson's law gives, as the share is only an estimate.
pub fn Demand.chance_of_silence(self, expected: F64) -> F64 {
  if @purchases == 0 { return 1.0 }
  certainty = min(F64(@purchases) / @clump_size, F64(ample_purchases))
  (1.0 + expected / @clump_size / certainty).pow(-certainty)
}

// How many more purchases there were than expected, or zero if chance could explain them.
pub fn Demand.excess(self, purchases: Int, expected: F64) -> F64 {
  estimate_error = if @purchases == 0 { 0.0 } else { expected * expected / F64(@purchases) }
  variance = (2.0 * @clump_size - 1.0) * (expected + estimate_error + 1.0)
  excess = F64(purchases) - expected
  if excess > 2.0 * variance.sqrt() { excess } else { 0.0 }
}

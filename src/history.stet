// Chooses the baskets that a product's demand is learned from.
//
// A history begins with every basket of every trading hour. Each `leave_out` method then takes out
// those that came while something other than demand set the sales:
// - `leave_out_start`, those before the product was carried.
// - `leave_out_absences`, those for which the records show no goods. Every history has these two.
// - `leave_out_silences`, those in spans with no purchases. Absences are such spans, and so are the
//   episodes that a search has found.
// - `leave_out_hours`, those in spans that do have purchases, as when it stood in for another
//   product.
//
// They all drop the hours that a span covers, and differ at its edges. An hour in which goods came
// can be kept from then on (`rest_of`), and a silence is cut out of the hours at its ends
// (`cut_out`). Otherwise goods that sell out within an hour would have no purchases to learn from.
import ./absences { Absence }
import ./period { Period }
import ./product { Product }
import ./silences
import ./traffic { Range, Slot, Span, Traffic }
import ./wall_time { Time }

// Demand is learned from this many stretches before a silence, and as many after it. A stretch is a
// week of traffic, or for a slow seller, enough for about ten purchases.
const stretches_per_side = 4
pub const purchases_per_stretch = 10

// Goods that a count found missing are taken to have been there until it, unless the time before it
// should have brought this many purchases.
const min_missed_purchases = 10

// Demand drifts, so more purchases than this don't make a share any more certain.
pub const ample_purchases = 50

// One trading hour, as one product saw it. `seen` leaves out the baskets that came to an empty
// shelf at its start or end, and `gap` is the longest run of them in between.
pub data Sample {
  slot: Slot,
  all_baskets: Size,
  seen: Range,
  gap: Range = Range { first: 0, end: 0 },
  purchases: Size = 0,
  shows_demand: Bool = true,
}

pub fn Sample.baskets(self) -> Size { @seen.size() - @seen.overlap(@gap).size() }

// Takes baskets that had no purchase off the hour's start or end. If they're in its middle, they're
// its gap, unless it has a longer one.
fn Sample.cut_out(edit self, silent: Range) {
  Range { first, end } = @seen
  if first < silent.first < end <= silent.end {
    @seen = Range { first, end: silent.first }
  } else if silent.first <= first < silent.end < end {
    @seen = Range { first: silent.end, end }
  } else if first < silent.first and silent.end < end and silent.size() > @gap.size() {
    @gap = silent
  }
}

// Whether the rest of an hour is worth learning from, beside this many `others`. It's a rough
// sample, and adds no certainty to ample purchases. But goods that sold out within an hour may have
// no others.
fn Sample.is_needed_beside(self, others: Int) -> Bool {
  @shows_demand and @purchases > 0 and others < ample_purchases
}

// A product's purchases, with a sample for each of the traffic's hours. `purchases` has the
// positions in the traffic of those that were made in trading time, in order.
pub type History {
  pub readonly samples: List<Sample>,
  pub readonly purchases: List<Size>,
  stretch_baskets: Int = 0,
}

// What a product's history needs from its records, whichever part of its traffic that's about. Up
// to `carried_since`, when it was first stocked or sold, the store may not have carried it.
pub type Background { purchases: List<Time>, absences: List<Absence>, carried_since: Time? }
  claim @purchases.is_sorted()

pub fn Background.new(product: Product, traffic: Traffic) -> Background {
  var purchases = copy product.purchases
  purchases.sort_by_int(time => time)
  first_sold = purchases.first_where(time => traffic.has(time)).map(time => time)
  firsts = [first_sold, silences.first_stocked(product.book, traffic)].filter_map(time => time)
  Background { purchases, absences: absences.find(product.book), carried_since: firsts.min() }
}

// The positions of the purchases that are in this traffic, in order.
fn Background.positions_in(self, traffic: Traffic) -> List<Size> {
  (some(first), some(last)) = (traffic.times.first(), traffic.times.last()) else return []
  from = @purchases.partition_point(time => time < first)
  end = @purchases.partition_point(time => time <= last)
  @purchases[from..end].filter_map(time => traffic.position_of(time))
}

// Hours without goods say nothing about demand. If they were learned from, a product that sells out
// every Sunday would seem not to be wanted on Sundays.
pub fn History.new(background: Background, traffic: Traffic) -> History {
  var history = History {
    samples: traffic.hours.map(hour => Sample {
      slot: hour.slot,
      all_baskets: hour.baskets.size(),
      seen: hour.baskets,
    }),
    purchases: background.positions_in(traffic),
  }

  for position in history.purchases { history.samples[traffic.hour_at(position)].purchases += 1 }
  history.leave_out_start(background.carried_since, traffic)
  history.leave_out_absences(background.absences, traffic)
  history.stretch_baskets = history.baskets_for_a_stretch(traffic)
  history
}

// A history that learns only from these spells. The hours in which each begins and ends are left
// out, since they have sales from outside it.
pub fn History.only(self, spells: [Span], traffic: Traffic) -> History {
  var history = copy self
  for edit sample in history.samples { sample.shows_demand = false }
  for spell in spells {
    hours = traffic.hours_beginning_in(spell)
    for at in hours.first..hours.end - 1 { history.samples[at] = @samples[at] }
  }

  history.stretch_baskets = history.baskets_for_a_stretch(traffic)
  history
}

// What the hours that are learned from have between them.
pub data Totals { baskets: Int = 0, purchases: Int = 0 }

pub fn History.totals(self) -> Totals {
  var totals = Totals {}
  for sample in @samples {
    if not sample.shows_demand { continue }
    totals.baskets += sample.baskets()
    totals.purchases += sample.purchases
  }

  totals
}

// The mean number of baskets between two purchases, to the nearest basket.
fn History.mean_wait(self) -> Int {
  Totals { baskets, purchases } = @totals()
  (baskets - purchases + purchases / 2) / max(purchases, 1)
}

fn History.baskets_for_a_stretch(self, traffic: Traffic) -> Int {
  Totals { baskets, purchases } = @totals()
  max(traffic.baskets_per_week, purchases_per_stretch * baskets / (purchases + 1))
}

// Drops the hours that began by the time when the product was first carried. The rest of the last
// one is kept if it's needed.
fn History.leave_out_start(edit self, carried_since: Time?, traffic: Traffic) {
  time = carried_since else wall_time.latest
  begun = traffic.hours.partition_point(hour => traffic.times.at(hour.baskets.first) <= time)
  if begun == 0 { return }
  rest = @rest_of(begun - 1, time, traffic)
  for edit sample in @samples[..begun] { sample.shows_demand = false }
  if rest.is_needed_beside(@purchases.size - rest.purchases) { @samples[begun - 1] = rest }
}

// An absence is left out as a silence is, but a doubtful one only if the sales bear it out.
fn History.leave_out_absences(edit self, all: [Absence], traffic: Traffic) {
  believed = all.filter(absence => not absence.is_doubtful or @is_missed_in(absence.span, traffic))

  // Nothing shows how long goods were there before a sale that ended one. If that sale's hour began
  // without them, it's kept only from the sale on.
  for absence in believed {
    if absence.ends_at_sale and absence.span.to is some(sale) {
      hours = traffic.hours_beginning_in(Span { ..absence.span, to: Time.of(sale + 1) })
      if hours.size() > 0 {
        @samples[hours.end - 1] = @rest_of(hours.end - 1, sale, traffic)
      }
    }
  }

  // Where several share an hour, the latest is cut out of it first.
  @leave_out_silences(believed.map(absence => absence.span).reversed(), traffic)
}

// Whether a span should have had enough purchases to show that goods were missing, at the pace of
// the week up to the last one, or of the records so far. Leaving out a slow seller's pauses would
// make it seem a fast one.
fn History.is_missed_in(self, span: Span, traffic: Traffic) -> Bool {
  (baskets, week) = (traffic.range_of(span), traffic.baskets_per_week)
  earlier = @purchases[..@purchases.partition_point(position => position < baskets.first)]
  last = earlier.last() else return false
  in_week = earlier.size - earlier.partition_point(position => position <= last - week)
  in_week * baskets.size() >= min_missed_purchases * min(week, baskets.end)
}

// Drops the hours that are wholly in spans with no purchases, and cuts each span out of the hours
// in which it begins and ends.
pub fn History.leave_out_silences(edit self, spans: [Span], traffic: Traffic) {
  for span in spans {
    (hours, end) = (traffic.hours_beginning_in(span), traffic.range_of(span).end)
    for edit sample in @samples[hours.first..hours.end] {
      if sample.seen.end <= end { sample.shows_demand = false }
    }
  }

  silences = spans.map(span => traffic.range_of(span)).filter(baskets => baskets.size() > 0)
  if silences.is_empty() { return }

  // Each keeps the usual wait, or the next purchase would seem to have taken no baskets. That's
  // measured with all of them cut out, or it would depend on how much of an hour a sell-out leaves.
  var bare = copy self
  for baskets in silences { bare.cut_out(baskets, 0, traffic) }
  usual_wait = bare.mean_wait()
  for baskets in silences { @cut_out(baskets, usual_wait, traffic) }
}

// Cuts a silence's baskets out of the hours at its two ends, apart from a `wait`. That stays at the
// silence's end as far as that hour has room, and otherwise at its start.
fn History.cut_out(edit self, baskets: Range, wait: Int, traffic: Traffic) {
  if baskets.size() <= wait { return }
  next_hour = traffic.hours.get(traffic.hour_at(baskets.end))
  at_end = min(wait, next_hour.map(hour => hour.baskets.overlap(baskets).size()) else 0)
  silent = Range { first: baskets.first + wait - at_end, end: baskets.end - at_end }
  for position in [silent.first, silent.end - 1] {
    @samples[traffic.hour_at(position)].cut_out(silent)
  }
}

// Drops the hours that begin in a span, unless they begin in one of the periods in `except`.
pub fn History.leave_out_hours(edit self, span: Span, traffic: Traffic, except: [Period] = []) {
  hours = traffic.hours_beginning_in(span)
  for edit sample in @samples[hours.first..hours.end] {
    if except.any(period => period.has(traffic.times.at(sample.seen.first))) { continue }
    sample.shows_demand = false
  }
}

// What's left of an hour after a time. If a sale came then, its purchase goes with the wait for it.
fn History.rest_of(self, hour: Size, time: Time, traffic: Traffic) -> Sample {
  seen = @samples[hour].seen.overlap(traffic.range_of(Span { from: time, to: none }))
  if seen.size() == 0 { return Sample { ..@samples[hour], shows_demand: false } }
  first = @purchases.partition_point(position => position < seen.first)
  end = @purchases.partition_point(position => position < seen.end)
  Sample { ..@samples[hour], seen, purchases: end - first }
}

// About a week of the hours that are learned from.
pub data Stretch { samples: List<Sample> = [], baskets: Int = 0, purchases: Int = 0 }

pub fn Stretch.share(self) -> F64 { F64(@purchases) / F64(@baskets) }

// Returns the stretches that are nearest to the span on each side, in order of time. If they have
// few purchases, the rest of the hour in which it ended comes after them.
pub fn History.stretches_around(self, span: Span, traffic: Traffic) -> List<Stretch> {
  inside = traffic.hours_beginning_in(span)
  var stretches = List<Stretch>()
  for (start, step) in [(inside.first - 1, -1), (inside.end, 1)] {
    var at = start
    for _ in 0..stretches_per_side {
      var stretch = Stretch {}
      while stretch.baskets < @stretch_baskets {
        sample = @samples.get(at) else break
        at += step
        if not sample.shows_demand { continue }
        stretch.samples.push(sample)
        stretch.baskets += sample.baskets()
        stretch.purchases += sample.purchases
      }

      if stretch.baskets == 0 { break }
      if step < 0 { stretch.samples.reverse() }
      stretches.insert(if step < 0 { 0 } else { stretches.size }, stretch)
    }
  }

  if inside.size() > 0 and span.to is some(end) {
    rest = @rest_of(inside.end - 1, end, traffic)
    if rest.is_needed_beside(stretches.sum(stretch => stretch.purchases)) {
      stretches.push(Stretch {
        baskets: rest.baskets(),
        purchases: rest.purchases,
        samples: [rest],
      })
    }
  }

  stretches
}

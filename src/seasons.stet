// Tells a product's slow weeks from its busy ones, by the waits between its purchases.
import ./demand { Demand }
import ./history { History }
import ./silences { Silence }
import ./traffic { Range, Span, Traffic }
import ./wall_time

// Each wait is weighed as evidence between a pace and one that's this many times slower.
const contrast = 3.0

// The evidence that settles the pace beside a silence. It takes about six purchases at that pace,
// or one wait in which six were expected.
const side_evidence = 2.5

// No wait counts for more than this toward a slow spell, however long it is. Otherwise an empty
// shelf would pass for one.
const max_wait_evidence = 2.0

// A steady seller has runs of waits with this much evidence by chance, so only the rest counts.
const chance_evidence = 2.0 * max_wait_evidence

// Less than this many weeks isn't taken for a pace of its own.
const min_weeks = 2

// A product's purchases, as they compare with the pace that `demand` gives.
pub data Pace { history: read History, demand: read Demand, traffic: read Traffic }

// Wait number n is the one for purchase n, and there's one more after the last purchase. This is
// the time from the start of one wait to the end of another.
fn Pace.span_of(self, first: Size, last: Size) -> Span {
  Span {
    from: if first == 0 {
      wall_time.earliest
    } else {
      @traffic.times.at(@history.purchases[first - 1])
    },
    to: @history.purchases.get(last).map(position => @traffic.times.at(position)),
  }
}

// The logarithm of how much likelier a wait is at the slower pace, which is negative for a short
// one. It's taken with the basket that ended it, so that a fast seller's waits aren't zero.
fn Pace.slowness(self, wait: Size) -> F64 {
  baskets = Range {
    first: if wait == 0 { 0 } else { @history.purchases[wait - 1] + 1 },
    end: if @history.purchases.get(wait) is some(position) {
      position + 1
    } else {
      @traffic.times.size()
    },
  }

  expected = @demand.expected_while_stocked(@history, baskets, @traffic)
  (1.0 - 1.0 / contrast) * expected - contrast.ln()
}

// Reads the waits from `start` in one direction, until they show whether the pace was kept. If the
// purchases run out first, it wasn't.
fn Pace.is_kept_from(self, start: Int, step: Int) -> Bool {
  var at = start, slowness = 0.0
  while 0 < at < @history.purchases.size and slowness.abs() < side_evidence {
    slowness += @slowness(at)
    at += step
  }

  slowness <= -side_evidence
}

// Whether the product sold at this pace just before a silence and, if it has ended, just after it.
pub fn Pace.is_kept_around(self, silence: Span) -> Bool {
  start = @traffic.range_of(silence).first
  wait = @history.purchases.partition_point(position => position < start)
  @is_kept_from(wait - 1, -1) and (silence.to is none or @is_kept_from(wait + 1, 1))
}

// A run of slow waits, and its evidence beyond chance.
data Run { span: Span, evidence: F64 }

// A run is given up once brisk sales have undone its evidence, or twice what chance gives. It then
// ends where its evidence was highest.
fn Pace.slow_runs(self) -> List<Run> {
  var runs = List<Run>(), first: Size = 0, last: Size = 0, sum = 0.0, highest = 0.0
  for at in 0..=@history.purchases.size {
    sum += min(@slowness(at), max_wait_evidence)
    if sum > highest { (last, highest) = (at, sum) }
    if sum > max(0.0, highest - 2.0 * chance_evidence) and at < @history.purchases.size { continue }

    // Chance has far fewer tries at a run that reaches the first purchase or the last.
    is_at_an_end = first <= 1 or last >= @history.purchases.size - 1
    chance = if is_at_an_end { chance_evidence / 2.0 } else { chance_evidence }
    if highest > chance {
      runs.push(Run { span: @span_of(first, last), evidence: highest - chance })
    }

    (first, sum, highest) = (at + 1, 0.0, 0.0)
  }

  runs
}

// The spells of a week or more in which the product sold far below this pace, in order. It's none
// if they're too little to go by.
pub fn Pace.slow_weeks(self) -> List<Span>? {
  week = @traffic.baskets_per_week
  spells = @slow_runs().filter(run => @traffic.baskets_in(run.span) >= week)
  if spells.sum(spell => spell.evidence) <= chance_evidence { return none }
  if spells.sum(spell => @traffic.baskets_in(spell.span)) < min_weeks * week { return none }
  spells.map(spell => spell.span)
}

// The spells before, between and after a product's slow weeks. There are none if it has no slow
// weeks. The busy pace is taken from the median silence, since a season supplies most of them.
pub fn busy_spells(history: History, all: [Silence], traffic: Traffic) -> List<Span> {
  if all.is_empty() { return [] }
  demand = Demand.flat(F64(2).ln() / F64(silences.median_length(all) + 1))
  slow_weeks = Pace { history, demand, traffic }.slow_weeks() else return []
  var spells = List<Span>(), from = wall_time.earliest
  for slow in slow_weeks {
    spells.push(Span { from, to: slow.from })
    from = slow.to else return spells
  }

  spells.push(Span { from, to: none })
  spells
}

// The busy spell that a silence began and ended in, if the rest of it is enough to go by.
pub fn season_around(silence: Silence, busy_spells: [Span], traffic: Traffic) -> Span? {
  if silence.span.to is none { return none }
  spell = try busy_spells.first_where(spell => spell.overlap(silence.span) == silence.span)
  rest = traffic.baskets_in(spell) - traffic.baskets_in(silence.span)
  if rest >= min_weeks * traffic.baskets_per_week { spell } else { none }
}

// Decides which of a product's silences were an empty shelf.
import ./demand { Demand, History }
import ./product { Product }
import ./seasons { Pace }
import ./silences { Silence, all_silences, ends_at_next_sale, is_long, long_silences }
import ./traffic { Span, Traffic }
import ./wall_time { Time }

// A product whose shelf was never empty should get an episode about once in this many runs, at
// most.
pub type Odds = Int where it >= 2

pub const usual_odds: Odds = 1000

// An episode hides smaller ones by lowering the share, so the search is repeated without those that
// were found. More rounds would start to wear down a product that's only erratic.
const rounds = 3

// A season's pace replaces the usual share only if it's this many times higher. A steady seller's
// better weeks aren't.
const min_season_rise = 1.25

// The bar for a silence after a delivery or a count, where there's only the one silence to test.
const stall_chance = 0.01

// `expected` is the purchases that the silence's traffic would usually have brought.
pub data Episode { silence: Silence, demand: Demand, expected: F64 }

// `tries` is how many silences the product had, since among thousands a rare one is to be expected.
fn Episode.is_improbable(self, tries: Int, odds: Odds) -> Bool {
  @demand.chance_of_silence(@expected) * F64(tries) * F64(odds) < 1.0
}

fn measure(silence: Silence, history: History, traffic: Traffic) -> Episode {
  claim result.silence == silence

  demand = history.demand_around(silence.span, traffic)
  Episode { silence, expected: demand.expected(silence.span, traffic), demand }
}

// Returns the episode, if the silence is one. A busy spell may have set the pace that makes it
// improbable. So unless the product kept that pace around it, it has to pass both tests again in
// the product's slow weeks. That's repeated, since those may have a lesser season among them.
fn judge(
  silence: Silence,
  all: [Silence],
  history: History,
  traffic: Traffic,
  odds: Odds,
) -> Episode? {
  claim if result is some(episode) { episode.silence == silence }

  var episode = measure(silence, history, traffic)
  while episode.is_improbable(history.purchases.size + 1, odds) {
    pace = Pace { history, demand: episode.demand, traffic }
    if pace.is_kept_around(silence.span) { return episode }
    slow_weeks = pace.slow_weeks() else return episode
    slower = measure(silence, history.only(slow_weeks, traffic), traffic)
    if slower.expected >= episode.expected { return episode }
    if not silences.is_long_for(slow_weeks, silence, all) { break }
    episode = slower
  }

  none
}

// Returns the episode, if the silence is a gap in a season. The usual share would miss it if the
// season is short enough to be left out as a promotion. A string of rushes isn't a season.
fn judge_in_season(
  silence: Silence,
  busy_spells: [Span],
  history: History,
  traffic: Traffic,
  odds: Odds,
) -> Episode? {
  claim if result is some(episode) { episode.silence == silence }

  season = try seasons.season_around(silence, busy_spells, traffic)
  episode = measure(silence, history.only([season], traffic), traffic)
  if episode.demand.is_bursty() or not episode.is_improbable(history.purchases.size + 1, odds) {
    return none
  }

  if episode.expected < min_season_rise * measure(silence, history, traffic).expected {
    return none
  }

  pace = Pace { history, demand: episode.demand, traffic }
  if pace.is_kept_around(silence.span) { episode } else { none }
}

// Returns the product's episodes, in order of time.
pub fn find(product: Product, traffic: Traffic, odds: Odds) -> List<Episode> {
  // Only trading time is evidence.
  claim every episode in result {
    episode.silence.baskets == traffic.times.count(time => episode.silence.span.has(time))
  }

  // A sale always ends an episode.
  claim every episode in result { ends_at_next_sale(episode.silence.span, product.book) }

  // It's long beside the product's silences as a whole, of which a busy season may supply most.
  claim every episode in result {
    is_long(episode.silence.baskets, all_silences(product.book, traffic))
  }

  all = all_silences(product.book, traffic)
  candidates = long_silences(all)
  if candidates.is_empty() { return [] }

  var history = History(product, traffic), found = List<Episode>()
  busy_spells = seasons.busy_spells(history, all, traffic)
  for _ in 0..rounds {
    invariant every episode in found { candidates.has(episode.silence) }

    found_before = found.size
    found = candidates.filter_map(silence => {
      judge_in_season(silence, busy_spells, history, traffic, odds)
        else judge(silence, all, history, traffic, odds)
    })

    if found.size == found_before { break }
    for episode in found { history.leave_out_silence(episode.silence.span, traffic) }
  }

  found
}

fn Episode.expected_after(self, time: Time, traffic: Traffic) -> F64 {
  @demand.expected(Span { from: time, to: @silence.span.to }, traffic)
}

// Whether the silence lasted so long after this time that the shelf was probably still empty.
pub fn Episode.is_stalled_after(self, time: Time, traffic: Traffic) -> Bool {
  @demand.chance_of_silence(@expected_after(time, traffic)) < stall_chance
}

// The purchase that ends an episode is one of those that were expected, and wasn't lost.
pub fn Episode.lost_purchases_after(self, time: Time, traffic: Traffic) -> F64 {
  @expected_after(time, traffic) - if @silence.span.to is none { 0.0 } else { 1.0 }
}

pub proof fn less_is_lost_later(episode: Episode, time: Time, traffic: Traffic) {
  require episode.silence.span.reaches(time)
  claim not (episode.lost_purchases_after(time, traffic)
    > episode.lost_purchases_after(episode.silence.span.from, traffic))

  demand.less_is_left(episode.demand, episode.silence.span, time, traffic)
}

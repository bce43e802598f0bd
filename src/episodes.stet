// Decides which of a product's silences were an empty shelf.
import ./forecast { Forecast, Outlook }
import ./product { Product }
import ./seasons
import ./silences {
  Silence, all_silences, are_apart, ends_at_next_sale, is_long, long_silences, Yardstick, within,
}
import ./traffic { Span, Traffic }
import ./waits { Wait }

// A product whose shelf was never empty should get an episode about once in this many runs, at
// most.
pub type Odds = Int where it >= 2

pub const usual_odds: Odds = 1000

// An episode hides smaller ones by lowering the share, so the search is repeated without those that
// were found. More rounds would start to wear down a product that's only erratic.
const rounds = 3

// A season's pace replaces the usual share only if it's this many times higher. A steady seller's
// better weeks aren't.
const min_season_rise = 1.25

// The bar for a silence after a delivery or a count, where there's only the one silence to test.
const stall_chance = 0.01

// `expected` is the purchases that the silence's traffic would have brought to a stocked shelf, and
// `chance` is how likely that was to sell nothing. Both go by sales alone, and only the losses go
// by a promotion's lift.
pub data Episode { silence: Silence, forecast: Forecast, expected: F64, chance: F64 }

// Every wait for a purchase is a try, and among thousands a rare silence is to be expected.
fn Episode.is_improbable(self, outlook: Outlook, odds: Odds) -> Bool {
  tries = outlook.purchases() + 1
  @chance * F64(tries) * F64(odds) < 1.0
}

fn measure(silence: Silence, outlook: Outlook) -> Episode {
  claim result.silence == silence

  forecast = outlook.forecast(silence.span)
  Episode {
    silence,
    expected: forecast.expected(silence.span, outlook.listed),
    chance: forecast.chance_of_silence(silence.span, [], outlook.listed),
    forecast,
  }
}

// Whether a silence passes both tests in the weeks that were slow beside its usual pace, if there
// are any. A part that's long for its promotion is long whatever the season.
spec fn stands_in_slow_weeks(
  silence: Silence,
  yardstick: Yardstick,
  outlook: Outlook,
  odds: Odds,
) -> Bool {
  usual = measure(silence, outlook)
  slow_weeks = outlook.pace(usual.forecast.usual).slow_weeks() else return true
  (is_long(silence.baskets, within(slow_weeks, yardstick.usual))
      or yardstick.is_long_in_promotion(silence.span, outlook.listed))
    and measure(silence, outlook.only(slow_weeks)).is_improbable(outlook, odds)
}

// Whether the product sold on each side of an episode at the pace that makes it improbable.
spec fn Episode.is_amid_brisk_sales(self, outlook: Outlook) -> Bool {
  outlook.pace(@forecast.usual).is_kept_around(@silence.span)
}

// Whether a silence is improbable at the usual share, and no season can explain it.
spec fn is_plain_gap(silence: Silence, outlook: Outlook, odds: Odds) -> Bool {
  usual = measure(silence, outlook)
  pace = outlook.pace(usual.forecast.usual)
  usual.is_improbable(outlook, odds)
    and (pace.is_kept_around(silence.span) or pace.slow_weeks() is none)
}

// Returns the episode, if the silence is one. A busy spell may have set the pace that makes it
// improbable. So unless the product kept that pace around it, it has to pass both tests again in
// the product's slow weeks. That's repeated, since those may have a lesser season among them.
fn judge(silence: Silence, yardstick: Yardstick, outlook: Outlook, odds: Odds) -> Episode? {
  claim if result is some(episode) {
    episode.silence == silence and episode.is_improbable(outlook, odds)
  }

  claim if result is not none {
    measure(silence, outlook).is_amid_brisk_sales(outlook)
      or stands_in_slow_weeks(silence, yardstick, outlook, odds)
  }

  claim if is_plain_gap(silence, outlook, odds) { result is not none }

  var episode = measure(silence, outlook)
  spec usual = episode
  while episode.is_improbable(outlook, odds) {
    invariant identical(episode, usual) or not is_plain_gap(silence, outlook, odds)
    invariant identical(episode, usual)
      or not episode.is_improbable(outlook, odds)
      or stands_in_slow_weeks(silence, yardstick, outlook, odds)

    pace = outlook.pace(episode.forecast.usual)
    if pace.is_kept_around(silence.span) { return episode }
    slow_weeks = pace.slow_weeks() else return episode
    if not silences.is_long_for(slow_weeks, silence, yardstick.usual)
        and not yardstick.has_long_promoted_part(silence.span, outlook.listed) {
      break
    }

    slower = measure(silence, outlook.only(slow_weeks))
    if slower.expected >= episode.expected and slower.is_improbable(outlook, odds) {
      return episode
    }

    episode = slower
  }

  none
}

// Returns the episode, if the silence is a gap in a season. The usual share would miss it if the
// season is short enough to be left out as a promotion. A string of rushes isn't a season.
fn judge_in_season(
  silence: Silence,
  busy_spells: [Span],
  outlook: Outlook,
  odds: Odds,
) -> Episode? {
  claim if result is some(episode) {
    episode.silence == silence
      and episode.is_improbable(outlook, odds)
      and episode.is_amid_brisk_sales(outlook)
  }

  season = try seasons.season_around(silence, busy_spells, outlook.usual)
  episode = measure(silence, outlook.only([season]))
  if episode.forecast.usual.is_bursty() or not episode.is_improbable(outlook, odds) { return none }

  in_season = episode.forecast.usual.expected(silence.span, outlook.listed)
  usually = outlook.forecast(silence.span).usual.expected(silence.span, outlook.listed)
  if in_season < min_season_rise * usually { return none }

  pace = outlook.pace(episode.forecast.usual)
  if pace.is_kept_around(silence.span) { episode } else { none }
}

// The rule that keeps a slow seller's ordinary silences out, even if it has a season.
spec fn Episode.is_warranted(self, yardstick: Yardstick, outlook: Outlook, odds: Odds) -> Bool {
  @is_improbable(outlook, odds)
    and (@is_amid_brisk_sales(outlook)
      or measure(@silence, outlook).is_amid_brisk_sales(outlook)
      or stands_in_slow_weeks(@silence, yardstick, outlook, odds))
}

// Whether `found` has every plain gap among the candidates, and only what the rules warrant.
spec fn is_outcome(
  found: [Episode],
  candidates: [Silence],
  yardstick: Yardstick,
  outlook: Outlook,
  odds: Odds,
) -> Bool {
  (every episode in found {
    candidates.has(episode.silence) and episode.is_warranted(yardstick, outlook, odds)
  })
    and (every silence in candidates {
      if is_plain_gap(silence, outlook, odds) { found.any(episode => episode.silence == silence) }
    })
    and (not are_apart(candidates) or are_apart(found.map(episode => episode.silence)))
}

fn judge_each(
  candidates: [Silence],
  yardstick: Yardstick,
  busy_spells: [Span],
  outlook: Outlook,
  odds: Odds,
) -> List<Episode> {
  claim is_outcome(result, candidates, yardstick, outlook, odds)

  var found = List<Episode>()
  for at, silence in candidates {
    invariant every episode in found {
      candidates[..at].has(episode.silence) and episode.is_warranted(yardstick, outlook, odds)
    }

    // No plain gap has been passed over.
    invariant every earlier in candidates[..at] {
      if is_plain_gap(earlier, outlook, odds) { found.any(episode => episode.silence == earlier) }
    }

    invariant if are_apart(candidates) { are_apart(found.map(episode => episode.silence)) }

    verdict = judge_in_season(silence, busy_spells, outlook, odds)
      else judge(silence, yardstick, outlook, odds)
    if verdict is some(episode) { found.push(episode) }
  }

  found
}

// The last round of a search: the outlook that it went by, and what it found.
data Search { outlook: Outlook, episodes: List<Episode> }

fn search(
  product: Product,
  yardstick: Yardstick,
  candidates: [Silence],
  traffic: Traffic,
  odds: Odds,
) -> Search {
  claim is_outcome(result.episodes, candidates, yardstick, result.outlook, odds)

  var outlook = Outlook(product, traffic), found = List<Episode>()
  busy_spells = seasons.busy_spells(outlook.history, yardstick.usual, outlook.usual)
  for round in 0..rounds {
    invariant round == 0 or is_outcome(found, candidates, yardstick, outlook, odds)

    outlook.leave_out_silences(found.map(episode => episode.silence.span))
    found_before = found.size
    found = judge_each(candidates, yardstick, busy_spells, outlook, odds)
    if found.size == found_before { break }
  }

  Search { outlook, episodes: found }
}

// What the search learned about a product's demand, for the claims to name.
fn final_outlook(product: Product, traffic: Traffic, odds: Odds) -> Outlook {
  yardstick = Yardstick(product, traffic)
  search(
    product,
    yardstick,
    long_silences(all_silences(product.book, traffic), yardstick, traffic),
    traffic,
    odds,
  ).outlook
}

// Returns the product's episodes, in order of time. `traffic` is that in which it was listed.
pub fn find(product: Product, traffic: Traffic, odds: Odds) -> List<Episode> {
  // Only trading time is evidence.
  claim every episode in result {
    episode.silence.baskets == traffic.times.list().count(time => episode.silence.span.has(time))
  }

  // A sale always ends an episode.
  claim every episode in result { ends_at_next_sale(episode.silence.span, product.book) }

  // It's long beside a promotion's silences, or beside the usual ones as a whole, of which a busy
  // season may supply most.
  claim every episode in result {
    Yardstick(product, traffic).is_long(episode.silence, traffic)
  }

  // So unless brisk sales surround it, it's also long and improbable for the slow weeks.
  claim every episode in result {
    episode.is_warranted(Yardstick(product, traffic), final_outlook(product, traffic, odds), odds)
  }

  // A plain gap is found, if it's long.
  claim every silence in all_silences(product.book, traffic) {
    if Yardstick(product, traffic).is_long(silence, traffic)
        and is_plain_gap(silence, final_outlook(product, traffic, odds), odds) {
      result.any(episode => episode.silence == silence)
    }
  }

  // No time is in two episodes.
  claim are_apart(result.map(episode => episode.silence))

  yardstick = Yardstick(product, traffic)
  candidates = long_silences(all_silences(product.book, traffic), yardstick, traffic)
  if candidates.is_empty() { return [] }
  search(product, yardstick, candidates, traffic, odds).episodes
}

fn Episode.expected_in(self, wait: Wait, traffic: Traffic) -> F64 {
  claim if @silence.span.reaches(wait.since) {
    not (result > @forecast.as_planned().expected(@silence.span, traffic))
  }

  planned = @forecast.as_planned()
  rest = Span { ..@silence.span, from: wait.since }
  var expected = planned.expected(rest, traffic)
  proof if @silence.span.reaches(wait.since) {
    forecast.less_is_left(planned, @silence.span, wait.since, traffic)
  }

  for span in wait.gone {
    proof forecast.none_is_negative(planned, span, traffic)
    expected -= planned.expected(span, traffic)
  }

  expected
}

// Whether a wait lasted so long that the shelf was probably still empty.
pub fn Episode.is_stalled(self, wait: Wait, traffic: Traffic) -> Bool {
  @forecast.chance_of_silence(Span { ..@silence.span, from: wait.since }, wait.gone, traffic)
    < stall_chance
}

// The purchase that ends an episode is one of those that were expected, and wasn't lost. A learned
// share can be over one purchase a basket, so the loss is cut to the episode's baskets.
fn Episode.lost_of(self, expected: F64) -> F64 {
  lost = expected - if @silence.span.to is none { 0.0 } else { 1.0 }
  baskets = F64(@silence.baskets)
  if lost > baskets { baskets } else { lost }
}

pub fn Episode.lost_purchases(self, traffic: Traffic) -> F64 {
  claim not (result > F64(@silence.baskets))

  @lost_of(@forecast.as_planned().expected(@silence.span, traffic))
}

pub fn Episode.lost_purchases_in(self, wait: Wait, traffic: Traffic) -> F64 {
  claim if @silence.span.reaches(wait.since) { not (result > @lost_purchases(traffic)) }

  rest = @expected_in(wait, traffic)
  proof if @silence.span.reaches(wait.since) {
    less_loses_less(self, rest, @forecast.as_planned().expected(@silence.span, traffic))
  }

  @lost_of(rest)
}

proof fn less_loses_less(episode: Episode, low: F64, high: F64) {
  require not (low > high)
  claim not (episode.lost_of(low) > episode.lost_of(high))
}

// The store's traffic: the baskets that were rung up while it was trading. Silences are measured in
// these baskets and never by the clock, so a night or an outage adds nothing to one.
import ./calendar { Calendar }
import ./floats { is_not_negative, is_part_of, parts_add_up, parts_scale }
import ./period { Period, covers, never_ends }
import ./timeline { Timeline }
import ./wall_time { Day, Time, seconds_per_hour }

// The time after `from` and before `to`. Without `to`, it lasts to the end of the records.
pub data Span { from: Time, to: Time? }

pub spec fn Span.has(self, time: Time) -> Bool {
  @from < time and (@to is none or time < (@to else 0))
}

// The same, but with the moment at which it ends.
pub spec fn Span.reaches(self, time: Time) -> Bool {
  @from < time and (@to is none or time <= (@to else 0))
}

// Whether both spans begin before either ends.
pub spec fn Span.meets(self, other: Span) -> Bool {
  every end in [@to, other.to] {
    if end is some(time) { @from < time and other.from < time }
  }
}

// The time that's in both spans, or none if they're apart.
pub fn Span.overlap(self, other: Span) -> Span? {
  claim (result is not none) == @meets(other)
  claim if result is some(both) {
    every time: Time { both.has(time) == (@has(time) and other.has(time)) }
  }

  from = max(@from, other.from)
  to = if (@to, other.to) is (some(a), some(b)) { min(a, b) } else { @to else other.to }
  if to is some(end) and end <= from { none } else { Span { from, to } }
}

// The positions in a list from `first` up to, but not including, `end`.
pub data Range { first: Size, end: Size } where first <= end

pub fn Range.size(self) -> Size { @end - @first }

// How many positions are in both ranges.
fn Range.shared_with(self, other: Range) -> Size {
  max(min(@end, other.end) - max(@first, other.first), 0)
}

// The positions that are in both ranges.
pub fn Range.overlap(self, other: Range) -> Range {
  first = max(@first, other.first)
  Range { first, end: first + @shared_with(other) }
}

// Finds the times that are inside the span. They have to be in order.
pub fn Span.range_in(self, times: [Time]) -> Range {
  proved require times.is_sorted()
  claim result.end <= times.size
  claim every at, time in times { (result.first <= at < result.end) == @has(time) }
  claim result.size() == times.count(time => @has(time))

  first = times.partition_point(time => time <= @from)
  end = if @to is some(to) { times.partition_point(time => time < to) } else { times.size }
  Range { first, end: max(first, end) }
}

pub const hours_per_week = 168

// An hour of the week, counted from the start of Monday.
pub type Slot = Int where 0 <= it < hours_per_week

// The part of the baskets that have a product, in each hour of the week.
pub type Shares = [F64; hours_per_week]

// An hour on the clock that had traffic. `baskets` has their positions in the traffic's times.
pub data Hour { day: Day, slot: Slot, baskets: Range }

spec fn are_in_order(hours: [Hour]) -> Bool {
  hours.sorted((a, b) => a.baskets.end < b.baskets.end)
    and hours.sorted((a, b) => a.baskets.first < b.baskets.first)
}

fn hours_of(times: [Time]) -> List<Hour> {
  claim are_in_order(result)

  var hours = List<Hour>(), first: Size = 0
  for chunk in times.chunks_by(time => time.floor_div(seconds_per_hour)) {
    day = wall_time.day_of(chunk[0])
    weekday = wall_time.weekday(day)
    slot = Int(weekday) * 24 + chunk[0].floor_div(seconds_per_hour).floor_mod(24)
    hours.push(Hour { day, slot, baskets: Range { first, end: first + chunk.size } })
    first += chunk.size
  }

  hours
}

// The mean traffic of seven days on the calendar. Whole weeks with none are left out, or a long
// closure or one misdated basket would make a few hours pass for a week.
fn weekly_mean(hours: [Hour]) -> Int {
  [first, ..] = hours else return 0
  var days = 1, last_day = first.day
  for hour in hours {
    if hour.day > last_day { days += (hour.day - last_day - 1) % 7 + 1 }
    last_day = hour.day
  }

  (7 * hours.sum(hour => hour.baskets.size())).ceil_div(days)
}

// All of a store's traffic, or what's left of it without some periods. `store_hours` are those of
// all of it.
pub type Traffic {
  pub readonly times: Timeline,
  pub readonly hours: Frozen<List<Hour>>,
  pub readonly baskets_per_week: Int,
  store_hours: Frozen<List<Hour>>,
}
  claim are_in_order(@hours.value)

// `baskets` has the time of every basket, in any order.
pub fn Traffic.new(take baskets: List<Time>, calendar: Calendar) -> Traffic {
  claim is_permutation(result.times.list(), (old baskets).filter(time => calendar.is_trading(time)))
  claim every span: Span {
    every left_out: List<Period> {
      result.times.list().count(time => span.has(time) and not covers(left_out, time))
        == (old baskets).count(
          time => span.has(time) and calendar.is_trading(time) and not covers(left_out, time)
        )
    }
  }

  baskets.sort_by_int(time => time)
  times = calendar.trading_times(baskets)
  hours = Frozen.of(hours_of(times))
  Traffic {
    times: Timeline(times),
    baskets_per_week: weekly_mean(hours.value),
    hours,
    store_hours: hours,
  }
}

// What a timeline keeps of the store's hours.
fn hours_kept(store_hours: [Hour], times: Timeline) -> List<Hour> {
  claim are_in_order(result)

  (earliest, latest) = times.extent() else return []
  var hours = List<Hour>(), first: Size = 0
  for hour in store_hours[store_hours.partition_point(hour => hour.baskets.end <= earliest)..] {
    if hour.baskets.first > latest { break }
    end = times.kept_before(hour.baskets.end)
    if end <= first { continue }
    hours.push(Hour { ..hour, baskets: Range { first, end } })
    first = end
  }

  hours
}

// The traffic as it would be if these periods were outages too.
pub fn Traffic.without(self, periods: [Period]) -> Traffic {
  claim result.times.list() == @times.list().filter(time => not covers(periods, time))

  if periods.is_empty() { return self }
  times = @times.without(periods)
  hours = hours_kept(@store_hours.value, times)
  Traffic {
    times,
    baskets_per_week: weekly_mean(hours),
    hours: Frozen.of(hours),
    store_hours: @store_hours,
  }
}

// The traffic as it would be if all other time were an outage.
pub fn Traffic.during(self, period: Period) -> Traffic {
  @without([
    Period { from: wall_time.earliest, to: period.from },
    Period { from: period.to, to: never_ends },
  ])
}

// The positions in `times` of the baskets that are in the period.
pub fn Traffic.range_during(self, period: Period) -> Range {
  first = @times.count_before(period.from)
  Range { first, end: max(first, @times.count_before(period.to)) }
}

// The positions in `times` of the baskets that are inside the span.
pub fn Traffic.range_of(self, span: Span) -> Range {
  claim result.size() == @times.list().count(time => span.has(time))

  first = @times.count_before(span.from + 1)
  end = if span.to is some(to) { @times.count_before(to) } else { @times.size() }
  Range { first, end: max(first, end) }
}

pub fn Traffic.baskets_in(self, span: Span) -> Size {
  claim result == @times.list().count(time => span.has(time))

  @range_of(span).size()
}

pub fn Traffic.baskets_in_both(self, span: Span, period: Period) -> Size {
  claim result == @times.list().count(time => span.has(time) and period.has(time))

  (from, to) = (max(span.from + 1, period.from), min(span.to else never_ends, period.to))
  if to <= from { 0 } else { @range_during(Period { from, to }).size() }
}

// The time of the middle basket in a span that has some.
pub fn Traffic.halfway_through(self, span: Span) -> Time {
  baskets = @range_of(span)
  @times.at(baskets.first + baskets.size() / 2)
}

// The position in `times` of the first basket that was rung up at this time, or none if it isn't
// traffic.
pub fn Traffic.position_of(self, time: Time) -> Size? { @times.position_of(time) }

// Whether a basket that was rung up at this time is traffic.
pub fn Traffic.has(self, time: Time) -> Bool {
  claim result == @times.list().has(time)

  @position_of(time) is not none
}

// The position in `hours` of the basket at this position in `times`.
pub fn Traffic.hour_at(self, position: Size) -> Size {
  @hours.partition_point(hour => hour.baskets.end <= position)
}

// The positions in `hours` of those whose first basket is in the span.
pub fn Traffic.hours_beginning_in(self, span: Span) -> Range {
  baskets = @range_of(span)
  Range {
    first: @hours.partition_point(hour => hour.baskets.first < baskets.first),
    end: @hours.partition_point(hour => hour.baskets.first < baskets.end),
  }
}

// The shares of these baskets, added up over the first `count` hours.
pub spec fn weight_of(hours: [Hour], count: Int, baskets: Range, shares: Shares) -> F64 {
  if not (0 < count <= hours.size) { return 0.0 }
  (before, hour) = (weight_of(hours, count - 1, baskets, shares), hours[count - 1])
  if hour.baskets.end <= baskets.first or hour.baskets.first >= baskets.end { return before }
  before + F64(hour.baskets.shared_with(baskets)) * shares[hour.slot]
}

// Adds up the share of each basket at these positions.
pub fn Traffic.weigh(self, baskets: Range, shares: Shares) -> F64 {
  claim identical(result, weight_of(@hours, @hours.size, baskets, shares))

  start = @hour_at(baskets.first)
  var total = 0.0
  for at in start..@hours.size {
    // The loop only skips hours that add nothing.
    invariant identical(total, weight_of(@hours, at, baskets, shares))

    hour = @hours[at]
    if hour.baskets.first >= baskets.end {
      prove every n in at..=@hours.size { identical(weight_of(@hours, n, baskets, shares), total) }
      break
    }

    total += F64(hour.baskets.shared_with(baskets)) * shares[hour.slot]
  }

  total
}

// The same, where the weight goes by a position in `hours`.
pub fn Traffic.weigh_hours(self, baskets: Range, weight: fn(Size) -> F64) -> F64 {
  var total = 0.0
  for at in @hour_at(baskets.first)..@hours.size {
    if @hours[at].baskets.first >= baskets.end { break }
    total += F64(@hours[at].baskets.shared_with(baskets)) * weight(at)
  }

  total
}

// Rounding can't make some of the baskets weigh more than all of them.
pub proof fn fewer_weigh_less(
  hours: [Hour],
  count: Int,
  part: Range,
  whole: Range,
  shares: Shares,
) {
  require part.size() == 0 or (whole.first <= part.first and part.end <= whole.end)
  require every share in shares { is_not_negative(share) }
  claim is_part_of(weight_of(hours, count, part, shares), weight_of(hours, count, whole, shares))

  if 0 < count <= hours.size {
    fewer_weigh_less(hours, count - 1, part, whole, shares)
    hour = hours[count - 1]
    (few, many, share) =
      (hour.baskets.shared_with(part), hour.baskets.shared_with(whole), shares[hour.slot])
    (light, heavy) =
      (weight_of(hours, count - 1, part, shares), weight_of(hours, count - 1, whole, shares))
    parts_scale(few, many, share)
    parts_add_up(light, heavy, F64(few) * share, F64(many) * share)
    prove is_part_of(light, heavy + F64(many) * share)
    prove if few == 0 { is_part_of(light + F64(few) * share, heavy) }
  }
}

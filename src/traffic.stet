// The store's traffic: the baskets that were rung up while it was trading. Silences are measured in
// these baskets and never by the clock, so a night or an outage adds nothing to one.
import ./calendar { Calendar }
import ./wall_time { Time }

// The time after `from` and before `to`. Without `to`, it lasts to the end of the records.
pub data Span { from: Time, to: Time? }

pub spec fn Span.has(self, time: Time) -> Bool {
  @from < time and (@to is none or time < (@to else 0))
}

// The positions in a list from `first` up to, but not including, `end`.
pub data Range { first: Size, end: Size } where first <= end

pub fn Range.size(self) -> Size { @end - @first }

// Finds the times that are inside the span. They have to be in order.
pub fn Span.range_in(self, times: [Time]) -> Range {
  proved require times.is_sorted()
  claim result.end <= times.size
  claim every at, time in times { (result.first <= at < result.end) == @has(time) }
  claim result.size() == times.count(time => @has(time))

  first = times.partition_point(time => time <= @from)
  end = if @to is some(to) { times.partition_point(time => time < to) } else { times.size }
  Range { first, end: max(first, end) }
}

pub type Traffic { pub readonly times: List<Time> }
  claim @times.is_sorted()

// `baskets` has the time of every basket, in any order.
pub fn Traffic.new(take baskets: List<Time>, calendar: Calendar) -> Traffic {
  claim is_permutation(result.times, (old baskets).filter(time => calendar.is_trading(time)))

  baskets.sort_by_int(time => time)
  Traffic { times: calendar.trading_times(baskets) }
}

pub fn Traffic.baskets_in(self, span: Span) -> Size {
  claim result == @times.count(time => span.has(time))

  span.range_in(@times).size()
}

// The times of a store's baskets, apart from those in some periods. A store has millions, and each
// product may leave out its own, so the times are shared and never copied.
import ./period { Period, covers }
import ./wall_time { Time }

const block_size = 64

// The times of all of a store's baskets. Searching them is most of a run's work, and waits on
// memory. So it begins in `marks`, which has the first of each block, and is small enough to stay
// in a cache.
type Baskets { times: List<Time>, marks: List<Time> }
  claim @times.is_sorted() and @marks.size == @times.size.ceil_div(block_size)
  claim every at, mark in @marks { mark == @times[at * block_size] }

fn Baskets.count_before(self, time: Int) -> Size {
  claim result <= @times.size
  claim every at, other in @times { (at < result) == (other < time) }

  block = @marks.partition_point(mark => mark < time)
  if block == 0 { return 0 }
  first = (block - 1) * block_size
  first + @times[first..min(first + block_size, @times.size)].partition_point(other => other < time)
}

// The store's baskets from position `first` up to `end` are kept, and so are `before` earlier ones.
data Run { first: Size, end: Size, before: Size } where first <= end

spec fn kept(times: [Time], left_out: [Period]) -> [Time] {
  times.filter(time => not covers(left_out, time))
}

// Whether the runs have just the baskets that are kept, up to position `end`.
spec fn are_runs_of(runs: [Run], store: [Time], left_out: [Period], end: Int) -> Bool {
  0 <= end <= store.size
    and runs.sorted((a, b) => a.first < b.first)
    and runs.sorted((a, b) => a.end < b.end)
    and (every run in runs {
      run.first < run.end <= end and run.before == kept(store[..run.first], left_out).size
    })
    and every at in 0..end {
      covers(left_out, store[at]) != runs.any(run => run.first <= at < run.end)
    }
}

pub type Timeline { store: Frozen<Baskets>, left_out: List<Period>, runs: List<Run> }
  claim are_runs_of(@runs, @store.times, @left_out, @store.times.size)

pub spec fn Timeline.list(self) -> [Time] { kept(@store.times, @left_out) }

proof fn keeps_all_or_none(store: [Time], left_out: [Period], first: Int, end: Int) {
  require 0 <= first <= end <= store.size
  claim if every at in first..end { not covers(left_out, store[at]) } {
    kept(store[..end], left_out).size == kept(store[..first], left_out).size + end - first
  }

  claim if every at in first..end { covers(left_out, store[at]) } {
    kept(store[..end], left_out).size == kept(store[..first], left_out).size
  }

  if first < end { keeps_all_or_none(store, left_out, first, end - 1) }
}

fn runs_of(store: [Time], left_out: [Period]) -> List<Run> {
  proved require store.is_sorted()
  claim are_runs_of(result, store, left_out, store.size)

  var runs = List<Run>(), first: Size = 0, before: Size = 0
  in_order = left_out.sorted_by(period => period.from)
  prove every time: Time { covers(in_order, time) == covers(left_out, time) }
  for done, period in in_order {
    invariant are_runs_of(runs, store, left_out, first)
    invariant before == kept(store[..first], left_out).size
    invariant every earlier in in_order[..done] {
      every at in first..store.size { store[at] >= earlier.to }
    }

    end = max(first, store.partition_point(time => time < period.from))
    next = max(end, store.partition_point(time => time < period.to))
    prove every at in first..end { not covers(in_order, store[at]) }
    prove every at in end..next { covers(in_order, store[at]) }
    proof keeps_all_or_none(store, left_out, first, end)
    proof keeps_all_or_none(store, left_out, end, next)
    if first < end { runs.push(Run { first, end, before }) }
    before += end - first
    first = next
  }

  if first < store.size { runs.push(Run { first, end: store.size, before }) }
  runs
}

pub fn Timeline.new(take times: List<Time>) -> Timeline {
  proved require times.is_sorted()
  claim result.list() == old times

  marks = List.filled_by(times.size.ceil_div(block_size), at => times[at * block_size])
  Timeline { runs: runs_of(times, []), store: Frozen.of(Baskets { times, marks }), left_out: [] }
}

proof fn leave_out_both(times: [Time], first: [Period], second: [Period]) {
  claim kept(times, first + second) == kept(kept(times, first), second)

  if times.size > 0 { leave_out_both(times[..times.size - 1], first, second) }
}

// The periods may overlap, and be in any order.
pub fn Timeline.without(self, periods: [Period]) -> Timeline {
  claim result.list() == @list().filter(time => not covers(periods, time))

  left_out = @left_out + periods
  proof leave_out_both(@store.times, @left_out, periods)
  Timeline { store: @store, runs: runs_of(@store.times, left_out), left_out }
}

// How many are kept of the store's baskets before this position among them.
pub fn Timeline.kept_before(self, position: Size) -> Size {
  claim if position <= @store.times.size {
    result == kept(@store.times[..position], @left_out).size
  }

  started = @runs.partition_point(run => run.first < position)
  proof if position <= @store.times.size and started > 0 {
    keeps_all_or_none(@store.times, @left_out, min(position, @runs[started - 1].end), position)
  }

  run = @runs.get(started - 1) else return 0
  run.before + min(position, run.end) - run.first
}

// The positions among the store's baskets of the first and the last that are kept.
pub fn Timeline.extent(self) -> (Size, Size)? {
  ((try @runs.first()).first, (try @runs.last()).end - 1)
}

pub fn Timeline.count_before(self, time: Int) -> Size {
  claim result == @list().count(earlier => earlier < time)

  proof come_first(@store.times, @left_out, time, @store.count_before(time))
  @kept_before(@store.count_before(time))
}

proof fn come_first(store: [Time], left_out: [Period], time: Int, count: Int) {
  require 0 <= count <= store.size
  require every at, other in store { (at < count) == (other < time) }
  claim kept(store, left_out).count(other => other < time) == kept(store[..count], left_out).size

  if store.size > 0 {
    come_first(store[..store.size - 1], left_out, time, min(count, store.size - 1))
  }
}

pub fn Timeline.size(self) -> Size {
  claim result == @list().size

  @kept_before(@store.times.size)
}

pub fn Timeline.get(self, position: Int) -> Time? {
  run = try @runs.get(@runs.partition_point(run => run.before <= position) - 1)
  @store.times[run.first..run.end].get(position - run.before)
}

pub fn Timeline.first(self) -> Time? { @get(0) }
pub fn Timeline.last(self) -> Time? { @get(@size() - 1) }

pub fn Timeline.at(self, position: Size) -> Time {
  @get(position) else panic("the position is a basket's")
}

// The position of the first basket that has this time, if any is kept.
pub fn Timeline.position_of(self, time: Time) -> Size? {
  claim (result is not none) == @list().has(time)

  at = @store.count_before(time)
  position = @kept_before(at)
  if @store.times.get(at) == time and @kept_before(at + 1) > position { position } else { none }
}

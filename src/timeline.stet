// The times of a store's baskets, apart from those in some periods. A store has millions, and each
// product may leave out its own, so the times are shared and never copied.
import ./period { Period, covers }
import ./wall_time { Time }

const block_size = 64

// The times of all of a store's baskets. Searching them is most of a run's work, and waits on
// memory. So it begins in `marks`, which has the first of each block, and is small enough to stay
// in a cache.
type Baskets { times: List<Time>, marks: List<Time> }
  claim @times.is_sorted() and @marks.size == @times.size.ceil_div(block_size)
  claim every at, mark in @marks { mark == @times[at * block_size] }

fn Baskets.count_before(self, time: Int) -> Size {
  claim result <= @times.size
  claim every at, other in @times { (at < result) == (other < time) }

  block = @marks.partition_point(mark => mark < time)
  if block == 0 { return 0 }
  first = (block - 1) * block_size
  first + @times[first..min(first + block_size, @times.size)].partition_point(other => other < time)
}

// The store's baskets from position `first` up to `end` are kept, and so are `before` earlier ones.
data Run { first: Size, end: Size, before: Size } where first <= end

spec fn kept(times: [Time], left_out: [Period]) -> [Time] {
  times.filter(time => not covers(left_out, time))
}

// Whether the runs have just the baskets that are kept, up to position `end`.
spec fn are_runs_of(runs: [Run], store: [Time], left_out: [Period], end: Int) -> Bool {
  0 <= end <= store.size
    and runs.sorted((a, b) => a.first < b.first)
    and runs.sorted((a, b) => a.first < b.end)
    and (every run in runs {
      run.first < run.end <= end and run.before == kept(store[..run.first], left_out).size
    })
    and every at in 0..end {
      covers(left_out, store[at]) != runs.any(run => run.first <= at < run.end)
    }
}

pub type Timeline { store: Frozen<Baskets>, left_out: List<Period>, runs: List<Run> }
  claim are_runs_of(@runs, @store.times, @left_out, @store.times.size)

pub spec fn Timeline.list(self) -> [Time] { kept(@store.times, @left_out) }

fn runs_of(store: [Time], left_out: [Period]) -> List<Run> {
  proved require store.is_sorted()
  claim are_runs_of(result, store, left_out, store.size)

  var runs = List<Run>(), first: Size = 0, before: Size = 0
  for period in left_out.sorted_by(period => period.from) {
    end = store.partition_point(time => time < period.from)
    if first < end {
      runs.push(Run { first, end, before })
      before += end - first
    }

    first = max(max(first, end), store.partition_point(time => time < period.to))
  }

  if first < store.size { runs.push(Run { first, end: store.size, before }) }
  runs
}

pub fn Timeline.new(take times: List<Time>) -> Timeline {
  proved require times.is_sorted()
  claim result.list() == old times

  marks = List.filled_by(times.size.ceil_div(block_size), at => times[at * block_size])
  Timeline { runs: runs_of(times, []), store: Frozen.of(Baskets { times, marks }), left_out: [] }
}

// The periods may overlap, and be in any order.
pub fn Timeline.without(self, periods: [Period]) -> Timeline {
  claim result.list() == @list().filter(time => not covers(periods, time))

  left_out = @left_out + periods
  Timeline { store: @store, runs: runs_of(@store.times, left_out), left_out }
}

// How many are kept of the store's baskets before this position among them.
pub fn Timeline.kept_before(self, position: Size) -> Size {
  claim if position <= @store.times.size {
    result == kept(@store.times[..position], @left_out).size
  }

  run = @runs.get(@runs.partition_point(run => run.first < position) - 1) else return 0
  run.before + min(position, run.end) - run.first
}

// The positions among the store's baskets of the first and the last that are kept.
pub fn Timeline.extent(self) -> (Size, Size)? {
  ((try @runs.first()).first, (try @runs.last()).end - 1)
}

pub fn Timeline.count_before(self, time: Int) -> Size {
  claim result == @list().count(earlier => earlier < time)

  @kept_before(@store.count_before(time))
}

pub fn Timeline.size(self) -> Size {
  claim result == @list().size

  @kept_before(@store.times.size)
}

pub fn Timeline.get(self, position: Int) -> Time? {
  run = try @runs.get(@runs.partition_point(run => run.before <= position) - 1)
  @store.times[run.first..run.end].get(position - run.before)
}

pub fn Timeline.first(self) -> Time? { @get(0) }
pub fn Timeline.last(self) -> Time? { @get(@size() - 1) }

pub fn Timeline.at(self, position: Size) -> Time {
  @get(position) else panic("the position is a basket's")
}

// The position of the first basket that has this time, if any is kept.
pub fn Timeline.position_of(self, time: Time) -> Size? {
  claim (result is not none) == @list().has(time)

  at = @store.count_before(time)
  position = @kept_before(at)
  if @store.times.get(at) == time and @kept_before(at + 1) > position { position } else { none }
}

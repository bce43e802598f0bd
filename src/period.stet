// Stretches of time that a file lists, such as outages, promotions and delistings.
import ./wall_time { Time }

// It includes `from`, and not `to`.
pub data Period { from: Int, to: Int }

// The end of a period that never ends.
pub const never_ends = wall_time.latest + 1

pub fn Period.has(self, time: Time) -> Bool { @from <= time < @to }

pub spec fn covers(periods: [Period], time: Int) -> Bool {
  any period in periods { period.from <= time < period.to }
}

// Returns the periods in order, with those that overlap made one.
pub fn joined(periods: [Period], joins_touching: Bool) -> List<Period> {
  claim every time: Int { covers(result, time) == covers(periods, time) }
  claim every period in result { period.from < period.to }
  claim every i in 0..result.size {
    every j in i + 1..result.size { result[i].to <= result[j].from }
  }

  var all = List<Period>()
  in_order = periods.sorted_by(period => period.from)
  for at, period in in_order {
    invariant every time: Int { covers(all, time) == covers(in_order[..at], time) }
    invariant every earlier in all {
      every later in in_order[at..] { earlier.from <= later.from }
    }

    if period.to <= period.from { continue }
    if edit all.last() is some(last)
        and (period.from < last.to or (joins_touching and period.from == last.to)) {
      last.to = max(last.to, period.to)
    } else {
      all.push(period)
    }
  }

  all
}

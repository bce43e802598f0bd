// A product's promotions, as the planners list them.
import ./period { Period }

// How many times its usual share a product is planned to sell.
pub type Lift = F64 where 1.0 <= it <= 100.0

pub data Promotion { period: Period, lift: Lift? = none }

fn higher(a: Lift?, b: Lift?) -> Lift? {
  if (a, b) is (some(first), some(second)) and first < second { b } else { a else b }
}

// Whether a row's first moment is in this promotion. One that lasts no time has none.
spec fn Promotion.includes(self, row: Promotion) -> Bool {
  row.period.from < row.period.to and @period.from <= row.period.from < @period.to
}

// Whether its lift is that of a row that it includes, and no other's is higher. It's none only if
// they all are.
spec fn Promotion.has_highest_lift(self, rows: [Promotion]) -> Bool {
  (@lift is none or rows.any(row => @includes(row) and row.lift == @lift)) and every row in rows {
    if @includes(row) and row.lift is some(lift) { @lift is some(highest) and lift <= highest }
  }
}

// Returns the promotions in order. Those that overlap are one, with the highest of their lifts.
// Those that only touch aren't, since one may follow another at a different pace.
pub fn joined(rows: [Promotion]) -> List<Promotion> {
  claim result.map(whole => whole.period)
    == period.joined(rows.map(row => row.period), joins_touching: false)

  claim every whole in result { whole.has_highest_lift(rows) }

  periods = period.joined(rows.map(row => row.period), joins_touching: false)
  var all = periods.map(period => Promotion { period })
  for done, row in rows {
    invariant every i, whole in all {
      whole.period == periods[i] and whole.has_highest_lift(rows[..done])
    }

    if row.period.to <= row.period.from { continue }
    at = periods.partition_point(period => period.to <= row.period.from)
    prove period.covers(rows.map(other => other.period), row.period.from)
    prove at < periods.size and periods[at].from <= row.period.from < periods[at].to
    prove every other in at + 1..periods.size { periods[at].to <= periods[other].from }
    prove every other, whole in all { whole.includes(row) == (other == at) }
    all[at].lift = higher(all[at].lift, row.lift)
  }

  all
}

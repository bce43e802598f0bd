// A product's promotions, as the planners list them.
import ./period { Period }

// How many times its usual share a product is planned to sell.
pub type Lift = F64 where 1.0 <= it <= 100.0

pub data Promotion { period: Period, lift: Lift? = none }

fn higher(a: Lift?, b: Lift?) -> Lift? {
  if (a, b) is (some(first), some(second)) and first < second { b } else { a else b }
}

// Returns the promotions in order. Those that overlap are one, with the highest of their lifts.
// Those that only touch aren't, since one may follow another at a different pace.
pub fn joined(rows: [Promotion]) -> List<Promotion> {
  periods = period.joined(rows.map(row => row.period), joins_touching: false)
  var all = periods.map(period => Promotion { period })
  for row in rows {
    if row.period.to <= row.period.from { continue }
    edit whole = all[periods.partition_point(period => period.to <= row.period.from)]
    whole.lift = higher(whole.lift, row.lift)
  }

  all
}

// Stretches of time that a file lists, such as outages.
import ./wall_time { Time }

// It includes `from`, and not `to`.
pub data Period { from: Int, to: Int }

pub fn Period.has(self, time: Time) -> Bool { @from <= time < @to }

pub spec fn covers(periods: [Period], time: Time) -> Bool {
  any period in periods { period.from <= time < period.to }
}

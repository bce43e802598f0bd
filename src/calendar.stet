// When the store was trading: open, with its registers working.
import ./period { Period }
import ./wall_time { Day, Time, Weekday, seconds_per_day }

pub type Days = weekly(Weekday) | date(Day)

// Seconds after midnight. A shift may close on the next day.
pub type Offset = Int where 0 <= it <= 2 * seconds_per_day

// One stretch of opening hours. A date's shifts replace its weekday's, so an empty one closes the
// store for that date.
pub data Shift { days: Days, opens: Offset, closes: Offset }

pub data Calendar { shifts: List<Shift>, outages: List<Period> }

spec fn Calendar.applies(self, shift: Shift, day: Int) -> Bool {
  match shift.days {
    :date(date) => date == day
    :weekly(weekday) =>
      weekday == wall_time.weekday(day) and not @shifts.any(s => s.days is :date(d) and d == day)
  }
}

// Whether one of this day's shifts covers the time.
spec fn Calendar.is_open(self, day: Int, time: Time) -> Bool {
  any shift in @shifts {
    @applies(shift, day) and shift.opens <= time - day * seconds_per_day < shift.closes
  }
}

pub spec fn Calendar.is_trading(self, time: Time) -> Bool {
  day = time.floor_div(seconds_per_day)
  (@is_open(day, time) or @is_open(day - 1, time))
    and every outage in @outages { time < outage.from or time >= outage.to }
}

type ShiftDay = Int where -719_529 <= it < 2_932_897

fn Calendar.open_periods(self, day: ShiftDay) -> List<Period> {
  claim every time: Time {
    result.any(period => period.has(time)) == @is_open(day, time)
  }

  has_own_hours = @shifts.any(shift => shift.days is :date(date) and date == day)
  midnight = day * seconds_per_day
  @shifts
    .filter(shift => match shift.days {
      :date(date) => date == day
      :weekly(weekday) => not has_own_hours and weekday == wall_time.weekday(day)
    })
    .map(shift => Period { from: midnight + shift.opens, to: midnight + shift.closes })
}

// The part of a calendar that bears on one day, so that each basket is tested against a few
// periods.
type DayPlan { day: Day, open: List<Period>, outages: List<Period> }

fn DayPlan.is_trading(self, time: Time) -> Bool {
  @open.any(period => period.has(time)) and not @outages.any(period => period.has(time))
}

spec fn DayPlan.follows(self, calendar: Calendar) -> Bool {
  every time: Time {
    if time.floor_div(seconds_per_day) == @day { @is_trading(time) == calendar.is_trading(time) }
  }
}

fn Calendar.plan(self, day: Day) -> DayPlan {
  claim result.day == day and result.follows(self)

  midnight = day * seconds_per_day
  DayPlan {
    day,
    open: @open_periods(day - 1) + @open_periods(day),
    outages: @outages.filter(out => out.from < midnight + seconds_per_day and out.to > midnight),
  }
}

// Returns the times at which the store was trading. It's quickest if they're in order.
pub fn Calendar.trading_times(self, times: [Time]) -> List<Time> {
  claim result == times.filter(time => @is_trading(time))

  var kept = List<Time>(), plan = @plan(0)
  for time in times {
    invariant plan.follows(self)

    day = wall_time.day_of(time)
    if day != plan.day { plan = @plan(day) }
    if plan.is_trading(time) { kept.push(time) }
  }

  kept
}

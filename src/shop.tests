// A made-up shop for the tests. It's open from 08:00 to 20:00, and has a basket every two minutes.
import ./book { Book, Entry, Kind, Units }
import ./calendar { Calendar, Shift }
import ./period { Period }
import ./product { Product }
import ./promotion { Promotion }
import ./traffic { Span, Traffic }
import ./wall_time { Time, Weekday, seconds_per_day, seconds_per_hour }

// Day 0 of the shop is Monday, 2027-01-04.
pub fn at(day: Int, hour: Int = 0) -> Time {
  (20_822 + day) * seconds_per_day + hour * seconds_per_hour
}

pub fn days(from: Int, to: Int) -> Span { Span { from: at(from), to: at(to) } }

pub fn entry(time: Time, kind: Kind, units: Units) -> Entry { Entry { time, kind, units } }

// `number` counts the baskets from the shop's first.
pub data Basket { number: Int, day: Int, hour: Int, time: Time }

pub fn baskets(day_count: Int) -> List<Basket> {
  List.filled_by(360 * day_count, number => Basket {
    number,
    day: number / 360,
    hour: 8 + number % 360 / 30,
    time: at(number / 360, 8) + number % 360 * 120,
  })
}

pub fn opening_hours() -> Calendar {
  shifts = Weekday.all.map(day => Shift {
    days: :weekly(day),
    opens: 8 * seconds_per_hour,
    closes: 20 * seconds_per_hour,
  })

  Calendar { shifts, outages: [] }
}

pub fn footfall(day_count: Int) -> Traffic {
  Traffic(baskets(day_count).map(basket => basket.time), opening_hours())
}

// A product with these stock records, of which each basket that `buys` has one unit.
pub fn goods(day_count: Int, records: [Entry], buys: fn(Basket) -> Bool) -> Product {
  purchases = baskets(day_count).filter(buys).map(basket => basket.time)
  sales = purchases.map(time => entry(time, :sale, 1))
  Product { name: "tea", book: Book(sales + records), purchases }
}

// Promotions with no lifts.
pub fn unplanned(periods: [Period]) -> List<Promotion> {
  periods.map(period => Promotion { period })
}

// Made-up stores for the tests that run the whole command. The other files here have those tests,
// by topic.
import server/scenarios { CommandResult, run_command }
import /src/main { with_disk }
import /src/wall_time { seconds_per_day, seconds_per_hour }

// The rows of a store's files, without their headers. An optional file is left out if it has no
// rows, unless the store `has_every_file`. The one that's named as `missing` is always left out.
pub data Files {
  sales: List<Text>,
  deliveries: List<Text> = [],
  counts: List<Text> = [],
  hours: List<Text> = [],
  outages: List<Text> = [],
  substitutes: List<Text> = [],
  promotions: List<Text> = [],
  delistings: List<Text> = [],
  stock_columns: Text = "time,product,units",
  promotion_columns: Text = "product,from,to",
  last_line_end: Text = "\n",
  has_every_file: Bool = false,
  missing: Text? = none,
}

pub fn Files.with_sales(self, rows: [Text]) -> Files { Files { ..self, sales: @sales + rows } }

pub fn Files.with_lifts(self, promotions: List<Text>) -> Files {
  Files { ..self, promotion_columns: "product,from,to,lift", promotions }
}

// The path and the text of each file, in a folder that's named store.
pub fn Files.on_disk(self) -> List<(Text, Text)> {
  required: List<(Text, Text, List<Text>)> = [
    ("sales.csv", "time,receipt,product,units", @sales),
    ("deliveries.csv", @stock_columns, @deliveries),
    ("counts.csv", @stock_columns, @counts),
    ("hours.csv", "day,opens,closes", @hours),
  ]

  optional: List<(Text, Text, List<Text>)> = [
    ("outages.csv", "from,to", @outages),
    ("substitutes.csv", "product,substitute", @substitutes),
    ("promotions.csv", @promotion_columns, @promotions),
    ("delistings.csv", "product,from,to", @delistings),
  ]

  (required + optional.filter(((_, _, rows)) => @has_every_file or not rows.is_empty()))
    .filter(((name, _, _)) => @missing != name)
    .map(((name, header, rows)) => {
      ("store/{name}", "{header}{rows.map(row => "\n{row}").join("")}{@last_line_end}")
    })
}

// Runs a command on a new machine that has just these files.
pub fn Files.result(self, command: Str = "episodes store") -> CommandResult {
  var result = CommandResult {}
  with_disk(@on_disk(), () => { result = run_command(command) })
  result
}

// What the command prints. It has to succeed.
pub fn Files.run(self, command: Str = "episodes store") -> Text {
  result = @result(command)
  expect result.exit_code == 0
  result.stdout
}

// A shop opens daily at 08:00 for this many `hours`, and has a basket at these `minutes` past each.
// Every basket has its `staple`. Its days are counted from 0, which is its `first_monday`.
pub data Shop {
  hours: Int,
  minutes: List<Int>,
  staple: Text = "bag",
  first_monday: Text = "2026-09-07",
}

pub const dairy = Shop { hours: 12, minutes: [30] }
pub const kiosk = Shop { hours: 6, minutes: [10, 20, 30, 40] }
pub const bakery = Shop { hours: 4, minutes: List.filled_by(12, n => 5 * n) }

pub const grocer = Shop {
  hours: 12,
  minutes: List.filled_by(30, n => 2 * n),
  staple: "bread",
  first_monday: "2027-01-04",
}

// A time of day, such as "07:00", on one of the shop's days.
pub fn Shop.time(self, day: Int, time_of_day: Str, seconds_later: Int = 0) -> Text {
  first = wall_time.parse("{@first_monday} {time_of_day}") else panic("it's a time")
  wall_time.format(first + day * seconds_per_day + seconds_later)
}

// A row for each day, which begins with this time of day.
pub fn Shop.daily_rows(self, day_count: Int, time_of_day: Str, rest: Str) -> List<Text> {
  List.filled_by(day_count, day => "{@time(day, time_of_day)},{rest}")
}

// Rows of sales.csv. `buys` says whether a product is in a basket, given the day and the basket's
// place in it, from 0. A receipt's number is one more than its place.
pub fn Shop.sales(
  self,
  day_count: Int,
  names: [Str],
  buys: fn(Str, Int, Int) -> Bool,
  units: Int = 1,
) -> List<Text> {
  var rows = List<Text>()
  for day in 0..day_count {
    for place in 0..@hours * @minutes.size {
      (hour, minute) = (place / @minutes.size, @minutes[place % @minutes.size])
      time = @time(day, "08:00", hour * seconds_per_hour + minute * 60)
      for name in names {
        if buys(name, day, place) { rows.push("{time},{place + 1},{name},{units}") }
      }
    }
  }

  rows
}

// The shop's opening hours, and those sales with the staple's.
pub fn Shop.selling(
  self,
  day_count: Int,
  names: [Str],
  buys: fn(Str, Int, Int) -> Bool,
  units: Int = 1,
) -> Files {
  weekdays = ["mon", "tue", "wed", "thu", "fri", "sat", "sun"]
  Files {
    sales: @sales(day_count, [@staple], (_, _, _) => true) + @sales(day_count, names, buys, units),
    hours: weekdays.map(day => "{day},08:00,{8 + @hours}:00"),
  }
}

pub fn small_store() -> Files {
  Files {
    sales: ["2027-01-04 09:30,1,tea,2", "2027-01-04 09:30,1,jam,1", "2027-01-05 10:00,2,tea,1"],
    deliveries: ["2027-01-05 07:00,tea,6"],
    counts: ["2027-01-04 08:00,tea,12"],
    missing: "hours.csv",
  }
}

// Tea is in one of the grocer's baskets in ten, but not on Wednesday or Thursday, when half of
// those who wanted it take coffee. Jam is out on Wednesday.
fn is_grocery_purchase(name: Str, day: Int, place: Int) -> Bool {
  is_tea_out = day is 2 | 3
  match name {
    "jam" => place % 10 == 2 and day != 2
    "coffee" => place % 10 == 5 or (place % 20 == 0 and is_tea_out)
    else => place % 10 == 0 and not is_tea_out
  }
}

// A week in which the grocer sells these goods, two at a time. The book has 12 of tea when that
// runs out, and more comes on Friday.
pub fn tea_week(names: [Str] = ["tea"]) -> Files {
  Files {
    ..grocer.selling(7, names, is_grocery_purchase, units: 2),
    counts: ["2027-01-04 07:00,tea,156"],
    deliveries: ["2027-01-08 07:00,tea,300"],
  }
}

pub fn tea_and_coffee() -> Files {
  Files { ..tea_week(["tea", "coffee"]), substitutes: ["tea,coffee"] }
}

// Whether one of the dairy's baskets has its goods. They're in every other one, apart from its
// `empty_weeks`, which begin with the third.
pub fn is_dairy_purchase(day: Int, hour: Int, empty_weeks: Int = 1) -> Bool {
  hour % 2 == 0 and not (14 <= day < 14 + 7 * empty_weeks)
}

// The dairy sells these goods for two weeks, and then for as many as they were out.
pub fn dairy_gap(names: [Str], empty_weeks: Int = 1) -> Files {
  dairy.selling(
    14 + 14 * empty_weeks,
    names,
    (_, day, hour) => is_dairy_purchase(day, hour, empty_weeks),
  )
}

// These goods are each in one of the kiosk's baskets in four, but not in the third week.
pub fn kiosk_gap(names: [Str], day_count: Int = 35) -> Files {
  kiosk.selling(day_count, names, (_, day, place) => place % 4 == 3 and day / 7 != 2)
}

// Milk is in one basket of four, and in every one of the third week's, but not on its `empty` days.
// Its book has nothing as they begin, and a delivery ends them.
pub fn promoted_milk(day_count: Int, empty: (Int, Int), stock: Int) -> Files {
  Files {
    ..kiosk.selling(day_count, ["milk"], (_, day, place) => {
      (place % 4 == 3 or day / 7 == 2) and not (empty.0 <= day < empty.1)
    }),
    deliveries: ["{kiosk.time(empty.1, "07:00")},milk,300"],
    counts: ["2026-09-07 07:00,milk,{stock}"],
    promotions: ["milk,2026-09-21,2026-09-27"],
  }
}

pub const csv_header = "product,from,to,baskets,cause,ended_by,book_stock,lost_units,back_room_units,lost_purchases,shifted_purchases,shifted_to,evidence,promoted_units"

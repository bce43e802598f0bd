import ./shop
import ./traffic { Traffic }

fn sales_problem(text: Str) -> Text {
  var records = Records()
  records.add_sales(text) catch e { return e.message }
  "none"
}

test "columns are found by name, and others are ignored" {
  var records = Records()
  records.add_sales("Units, Product,till,Receipt,Time\r\n2, tea ,7,r1,2027-01-04 09:30\r\n")
  [tea] = records.finish().0 else panic("there's one product")
  expect tea.name == "tea" and tea.book.entries.map(e => (e.kind, e.units)) == [(:sale, 2)]
}

test "negative units are a return or a write-off, and zero units are nothing" {
  var records = Records()
  records.add_sales(
    "time,receipt,product,units\n2027-01-04 09:30,1,tea,-2\n2027-01-04 09:31,2,tea,0"
  )
  records.add_deliveries("time,product,units\n2027-01-04 10:00,tea,-3\n2027-01-04 11:00,tea,0")
  expect records.finish().0[0].book.entries.map(e => (e.kind, e.units))
    == [(:customer_return, 2), (:write_off, 3)]
}

test "a delivery's rows may add up to more than one row can have" {
  var records = Records()
  records.add_deliveries("time,product,units\n" + "2027-01-04 10:00,tea,2147483647\n".repeat(2))
  expect records.finish().0[0].book.entries.map(e => e.units) == [4_294_967_294]
}

test "a bad row is refused with its line and column" {
  header = "time,receipt,product,units\n"
  expect sales_problem("") == `there's no column "time"`
  expect sales_problem("time,product,units\n") == `there's no column "receipt"`
  expect sales_problem(header + "2027-01-04,1,tea,1")
    == "time: must be a local time such as 2027-01-04 09:30, on line 2"
  expect sales_problem(header + "2027-01-04 09:30,1,,1") == "product: can't be blank, on line 2"
  expect sales_problem(header + "2027-01-04 09:30,1,tea,0.5")
    == "units: must be a whole number, on line 2"
  expect sales_problem(header + "2027-01-04 09:30,1,tea,9999999999")
    == "units: must be -2147483647 to 2147483647, on line 2"
  expect sales_problem(header + "2027-01-04 09:30,1,tea").contains("line 2")
}

test "a count may be repeated, but not contradicted" {
  counts = "time,product,units\n2027-01-04 08:00,tea,5\n2027-01-04 08:00,tea,"
  var records = Records()
  expect records.add_counts(counts + "5") succeeds
  expect records.add_counts(counts + "6") fails Problem {
    message: "the product has a different count at the same time, on line 3",
  }
}

test "hours that make no sense are refused" {
  row = each("someday,08:00,20:00", "mon,08:00,", "mon,8,20", "mon,00:00,00:00", "mon,08:00,25:00")
  expect parse_hours("day,opens,closes\n{row}") fails Problem { .. }
}

test "an outage can't run backward" {
  expect parse_outages("from,to\n2027-01-04 10:00,2027-01-04 09:00") fails Problem {
    message: "the outage ends before it begins, on line 2",
  }
}

test "rows with one time and receipt are one basket, and a return is none" {
  var records = Records()
  records.add_sales("""
    time,receipt,product,units
    1970-01-01 00:01,1,tea,1
    1970-01-01 00:01,2,tea,1
    1970-01-01 00:01,1,jam,1
    1970-01-01 00:01,1,tea,3
    1970-01-01 00:02,1,jam,1
    1970-01-01 00:03,3,jam,-1
    """)

  (products, baskets) = records.finish()
  expect baskets == [60, 60, 120]
  expect products[0].purchases == [60, 120] and products[1].purchases == [60, 60]
}

test "a substitute is listed once, and only if the store has both products" {
  products = ["jam", "tea"].map(name => Product { name, book: Book([]), purchases: [] })
  expect parse_substitutes("product,substitute\ntea,jam\ntea,kale\nzest,tea\ntea,jam", products)
    == [Pair { product: 1, substitute: 0 }]
  expect parse_substitutes("product,substitute\ntea,tea", products) fails Problem {
    message: "a product can't be its own substitute, on line 2",
  }
}

// With so few of each, rows often share a basket. The shop opens at eight.
type Hour = Int where 7 <= it <= 9
type Receipt = Int where 1 <= it <= 2
type Rung = Int where -4 <= it <= 4
data TillRow { hour: Hour, receipt: Receipt, is_tea: Bool, units: Rung }

test "the mean purchase is of what shoppers took away in trading time" (rows: List<TillRow>) {
  var text = "time,receipt,product,units\n2027-01-04 06:00,1,tea,1\n"
  for row in rows {
    text += "2027-01-04 0{row.hour}:00,{row.receipt},{if row.is_tea { "tea" } else { "yam" }},{row.units}\n"
  }

  var taken_away = List<Int>()
  for (hour, receipt) in [(8, 1), (8, 2), (9, 1), (9, 2)] {
    own = rows.filter(row => row.is_tea and row.hour == hour and row.receipt == receipt)
    units = own.sum(row => Int(row.units))
    if units > 0 { taken_away.push(units) }
  }

  var records = Records()
  records.add_sales(text)
  (products, baskets) = records.finish()
  expect products[0].units_per_purchase(Traffic(baskets, shop.opening_hours()))
    == if taken_away.is_empty() { 1.0 } else { F64(taken_away.sum()) / F64(taken_away.size) }
}

fn only_tea() -> List<Product> { [Product { name: "tea", book: Book([]), purchases: [] }] }

type PeriodList = promotions | delistings

fn periods_of_tea(list: PeriodList, rows: Str) -> List<Period> {
  text = "product,from,to\n{rows}"
  match list {
    :promotions => parse_promotions(text, only_tea())[0].map(listed => listed.period)
    :delistings => parse_delistings(text, only_tea())[0]
  }
}

fn delistings_of_tea(rows: Str) -> List<Period> { periods_of_tea(:delistings, rows) }

fn days(from: Int, to: Int) -> Period { Period { from: shop.at(from), to: shop.at(to) } }

test "a bare date is that whole day, and a delisting with no end never ends" {
  expect delistings_of_tea("tea,2027-01-04,2027-01-10") == [days(0, 7)]
  expect delistings_of_tea("tea,2027-01-04,2027-01-04") == [days(0, 1)]
  expect delistings_of_tea("tea,2027-01-04 09:00,2027-01-05T00:00")
    == [Period { from: shop.at(0, 9), to: shop.at(1) }]
  expect delistings_of_tea("tea,2027-01-04,{each("", "9999-12-31")}")
    == [Period { from: shop.at(0), to: never_ends }]
}

test "delistings are one if they overlap or touch, and others' or empty ones are passed over" {
  expect delistings_of_tea("""
    tea,2027-01-09,2027-01-09
    tea,2027-01-07,2027-01-07
    kale,2027-01-08,
    tea,2027-01-04,2027-01-06
    tea,2027-01-05,2027-01-05
    tea,2027-01-20 09:00,2027-01-20 09:00
    """)
    == [days(0, 4), days(5, 6)]
}

test "a period can't run backward, whichever product it names" {
  dates =
    each("2027-01-10,2027-01-04", "2027-01-05,2027-01-04", "2027-01-04 09:01,2027-01-04 09:00")
  expect periods_of_tea(each(PeriodList.all), "{each("tea", "kale")},{dates}") fails Problem {
    message: "the period ends before it begins, on line 2",
  }
}

test "a period that can't be read is refused with its line and column" {
  (dates, column) = each((",2027-01-04", "from"), ("2027-01-04,2027-02-30", "to"))
  expect delistings_of_tea("tea,{dates}") fails Problem {
    message: "{column}: must be a date such as 2027-01-04, or a local time such as 2027-01-04 09:30, on line 2",
  }
}

test "promotions are one if they overlap, and not if they only touch" {
  expect periods_of_tea(:promotions, """
    tea,2027-01-09,2027-01-10
    tea,2027-01-06,2027-01-08
    tea,2027-01-04,2027-01-06
    """)
    == [days(0, 5), days(5, 7)]
}

fn lifts_of_tea(rows: Str) -> List<Lift?> {
  parse_promotions("product,from,to, Lift\n{rows}", only_tea())[0].map(listed => listed.lift)
}

test "a lift is a number from 1 to 100, or blank" {
  (cell, lift) = each(("1", 1.0), (" 2.5 ", 2.5), ("100", 100.0), ("+3", 3.0), ("1e1", 10.0))
  expect lifts_of_tea("tea,2027-01-04,2027-01-10,{cell}") == [Lift.of(lift)]
  expect lifts_of_tea("tea,2027-01-04,2027-01-10,{each("", " ")}") == [none]
}

test "any other lift is refused with its line, whichever product it names" {
  cell = each("0", "0.99", "100.01", "-3", "3x", "300%", `"2,5"`, "nan", "inf", "1e999", ".")
  expect lifts_of_tea(
    "tea,2027-01-04,2027-01-10,3\n{each("tea", "kale")},2027-01-04,2027-01-10,{cell}"
  ) fails Problem { message: "lift: must be a number from 1 to 100, or blank, on line 3" }
}

test "a lift with a decimal comma isn't read as its whole part" {
  expect lifts_of_tea("tea,2027-01-04,2027-01-10,2,5") fails Problem { .. }
}

test "a promotion that lasts no time has no say in another's lift" {
  expect lifts_of_tea("tea,2027-01-04,2027-01-10,2\ntea,2027-01-05 09:00,2027-01-05 09:00,9")
    == [2.0]
}

test "a lift column is ignored in the delistings" {
  expect parse_delistings("product,from,to,lift\ntea,2027-01-04,2027-01-10,x", only_tea())
    == [[days(0, 7)]]
}

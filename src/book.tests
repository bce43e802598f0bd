fn entry(time: Time, kind: Kind, units: Units) -> Entry { Entry { time, kind, units } }

test "book stock is unknown until a count, and then follows the movements" {
  book = Book([
    entry(50, :write_off, 1),
    entry(10, :delivery, 99),
    entry(20, :count, 12),
    entry(30, :sale, 14),
    entry(40, :customer_return, 3),
    entry(60, :count, 7),
  ])

  expect [10, 20, 30, 40, 50, 60].map(time => book.stock_at(time)) == [none, 12, -2, 1, 0, 7]
}

test "a count includes the movements that have its time" {
  book = Book([entry(5, :count, 10), entry(5, :sale, 1), entry(5, :delivery, 6)])
  expect book.stock_at(5) == 10
}

// With so few times, entries often tie.
type EarlyTime = Int where 0 <= it <= 6

test "book stock agrees with a model that never sorts" (
  rows: List<(EarlyTime, Kind, Units)>,
  now: EarlyTime,
) {
  entries = rows.map(((time, kind, units)) => entry(time, kind, units))
  var last_count: Entry? = none
  for row in entries {
    if row.kind == :count and (last_count?.time else 0) <= row.time <= now { last_count = row }
  }

  expected = last_count.map(count => {
    var stock: Int = count.units
    for row in entries {
      if not (count.time < row.time <= now) { continue }
      if row.kind is :delivery | :customer_return { stock += row.units }
      if row.kind is :sale | :write_off { stock -= row.units }
    }

    stock
  })

  expect Book(entries).stock_at(now) == expected
}

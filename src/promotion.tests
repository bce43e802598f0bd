type Second = Int where 0 <= it <= 8
type Step = Int where 0 <= it <= 3

// With so few times and lifts, rows often overlap, touch, tie or are empty.
data Row { from: Second, length: Step, lift: Step }

test "each second has the highest lift of the rows that overlaps lead to, in any order" (
  drawn: List<Row>,
) {
  rows = drawn.map(row => Promotion {
    period: Period { from: row.from, to: row.from + row.length },
    lift: Lift.of(F64(row.lift)),
  })

  all = joined(rows)
  expect joined(rows.reversed()) == all
  for second in 0..12 {
    // Two seconds are in one promotion if a row has both.
    var first = second, last = second
    while rows.any(row => row.period.has(first - 1) and row.period.has(first)) { first -= 1 }
    while rows.any(row => row.period.has(last) and row.period.has(last + 1)) { last += 1 }
    lifts = drawn.filter(row => row.length > 0 and first <= row.from <= last).map(row => row.lift)
    expected = lifts.max().map(highest => Promotion {
      period: Period { from: first, to: last + 1 },
      lift: Lift.of(F64(highest)),
    })

    expect all.first_where(promotion => promotion.period.has(second)) == expected
  }
}

// How much was lost, and which hours the usual share is learned from.
import server/scenarios
import ./stores { Files, bakery, dairy_gap, kiosk }

test "a slip that's taken off on the same receipt doesn't raise the lost units" with scenarios {
  files = Files {
    ..dairy_gap(["milk"])
      .with_sales(["2026-09-10 08:30,1,milk,-999", "2026-09-10 08:30,1,milk,999"]),
    deliveries: ["2026-09-28 07:00,milk,60"],
    counts: ["2026-09-07 07:00,milk,84"],
  }

  expect files.run() == """
    milk: no sale from 2026-09-20 18:30 to 2026-09-28 08:30, in 85 baskets
      Cause     out of stock: the book said 0
      Ended by  a delivery at 2026-09-28 07:00
      Lost      about 41 units, in 41 purchases

    likely cause  episodes  lost units
    out of stock         1          41

    Read 336 baskets and 2 products.

    """
}

test "a bulk order counts toward the lost units, even if another receipt takes it back"
    with scenarios {
  returned = each("2026-09-10 08:30,2,milk,-999", "2026-09-10 08:31,1,milk,-999")
  files = dairy_gap(["milk"]).with_sales(["2026-09-10 08:30,1,milk,999", returned])
  expect files.run().lines()[3] == "  Lost      about 367 units, in 41 purchases"
}

test "an episode with no lift doesn't lose more purchases than it has baskets" with scenarios {
  // Tea is in every basket, but only in one an hour from 10:00 on Monday to Wednesday.
  files = bakery.selling(28, ["tea"], (_, day, place) => {
    (day % 7 > 2 or place < 24 or place % 12 == 11) and not (day == 17 and 0 < place < 23)
  })

  expect files.run() == """
    tea: no sale from 2026-09-24 08:00 to 2026-09-24 09:55, in 22 baskets
      Cause     back room: there was no book stock, and sales began again with no delivery
      Ended by  a sale, with nothing recorded just before it
      Lost      about 22 units, in 22 purchases

    likely cause  episodes  lost units
    back room            1          22

    Read 1,344 baskets and 2 products.

    """
}

// Three cakes come daily, and one sells, but not from day `first` up to day `end`. The rest are
// thrown out with no write-off.
fn cakes(first: Int, end: Int) -> Files {
  Files {
    ..kiosk.selling(84, ["cake"], (_, day, place) => place == 7 and not (first <= day < end)),
    deliveries: kiosk.daily_rows(84, "07:00", "cake,3"),
    counts: kiosk.daily_rows(84, "21:00", "cake,0"),
  }
}

test "nightly counts of none don't make an episode of a slow seller's eight days" with scenarios {
  expect cakes(42, 50).run() == "No episodes were found.\n\nRead 2,016 baskets and 2 products.\n"
}

test "nightly counts of none don't raise what a slow seller's real gap lost" with scenarios {
  expect cakes(30, 60).run() == """
    cake: no sale from 2026-10-06 09:40 to 2026-11-06 09:40, in 743 baskets
      Cause     phantom stock: the count at 2026-10-06 21:00 found 0, when the book said 2
      Ended by  a delivery at 2026-11-06 07:00
      Lost      about 30 units, in 30 purchases

    likely cause   episodes  lost units
    phantom stock         1          30

    Read 2,016 baskets and 2 products.

    """
}

test "goods that come at 09:05 and sell out within the hour are missed every day" with scenarios {
  files = Files {
    ..bakery.selling(14, ["rolls"], (_, _, place) => 13 <= place < 23),
    deliveries: bakery.daily_rows(14, "09:05", "rolls,10"),
    counts: ["2026-09-07 07:00,rolls,0"],
  }

  var expected = ""
  for day in 7..20 {
    (today, tomorrow) = ("2026-09-{day.zero_pad(2)}", "2026-09-{(day + 1).zero_pad(2)}")
    expected += """
      rolls: no sale from {today} 09:50 to {tomorrow} 09:05, in 38 baskets
        Cause     out of stock: the book said 0
        Ended by  a delivery at {tomorrow} 09:05
        Lost      about 37 units, in 37 purchases


      """
  }

  expected += """
    rolls: no sale since 2026-09-20 09:50, in 25 baskets
      Cause     out of stock: the book said 0
      Ended by  nothing yet
      Lost      about 25 units, in 25 purchases

    likely cause  episodes  lost units
    out of stock        14         506

    Read 672 baskets and 2 products.

    """
  expect files.run() == expected
}

// Closed hours and outages are no evidence.
import server/scenarios
import ./stores { Files, grocer, kiosk, kiosk_gap, tea_and_coffee, tea_week }

test "a crowd in closed hours or an outage changes no episode or estimate" with scenarios {
  crowd = List.filled_by(600, number => {
    time = grocer.time(2, if number % 2 == 0 { "21:00" } else { "12:00" }, seconds_later: number)
    "{time},late {number},{if number % 3 == 0 { "bread" } else { "coffee" }},1"
  })

  files = Files { ..tea_and_coffee(), outages: ["2027-01-06 12:00,2027-01-06 13:00"] }
  without = files.run("episodes store --csv")
  expect without.contains("coffee: ")
    and files.with_sales(crowd).run("episodes store --csv") == without
}

test "a recorded outage explains a silence, and its baskets are accounted for" with scenarios {
  expect Files { ..tea_week(), outages: ["2027-01-06 00:00,2027-01-08 00:00"] }.run() == """
    No episodes were found.

    Read 2,520 baskets and 2 products.
    Not used as evidence: 720 baskets in closed hours or outages.

    """
}

test "a holiday and an outage inside an episode add nothing to its baskets or its loss"
    with scenarios {
  saffron = kiosk.sales(35, ["saffron"], (_, day, place) => day is 2 | 9 | 30 and place == 23)
  var files = Files {
    ..kiosk_gap(["milk"]).with_sales(saffron),
    deliveries: ["2026-09-28 07:00,milk,100"],
    counts: ["2026-09-07 07:00,milk,84"],
    outages: ["2026-09-22 00:00:00,2026-09-23 00:00:00"],
  }

  files.hours.push("2026-09-24,,")
  expect files.run() == """
    milk: no sale from 2026-09-20 13:40 to 2026-09-28 08:40, in 123 baskets
      Cause     out of stock: the book said 0
      Ended by  a delivery at 2026-09-28 07:00
      Lost      about 30 units, in 30 purchases

    likely cause  episodes  lost units
    out of stock         1          30

    Read 840 baskets and 3 products.
    Not used as evidence: 48 baskets in closed hours or outages.
    Sold too seldom to judge: saffron.

    """
}

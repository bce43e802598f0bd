// Listed promotions that have no lift.
import server/scenarios
import ./stores { Files, bakery, csv_header, kiosk, promoted_milk }

test "a long promotion doesn't make the slow week after it look empty" with scenarios {
  last_week: List<List<Int>> = [[6, 19], [4, 15], [2, 13], [], [14], [1, 10, 21], [7, 14, 22]]
  files = Files {
    ..kiosk.selling(28, ["saffron"], (_, day, place) => if day < 21 {
      place % 2 == 1
    } else {
      last_week[day - 21].has(place)
    }),
    counts: ["2026-09-07 07:00,saffron,500"],
  }

  expect files.run().starts_with("saffron: no sale")
  expect Files { ..files, promotions: ["saffron,2026-09-07,2026-09-27"] }.run()
    == "No episodes were found.\n\nRead 672 baskets and 2 products.\n"
}

test "a day's gap in a promotion is found, and lost at its pace" with scenarios {
  files = Files {
    ..promoted_milk(35, (17, 18), 156),
    promotions: ["milk,2026-09-21,2026-09-24", "milk,2026-09-23,2026-09-27"],
  }

  expect files.run() == """
    milk: no sale from 2026-09-23 13:40 to 2026-09-25 08:10, in 24 baskets
      Cause     out of stock: the book said 0
      Ended by  a delivery at 2026-09-25 07:00
      Lost      about 23 units, in 23 purchases
      Promoted  23 of the lost units

    likely cause  episodes  lost units
    out of stock         1          23
    Lost in promotions: 23 units.

    Read 840 baskets and 2 products.

    """
  expect files.run("episodes store --product milk") == files.run()
  expect not files.run("episodes store --product bag").contains("promotions")
}

test "a silence that outlasts a promotion is one episode, with each part at its own pace"
    with scenarios {
  expect promoted_milk(42, (20, 27), 228).run() == """
    milk: no sale from 2026-09-26 13:40 to 2026-10-04 08:40, in 171 baskets
      Cause     out of stock: the book said 0
      Ended by  a delivery at 2026-10-04 07:00
      Lost      about 60 units, in 60 purchases
      Promoted  24 of the lost units

    likely cause  episodes  lost units
    out of stock         1          60
    Lost in promotions: 24 units.

    Read 1,008 baskets and 2 products.

    """
}

test "a promotion whose goods sell out within an hour is lost at its own pace" with scenarios {
  files = Files {
    ..bakery.selling(28, ["tea"], (_, day, place) => match day / 7 {
      2 => day == 16 and 13 <= place < 24
      3 => place % 4 == 0
      else => place % 4 == 3
    }),
    deliveries: ["2026-09-23 09:05,tea,11", "2026-09-28 07:00,tea,200"],
    counts: ["2026-09-07 07:00,tea,168"],
    promotions: ["tea,2026-09-21 00:00:00,2026-09-28 00:00:00"],
  }

  expect files.run() == """
    tea: no sale from 2026-09-23 09:55 to 2026-09-28 08:00, in 216 baskets
      Cause     out of stock: the book said 0
      Ended by  a delivery at 2026-09-28 07:00
      Lost      about 215 units, in 215 purchases
      Promoted  215 of the lost units

    tea: no sale from 2026-09-20 11:55 to 2026-09-23 09:05, in 109 baskets
      Cause     out of stock: the book said 0
      Ended by  a delivery at 2026-09-23 09:05
      Lost      about 108 units, in 108 purchases
      Promoted  108 of the lost units

    likely cause  episodes  lost units
    out of stock         2         323
    Lost in promotions: 323 units.

    Read 1,344 baskets and 2 products.

    """
}

test "a promotion that never sold is lost at the usual share" with scenarios {
  expect promoted_milk(35, (14, 21), 84).run("episodes store --csv").lines() == [
    csv_header,
    "milk,2026-09-20 13:40,2026-09-28 08:40,171,out_of_stock,delivery,0,42,0,42,0,,the book said 0,41",
  ]
}

test "a delivery that waits in a promotion costs the back room its pace" with scenarios {
  files = Files { ..promoted_milk(35, (17, 19), 156), deliveries: ["2026-09-25 12:00,milk,300"] }
  expect files.run().lines()[2]
    == "  Then      back room: the delivery at 2026-09-25 12:00 wasn't shelved, which cost 7 of the lost units"
}

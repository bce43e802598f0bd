// Time in which a product wasn't carried.
import server/scenarios
import ./stores { Files, csv_header, kiosk, promoted_milk }

test "a delisted week isn't a loss, and its silence stays whole" with scenarios {
  files = Files {
    ..kiosk.selling(42, ["milk"], (_, day, place) => place % 4 == 3 and not (14 <= day < 25)),
    delistings: ["milk,2026-09-21,2026-09-27"],
  }

  lines = files.run().lines().map(line => "{line}")
  expect lines[0] == "milk: no sale from 2026-09-20 13:40 to 2026-10-02 08:40, in 99 baskets"
  expect lines[3] == "  Lost      about 24 units, in 24 purchases"
  expect Files { ..files, delistings: ["milk,2026-09-21,2026-10-01"] }.run()
    == "No episodes were found.\n\nRead 1,008 baskets and 2 products.\n"
}

test "time that's both promoted and delisted is delisted" with scenarios {
  files = Files { ..promoted_milk(35, (16, 19), 132), delistings: ["milk,2026-09-24,2026-09-24"] }
  expect files.run("episodes store --csv").lines()[1..] == [
    "milk,2026-09-22 13:40,2026-09-26 08:10,48,out_of_stock,delivery,0,47,0,47,0,,the book said 0,47",
  ]
}

test "an episode that no sale ended is ended by leaving the range" with scenarios {
  files = Files {
    ..kiosk.selling(28, ["jam", "milk", "tea"], (name, day, place) => {
      place % 4 == 3 and day < if name == "jam" { 17 } else { 21 }
    }),
    counts: ["2026-09-07 07:00,jam,102", "2026-09-07 07:00,milk,138", "2026-09-07 07:00,tea,138"],
    delistings: [
      "milk,2026-09-28,",
      "jam,2026-10-01,",
      "jam,2026-09-28,2026-09-30",
      "caviar,2026-09-01,",
    ],
  }

  expect files.run() == """
    tea: no sale since 2026-09-27 13:40, in 168 baskets
      Cause     unexplained: the book said 12, so go and count it
      Ended by  nothing yet
      Lost      about 42 units, in 42 purchases

    jam: no sale since 2026-09-23 13:40, in 96 baskets
      Cause     out of stock: the book said 0
      Ended by  leaving the range at 2026-09-28 00:00
      Lost      about 24 units, in 24 purchases

    likely cause  episodes  lost units
    out of stock         1          24
    unexplained          1          42

    Read 672 baskets and 4 products.

    """
}

test "a product has left the range only if it's delisted at the last basket" with scenarios {
  (dates, ending) = each(
    ("2026-10-02,2026-10-04 13:40", "nothing yet"),
    ("2026-10-02,2026-10-04 13:41", "leaving the range at 2026-10-02 00:00"),
    ("2026-10-04 13:40,", "leaving the range at 2026-10-04 13:40"),
    ("2026-10-04 13:41,", "nothing yet"),
  )

  files = Files {
    ..kiosk.selling(28, ["milk"], (_, day, place) => place % 4 == 3 and day < 17),
    delistings: ["milk,{dates}"],
  }

  expect files.run().lines()[2] == "  Ended by  {ending}"
}

test "the CSV has episodes that left the range, outlasted a delisting or ended in one"
    with scenarios {
  files = Files {
    ..kiosk.selling(42, ["jam", "milk", "tea"], (name, day, place) => match name {
      "jam" => place % 4 == 3 and day < 16
      "milk" => place % 4 == 3 and not (14 <= day < 25)
      else => (place % 4 == 3 and day < 14) or (day, place) == (22, 23)
    }),
    deliveries: ["2026-10-02 07:00,milk,200"],
    counts: ["2026-09-07 07:00,jam,96", "2026-09-07 07:00,milk,84", "2026-09-07 07:00,tea,96"],
    delistings: ["milk,2026-09-21,2026-09-27", "tea,2026-09-25,", "jam,2026-09-28 08:00,"],
  }

  expect files.run("episodes store --csv").lines() == [
    csv_header,
    "jam,2026-09-22 13:40,,120,out_of_stock,left_range,0,30,0,30,0,,the book said 0,0",
    "milk,2026-09-20 13:40,2026-10-02 08:40,99,out_of_stock,delivery,0,24,0,24,0,,the book said 0,0",
    `tea,2026-09-20 13:40,2026-09-29 13:40,96,back_room,nothing_recorded,12,23,23,23,0,,"the book said 12, and sales began again with no delivery",0`,
  ]
}

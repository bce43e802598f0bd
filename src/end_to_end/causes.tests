// What counts, remnants, write-offs, returns and stray sales show about the cause.
import server/scenarios
import ./stores { Files, dairy, dairy_gap, grocer, is_dairy_purchase, kiosk_gap, tea_week }

test "the book says twelve, yet none has sold for days" with scenarios {
  files = Files {
    ..grocer.selling(7, ["tea"], (_, day, place) => place % 10 == 0 and day < 2, units: 2),
    counts: ["2027-01-04 07:00,tea,156"],
  }

  expect files.run().lines()[..4] == [
    "tea: no sale since 2027-01-05 19:40, in 1,809 baskets",
    "  Cause     unexplained: the book said 12, so go and count it",
    "  Ended by  nothing yet",
    "  Lost      about 362 units, in 181 purchases",
  ]
}

test "with no count, a write-off or a delivery's timing shows whether the book's goods existed"
    with scenarios {
  files = Files {
    ..kiosk_gap(["jam", "milk", "tea"]),
    deliveries: [
      "2026-09-26 21:00,jam,-12",
      "2026-09-28 07:00,jam,100",
      "2026-09-28 07:00,milk,100",
      "2026-09-23 07:00,tea,100",
    ],
    counts: ["2026-09-07 07:00,jam,96", "2026-09-07 07:00,milk,96", "2026-09-07 07:00,tea,96"],
  }

  expect files.run() == """
    jam: no sale from 2026-09-20 13:40 to 2026-09-28 08:40, in 171 baskets
      Cause     phantom stock: the book said 12, until the write-off at 2026-09-26 21:00
      Ended by  a delivery at 2026-09-28 07:00
      Lost      about 42 units, in 42 purchases

    milk: no sale from 2026-09-20 13:40 to 2026-09-28 08:40, in 171 baskets
      Cause     phantom stock: the book said 12, and nothing sold until more arrived
      Ended by  a delivery at 2026-09-28 07:00
      Lost      about 42 units, in 42 purchases

    tea: no sale from 2026-09-20 13:40 to 2026-09-28 08:40, in 171 baskets
      Cause     back room: the book said 12, and a delivery didn't bring sales back
      Ended by  a sale, with nothing recorded just before it
      Lost      about 42 units, in 42 purchases

    likely cause   episodes  lost units
    phantom stock         2          84
    back room             1          42

    Read 840 baskets and 4 products.

    """
}

test "a count correction that ends an episode is named" with scenarios {
  files = Files {
    ..tea_week(),
    counts: ["2027-01-04 07:00,tea,144", "2027-01-08 07:30,tea,300"],
    deliveries: [],
  }

  expect files.run().lines()[1..3] == [
    "  Cause     back room: the count at 2027-01-08 07:30 found 300, when the book said 0",
    "  Ended by  a count correction at 2027-01-08 07:30",
  ]
}

test "a count that ends an episode is a correction only if it differs from the book"
    with scenarios {
  files = Files {
    ..kiosk_gap(["jam", "milk"]),
    counts: [
      "2026-09-07 07:00,jam,84",
      "2026-09-07 07:00,milk,184",
      "2026-09-28 07:00,jam,100",
      "2026-09-28 07:00,milk,100",
    ],
  }

  expect files.run() == """
    jam: no sale from 2026-09-20 13:40 to 2026-09-28 08:40, in 171 baskets
      Cause     back room: the count at 2026-09-28 07:00 found 100, when the book said 0
      Ended by  a count correction at 2026-09-28 07:00
      Lost      about 42 units, in 42 purchases

    milk: no sale from 2026-09-20 13:40 to 2026-09-28 08:40, in 171 baskets
      Cause     back room: the count at 2026-09-28 07:00 found 100, when the book said 100
      Ended by  a count at 2026-09-28 07:00
      Lost      about 42 units, in 42 purchases

    likely cause  episodes  lost units
    back room            2          84

    Read 840 baskets and 3 products.

    """
}

test "goods that a count found in the store aren't missing, however short it was" with scenarios {
  files = Files {
    ..kiosk_gap(["jam", "milk"], day_count: 21),
    deliveries: ["2026-09-22 07:00,jam,500"],
    counts: [
      "2026-09-07 07:00,jam,84",
      "2026-09-07 07:00,milk,484",
      "2026-09-24 21:00,milk,190",
      "2026-09-25 21:00,jam,240",
    ],
  }

  expect files.run() == """
    jam: no sale since 2026-09-20 13:40, in 168 baskets
      Cause     out of stock: the book said 0
      Then      back room: the delivery at 2026-09-22 07:00 wasn't shelved, which cost 36 of the lost units
      Ended by  nothing yet
      Lost      about 42 units, in 42 purchases

    milk: no sale since 2026-09-20 13:40, in 168 baskets
      Cause     back room: the count at 2026-09-24 21:00 found 190, when the book said 400
      Ended by  nothing yet
      Lost      about 42 units, in 42 purchases

    likely cause  episodes  lost units
    out of stock         1           6
    back room            1          78

    Read 504 baskets and 3 products.

    """
}

test "a count that finds the book's last unit doesn't put the loss in the back room"
    with scenarios {
  files = Files {
    ..dairy_gap(["milk"]),
    deliveries: ["2026-09-28 07:00,milk,60"],
    counts: ["2026-09-07 07:00,milk,85", "2026-09-24 21:00,milk,1"],
  }

  expect files.run() == """
    milk: no sale from 2026-09-20 18:30 to 2026-09-28 08:30, in 85 baskets
      Cause     out of stock: the count at 2026-09-24 21:00 found 1, when the book said 1
      Ended by  a delivery at 2026-09-28 07:00
      Lost      about 41 units, in 41 purchases

    likely cause  episodes  lost units
    out of stock         1          41

    Read 336 baskets and 2 products.

    """
}

test "a remnant is at most twice the product's own mean purchase" with scenarios {
  ham = dairy.sales(28, ["ham"], (_, day, hour) => is_dairy_purchase(day, hour), units: 200)
  var files = dairy_gap(["milk", "tea"]).with_sales(ham)
  for (name, units, left) in [("ham", 200, 400), ("milk", 1, 2), ("tea", 1, 3)] {
    files.deliveries.push("2026-09-28 07:00,{name},{60 * units}")
    files.counts.push("2026-09-07 07:00,{name},{84 * units + left}")
    files.counts.push("2026-09-24 21:00,{name},{left}")
  }

  expect files.run() == """
    ham: no sale from 2026-09-20 18:30 to 2026-09-28 08:30, in 85 baskets
      Cause     out of stock: the count at 2026-09-24 21:00 found 400, when the book said 400
      Ended by  a delivery at 2026-09-28 07:00
      Lost      about 8,220 units, in 41 purchases

    milk: no sale from 2026-09-20 18:30 to 2026-09-28 08:30, in 85 baskets
      Cause     out of stock: the count at 2026-09-24 21:00 found 2, when the book said 2
      Ended by  a delivery at 2026-09-28 07:00
      Lost      about 41 units, in 41 purchases

    tea: no sale from 2026-09-20 18:30 to 2026-09-28 08:30, in 85 baskets
      Cause     back room: the count at 2026-09-24 21:00 found 3, when the book said 3
      Ended by  a delivery at 2026-09-28 07:00
      Lost      about 41 units, in 41 purchases

    likely cause  episodes  lost units
    out of stock         2       8,261
    back room            1          41

    Read 336 baskets and 4 products.

    """
}

test "a remnant that a later count confirms is out of stock, until a delivery waits"
    with scenarios {
  files = Files {
    ..dairy_gap(["milk"]),
    deliveries: ["2026-09-23 07:00,milk,60"],
    counts: ["2026-09-07 07:00,milk,85", "2026-10-04 21:00,milk,19"],
  }

  expect files.run() == """
    milk: no sale from 2026-09-20 18:30 to 2026-09-28 08:30, in 85 baskets
      Cause     out of stock: the book said 1
      Then      back room: the delivery at 2026-09-23 07:00 wasn't shelved, which cost 29 of the lost units
      Ended by  a sale, with nothing recorded just before it
      Lost      about 41 units, in 41 purchases

    likely cause  episodes  lost units
    out of stock         1          12
    back room            0          29

    Read 336 baskets and 2 products.

    """
}

test "a remnant before a delivery leaves the first count's cause, and one written off isn't sought"
    with scenarios {
  files = Files {
    ..kiosk_gap(["jam", "milk", "tea"]),
    deliveries: [
      "2026-09-28 07:00,jam,100",
      "2026-09-28 07:00,milk,100",
      "2026-09-21 21:05,tea,-2",
    ],
    counts: [
      "2026-09-07 07:00,jam,484",
      "2026-09-07 07:00,milk,484",
      "2026-09-07 07:00,tea,86",
      "2026-09-22 21:00,jam,400",
      "2026-09-25 21:00,jam,2",
      "2026-09-22 21:00,milk,190",
      "2026-09-25 21:00,milk,2",
      "2026-09-21 21:00,tea,2",
    ],
  }

  expect files.run() == """
    jam: no sale from 2026-09-20 13:40 to 2026-09-28 08:40, in 171 baskets
      Cause     back room: the count at 2026-09-22 21:00 found 400, when the book said 400
      Ended by  a delivery at 2026-09-28 07:00
      Lost      about 42 units, in 42 purchases

    milk: no sale from 2026-09-20 13:40 to 2026-09-28 08:40, in 171 baskets
      Cause     phantom stock: the count at 2026-09-22 21:00 found 190, when the book said 400
      Ended by  a delivery at 2026-09-28 07:00
      Lost      about 42 units, in 42 purchases

    tea: no sale from 2026-09-20 13:40 to 2026-09-28 08:40, in 171 baskets
      Cause     out of stock: the count at 2026-09-21 21:00 found 2, when the book said 2
      Ended by  a sale, with nothing recorded just before it
      Lost      about 42 units, in 42 purchases

    likely cause   episodes  lost units
    out of stock          1          42
    phantom stock         1          42
    back room             1          42

    Read 840 baskets and 4 products.

    """
}

test "writing off the book's twelve after days with no sale doesn't make it out of stock"
    with scenarios {
  files = Files {
    ..tea_week(),
    deliveries: ["2027-01-07 18:00,tea,-12", "2027-01-08 07:00,tea,300"],
  }

  expect files.run().lines()[1]
    == "  Cause     phantom stock: the book said 12, until the write-off at 2027-01-07 18:00"
}

test "goods that were written off as the shelf went empty aren't in the back room" with scenarios {
  files = Files {
    ..kiosk_gap(["jam", "milk"]),
    deliveries: [
      "2026-09-20 21:05,milk,-20",
      "2026-09-28 07:00,milk,500",
      "2026-09-28 07:00,jam,500",
      "2026-09-20 21:00,jam,100",
      "2026-09-20 22:00,jam,-120",
    ],
    counts: [
      "2026-09-07 07:00,jam,104",
      "2026-09-07 07:00,milk,104",
      "2026-09-20 21:00,milk,20",
      "2026-09-30 21:00,jam,482",
    ],
  }

  expect files.run() == """
    jam: no sale from 2026-09-20 13:40 to 2026-09-28 08:40, in 171 baskets
      Cause     out of stock: the book said 0
      Ended by  a delivery at 2026-09-28 07:00
      Lost      about 42 units, in 42 purchases

    milk: no sale from 2026-09-20 13:40 to 2026-09-28 08:40, in 171 baskets
      Cause     out of stock: the book said 0
      Ended by  a delivery at 2026-09-28 07:00
      Lost      about 42 units, in 42 purchases

    likely cause  episodes  lost units
    out of stock         2          84

    Read 840 baskets and 3 products.

    """
}

test "one returned unit doesn't change the cause, if more then sells" with scenarios {
  var files = Files {
    ..kiosk_gap(["jam", "milk"]),
    counts: ["2026-09-07 07:00,jam,84", "2026-09-07 07:00,milk,484"],
  }

  files.sales.extend(["2026-09-27 13:45,30,jam,-1", "2026-09-27 13:45,30,milk,-1"])
  expect files.run() == """
    jam: no sale from 2026-09-20 13:40 to 2026-09-28 08:40, in 171 baskets
      Cause     unrecorded stock: the book said 0, and sales began again with no delivery
      Ended by  a customer's return at 2026-09-27 13:45
      Lost      about 42 units, in 42 purchases

    milk: no sale from 2026-09-20 13:40 to 2026-09-28 08:40, in 171 baskets
      Cause     back room: the book said 400, and sales began again with no delivery
      Ended by  a customer's return at 2026-09-27 13:45
      Lost      about 42 units, in 42 purchases

    likely cause      episodes  lost units
    back room                1          42
    unrecorded stock         1          42

    Read 840 baskets and 3 products.

    """
}

test "a slip that's taken off at the till doesn't change the cause, if more then sells"
    with scenarios {
  var files = Files { ..kiosk_gap(["jam", "milk"]), counts: ["2026-09-07 07:00,milk,484"] }
  files.sales.extend(["2026-09-28 08:40,4,milk,1", "2026-09-28 08:40,4,milk,-1"])
  expect files.run("episodes store --product milk").lines()[1..3] == [
    "  Cause     back room: the book said 400, and sales began again with no delivery",
    "  Ended by  a customer's return at 2026-09-28 08:40",
  ]
}

// Two weeks without milk, apart from one unit in the middle. The book has `left` as they begin.
fn dairy_with_stray_sale(left: Int) -> Files {
  Files {
    ..dairy_gap(["milk"], empty_weeks: 2).with_sales(["2026-09-27 18:30,11,milk,1"]),
    deliveries: ["2026-10-05 07:00,milk,120"],
    counts: ["2026-09-07 07:00,milk,{84 + left}"],
  }
}

test "a stray sale in two empty weeks doesn't put the first in the back room" with scenarios {
  var files = dairy_with_stray_sale(12)
  files.counts.push("2026-10-02 21:00,milk,0")
  expect files.run() == """
    milk: no sale from 2026-09-27 18:30 to 2026-10-05 08:30, in 85 baskets
      Cause     phantom stock: the count at 2026-10-02 21:00 found 0, when the book said 11
      Ended by  a delivery at 2026-10-05 07:00
      Lost      about 41 units, in 41 purchases

    milk: no sale from 2026-09-20 18:30 to 2026-09-27 18:30, in 83 baskets
      Cause     phantom stock: the count at 2026-10-02 21:00 found 0, when the book said 11
      Ended by  a sale, with nothing recorded just before it
      Lost      about 40 units, in 40 purchases

    likely cause   episodes  lost units
    phantom stock         2          81

    Read 504 baskets and 2 products.

    """
}

test "the week before a stray sale has the next one's evidence, but its own book and loss"
    with scenarios {
  files = Files { ..dairy_with_stray_sale(0), deliveries: ["2026-09-30 07:00,milk,120"] }

  // The CSV writer quotes every cell of these rows.
  expect files.run("episodes store --csv").replace(`"`, "").lines()[1..] == [
    "milk,2026-09-27 18:30,2026-10-05 08:30,85,out_of_stock,nothing_recorded,-1,41,29,41,0,,the book said -1,0",
    "milk,2026-09-20 18:30,2026-09-27 18:30,83,out_of_stock,nothing_recorded,0,40,0,40,0,,the book said -1,0",
  ]
}

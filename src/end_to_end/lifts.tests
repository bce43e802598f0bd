// Promotions that have a lift, which sets the loss if they hardly sold.
import server/scenarios
import ./stores { Files, csv_header, kiosk, promoted_milk }

// Milk and tea are each in one basket of four. Both run out as the third week begins, milk for that
// week and tea until the day when it's `back`.
fn milk_and_tea(back: Int) -> Files {
  Files {
    ..kiosk.selling(35, ["milk", "tea"], (name, day, place) => {
      place % 4 == 3 and not (14 <= day < if name == "tea" { back } else { 21 })
    }),
    deliveries: ["2026-09-28 07:00,milk,300", "{kiosk.time(back, "07:00")},tea,300"],
    counts: ["2026-09-07 07:00,milk,84", "2026-09-07 07:00,tea,84"],
  }
}

test "a promotion that never sold is lost at its planned pace, which sets the order and totals"
    with scenarios {
  expect milk_and_tea(23).with_lifts(["milk,2026-09-21,2026-09-27,3"]).run() == """
    milk: no sale from 2026-09-20 13:40 to 2026-09-28 08:40, in 171 baskets
      Cause     out of stock: the book said 0
      Ended by  a delivery at 2026-09-28 07:00
      Lost      about 126 units, in 126 purchases
      Promoted  125 of the lost units

    tea: no sale from 2026-09-20 13:40 to 2026-09-30 08:40, in 219 baskets
      Cause     out of stock: the book said 0
      Ended by  a delivery at 2026-09-30 07:00
      Lost      about 54 units, in 54 purchases

    likely cause  episodes  lost units
    out of stock         2         180
    Lost in promotions: 125 units.

    Read 840 baskets and 3 products.

    """
}

test "promotions that overlap have the highest lift, and a blank one is no plan" with scenarios {
  files = milk_and_tea(21).with_lifts([
    "milk,2026-09-21,2026-09-24,2",
    "milk,2026-09-23,2026-09-26,2.5",
    "milk,2026-09-25,2026-09-27,",
    "tea,2026-09-21,2026-09-27,",
  ])

  expect files.run("episodes store --csv").lines() == [
    csv_header,
    "milk,2026-09-20 13:40,2026-09-28 08:40,171,out_of_stock,delivery,0,105,0,105,0,,the book said 0,104",
    "tea,2026-09-20 13:40,2026-09-28 08:40,171,out_of_stock,delivery,0,42,0,42,0,,the book said 0,41",
  ]
}

// The report of a store whose only episode is milk's, which was out of stock until 2026-09-28.
fn milk_report(last_sale: Str, baskets: Int, lost: Int, promoted: Int) -> Text {
  """
    milk: no sale from {last_sale} 13:40 to 2026-09-28 08:40, in {baskets} baskets
      Cause     out of stock: the book said 0
      Ended by  a delivery at 2026-09-28 07:00
      Lost      about {lost} units, in {lost} purchases
      Promoted  {promoted} of the lost units

    likely cause  episodes  lost units
    out of stock         1         {"{lost}".pad_start(3)}
    Lost in promotions: {promoted} units.

    Read 840 baskets and 2 products.

    """
}

test "promotions that touch keep their own lifts" with scenarios {
  files = promoted_milk(35, (14, 21), 84)
    .with_lifts(["milk,2026-09-21,2026-09-23,2", "milk,2026-09-24,2026-09-27,3"])
  expect files.run() == milk_report("2026-09-20", 171, 108, 107)
}

test "a few purchases don't set the plan aside, and nothing is lost in a delisting" with scenarios {
  files = Files {
    ..kiosk.selling(35, ["milk"], (_, day, place) => place % 4 == 3 and not (15 <= day < 21)),
    deliveries: ["2026-09-28 07:00,milk,300"],
    counts: ["2026-09-07 07:00,milk,90"],
    delistings: ["milk,2026-09-26,2026-09-27"],
  }

  expect files.with_lifts(["milk,2026-09-21,2026-09-27,3"]).run()
    == milk_report("2026-09-21", 99, 72, 71)
}

test "a planned pace is at most one purchase a basket" with scenarios {
  files = promoted_milk(35, (14, 21), 84).with_lifts(["milk,2026-09-21,2026-09-27,10"])
  expect files.run() == milk_report("2026-09-20", 171, 168, 167)
}

test "a promotion that sold goes by its sales, whatever its lift" with scenarios {
  files = promoted_milk(35, (17, 18), 156)
  report = files.with_lifts(["milk,2026-09-21,2026-09-27,2"]).run()
  expect report == files.run() and report.contains("about 23 units, in 23 purchases")
}

test "a delivery that waits in a promotion that never sold costs the back room the planned pace"
    with scenarios {
  files = Files { ..promoted_milk(35, (14, 21), 84), deliveries: ["2026-09-25 07:00,milk,300"] }
  expect files.with_lifts(["milk,2026-09-21,2026-09-27,3"]).run().lines()[2]
    == "  Then      back room: the delivery at 2026-09-25 07:00 wasn't shelved, which cost 54 of the lost units"
}

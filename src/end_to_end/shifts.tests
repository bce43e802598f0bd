// Purchases that shifted to substitutes.
import server/scenarios
import ./stores { Files, kiosk, kiosk_gap, tea_week }

test "purchases shift only to substitutes that are listed" with scenarios {
  files = tea_week(["tea", "coffee"])
  expect not files.run().contains("Shifted")
  expect Files { ..files, substitutes: ["tea,coffee", "tea,bread"] }.run()
    .contains("in 72 purchases\n  Shifted   about 36 purchases to coffee\n\n")
}

test "shelves that are empty at once share a substitute's rise, even if only one is shown"
    with scenarios {
  oat = kiosk.sales(
    35,
    ["oat"],
    (_, day, place) => place % 4 == 3 or (place % 4 == 1 and day / 7 == 2),
  )
  files = Files {
    ..kiosk_gap(["milk", "soy"]).with_sales(oat),
    deliveries: ["2026-09-28 07:00,milk,100", "2026-09-28 07:00,soy,100"],
    counts: ["2026-09-07 07:00,milk,84", "2026-09-07 07:00,soy,84"],
    substitutes: ["milk,oat", "soy,oat"],
  }

  expect files.run("episodes store --product soy") == """
    soy: no sale from 2026-09-20 13:40 to 2026-09-28 08:40, in 171 baskets
      Cause     out of stock: the book said 0
      Ended by  a delivery at 2026-09-28 07:00
      Lost      about 42 units, in 42 purchases
      Shifted   about 21 purchases to oat

    likely cause  episodes  lost units
    out of stock         1          42

    Read 840 baskets and 4 products.

    """
}

test "a promoted substitute doesn't pass for a shift" with scenarios {
  files = Files {
    ..kiosk.selling(35, ["milk", "oat", "soy"], (name, day, place) => match name {
      "milk" => place % 4 == 3 and day / 7 != 2
      "oat" => place % 4 == 0 or (place % 8 == 2 and day / 7 == 2)
      else => place % 4 == 3 or day / 7 == 2
    }),
    deliveries: ["2026-09-28 07:00,milk,300"],
    counts: ["2026-09-07 07:00,milk,84"],
    substitutes: ["milk,oat", "milk,soy"],
    promotions: ["soy,2026-09-21,2026-09-27"],
  }

  expect files.run() == """
    milk: no sale from 2026-09-20 13:40 to 2026-09-28 08:40, in 171 baskets
      Cause     out of stock: the book said 0
      Ended by  a delivery at 2026-09-28 07:00
      Lost      about 42 units, in 42 purchases
      Shifted   about 21 purchases to oat

    likely cause  episodes  lost units
    out of stock         1          42

    Read 840 baskets and 4 products.

    """
}

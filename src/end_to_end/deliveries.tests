// Deliveries that wait in the back room, go back or are booked late.
import server/scenarios
import ./stores { Files, dairy_gap, tea_week }

// The grocer's book has no tea when that runs out on Tuesday.
fn sold_out_tea(deliveries: List<Text>) -> Files {
  Files { ..tea_week(), counts: ["2027-01-04 07:00,tea,144"], deliveries }
}

test "the loss is split if a delivery then waits in the back room" with scenarios {
  expect sold_out_tea(["2027-01-07 07:00,tea,300"]).run() == """
    tea: no sale from 2027-01-05 19:40 to 2027-01-08 08:00, in 729 baskets
      Cause     out of stock: the book said 0
      Then      back room: the delivery at 2027-01-07 07:00 wasn't shelved, which cost 70 of the lost units
      Ended by  a sale, with nothing recorded just before it
      Lost      about 144 units, in 72 purchases

    likely cause  episodes  lost units
    out of stock         1          74
    back room            0          70

    Read 2,520 baskets and 2 products.

    """
}

test "a delivery costs the back room nothing once it has been sent back" with scenarios {
  (sent_back, back_room_units) = each(("2027-01-06 07:05", "0"), ("2027-01-06 21:00", "70"))
  files =
    sold_out_tea(["2027-01-08 07:00,tea,300", "2027-01-06 07:00,tea,300", "{sent_back},tea,-300"])
  cells = files.run("episodes store --csv").lines()[1].split(',').list()
  expect cells[4] == "out_of_stock" and cells[8] == back_room_units
}

test "a delivery that's booked hours after its goods began to sell ended the episode"
    with scenarios {
  files = Files {
    ..dairy_gap(["jam", "milk", "tea"]),
    deliveries: ["2026-09-28 11:00,jam,60", "2026-09-28 11:00,milk,60", "2026-09-29 07:00,tea,60"],
    counts: ["2026-09-07 07:00,jam,96", "2026-09-07 07:00,milk,84", "2026-09-07 07:00,tea,84"],
  }

  expect files.run() == """
    jam: no sale from 2026-09-20 18:30 to 2026-09-28 08:30, in 85 baskets
      Cause     back room: the book said 12, and sales began again with no delivery
      Ended by  a sale, with nothing recorded just before it
      Lost      about 41 units, in 41 purchases

    milk: no sale from 2026-09-20 18:30 to 2026-09-28 08:30, in 85 baskets
      Cause     out of stock: the book said 0
      Ended by  a delivery at 2026-09-28 11:00
      Lost      about 41 units, in 41 purchases

    tea: no sale from 2026-09-20 18:30 to 2026-09-28 08:30, in 85 baskets
      Cause     unrecorded stock: the book said 0, and sales began again with no delivery
      Ended by  a sale, with nothing recorded just before it
      Lost      about 41 units, in 41 purchases

    likely cause      episodes  lost units
    out of stock             1          41
    back room                1          41
    unrecorded stock         1          41

    Read 336 baskets and 4 products.

    """

  // The book still goes by the booked time.
  expect files.run("stock store --at 2026-09-28T10:45") == """
    product   book stock
    bag      not counted
    jam               10
    milk              -2
    tea               -2

    """
}

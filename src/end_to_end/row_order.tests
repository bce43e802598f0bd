// Neither the order of a file's rows, nor how a movement is split over them, changes an answer.
import random
import server/scenarios
import ./stores { Files, dairy, dairy_gap, tea_and_coffee }

test "the order of the rows doesn't change the report" (seed: u8) with scenarios {
  var files = tea_and_coffee(), rng = random.new(seed)
  in_order = files.result()
  rng.shuffle(edit files.sales)
  expect in_order.stdout.contains("Shifted") and files.result() == in_order
}

test "a delivery on two rows is one delivery, whichever row comes first" with scenarios {
  files = Files {
    ..dairy_gap(["milk", "tea"]),
    deliveries: [
      "2026-09-23 07:00,milk,60",
      "2026-09-23 07:00,milk,12",
      "2026-09-30 07:00,milk,60",
      "2026-09-23 07:00,tea,12",
      "2026-09-23 07:00,tea,60",
      "2026-09-30 07:00,tea,60",
    ],
    counts: [
      "2026-09-07 07:00,milk,84",
      "2026-09-29 21:00,milk,0",
      "2026-09-07 07:00,tea,84",
      "2026-09-29 21:00,tea,0",
    ],
  }

  expect files.run() == """
    milk: no sale from 2026-09-20 18:30 to 2026-09-28 08:30, in 85 baskets
      Cause     out of stock: the book said 0
      Ended by  a sale, with nothing recorded just before it
      Lost      about 41 units, in 41 purchases

    tea: no sale from 2026-09-20 18:30 to 2026-09-28 08:30, in 85 baskets
      Cause     out of stock: the book said 0
      Ended by  a sale, with nothing recorded just before it
      Lost      about 41 units, in 41 purchases

    likely cause  episodes  lost units
    out of stock         2          82

    Read 336 baskets and 3 products.

    """
}

test "a write-off on two rows is one write-off" with scenarios {
  (first, second) = each((5, 7), (7, 5))
  files = Files {
    ..dairy_gap(["milk"]),
    deliveries: [
      "2026-09-26 21:00,milk,-{first}",
      "2026-09-26 21:00,milk,-{second}",
      "2026-09-28 07:00,milk,60",
    ],
    counts: ["2026-09-07 07:00,milk,96"],
  }

  expect files.run().lines()[1]
    == "  Cause     phantom stock: the book said 12, until the write-off at 2026-09-26 21:00"
}

// Sales of cream and soy, which are in one basket of four, and in all of the third week's.
fn stand_in_sales() -> List<Text> {
  dairy.sales(28, ["cream", "soy"], (_, day, hour) => hour % 4 == 0 or day / 7 == 2)
}

test "the order of substitutes.csv doesn't change what shifted to each" with scenarios {
  (first, second) = each(("cream", "soy"), ("soy", "cream"))
  files = Files {
    ..dairy_gap(["milk"]).with_sales(stand_in_sales()),
    substitutes: ["milk,{first}", "milk,{second}"],
  }

  expect files.run().lines()[4..6]
    == ["  Shifted   about 20 purchases to cream", "  Shifted   about 21 purchases to soy"]
}

// A dairy whose milk and tea are both out for a week. Its records fall on a few times around that
// week, so that they often share one, and a movement may be on several rows. Returns its files, and
// the rows that deliveries.csv would have if each movement were on one.
fn tangled_dairy(edit rng: random.Rng) -> (Files, List<Text>) {
  var files = Files {
    ..dairy_gap(["milk", "tea"]).with_sales(stand_in_sales()),
    substitutes: ["milk,cream", "milk,soy", "tea,cream", "tea,soy", "tea,milk"],
    outages: ["2026-09-22 09:00,2026-09-22 11:00", "2026-09-22 10:00,2026-09-22 12:00"],
  }

  var whole = List<Text>()
  for name in ["milk", "tea"] {
    files.counts.push("2026-09-07 07:00,{name},{84 + [0, 1, 12][rng.below(3)]}")
    for time in ["09-20 18:30", "09-23 07:00", "09-26 21:00", "09-28 08:30", "09-28 11:00"] {
      if rng.chance(0.2) {
        files.counts.push("2026-{time},{name},{[0, 1, 12, 60][rng.below(4)]}")
      }

      for sign in [1, -1] {
        parts = List.filled_by(max(rng.below(6) - 2, 0), _ => sign * [1, 11, 60][rng.below(3)])
        files.deliveries.extend(parts.map(units => "2026-{time},{name},{units}"))
        whole.push("2026-{time},{name},{parts.sum()}")
        if rng.chance(0.1) {
          files.sales.push("2026-{time},1,{name},{sign * rng.between(1, 9)}")
        }
      }
    }

    files.counts.push("2026-09-29 21:00,{name},{[0, 12, 60][rng.below(3)]}")
  }

  for _ in 0..rng.below(3) * 6 {
    (name, first) = (["milk", "soy"][rng.below(2)], rng.between(17, 27))
    row = "{name},2026-09-{first},2026-09-{first + rng.below(3)}"
    if rng.chance(0.7) { files.promotions.push(row) } else { files.delistings.push(row) }
  }

  (files, whole)
}

test "no answer depends on the order of any file's rows, or on how a delivery is split over them" (
  seed: u32,
) with scenarios {
  set_time_limit(120s)
  var rng = random.new(seed)
  (files, whole) = tangled_dairy(edit rng)
  var shuffled = copy files
  rng.shuffle(edit shuffled.sales)
  rng.shuffle(edit shuffled.deliveries)
  rng.shuffle(edit shuffled.counts)
  rng.shuffle(edit shuffled.substitutes)
  rng.shuffle(edit shuffled.hours)
  rng.shuffle(edit shuffled.outages)
  rng.shuffle(edit shuffled.promotions)
  rng.shuffle(edit shuffled.delistings)
  for command in ["episodes store", "episodes store --csv", "stock store"] {
    expect shuffled.run(command) == Files { ..files, deliveries: whole }.run(command)
  }
}

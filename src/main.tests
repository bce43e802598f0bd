// These tests run the real main on a simulated machine.
import random
import server/scenarios { CommandResult, start_command }
import ./stores { Files, bakery, dairy, grocer, kiosk }

// Runs a scene on a machine whose disk has these files, each of which is a path and its text.
pub fn with_disk(files: [(Text, Text)], scene: fn()) {
  scenarios.run(main, autostart: false, files: files.map(file => (file.0[..], file.1.bytes)), scene)
}

fn small_store() -> Files {
  Files {
    sales: ["2027-01-04 09:30,1,tea,2", "2027-01-04 09:30,1,jam,1", "2027-01-05 10:00,2,tea,1"],
    deliveries: ["2027-01-05 07:00,tea,6"],
    counts: ["2027-01-04 08:00,tea,12"],
    missing: "hours.csv",
  }
}

fn refusal(message: Str) -> CommandResult {
  CommandResult { exit_code: 2, stderr: "shelf: {message}\n" }
}

test "stock lists the book stock, now or at an earlier time" with scenarios {
  expect small_store().result("stock store") == CommandResult {
    stdout: "product   book stock\njam      not counted\ntea               15\n",
  }

  expect small_store().run("stock store --at 2027-01-04T12:00").ends_with(" 10\n")
  expect small_store().result("stock store --at noon").exit_code == 2
}

// With so few products and times, rows often share them.
type Ware = jam | tea
type Minute = Int where 0 <= it <= 5
type File = sales | deliveries | counts
data Row { file: File, minute: Minute, ware: Ware, units: i8 }

fn lines_of(file: File, rows: [Row]) -> List<Text> {
  rows
    .filter(row => row.file == file)
    .map(row => "2027-01-04 09:0{row.minute},1,{row.ware.name},{row.units}")
}

// What `stock` should say of a product, from the rows up to a minute.
fn expected_stock(rows: [Row], ware: Ware, now: Int) -> Text {
  own = rows.filter(row => row.ware == ware and row.minute <= now)
  count = own.filter(row => row.file == :counts).max_by(row => row.minute) else return "not counted"
  since = own.filter(row => row.minute > count.minute)
  "{count.units + since.sum(row => if row.file == :sales { -Int(row.units) } else { Int(row.units) })}"
}

test "the stock table agrees with the files, in whatever order their rows are" (
  drawn: List<Row>,
  now: Minute?,
) with scenarios {
  // Counts that are negative or that contradict each other are refused, and have their own tests.
  var rows = List<Row>()
  for row in drawn {
    is_recount = rows.any(other => other == Row { ..row, units: other.units })
    if row.file != :counts or (row.units >= 0 and not is_recount) { rows.push(row) }
  }

  files = Files {
    sales: lines_of(:sales, rows),
    deliveries: lines_of(:deliveries, rows),
    counts: lines_of(:counts, rows),
    stock_columns: "time,receipt,product,units",
  }

  option = if now is some(minute) { " --at 2027-01-04T09:0{minute}" } else { "" }
  named = Ware.all.filter(ware => {
    rows.any(row => row.ware == ware and (row.units != 0 or row.file == :counts))
  })

  expect files.run("stock store{option}").lines()[1..].map(line => line.words().list().join(" "))
    == named.map(ware => "{ware.name} {expected_stock(rows, ware, now else 5)}")
}

test "a bad or missing file is named" with scenarios {
  expect Files { ..small_store(), counts: ["2027-01-04 08:00,tea,-1"] }.result("stock store")
    == refusal("counts.csv: units: must be 0 to 2147483647, on line 2")
  expect Files { ..small_store(), missing: "counts.csv" }.result("stock store")
    == refusal("store/counts.csv: no such file or folder")
}

test "a reader that goes away ends the tool with 141" with scenarios {
  with_disk(small_store().on_disk(), () => {
    process = start_command("stock store")
    process.close_output()
    expect process.wait_for_exit(1m) == 141
  })
}

// Tea is in one of the grocer's baskets in ten, but not on Wednesday or Thursday, when half of
// those who wanted it take coffee. Jam is out on Wednesday.
fn is_grocery_purchase(name: Str, day: Int, place: Int) -> Bool {
  is_tea_out = day is 2 | 3
  match name {
    "jam" => place % 10 == 2 and day != 2
    "coffee" => place % 10 == 5 or (place % 20 == 0 and is_tea_out)
    else => place % 10 == 0 and not is_tea_out
  }
}

// A week in which the grocer sells these goods, two at a time. The book has 12 of tea when that
// runs out, and more comes on Friday.
fn tea_week(names: [Str] = ["tea"]) -> Files {
  Files {
    ..grocer.selling(7, names, is_grocery_purchase, units: 2),
    counts: ["2027-01-04 07:00,tea,156"],
    deliveries: ["2027-01-08 07:00,tea,300"],
  }
}

fn tea_and_coffee() -> Files {
  Files { ..tea_week(["tea", "coffee"]), substitutes: ["tea,coffee"] }
}

const tea_report = """
  tea: no sale from 2027-01-05 19:40 to 2027-01-08 08:00, in 729 baskets
    Cause     phantom stock: the book said 12, and nothing sold until more arrived
    Ended by  a delivery at 2027-01-08 07:00
    Lost      about 144 units, in 72 purchases

  likely cause   episodes  lost units
  phantom stock         1         144

  Read 2,520 baskets and 2 products.

  """

test "episodes describes each empty shelf" with scenarios {
  expect tea_week().result() == CommandResult { stdout: tea_report }
  expect tea_week().result("episodes store --odds 1").exit_code == 2
}

test "a file's last line needs no end, and an optional file needs no rows" with scenarios {
  expect Files { ..tea_week(), last_line_end: each("", "\n"), has_every_file: true }.run()
    == tea_report
}

test "the book says twelve, yet none has sold for days" with scenarios {
  files = Files {
    ..grocer.selling(7, ["tea"], (_, day, place) => place % 10 == 0 and day < 2, units: 2),
    counts: ["2027-01-04 07:00,tea,156"],
  }

  expect files.run().lines()[..4] == [
    "tea: no sale since 2027-01-05 19:40, in 1,809 baskets",
    "  Cause     unexplained: the book said 12, so go and count it",
    "  Ended by  nothing yet",
    "  Lost      about 362 units, in 181 purchases",
  ]
}

test "writing off the book's twelve after days with no sale doesn't make it out of stock"
    with scenarios {
  files = Files {
    ..tea_week(),
    deliveries: ["2027-01-07 18:00,tea,-12", "2027-01-08 07:00,tea,300"],
  }

  expect files.run().lines()[1]
    == "  Cause     phantom stock: the book said 12, until the write-off at 2027-01-07 18:00"
}

test "a count correction that ends an episode is named" with scenarios {
  files = Files {
    ..tea_week(),
    counts: ["2027-01-04 07:00,tea,144", "2027-01-08 07:30,tea,300"],
    deliveries: [],
  }

  expect files.run().lines()[1..3] == [
    "  Cause     back room: the count at 2027-01-08 07:30 found 300, when the book said 0",
    "  Ended by  a count correction at 2027-01-08 07:30",
  ]
}

// The grocer's book has no tea when that runs out on Tuesday.
fn sold_out_tea(deliveries: List<Text>) -> Files {
  Files { ..tea_week(), counts: ["2027-01-04 07:00,tea,144"], deliveries }
}

test "the loss is split if a delivery then waits in the back room" with scenarios {
  expect sold_out_tea(["2027-01-07 07:00,tea,300"]).run() == """
    tea: no sale from 2027-01-05 19:40 to 2027-01-08 08:00, in 729 baskets
      Cause     out of stock: the book said 0
      Then      back room: the delivery at 2027-01-07 07:00 wasn't shelved, which cost 70 of the lost units
      Ended by  a sale, with nothing recorded just before it
      Lost      about 144 units, in 72 purchases

    likely cause  episodes  lost units
    out of stock         1          74
    back room            0          70

    Read 2,520 baskets and 2 products.

    """
}

test "a delivery costs the back room nothing once it has been sent back" with scenarios {
  (sent_back, back_room_units) = each(("2027-01-06 07:05", "0"), ("2027-01-06 21:00", "70"))
  files =
    sold_out_tea(["2027-01-08 07:00,tea,300", "2027-01-06 07:00,tea,300", "{sent_back},tea,-300"])
  cells = files.run("episodes store --csv").lines()[1].split(',').list()
  expect cells[4] == "out_of_stock" and cells[8] == back_room_units
}

test "purchases shift only to substitutes that are listed" with scenarios {
  files = tea_week(["tea", "coffee"])
  expect not files.run().contains("Shifted")
  expect Files { ..files, substitutes: ["tea,coffee", "tea,bread"] }.run()
    .contains("in 72 purchases\n  Shifted   about 36 purchases to coffee\n\n")
}

test "--csv prints a row for each episode, and keeps its notes apart" with scenarios {
  result = tea_and_coffee().result("episodes store --csv")
  expect result.stdout.lines() == [
    csv_header,
    `tea,2027-01-05 19:40,2027-01-08 08:00,729,phantom_stock,delivery,12,144,0,72,36,coffee: 36,"the book said 12, and nothing sold until more arrived",0`,
  ]
  expect result.stderr == "Read 2,520 baskets and 3 products.\n"
}

test "a product's name can't run as a formula, or control the terminal" with scenarios {
  files = tea_week(["=1\u{1b}", "coffee"])
  expect files.run("episodes store --csv").contains("'=1")
  expect not files.run().contains("\u{1b}")
}

test "--product picks one product's episodes" with scenarios {
  files = tea_week()
  expect files.run("episodes store --product tea") == tea_report
  expect files.run("episodes store --product bread").starts_with("No episodes")
  expect files.result("episodes store --product kale")
    == refusal(`no record names the product "kale"`)
}

test "--product changes none of its product's figures" with scenarios {
  files = Files { ..tea_week(["tea", "jam", "coffee"]), substitutes: ["tea,coffee", "jam,coffee"] }
  whole = files.run("episodes store --csv")
  [header, tea, jam] = whole.lines() else panic("there are two episodes")
  expect tea.contains("coffee: 24") and jam.contains("coffee: 9")
  expect files.run("episodes store --csv --product tea").lines() == [header, tea]
  expect files.run("episodes store --csv --product jam").lines() == [header, jam]
}

test "the order of the rows doesn't change the report" (seed: u8) with scenarios {
  var files = tea_and_coffee(), rng = random.new(seed)
  in_order = files.result()
  rng.shuffle(edit files.sales)
  expect in_order.stdout.contains("Shifted") and files.result() == in_order
}

test "a crowd in closed hours or an outage changes no episode or estimate" with scenarios {
  crowd = List.filled_by(600, number => {
    time = grocer.time(2, if number % 2 == 0 { "21:00" } else { "12:00" }, seconds_later: number)
    "{time},late {number},{if number % 3 == 0 { "bread" } else { "coffee" }},1"
  })

  files = Files { ..tea_and_coffee(), outages: ["2027-01-06 12:00,2027-01-06 13:00"] }
  without = files.run("episodes store --csv")
  expect without.contains("coffee: ")
    and files.with_sales(crowd).run("episodes store --csv") == without
}

test "files with only their headers give an empty report" with scenarios {
  expect Files { ..tea_week(), sales: [], hours: [] }.run()
    == "No episodes were found.\n\nRead 0 baskets and 1 product.\nSold too seldom to judge: tea.\n"
}

test "a recorded outage explains a silence, and its baskets are accounted for" with scenarios {
  expect Files { ..tea_week(), outages: ["2027-01-06 00:00,2027-01-08 00:00"] }.run() == """
    No episodes were found.

    Read 2,520 baskets and 2 products.
    Not used as evidence: 720 baskets in closed hours or outages.

    """
}

test "episodes needs opening hours, and says when there's too little to judge" with scenarios {
  expect small_store().result() == refusal("store/hours.csv: no such file or folder")
  expect Files { ..small_store(), hours: ["mon,08:00,20:00"], missing: none }.run()
    .ends_with("Sold too seldom to judge: jam, tea.\n")
}

// The dairy began with 500 bags of charcoal. That sells six a day in the `busy` ranges of days, and
// otherwise only in the baskets that `slow_sales` numbers, from the first day's first.
fn charcoal(day_count: Int, busy: [(Int, Int)], slow_sales: [Int]) -> Files {
  Files {
    ..dairy.selling(day_count, ["charcoal"], (_, day, hour) => {
      is_busy = busy.any(((from, to)) => from <= day < to)
      (is_busy and hour % 2 == day % 2) or slow_sales.has(12 * day + hour)
    }),
    counts: ["2026-09-07 07:00,charcoal,500"],
  }
}

fn no_charcoal_episodes() -> CommandResult {
  CommandResult { stdout: "No episodes were found.\n\nRead 1,092 baskets and 2 products.\n" }
}

test "a slow seller's pauses before its season aren't episodes" with scenarios {
  before = [0, 34, 39, 117, 139]
  after = [527, 549, 632, 637, 676, 698, 776, 781, 837, 859, 942, 981, 986, 1047, 1069]
  expect charcoal(91, [(14, 42)], before[..] + after).result() == no_charcoal_episodes()
}

test "a slow seller's pauses after its season aren't episodes" with scenarios {
  before = [17, 39, 122, 139, 178, 200, 266, 283, 327, 349, 432, 471, 488, 549, 571]
  after = [942, 981, 1003, 1025]
  expect charcoal(91, [(49, 77)], before[..] + after).result() == no_charcoal_episodes()
}

test "the wait for a season's first sale is judged by the slow weeks after it" with scenarios {
  after = [
    427, 449, 532, 549, 576, 610, 676, 693, 737, 759, 842, 881, 898, 959, 981, 1025, 1064, 1086,
  ]
  expect charcoal(91, [(5, 33)], after).result() == no_charcoal_episodes()
}

test "the pause that ends a season isn't an episode, if slow sales follow" with scenarios {
  after = [
    410, 432, 471, 488, 571, 593, 671, 676, 720, 754, 837, 864, 881, 942, 964, 1008, 1047, 1069,
  ]
  expect charcoal(91, [(0, 28)], after).result() == no_charcoal_episodes()
}

test "a gap inside a season is an episode" with scenarios {
  before = [17, 39, 78, 95, 139, 161, 200, 205, 261, 283, 322]
  expect charcoal(98, [(28, 60), (66, 98)], before).result() == CommandResult {
    stdout: """
      charcoal: no sale from 2026-11-05 19:30 to 2026-11-12 08:30, in 72 baskets
        Cause     back room: the book said 297, and sales began again with no delivery
        Ended by  a sale, with nothing recorded just before it
        Lost      about 35 units, in 35 purchases

      likely cause  episodes  lost units
      back room            1          35

      Read 1,176 baskets and 2 products.

      """,
  }
}

test "a silence that starts from brisk sales and is still going on is an episode" with scenarios {
  expect charcoal(42, [(0, 36)], []).result() == CommandResult {
    stdout: """
      charcoal: no sale since 2026-10-12 19:30, in 72 baskets
        Cause     unexplained: the book said 284, so go and count it
        Ended by  nothing yet
        Lost      about 36 units, in 36 purchases

      likely cause  episodes  lost units
      unexplained          1          36

      Read 504 baskets and 2 products.

      """,
  }
}

// Whether one of the dairy's baskets has its goods. They're in every other one, apart from its
// `empty_weeks`, which begin with the third.
fn is_dairy_purchase(day: Int, hour: Int, empty_weeks: Int = 1) -> Bool {
  hour % 2 == 0 and not (14 <= day < 14 + 7 * empty_weeks)
}

// The dairy sells these goods for two weeks, and then for as many as they were out.
fn dairy_gap(names: [Str], empty_weeks: Int = 1) -> Files {
  dairy.selling(
    14 + 14 * empty_weeks,
    names,
    (_, day, hour) => is_dairy_purchase(day, hour, empty_weeks),
  )
}

test "a delivery on two rows is one delivery, whichever row comes first" with scenarios {
  files = Files {
    ..dairy_gap(["milk", "tea"]),
    deliveries: [
      "2026-09-23 07:00,milk,60",
      "2026-09-23 07:00,milk,12",
      "2026-09-30 07:00,milk,60",
      "2026-09-23 07:00,tea,12",
      "2026-09-23 07:00,tea,60",
      "2026-09-30 07:00,tea,60",
    ],
    counts: [
      "2026-09-07 07:00,milk,84",
      "2026-09-29 21:00,milk,0",
      "2026-09-07 07:00,tea,84",
      "2026-09-29 21:00,tea,0",
    ],
  }

  expect files.run() == """
    milk: no sale from 2026-09-20 18:30 to 2026-09-28 08:30, in 85 baskets
      Cause     out of stock: the book said 0
      Ended by  a sale, with nothing recorded just before it
      Lost      about 41 units, in 41 purchases

    tea: no sale from 2026-09-20 18:30 to 2026-09-28 08:30, in 85 baskets
      Cause     out of stock: the book said 0
      Ended by  a sale, with nothing recorded just before it
      Lost      about 41 units, in 41 purchases

    likely cause  episodes  lost units
    out of stock         2          82

    Read 336 baskets and 3 products.

    """
}

test "a write-off on two rows is one write-off" with scenarios {
  (first, second) = each((5, 7), (7, 5))
  files = Files {
    ..dairy_gap(["milk"]),
    deliveries: [
      "2026-09-26 21:00,milk,-{first}",
      "2026-09-26 21:00,milk,-{second}",
      "2026-09-28 07:00,milk,60",
    ],
    counts: ["2026-09-07 07:00,milk,96"],
  }

  expect files.run().lines()[1]
    == "  Cause     phantom stock: the book said 12, until the write-off at 2026-09-26 21:00"
}

// Sales of cream and soy, which are in one basket of four, and in all of the third week's.
fn stand_in_sales() -> List<Text> {
  dairy.sales(28, ["cream", "soy"], (_, day, hour) => hour % 4 == 0 or day / 7 == 2)
}

test "the order of substitutes.csv doesn't change what shifted to each" with scenarios {
  (first, second) = each(("cream", "soy"), ("soy", "cream"))
  files = Files {
    ..dairy_gap(["milk"]).with_sales(stand_in_sales()),
    substitutes: ["milk,{first}", "milk,{second}"],
  }

  expect files.run().lines()[4..6]
    == ["  Shifted   about 20 purchases to cream", "  Shifted   about 21 purchases to soy"]
}

// A dairy whose milk and tea are both out for a week. Its records fall on a few times around that
// week, so that they often share one, and a movement may be on several rows. Returns its files, and
// the rows that deliveries.csv would have if each movement were on one.
fn tangled_dairy(edit rng: random.Rng) -> (Files, List<Text>) {
  var files = Files {
    ..dairy_gap(["milk", "tea"]).with_sales(stand_in_sales()),
    substitutes: ["milk,cream", "milk,soy", "tea,cream", "tea,soy", "tea,milk"],
    outages: ["2026-09-22 09:00,2026-09-22 11:00", "2026-09-22 10:00,2026-09-22 12:00"],
  }

  var whole = List<Text>()
  for name in ["milk", "tea"] {
    files.counts.push("2026-09-07 07:00,{name},{84 + [0, 1, 12][rng.below(3)]}")
    for time in ["09-20 18:30", "09-23 07:00", "09-26 21:00", "09-28 08:30", "09-28 11:00"] {
      if rng.chance(0.2) {
        files.counts.push("2026-{time},{name},{[0, 1, 12, 60][rng.below(4)]}")
      }

      for sign in [1, -1] {
        parts = List.filled_by(max(rng.below(6) - 2, 0), _ => sign * [1, 11, 60][rng.below(3)])
        files.deliveries.extend(parts.map(units => "2026-{time},{name},{units}"))
        whole.push("2026-{time},{name},{parts.sum()}")
        if rng.chance(0.1) {
          files.sales.push("2026-{time},1,{name},{sign * rng.between(1, 9)}")
        }
      }
    }

    files.counts.push("2026-09-29 21:00,{name},{[0, 12, 60][rng.below(3)]}")
  }

  for _ in 0..rng.below(3) * 6 {
    (name, first) = (["milk", "soy"][rng.below(2)], rng.between(17, 27))
    row = "{name},2026-09-{first},2026-09-{first + rng.below(3)}"
    if rng.chance(0.7) { files.promotions.push(row) } else { files.delistings.push(row) }
  }

  (files, whole)
}

test "no answer depends on the order of any file's rows, or on how a delivery is split over them" (
  seed: u32,
) with scenarios {
  set_time_limit(120s)
  var rng = random.new(seed)
  (files, whole) = tangled_dairy(edit rng)
  var shuffled = copy files
  rng.shuffle(edit shuffled.sales)
  rng.shuffle(edit shuffled.deliveries)
  rng.shuffle(edit shuffled.counts)
  rng.shuffle(edit shuffled.substitutes)
  rng.shuffle(edit shuffled.hours)
  rng.shuffle(edit shuffled.outages)
  rng.shuffle(edit shuffled.promotions)
  rng.shuffle(edit shuffled.delistings)
  for command in ["episodes store", "episodes store --csv", "stock store"] {
    expect shuffled.run(command) == Files { ..files, deliveries: whole }.run(command)
  }
}

test "a slip that's taken off on the same receipt doesn't raise the lost units" with scenarios {
  files = Files {
    ..dairy_gap(["milk"])
      .with_sales(["2026-09-10 08:30,1,milk,-999", "2026-09-10 08:30,1,milk,999"]),
    deliveries: ["2026-09-28 07:00,milk,60"],
    counts: ["2026-09-07 07:00,milk,84"],
  }

  expect files.run() == """
    milk: no sale from 2026-09-20 18:30 to 2026-09-28 08:30, in 85 baskets
      Cause     out of stock: the book said 0
      Ended by  a delivery at 2026-09-28 07:00
      Lost      about 41 units, in 41 purchases

    likely cause  episodes  lost units
    out of stock         1          41

    Read 336 baskets and 2 products.

    """
}

test "a bulk order counts toward the lost units, even if another receipt takes it back"
    with scenarios {
  returned = each("2026-09-10 08:30,2,milk,-999", "2026-09-10 08:31,1,milk,-999")
  files = dairy_gap(["milk"]).with_sales(["2026-09-10 08:30,1,milk,999", returned])
  expect files.run().lines()[3] == "  Lost      about 367 units, in 41 purchases"
}

test "a count that finds the book's last unit doesn't put the loss in the back room"
    with scenarios {
  files = Files {
    ..dairy_gap(["milk"]),
    deliveries: ["2026-09-28 07:00,milk,60"],
    counts: ["2026-09-07 07:00,milk,85", "2026-09-24 21:00,milk,1"],
  }

  expect files.run() == """
    milk: no sale from 2026-09-20 18:30 to 2026-09-28 08:30, in 85 baskets
      Cause     out of stock: the count at 2026-09-24 21:00 found 1, when the book said 1
      Ended by  a delivery at 2026-09-28 07:00
      Lost      about 41 units, in 41 purchases

    likely cause  episodes  lost units
    out of stock         1          41

    Read 336 baskets and 2 products.

    """
}

test "a remnant is at most twice the product's own mean purchase" with scenarios {
  ham = dairy.sales(28, ["ham"], (_, day, hour) => is_dairy_purchase(day, hour), units: 200)
  var files = dairy_gap(["milk", "tea"]).with_sales(ham)
  for (name, units, left) in [("ham", 200, 400), ("milk", 1, 2), ("tea", 1, 3)] {
    files.deliveries.push("2026-09-28 07:00,{name},{60 * units}")
    files.counts.push("2026-09-07 07:00,{name},{84 * units + left}")
    files.counts.push("2026-09-24 21:00,{name},{left}")
  }

  expect files.run() == """
    ham: no sale from 2026-09-20 18:30 to 2026-09-28 08:30, in 85 baskets
      Cause     out of stock: the count at 2026-09-24 21:00 found 400, when the book said 400
      Ended by  a delivery at 2026-09-28 07:00
      Lost      about 8,220 units, in 41 purchases

    milk: no sale from 2026-09-20 18:30 to 2026-09-28 08:30, in 85 baskets
      Cause     out of stock: the count at 2026-09-24 21:00 found 2, when the book said 2
      Ended by  a delivery at 2026-09-28 07:00
      Lost      about 41 units, in 41 purchases

    tea: no sale from 2026-09-20 18:30 to 2026-09-28 08:30, in 85 baskets
      Cause     back room: the count at 2026-09-24 21:00 found 3, when the book said 3
      Ended by  a delivery at 2026-09-28 07:00
      Lost      about 41 units, in 41 purchases

    likely cause  episodes  lost units
    out of stock         2       8,261
    back room            1          41

    Read 336 baskets and 4 products.

    """
}

test "a remnant that a later count confirms is out of stock, until a delivery waits"
    with scenarios {
  files = Files {
    ..dairy_gap(["milk"]),
    deliveries: ["2026-09-23 07:00,milk,60"],
    counts: ["2026-09-07 07:00,milk,85", "2026-10-04 21:00,milk,19"],
  }

  expect files.run() == """
    milk: no sale from 2026-09-20 18:30 to 2026-09-28 08:30, in 85 baskets
      Cause     out of stock: the book said 1
      Then      back room: the delivery at 2026-09-23 07:00 wasn't shelved, which cost 29 of the lost units
      Ended by  a sale, with nothing recorded just before it
      Lost      about 41 units, in 41 purchases

    likely cause  episodes  lost units
    out of stock         1          12
    back room            0          29

    Read 336 baskets and 2 products.

    """
}

test "a delivery that's booked hours after its goods began to sell ended the episode"
    with scenarios {
  files = Files {
    ..dairy_gap(["jam", "milk", "tea"]),
    deliveries: ["2026-09-28 11:00,jam,60", "2026-09-28 11:00,milk,60", "2026-09-29 07:00,tea,60"],
    counts: ["2026-09-07 07:00,jam,96", "2026-09-07 07:00,milk,84", "2026-09-07 07:00,tea,84"],
  }

  expect files.run() == """
    jam: no sale from 2026-09-20 18:30 to 2026-09-28 08:30, in 85 baskets
      Cause     back room: the book said 12, and sales began again with no delivery
      Ended by  a sale, with nothing recorded just before it
      Lost      about 41 units, in 41 purchases

    milk: no sale from 2026-09-20 18:30 to 2026-09-28 08:30, in 85 baskets
      Cause     out of stock: the book said 0
      Ended by  a delivery at 2026-09-28 11:00
      Lost      about 41 units, in 41 purchases

    tea: no sale from 2026-09-20 18:30 to 2026-09-28 08:30, in 85 baskets
      Cause     unrecorded stock: the book said 0, and sales began again with no delivery
      Ended by  a sale, with nothing recorded just before it
      Lost      about 41 units, in 41 purchases

    likely cause      episodes  lost units
    out of stock             1          41
    back room                1          41
    unrecorded stock         1          41

    Read 336 baskets and 4 products.

    """

  // The book still goes by the booked time.
  expect files.run("stock store --at 2026-09-28T10:45") == """
    product   book stock
    bag      not counted
    jam               10
    milk              -2
    tea               -2

    """
}

// Two weeks without milk, apart from one unit in the middle. The book has `left` as they begin.
fn dairy_with_stray_sale(left: Int) -> Files {
  Files {
    ..dairy_gap(["milk"], empty_weeks: 2).with_sales(["2026-09-27 18:30,11,milk,1"]),
    deliveries: ["2026-10-05 07:00,milk,120"],
    counts: ["2026-09-07 07:00,milk,{84 + left}"],
  }
}

test "a stray sale in two empty weeks doesn't put the first in the back room" with scenarios {
  var files = dairy_with_stray_sale(12)
  files.counts.push("2026-10-02 21:00,milk,0")
  expect files.run() == """
    milk: no sale from 2026-09-27 18:30 to 2026-10-05 08:30, in 85 baskets
      Cause     phantom stock: the count at 2026-10-02 21:00 found 0, when the book said 11
      Ended by  a delivery at 2026-10-05 07:00
      Lost      about 41 units, in 41 purchases

    milk: no sale from 2026-09-20 18:30 to 2026-09-27 18:30, in 83 baskets
      Cause     phantom stock: the count at 2026-10-02 21:00 found 0, when the book said 11
      Ended by  a sale, with nothing recorded just before it
      Lost      about 40 units, in 40 purchases

    likely cause   episodes  lost units
    phantom stock         2          81

    Read 504 baskets and 2 products.

    """
}

test "the week before a stray sale has the next one's evidence, but its own book and loss"
    with scenarios {
  files = Files { ..dairy_with_stray_sale(0), deliveries: ["2026-09-30 07:00,milk,120"] }

  // The CSV writer quotes every cell of these rows.
  expect files.run("episodes store --csv").replace(`"`, "").lines()[1..] == [
    "milk,2026-09-27 18:30,2026-10-05 08:30,85,out_of_stock,nothing_recorded,-1,41,29,41,0,,the book said -1,0",
    "milk,2026-09-20 18:30,2026-09-27 18:30,83,out_of_stock,nothing_recorded,0,40,0,40,0,,the book said -1,0",
  ]
}

test "a delisted week isn't a loss, and its silence stays whole" with scenarios {
  files = Files {
    ..kiosk.selling(42, ["milk"], (_, day, place) => place % 4 == 3 and not (14 <= day < 25)),
    delistings: ["milk,2026-09-21,2026-09-27"],
  }

  lines = files.run().lines().map(line => "{line}")
  expect lines[0] == "milk: no sale from 2026-09-20 13:40 to 2026-10-02 08:40, in 99 baskets"
  expect lines[3] == "  Lost      about 24 units, in 24 purchases"
  expect Files { ..files, delistings: ["milk,2026-09-21,2026-10-01"] }.run()
    == "No episodes were found.\n\nRead 1,008 baskets and 2 products.\n"
}

test "a bad delisting stops episodes, and not stock" with scenarios {
  files = Files { ..tea_week(), delistings: ["tea,2027-01-09,2027-01-04"] }
  expect files.result() == refusal("delistings.csv: the period ends before it begins, on line 2")
  expect files.result("stock store").exit_code == 0
}

test "an episode that no sale ended is ended by leaving the range" with scenarios {
  files = Files {
    ..kiosk.selling(28, ["jam", "milk", "tea"], (name, day, place) => {
      place % 4 == 3 and day < if name == "jam" { 17 } else { 21 }
    }),
    counts: ["2026-09-07 07:00,jam,102", "2026-09-07 07:00,milk,138", "2026-09-07 07:00,tea,138"],
    delistings: [
      "milk,2026-09-28,",
      "jam,2026-10-01,",
      "jam,2026-09-28,2026-09-30",
      "caviar,2026-09-01,",
    ],
  }

  expect files.run() == """
    tea: no sale since 2026-09-27 13:40, in 168 baskets
      Cause     unexplained: the book said 12, so go and count it
      Ended by  nothing yet
      Lost      about 42 units, in 42 purchases

    jam: no sale since 2026-09-23 13:40, in 96 baskets
      Cause     out of stock: the book said 0
      Ended by  leaving the range at 2026-09-28 00:00
      Lost      about 24 units, in 24 purchases

    likely cause  episodes  lost units
    out of stock         1          24
    unexplained          1          42

    Read 672 baskets and 4 products.

    """
}

test "a product has left the range only if it's delisted at the last basket" with scenarios {
  (dates, ending) = each(
    ("2026-10-02,2026-10-04 13:40", "nothing yet"),
    ("2026-10-02,2026-10-04 13:41", "leaving the range at 2026-10-02 00:00"),
    ("2026-10-04 13:40,", "leaving the range at 2026-10-04 13:40"),
    ("2026-10-04 13:41,", "nothing yet"),
  )

  files = Files {
    ..kiosk.selling(28, ["milk"], (_, day, place) => place % 4 == 3 and day < 17),
    delistings: ["milk,{dates}"],
  }

  expect files.run().lines()[2] == "  Ended by  {ending}"
}

test "a promotion has to end" with scenarios {
  files = Files { ..tea_week(), promotions: ["tea,2027-01-04,"] }
  expect files.result()
    == refusal("promotions.csv: to: can't be blank, since a promotion has to end, on line 2")
  expect files.result("stock store").exit_code == 0
}

test "a long promotion doesn't make the slow week after it look empty" with scenarios {
  last_week: List<List<Int>> = [[6, 19], [4, 15], [2, 13], [], [14], [1, 10, 21], [7, 14, 22]]
  files = Files {
    ..kiosk.selling(28, ["saffron"], (_, day, place) => if day < 21 {
      place % 2 == 1
    } else {
      last_week[day - 21].has(place)
    }),
    counts: ["2026-09-07 07:00,saffron,500"],
  }

  expect files.run().starts_with("saffron: no sale")
  expect Files { ..files, promotions: ["saffron,2026-09-07,2026-09-27"] }.run()
    == "No episodes were found.\n\nRead 672 baskets and 2 products.\n"
}

// Milk is in one basket of four, and in every one of the third week's, but not on its `empty` days.
// Its book has nothing as they begin, and a delivery ends them.
fn promoted_milk(day_count: Int, empty: (Int, Int), stock: Int) -> Files {
  Files {
    ..kiosk.selling(day_count, ["milk"], (_, day, place) => {
      (place % 4 == 3 or day / 7 == 2) and not (empty.0 <= day < empty.1)
    }),
    deliveries: ["{kiosk.time(empty.1, "07:00")},milk,300"],
    counts: ["2026-09-07 07:00,milk,{stock}"],
    promotions: ["milk,2026-09-21,2026-09-27"],
  }
}

test "a day's gap in a promotion is found, and lost at its pace" with scenarios {
  files = Files {
    ..promoted_milk(35, (17, 18), 156),
    promotions: ["milk,2026-09-21,2026-09-24", "milk,2026-09-23,2026-09-27"],
  }

  expect files.run() == """
    milk: no sale from 2026-09-23 13:40 to 2026-09-25 08:10, in 24 baskets
      Cause     out of stock: the book said 0
      Ended by  a delivery at 2026-09-25 07:00
      Lost      about 23 units, in 23 purchases
      Promoted  23 of the lost units

    likely cause  episodes  lost units
    out of stock         1          23
    Lost in promotions: 23 units.

    Read 840 baskets and 2 products.

    """
  expect files.run("episodes store --product milk") == files.run()
  expect not files.run("episodes store --product bag").contains("promotions")
}

test "a silence that outlasts a promotion is one episode, with each part at its own pace"
    with scenarios {
  expect promoted_milk(42, (20, 27), 228).run() == """
    milk: no sale from 2026-09-26 13:40 to 2026-10-04 08:40, in 171 baskets
      Cause     out of stock: the book said 0
      Ended by  a delivery at 2026-10-04 07:00
      Lost      about 60 units, in 60 purchases
      Promoted  24 of the lost units

    likely cause  episodes  lost units
    out of stock         1          60
    Lost in promotions: 24 units.

    Read 1,008 baskets and 2 products.

    """
}

const csv_header = "product,from,to,baskets,cause,ended_by,book_stock,lost_units,back_room_units,lost_purchases,shifted_purchases,shifted_to,evidence,promoted_units"

test "a promotion that never sold is lost at the usual share" with scenarios {
  expect promoted_milk(35, (14, 21), 84).run("episodes store --csv").lines() == [
    csv_header,
    "milk,2026-09-20 13:40,2026-09-28 08:40,171,out_of_stock,delivery,0,42,0,42,0,,the book said 0,41",
  ]
}

test "time that's both promoted and delisted is delisted" with scenarios {
  files = Files { ..promoted_milk(35, (16, 19), 132), delistings: ["milk,2026-09-24,2026-09-24"] }
  expect files.run("episodes store --csv").lines()[1..] == [
    "milk,2026-09-22 13:40,2026-09-26 08:10,48,out_of_stock,delivery,0,47,0,47,0,,the book said 0,47",
  ]
}

test "a delivery that waits in a promotion costs the back room its pace" with scenarios {
  files = Files { ..promoted_milk(35, (17, 19), 156), deliveries: ["2026-09-25 12:00,milk,300"] }
  expect files.run().lines()[2]
    == "  Then      back room: the delivery at 2026-09-25 12:00 wasn't shelved, which cost 7 of the lost units"
}

test "the CSV has episodes that left the range, outlasted a delisting or ended in one"
    with scenarios {
  files = Files {
    ..kiosk.selling(42, ["jam", "milk", "tea"], (name, day, place) => match name {
      "jam" => place % 4 == 3 and day < 16
      "milk" => place % 4 == 3 and not (14 <= day < 25)
      else => (place % 4 == 3 and day < 14) or (day, place) == (22, 23)
    }),
    deliveries: ["2026-10-02 07:00,milk,200"],
    counts: ["2026-09-07 07:00,jam,96", "2026-09-07 07:00,milk,84", "2026-09-07 07:00,tea,96"],
    delistings: ["milk,2026-09-21,2026-09-27", "tea,2026-09-25,", "jam,2026-09-28 08:00,"],
  }

  expect files.run("episodes store --csv").lines() == [
    csv_header,
    "jam,2026-09-22 13:40,,120,out_of_stock,left_range,0,30,0,30,0,,the book said 0,0",
    "milk,2026-09-20 13:40,2026-10-02 08:40,99,out_of_stock,delivery,0,24,0,24,0,,the book said 0,0",
    `tea,2026-09-20 13:40,2026-09-29 13:40,96,back_room,nothing_recorded,12,23,23,23,0,,"the book said 12, and sales began again with no delivery",0`,
  ]
}

test "a promoted substitute doesn't pass for a shift" with scenarios {
  files = Files {
    ..kiosk.selling(35, ["milk", "oat", "soy"], (name, day, place) => match name {
      "milk" => place % 4 == 3 and day / 7 != 2
      "oat" => place % 4 == 0 or (place % 8 == 2 and day / 7 == 2)
      else => place % 4 == 3 or day / 7 == 2
    }),
    deliveries: ["2026-09-28 07:00,milk,300"],
    counts: ["2026-09-07 07:00,milk,84"],
    substitutes: ["milk,oat", "milk,soy"],
    promotions: ["soy,2026-09-21,2026-09-27"],
  }

  expect files.run() == """
    milk: no sale from 2026-09-20 13:40 to 2026-09-28 08:40, in 171 baskets
      Cause     out of stock: the book said 0
      Ended by  a delivery at 2026-09-28 07:00
      Lost      about 42 units, in 42 purchases
      Shifted   about 21 purchases to oat

    likely cause  episodes  lost units
    out of stock         1          42

    Read 840 baskets and 4 products.

    """
}

test "a lift that's out of range stops episodes, and not stock" with scenarios {
  files = tea_week().with_lifts(["tea,2027-01-04,2027-01-10,{each("0.5", "300")}"])
  expect files.result()
    == refusal("promotions.csv: lift: must be a number from 1 to 100, or blank, on line 2")
  expect files.result("stock store").exit_code == 0
}

// Milk and tea are each in one basket of four. Both run out as the third week begins, milk for that
// week and tea until the day when it's `back`.
fn milk_and_tea(back: Int) -> Files {
  Files {
    ..kiosk.selling(35, ["milk", "tea"], (name, day, place) => {
      place % 4 == 3 and not (14 <= day < if name == "tea" { back } else { 21 })
    }),
    deliveries: ["2026-09-28 07:00,milk,300", "{kiosk.time(back, "07:00")},tea,300"],
    counts: ["2026-09-07 07:00,milk,84", "2026-09-07 07:00,tea,84"],
  }
}

test "a promotion that never sold is lost at its planned pace, which sets the order and totals"
    with scenarios {
  expect milk_and_tea(23).with_lifts(["milk,2026-09-21,2026-09-27,3"]).run() == """
    milk: no sale from 2026-09-20 13:40 to 2026-09-28 08:40, in 171 baskets
      Cause     out of stock: the book said 0
      Ended by  a delivery at 2026-09-28 07:00
      Lost      about 126 units, in 126 purchases
      Promoted  125 of the lost units

    tea: no sale from 2026-09-20 13:40 to 2026-09-30 08:40, in 219 baskets
      Cause     out of stock: the book said 0
      Ended by  a delivery at 2026-09-30 07:00
      Lost      about 54 units, in 54 purchases

    likely cause  episodes  lost units
    out of stock         2         180
    Lost in promotions: 125 units.

    Read 840 baskets and 3 products.

    """
}

test "promotions that overlap have the highest lift, and a blank one is no plan" with scenarios {
  files = milk_and_tea(21).with_lifts([
    "milk,2026-09-21,2026-09-24,2",
    "milk,2026-09-23,2026-09-26,2.5",
    "milk,2026-09-25,2026-09-27,",
    "tea,2026-09-21,2026-09-27,",
  ])

  expect files.run("episodes store --csv").lines() == [
    csv_header,
    "milk,2026-09-20 13:40,2026-09-28 08:40,171,out_of_stock,delivery,0,105,0,105,0,,the book said 0,104",
    "tea,2026-09-20 13:40,2026-09-28 08:40,171,out_of_stock,delivery,0,42,0,42,0,,the book said 0,41",
  ]
}

// The report of a store whose only episode is milk's, which was out of stock until 2026-09-28.
fn milk_report(last_sale: Str, baskets: Int, lost: Int, promoted: Int) -> Text {
  """
    milk: no sale from {last_sale} 13:40 to 2026-09-28 08:40, in {baskets} baskets
      Cause     out of stock: the book said 0
      Ended by  a delivery at 2026-09-28 07:00
      Lost      about {lost} units, in {lost} purchases
      Promoted  {promoted} of the lost units

    likely cause  episodes  lost units
    out of stock         1         {"{lost}".pad_start(3)}
    Lost in promotions: {promoted} units.

    Read 840 baskets and 2 products.

    """
}

test "promotions that touch keep their own lifts" with scenarios {
  files = promoted_milk(35, (14, 21), 84)
    .with_lifts(["milk,2026-09-21,2026-09-23,2", "milk,2026-09-24,2026-09-27,3"])
  expect files.run() == milk_report("2026-09-20", 171, 108, 107)
}

test "a few purchases don't set the plan aside, and nothing is lost in a delisting" with scenarios {
  files = Files {
    ..kiosk.selling(35, ["milk"], (_, day, place) => place % 4 == 3 and not (15 <= day < 21)),
    deliveries: ["2026-09-28 07:00,milk,300"],
    counts: ["2026-09-07 07:00,milk,90"],
    delistings: ["milk,2026-09-26,2026-09-27"],
  }

  expect files.with_lifts(["milk,2026-09-21,2026-09-27,3"]).run()
    == milk_report("2026-09-21", 99, 72, 71)
}

test "a planned pace is at most one purchase a basket" with scenarios {
  files = promoted_milk(35, (14, 21), 84).with_lifts(["milk,2026-09-21,2026-09-27,10"])
  expect files.run() == milk_report("2026-09-20", 171, 168, 167)
}

test "a promotion that sold goes by its sales, whatever its lift" with scenarios {
  files = promoted_milk(35, (17, 18), 156)
  report = files.with_lifts(["milk,2026-09-21,2026-09-27,2"]).run()
  expect report == files.run() and report.contains("about 23 units, in 23 purchases")
}

test "a delivery that waits in a promotion that never sold costs the back room the planned pace"
    with scenarios {
  files = Files { ..promoted_milk(35, (14, 21), 84), deliveries: ["2026-09-25 07:00,milk,300"] }
  expect files.with_lifts(["milk,2026-09-21,2026-09-27,3"]).run().lines()[2]
    == "  Then      back room: the delivery at 2026-09-25 07:00 wasn't shelved, which cost 54 of the lost units"
}

// Three cakes come daily, and one sells, but not from day `first` up to day `end`. The rest are
// thrown out with no write-off.
fn cakes(first: Int, end: Int) -> Files {
  Files {
    ..kiosk.selling(84, ["cake"], (_, day, place) => place == 7 and not (first <= day < end)),
    deliveries: kiosk.daily_rows(84, "07:00", "cake,3"),
    counts: kiosk.daily_rows(84, "21:00", "cake,0"),
  }
}

test "nightly counts of none don't make an episode of a slow seller's eight days" with scenarios {
  expect cakes(42, 50).run() == "No episodes were found.\n\nRead 2,016 baskets and 2 products.\n"
}

test "nightly counts of none don't raise what a slow seller's real gap lost" with scenarios {
  expect cakes(30, 60).run() == """
    cake: no sale from 2026-10-06 09:40 to 2026-11-06 09:40, in 743 baskets
      Cause     phantom stock: the count at 2026-10-06 21:00 found 0, when the book said 2
      Ended by  a delivery at 2026-11-06 07:00
      Lost      about 30 units, in 30 purchases

    likely cause   episodes  lost units
    phantom stock         1          30

    Read 2,016 baskets and 2 products.

    """
}

test "goods that come at 09:05 and sell out within the hour are missed every day" with scenarios {
  files = Files {
    ..bakery.selling(14, ["rolls"], (_, _, place) => 13 <= place < 23),
    deliveries: bakery.daily_rows(14, "09:05", "rolls,10"),
    counts: ["2026-09-07 07:00,rolls,0"],
  }

  var expected = ""
  for day in 7..20 {
    (today, tomorrow) = ("2026-09-{day.zero_pad(2)}", "2026-09-{(day + 1).zero_pad(2)}")
    expected += """
      rolls: no sale from {today} 09:50 to {tomorrow} 09:05, in 38 baskets
        Cause     out of stock: the book said 0
        Ended by  a delivery at {tomorrow} 09:05
        Lost      about 37 units, in 37 purchases


      """
  }

  expected += """
    rolls: no sale since 2026-09-20 09:50, in 25 baskets
      Cause     out of stock: the book said 0
      Ended by  nothing yet
      Lost      about 25 units, in 25 purchases

    likely cause  episodes  lost units
    out of stock        14         506

    Read 672 baskets and 2 products.

    """
  expect files.run() == expected
}

test "a promotion whose goods sell out within an hour is lost at its own pace" with scenarios {
  files = Files {
    ..bakery.selling(28, ["tea"], (_, day, place) => match day / 7 {
      2 => day == 16 and 13 <= place < 24
      3 => place % 4 == 0
      else => place % 4 == 3
    }),
    deliveries: ["2026-09-23 09:05,tea,11", "2026-09-28 07:00,tea,200"],
    counts: ["2026-09-07 07:00,tea,168"],
    promotions: ["tea,2026-09-21 00:00:00,2026-09-28 00:00:00"],
  }

  expect files.run() == """
    tea: no sale from 2026-09-23 09:55 to 2026-09-28 08:00, in 216 baskets
      Cause     out of stock: the book said 0
      Ended by  a delivery at 2026-09-28 07:00
      Lost      about 215 units, in 215 purchases
      Promoted  215 of the lost units

    tea: no sale from 2026-09-20 11:55 to 2026-09-23 09:05, in 109 baskets
      Cause     out of stock: the book said 0
      Ended by  a delivery at 2026-09-23 09:05
      Lost      about 108 units, in 108 purchases
      Promoted  108 of the lost units

    likely cause  episodes  lost units
    out of stock         2         323
    Lost in promotions: 323 units.

    Read 1,344 baskets and 2 products.

    """
}

// Jam and milk are each in one basket of four, but not in the third week.
fn jam_and_milk(day_count: Int) -> Files {
  kiosk.selling(day_count, ["jam", "milk"], (_, day, place) => place % 4 == 3 and day / 7 != 2)
}

test "goods that were written off as the shelf went empty aren't in the back room" with scenarios {
  files = Files {
    ..jam_and_milk(35),
    deliveries: [
      "2026-09-20 21:05,milk,-20",
      "2026-09-28 07:00,milk,500",
      "2026-09-28 07:00,jam,500",
      "2026-09-20 21:00,jam,100",
      "2026-09-20 22:00,jam,-120",
    ],
    counts: [
      "2026-09-07 07:00,jam,104",
      "2026-09-07 07:00,milk,104",
      "2026-09-20 21:00,milk,20",
      "2026-09-30 21:00,jam,482",
    ],
  }

  expect files.run() == """
    jam: no sale from 2026-09-20 13:40 to 2026-09-28 08:40, in 171 baskets
      Cause     out of stock: the book said 0
      Ended by  a delivery at 2026-09-28 07:00
      Lost      about 42 units, in 42 purchases

    milk: no sale from 2026-09-20 13:40 to 2026-09-28 08:40, in 171 baskets
      Cause     out of stock: the book said 0
      Ended by  a delivery at 2026-09-28 07:00
      Lost      about 42 units, in 42 purchases

    likely cause  episodes  lost units
    out of stock         2          84

    Read 840 baskets and 3 products.

    """
}

test "goods that a count found in the store aren't missing, however short it was" with scenarios {
  files = Files {
    ..jam_and_milk(21),
    deliveries: ["2026-09-22 07:00,jam,500"],
    counts: [
      "2026-09-07 07:00,jam,84",
      "2026-09-07 07:00,milk,484",
      "2026-09-24 21:00,milk,190",
      "2026-09-25 21:00,jam,240",
    ],
  }

  expect files.run() == """
    jam: no sale since 2026-09-20 13:40, in 168 baskets
      Cause     out of stock: the book said 0
      Then      back room: the delivery at 2026-09-22 07:00 wasn't shelved, which cost 36 of the lost units
      Ended by  nothing yet
      Lost      about 42 units, in 42 purchases

    milk: no sale since 2026-09-20 13:40, in 168 baskets
      Cause     back room: the count at 2026-09-24 21:00 found 190, when the book said 400
      Ended by  nothing yet
      Lost      about 42 units, in 42 purchases

    likely cause  episodes  lost units
    out of stock         1           6
    back room            1          78

    Read 504 baskets and 3 products.

    """
}

test "one returned unit doesn't change the cause, if more then sells" with scenarios {
  var files = Files {
    ..jam_and_milk(35),
    counts: ["2026-09-07 07:00,jam,84", "2026-09-07 07:00,milk,484"],
  }

  files.sales.extend(["2026-09-27 13:45,30,jam,-1", "2026-09-27 13:45,30,milk,-1"])
  expect files.run() == """
    jam: no sale from 2026-09-20 13:40 to 2026-09-28 08:40, in 171 baskets
      Cause     unrecorded stock: the book said 0, and sales began again with no delivery
      Ended by  a customer's return at 2026-09-27 13:45
      Lost      about 42 units, in 42 purchases

    milk: no sale from 2026-09-20 13:40 to 2026-09-28 08:40, in 171 baskets
      Cause     back room: the book said 400, and sales began again with no delivery
      Ended by  a customer's return at 2026-09-27 13:45
      Lost      about 42 units, in 42 purchases

    likely cause      episodes  lost units
    back room                1          42
    unrecorded stock         1          42

    Read 840 baskets and 3 products.

    """
}

test "nor does a slip that's taken off at the till" with scenarios {
  var files = Files { ..jam_and_milk(35), counts: ["2026-09-07 07:00,milk,484"] }
  files.sales.extend(["2026-09-28 08:40,4,milk,1", "2026-09-28 08:40,4,milk,-1"])
  expect files.run("episodes store --product milk").lines()[1..3] == [
    "  Cause     back room: the book said 400, and sales began again with no delivery",
    "  Ended by  a customer's return at 2026-09-28 08:40",
  ]
}

test "an episode with no lift doesn't lose more purchases than it has baskets" with scenarios {
  // Tea is in every basket, but only in one an hour from 10:00 on Monday to Wednesday.
  files = bakery.selling(28, ["tea"], (_, day, place) => {
    (day % 7 > 2 or place < 24 or place % 12 == 11) and not (day == 17 and 0 < place < 23)
  })

  expect files.run() == """
    tea: no sale from 2026-09-24 08:00 to 2026-09-24 09:55, in 22 baskets
      Cause     back room: there was no book stock, and sales began again with no delivery
      Ended by  a sale, with nothing recorded just before it
      Lost      about 22 units, in 22 purchases

    likely cause  episodes  lost units
    back room            1          22

    Read 1,344 baskets and 2 products.

    """
}

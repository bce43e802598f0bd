// The table of book stock.
import server/scenarios { CommandResult }
import ./stores { Files, small_store }

test "stock lists the book stock, now or at an earlier time" with scenarios {
  expect small_store().result("stock store") == CommandResult {
    stdout: "product   book stock\njam      not counted\ntea               15\n",
  }

  expect small_store().run("stock store --at 2027-01-04T12:00").ends_with(" 10\n")
  expect small_store().result("stock store --at noon").exit_code == 2
}

// Some of its sales and deliveries have the time of a count.
fn busy_morning() -> Files {
  Files {
    sales: [
      "2026-09-07 09:00,1,jam,2",
      "2026-09-07 09:00,1,tea,3",
      "2026-09-07 10:00,2,tea,4",
      "2026-09-07 11:00,3,tea,-1",
      "2026-09-07 11:00,4,jam,9",
    ],
    deliveries: [
      "2026-09-07 09:00,tea,24",
      "2026-09-07 10:00,tea,6",
      "2026-09-07 12:00,tea,-2",
      "2026-09-07 09:00,rice,10",
    ],
    counts: ["2026-09-07 08:00,jam,5", "2026-09-07 08:00,tea,50", "2026-09-07 09:00,tea,20"],
  }
}

test "a count includes all that has its time, and a book may be below zero" with scenarios {
  expect busy_morning().run("stock store") == """
    product   book stock
    jam               -6
    rice     not counted
    tea               21

    """
}

test "two different counts of a product at one time are refused" with scenarios {
  var files = busy_morning()
  files.counts.push("2026-09-07 09:00,tea,21")
  result = files.result("stock store")
  expect result.exit_code == 2 and result.stdout == "" and result.stderr.contains("counts.csv")
}

// With so few products and times, rows often share them.
type Ware = jam | tea
type Minute = Int where 0 <= it <= 5
type File = sales | deliveries | counts
data Row { file: File, minute: Minute, ware: Ware, units: i8 }

fn lines_of(file: File, rows: [Row]) -> List<Text> {
  rows
    .filter(row => row.file == file)
    .map(row => "2027-01-04 09:0{row.minute},1,{row.ware.name},{row.units}")
}

// What `stock` should say of a product, from the rows up to a minute.
fn expected_stock(rows: [Row], ware: Ware, now: Int) -> Text {
  own = rows.filter(row => row.ware == ware and row.minute <= now)
  count = own.filter(row => row.file == :counts).max_by(row => row.minute) else return "not counted"
  since = own.filter(row => row.minute > count.minute)
  "{count.units + since.sum(row => if row.file == :sales { -Int(row.units) } else { Int(row.units) })}"
}

test "the stock table agrees with the files, in whatever order their rows are" (
  drawn: List<Row>,
  now: Minute?,
) with scenarios {
  // Counts that are negative or that contradict each other are refused, and have their own tests.
  var rows = List<Row>()
  for row in drawn {
    is_recount = rows.any(other => other == Row { ..row, units: other.units })
    if row.file != :counts or (row.units >= 0 and not is_recount) { rows.push(row) }
  }

  files = Files {
    sales: lines_of(:sales, rows),
    deliveries: lines_of(:deliveries, rows),
    counts: lines_of(:counts, rows),
    stock_columns: "time,receipt,product,units",
  }

  option = if now is some(minute) { " --at 2027-01-04T09:0{minute}" } else { "" }
  named = Ware.all.filter(ware => {
    rows.any(row => row.ware == ware and (row.units != 0 or row.file == :counts))
  })

  expect files.run("stock store{option}").lines()[1..].map(line => line.words().list().join(" "))
    == named.map(ware => "{ware.name} {expected_stock(rows, ware, now else 5)}")
}

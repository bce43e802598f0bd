// The command line, its output and its refusals. These tests run the real main on a simulated
// machine, as do those of each rule in end_to_end/.
import server/scenarios { CommandResult, start_command }
import ./end_to_end/stores { Files, csv_header, kiosk, small_store, tea_and_coffee, tea_week }

// Runs a scene on a machine whose disk has these files, each of which is a path and its text.
pub fn with_disk(files: [(Text, Text)], scene: fn()) {
  scenarios.run(main, autostart: false, files: files.map(file => (file.0[..], file.1.bytes)), scene)
}

const tea_report = """
  tea: no sale from 2027-01-05 19:40 to 2027-01-08 08:00, in 729 baskets
    Cause     phantom stock: the book said 12, and nothing sold until more arrived
    Ended by  a delivery at 2027-01-08 07:00
    Lost      about 144 units, in 72 purchases

  likely cause   episodes  lost units
  phantom stock         1         144

  Read 2,520 baskets and 2 products.

  """

test "episodes describes each empty shelf" with scenarios {
  expect tea_week().result() == CommandResult { stdout: tea_report }
  expect tea_week().result("episodes store --odds 1").exit_code == 2
}

test "--csv prints a row for each episode, and keeps its notes apart" with scenarios {
  result = tea_and_coffee().result("episodes store --csv")
  expect result.stdout.lines() == [
    csv_header,
    `tea,2027-01-05 19:40,2027-01-08 08:00,729,phantom_stock,delivery,12,144,0,72,36,coffee: 36,"the book said 12, and nothing sold until more arrived",0`,
  ]
  expect result.stderr == "Read 2,520 baskets and 3 products.\n"
}

test "a product's name can't run as a formula, or control the terminal" with scenarios {
  files = tea_week(["=1\u{1b}", "coffee"])
  expect files.run("episodes store --csv").contains("'=1")
  expect not files.run().contains("\u{1b}")
}

test "--product picks one product's episodes" with scenarios {
  files = tea_week()
  expect files.run("episodes store --product tea") == tea_report
  expect files.run("episodes store --product bread").starts_with("No episodes")
  expect files.result("episodes store --product kale")
    == refusal(`no record names the product "kale"`)
}

test "--product changes none of its product's figures" with scenarios {
  files = Files { ..tea_week(["tea", "jam", "coffee"]), substitutes: ["tea,coffee", "jam,coffee"] }
  whole = files.run("episodes store --csv")
  [header, tea, jam] = whole.lines() else panic("there are two episodes")
  expect tea.contains("coffee: 24") and jam.contains("coffee: 9")
  expect files.run("episodes store --csv --product tea").lines() == [header, tea]
  expect files.run("episodes store --csv --product jam").lines() == [header, jam]
}

test "--odds 100 finds a gap that's too short for the usual odds" with scenarios {
  files = Files {
    ..kiosk.selling(35, ["milk"], (_, day, place) => place % 4 == 3 and day is not 19 | 20),
    deliveries: ["2026-09-28 07:00,milk,100"],
    counts: ["2026-09-07 07:00,milk,114"],
  }

  expect files.run().starts_with("No episodes")
  expect files.run("episodes store --odds 100") == """
    milk: no sale from 2026-09-25 13:40 to 2026-09-28 08:40, in 51 baskets
      Cause     out of stock: the book said 0
      Ended by  a delivery at 2026-09-28 07:00
      Lost      about 12 units, in 12 purchases

    likely cause  episodes  lost units
    out of stock         1          12

    Read 840 baskets and 2 products.

    """
}

test "a reader that goes away ends the tool with 141" with scenarios {
  with_disk(small_store().on_disk(), () => {
    process = start_command("stock store")
    process.close_output()
    expect process.wait_for_exit(1m) == 141
  })
}

test "a file's last line needs no end, and an optional file needs no rows" with scenarios {
  expect Files { ..tea_week(), last_line_end: each("", "\n"), has_every_file: true }.run()
    == tea_report
}

test "files with only their headers give an empty report" with scenarios {
  expect Files { ..tea_week(), sales: [], hours: [] }.run()
    == "No episodes were found.\n\nRead 0 baskets and 1 product.\nSold too seldom to judge: tea.\n"
}

fn refusal(message: Str) -> CommandResult {
  CommandResult { exit_code: 2, stderr: "shelf: {message}\n" }
}

test "a bad or missing file is named" with scenarios {
  expect Files { ..small_store(), counts: ["2027-01-04 08:00,tea,-1"] }.result("stock store")
    == refusal("counts.csv: units: must be 0 to 2147483647, on line 2")
  expect Files { ..small_store(), missing: "counts.csv" }.result("stock store")
    == refusal("store/counts.csv: no such file or folder")
}

test "episodes needs opening hours, and says when there's too little to judge" with scenarios {
  expect small_store().result() == refusal("store/hours.csv: no such file or folder")
  expect Files { ..small_store(), hours: ["mon,08:00,20:00"], missing: none }.run()
    .ends_with("Sold too seldom to judge: jam, tea.\n")
}

test "a bad delisting stops episodes, and not stock" with scenarios {
  files = Files { ..tea_week(), delistings: ["tea,2027-01-09,2027-01-04"] }
  expect files.result() == refusal("delistings.csv: the period ends before it begins, on line 2")
  expect files.result("stock store").exit_code == 0
}

test "a promotion has to end" with scenarios {
  files = Files { ..tea_week(), promotions: ["tea,2027-01-04,"] }
  expect files.result()
    == refusal("promotions.csv: to: can't be blank, since a promotion has to end, on line 2")
  expect files.result("stock store").exit_code == 0
}

test "a lift that's out of range stops episodes, and not stock" with scenarios {
  files = tea_week().with_lifts(["tea,2027-01-04,2027-01-10,{each("0.5", "300")}"])
  expect files.result()
    == refusal("promotions.csv: lift: must be a number from 1 to 100, or blank, on line 2")
  expect files.result("stock store").exit_code == 0
}

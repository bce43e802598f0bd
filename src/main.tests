// These tests run the real main on a simulated machine.
import server/scenarios { CommandResult, remove_file, run_command, start_command, write_file }

const sales = """
  time,receipt,product,units
  2027-01-04 09:30,1,tea,2
  2027-01-04 09:30,1,jam,1
  2027-01-05 10:00,2,tea,1
  """

fn with_small_store(scene: fn()) {
  files = [
    ("store/sales.csv", sales),
    ("store/deliveries.csv", "time,product,units\n2027-01-05 07:00,tea,6\n"),
    ("store/counts.csv", "time,product,units\n2027-01-04 08:00,tea,12\n"),
  ]

  scenarios.run(main, autostart: false, files: files.map(x => (x.0, x.1.bytes)), scene)
}

fn refusal(message: Str) -> CommandResult {
  CommandResult { exit_code: 2, stderr: "shelf: {message}\n" }
}

test "stock lists the book stock, now or at an earlier time" with scenarios {
  with_small_store(() => {
    expect run_command("stock store") == CommandResult {
      stdout: "product   book stock\njam      not counted\ntea               15\n",
    }

    expect run_command("stock store --at 2027-01-04T12:00").stdout.ends_with(" 10\n")
    expect run_command("stock store --at noon").exit_code == 2
  })
}

test "a bad or missing file is named" with scenarios {
  with_small_store(() => {
    write_file("store/counts.csv", "time,product,units\n2027-01-04 08:00,tea,-1\n")
    expect run_command("stock store")
      == refusal("counts.csv: units: must be 0 to 2147483647, on line 2")
    remove_file("store/counts.csv")
    expect run_command("stock store") == refusal("store/counts.csv: no such file or folder")
  })
}

test "a reader that goes away ends the tool with 141" with scenarios {
  with_small_store(() => {
    process = start_command("stock store")
    process.close_output()
    expect process.wait_for_exit(1m) == 141
  })
}

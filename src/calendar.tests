import ./records

// 2027-01-04 is a Monday.
const hours = """
  day,opens,closes
  mon,08:00,12:00
  Monday,14:00,20:00
  fri,18:00,02:00
  sun,00:00,24:00
  2027-01-11,,
  2027-01-18,10:00,11:00
  """

const outages = "from,to\n2027-01-03 23:00,2027-01-04 09:00"

fn was_trading(text: Str) -> Bool {
  calendar = Calendar {
    shifts: records.parse_hours(hours),
    outages: records.parse_outages(outages),
  }

  time = wall_time.parse(text) else panic("the test gives a time")
  calendar.trading_times([time]) == [time]
}

test "a shift includes its opening time, and not its closing time" {
  expect was_trading("2027-01-04 11:59:59") and not was_trading("2027-01-04 12:00")
  expect was_trading("2027-01-04 14:00") and not was_trading("2027-01-04 13:59:59")
}

test "a day that isn't listed is closed" { expect not was_trading("2027-01-05 10:00") }

test "a shift may run to midnight, or past it" {
  expect was_trading("2027-01-10 23:59:59")
  expect was_trading("2027-01-09 01:59") and not was_trading("2027-01-09 02:00")
  expect not was_trading("2027-01-08 01:00")
}

test "a date's hours replace its weekday's" {
  expect not was_trading("2027-01-11 10:30")
  expect was_trading("2027-01-18 10:30") and not was_trading("2027-01-18 15:00")
}

test "an outage stops trading on each day that it touches" {
  expect was_trading("2027-01-03 22:59") and not was_trading("2027-01-03 23:00")
  expect not was_trading("2027-01-04 08:59") and was_trading("2027-01-04 09:00")
}

// Products that have slow weeks and a busy season.
import server/scenarios { CommandResult }
import ./stores { Files, dairy }

// The dairy began with 500 bags of charcoal. That sells six a day in the `busy` ranges of days, and
// otherwise only in the baskets that `slow_sales` numbers, from the first day's first.
fn charcoal(day_count: Int, busy: [(Int, Int)], slow_sales: [Int]) -> Files {
  Files {
    ..dairy.selling(day_count, ["charcoal"], (_, day, hour) => {
      is_busy = busy.any(((from, to)) => from <= day < to)
      (is_busy and hour % 2 == day % 2) or slow_sales.has(12 * day + hour)
    }),
    counts: ["2026-09-07 07:00,charcoal,500"],
  }
}

fn no_charcoal_episodes() -> CommandResult {
  CommandResult { stdout: "No episodes were found.\n\nRead 1,092 baskets and 2 products.\n" }
}

test "a slow seller's pauses before its season aren't episodes" with scenarios {
  before = [0, 34, 39, 117, 139]
  after = [527, 549, 632, 637, 676, 698, 776, 781, 837, 859, 942, 981, 986, 1047, 1069]
  expect charcoal(91, [(14, 42)], before[..] + after).result() == no_charcoal_episodes()
}

test "a slow seller's pauses after its season aren't episodes" with scenarios {
  before = [17, 39, 122, 139, 178, 200, 266, 283, 327, 349, 432, 471, 488, 549, 571]
  after = [942, 981, 1003, 1025]
  expect charcoal(91, [(49, 77)], before[..] + after).result() == no_charcoal_episodes()
}

test "the wait for a season's first sale is judged by the slow weeks after it" with scenarios {
  after = [
    427, 449, 532, 549, 576, 610, 676, 693, 737, 759, 842, 881, 898, 959, 981, 1025, 1064, 1086,
  ]
  expect charcoal(91, [(5, 33)], after).result() == no_charcoal_episodes()
}

test "the pause that ends a season isn't an episode, if slow sales follow" with scenarios {
  after = [
    410, 432, 471, 488, 571, 593, 671, 676, 720, 754, 837, 864, 881, 942, 964, 1008, 1047, 1069,
  ]
  expect charcoal(91, [(0, 28)], after).result() == no_charcoal_episodes()
}

test "a gap inside a season is an episode" with scenarios {
  before = [17, 39, 78, 95, 139, 161, 200, 205, 261, 283, 322]
  expect charcoal(98, [(28, 60), (66, 98)], before).result() == CommandResult {
    stdout: """
      charcoal: no sale from 2026-11-05 19:30 to 2026-11-12 08:30, in 72 baskets
        Cause     back room: the book said 297, and sales began again with no delivery
        Ended by  a sale, with nothing recorded just before it
        Lost      about 35 units, in 35 purchases

      likely cause  episodes  lost units
      back room            1          35

      Read 1,176 baskets and 2 products.

      """,
  }
}

test "a silence that starts from brisk sales and is still going on is an episode" with scenarios {
  expect charcoal(42, [(0, 36)], []).result() == CommandResult {
    stdout: """
      charcoal: no sale since 2026-10-12 19:30, in 72 baskets
        Cause     unexplained: the book said 284, so go and count it
        Ended by  nothing yet
        Lost      about 36 units, in 36 purchases

      likely cause  episodes  lost units
      unexplained          1          36

      Read 504 baskets and 2 products.

      """,
  }
}

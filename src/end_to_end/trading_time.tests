// Closed hours and outages are no evidence.
import server/scenarios
import ./stores { Files, grocer, tea_and_coffee, tea_week }

test "a crowd in closed hours or an outage changes no episode or estimate" with scenarios {
  crowd = List.filled_by(600, number => {
    time = grocer.time(2, if number % 2 == 0 { "21:00" } else { "12:00" }, seconds_later: number)
    "{time},late {number},{if number % 3 == 0 { "bread" } else { "coffee" }},1"
  })

  files = Files { ..tea_and_coffee(), outages: ["2027-01-06 12:00,2027-01-06 13:00"] }
  without = files.run("episodes store --csv")
  expect without.contains("coffee: ")
    and files.with_sales(crowd).run("episodes store --csv") == without
}

test "a recorded outage explains a silence, and its baskets are accounted for" with scenarios {
  expect Files { ..tea_week(), outages: ["2027-01-06 00:00,2027-01-08 00:00"] }.run() == """
    No episodes were found.

    Read 2,520 baskets and 2 products.
    Not used as evidence: 720 baskets in closed hours or outages.

    """
}

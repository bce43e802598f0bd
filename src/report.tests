import ./book { Book }
import ./causes { Reason }
import ./shop { at, days }
import ./silences { Silence }
import ./substitutes { Gain }

fn store_of(names: [Str]) -> Store {
  products = names.map(name => Product { name, book: Book([]), purchases: [] })
  Store { products, baskets: [], calendar: shop.opening_hours(), substitutes: [] }
}

fn finding(product: Size, lost_units: Size, reason: Reason, ending: Ending) -> Finding {
  Finding {
    product,
    silence: Silence { span: days(0, 1), baskets: 360 },
    diagnosis: Diagnosis {
      cause: :back_room,
      reason,
      reason_book: 12,
      ending,
      book: 12,
      unshelved: none,
    },
    lost_purchases: 20,
    lost_units,
    unshelved_units: 0,
    promoted_units: 0,
  }
}

fn reports(take findings: List<Finding>) -> (Text, Text) {
  found = Analysis { findings, trading_baskets: 0, unjudged: [] }
  store = store_of(["coffee", "jam", "tea"])
  (episodes_text(found, store), episodes_csv(found, store))
}

test "each ending has its own words, and its own name in the CSV" {
  (ending, words, name) = each(
    (Ending.delivery(at(1)), "a delivery at 2027-01-05 00:00", "delivery"),
    (Ending.count_correction(at(1)), "a count correction at 2027-01-05 00:00", "count_correction"),
    (Ending.count(at(1)), "a count at 2027-01-05 00:00", "count"),
    (Ending.customer_return(at(1)), "a customer's return at 2027-01-05 00:00", "customer_return"),
    (Ending.nothing_recorded, "a sale, with nothing recorded just before it", "nothing_recorded"),
    (Ending.left_range(at(1)), "leaving the range at 2027-01-05 00:00", "left_range"),
    (Ending.ongoing, "nothing yet", "ongoing"),
  )

  (text, sheet) = reports([finding(2, 30, :delivery_did_not_help, ending)])
  expect text.lines()[1..3] == [
    "  Cause     back room: the book said 12, and a delivery didn't bring sales back",
    "  Ended by  {words}",
  ]

  expect sheet.contains(",360,back_room,{name},12,30,30,20,0,,")
}

test "every episode is listed once, with the costliest first" {
  (text, sheet) = reports([(0, 5), (1, 1200), (2, 40), (0, 41)].map(((product, units)) => {
    finding(product, units, :no_record, :ongoing)
  }))

  expect text.lines().filter(line => line.contains("no sale")).map(line => line.cut(':').0)
    == ["jam", "coffee", "tea", "coffee"]
  expect text.contains("\nback room            4       1,286\n")
  expect sheet.lines()[1..].map(line => line.split(',').get(7)) == ["1200", "41", "40", "5"]
}

test "each substitute is shown with its own purchases, unless none shifted" {
  to_coffee = each(0, 3)
  shifted = [Gain { substitute: 0, purchases: to_coffee }, Gain { substitute: 1, purchases: 1 }]
  (text, sheet) = reports([Finding { ..finding(2, 30, :no_record, :ongoing), shifted }])
  expect text.contains("Shifted   about 1 purchase to jam\n")
  expect text.contains("coffee") == (to_coffee > 0)
  expect sheet.contains(if to_coffee > 0 { `,"4","coffee: 3; jam: 1",` } else { ",1,jam: 1," })
}

test "only the first few products that can't be judged are named" {
  found = Analysis { findings: [], trading_baskets: 0, unjudged: [0, 1, 2, 3, 4, 5, 6] }
  expect coverage(found, store_of(["a", "b", "c", "d", "e", "f", "g"]))
    .ends_with("Sold too seldom to judge: a, b, c, d, e and 2 more.\n")
}

test "promoted units come between the loss and its shifts, and are added up under the totals" {
  shifted = [Gain { substitute: 0, purchases: 3 }]
  (text, _) = reports([
    Finding { ..finding(2, 3000, :no_record, :ongoing), promoted_units: 1200, shifted },
    Finding { ..finding(1, 30, :no_record, :ongoing), promoted_units: 1 },
  ])

  expect text.contains("purchases\n  Promoted  1,200 of the lost units\n  Shifted ")
  expect text.contains("3,030\nLost in promotions: 1,201 units.\n\nRead ")
}

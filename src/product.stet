// What the records say about one product.
import ./book { Book }
import ./period { Period }
import ./promotion { Promotion }
import ./traffic { Traffic }
import ./wall_time { Time }

// A purchase whose receipt also has negative rows of the product, with the same time.
pub data Correction { time: Time, rung_up: Size = 0, taken_off: Size = 0 }

// A purchase is a basket that had the product in it. `purchases` has their times, in any order.
// `promotions` are in order and don't overlap, and nor do `delistings`.
pub data Product {
  name: Text,
  book: Book,
  purchases: List<Time>,
  corrections: List<Correction> = [],
  promotions: List<Promotion> = [],
  delistings: List<Period> = [],
}

pub fn Product.promoted_periods(self) -> List<Period> {
  @promotions.map(promotion => promotion.period)
}

// For this product alone, delisted time is like an outage.
pub fn Product.listed_traffic(self, store_traffic: Traffic) -> Traffic {
  store_traffic.without(@delistings)
}

// When it left the range, if it's delisted at the store's last basket.
pub fn Product.left_range_at(self, store_traffic: Traffic) -> Time? {
  last = try store_traffic.times.last()
  Time((try @delistings.first_where(delisting => delisting.has(last))).from)
}

// The mean of its purchases in trading time, as they were corrected. Those that came to nothing or
// less are left out.
pub fn Product.units_per_purchase(self, traffic: Traffic) -> F64 {
  claim result >= 0.0

  corrections = @corrections.filter(correction => traffic.has(correction.time))
  voided = corrections.count(correction => correction.taken_off >= correction.rung_up)
  purchases: Size = @purchases.count(time => traffic.has(time)) - voided
  if purchases == 0 { return 1.0 }
  rung_up =
    @book.entries.sum(e => if e.kind == :sale and traffic.has(e.time) { Int(e.units) } else { 0 })
  sold: Size =
    rung_up - corrections.sum(correction => min(correction.taken_off, correction.rung_up))
  prove F64(sold) >= 0.0 and 1.0 <= F64(purchases) < F64.infinity()
  F64(sold) / F64(purchases)
}

// The most units that are only a remnant: twice the mean purchase.
pub fn largest_remnant(units_per_purchase: F64) -> Size {
  (2.0 * units_per_purchase).floor().to_int() else panic("a mean is no more than what was sold")
}

expect [1.0, 1.49, 1.5, 200.0].map(mean => largest_remnant(mean)) == [2, 2, 3, 400]

// Whether the products are in order of their names, with none repeated.
pub spec fn are_by_name(products: [Product]) -> Bool {
  every i in 0..products.size {
    every j in i + 1..products.size { products[i].name < products[j].name }
  }
}

// The position of the product with this name.
pub fn find(products: [Product], name: Str) -> Size? {
  claim if result is some(at) { at < products.size and products[at].name == name }
  claim if are_by_name(products) {
    every at, product in products {
      if product.name == name { result == at }
    }
  }

  at = products.partition_point(product => product.name < name)
  if (try products.get(at)).name == name { at } else { none }
}

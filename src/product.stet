// What the records say about one product.
import ./book { Book }
import ./traffic { Traffic }
import ./wall_time { Time }

// A purchase is a basket that had the product in it. `purchases` has their times, in any order.
pub data Product { name: Text, book: Book, purchases: List<Time> }

// The mean of its purchases in trading time, of which there have to be some.
pub fn Product.units_per_purchase(self, traffic: Traffic) -> F64 {
  claim result >= 0.0

  purchases = @purchases.count(time => traffic.has(time))
  if purchases == 0 { panic("only a product that has sold can have an episode") }
  sold =
    @book.entries.sum(e => if e.kind == :sale and traffic.has(e.time) { Int(e.units) } else { 0 })
  F64(sold) / F64(purchases)
}

// Whether the products are in order of their names, with none repeated.
pub spec fn are_by_name(products: [Product]) -> Bool {
  every i in 0..products.size {
    every j in i + 1..products.size { products[i].name < products[j].name }
  }
}

// The position of the product with this name.
pub fn find(products: [Product], name: Str) -> Size? {
  claim if result is some(at) { at < products.size and products[at].name == name }
  claim if are_by_name(products) {
    every at, product in products {
      if product.name == name { result == at }
    }
  }

  at = products.partition_point(product => product.name < name)
  if (try products.get(at)).name == name { at } else { none }
}

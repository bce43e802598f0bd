// What the records say about one product.
import ./book { Book }
import ./wall_time { Time }

// A purchase is a basket that had the product in it. `purchases` has their times, in any order.
pub data Product { name: Text, book: Book, purchases: List<Time> }

pub fn Product.units_per_purchase(self) -> F64 {
  require not @purchases.is_empty()
  claim result >= 0.0

  sold = @book.entries.sum(entry => if entry.kind == :sale { Int(entry.units) } else { 0 })
  F64(sold) / F64(@purchases.size)
}

// Whether the products are in order of their names, with none repeated.
pub spec fn are_by_name(products: [Product]) -> Bool {
  every i in 0..products.size {
    every j in i + 1..products.size { products[i].name < products[j].name }
  }
}

// The position of the product with this name.
pub fn find(products: [Product], name: Str) -> Size? {
  claim if result is some(at) { at < products.size and products[at].name == name }
  claim if are_by_name(products) {
    every at, product in products {
      if product.name == name { result == at }
    }
  }

  at = products.partition_point(product => product.name < name)
  if (try products.get(at)).name == name { at } else { none }
}

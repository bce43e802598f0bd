// What the records say about one product.
import ./book { Book }
import ./wall_time { Time }

// A purchase is a basket that had the product in it. `purchases` has their times, in any order.
pub data Product { name: Text, book: Book, purchases: List<Time> }

pub fn Product.units_per_purchase(self) -> F64 {
  require not @purchases.is_empty()
  claim result >= 0.0

  sold = @book.entries.sum(entry => if entry.kind == :sale { Int(entry.units) } else { 0 })
  F64(sold) / F64(@purchases.size)
}

// The position of a product in a list that's in order of names.
pub fn find(products: [Product], name: Str) -> Size? {
  at = products.partition_point(product => product.name < name)
  if (try products.get(at)).name == name { at } else { none }
}

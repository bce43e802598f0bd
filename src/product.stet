// What the records say about one product.
import ./book { Book }
import ./wall_time { Time }

// A purchase is a basket that had the product in it. `purchases` has their times, in any order.
pub data Product { name: Text, book: Book, purchases: List<Time> }

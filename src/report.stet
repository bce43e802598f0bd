// Writes what the commands print.
import unicode
import ./product { Product }
import ./wall_time { Time }

// Lists each product's book stock at a time, or else after all of its entries.
pub fn stock_table(products: [Product], at: Time?) -> Text {
  var rows: List<List<Text>> = [["product", "book stock"]]
  for product in products {
    stock = product.book.stock_at(at else wall_time.latest)
    rows.push([product.name, if stock is some(units) { "{units}" } else { "not counted" }])
  }

  unicode.format_table(rows, [:left, :right])
}

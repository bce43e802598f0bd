// Writes what the commands print.
import printf
import unicode
import ./analysis { Analysis, Finding, Store }
import ./product { Product }
import ./wall_time { Time }

// Lists each product's book stock at a time, or else after all of its entries.
pub fn stock_table(products: [Product], at: Time?) -> Text {
  var rows: List<List<Text>> = [["product", "book stock"]]
  for product in products {
    stock = product.book.stock_at(at else wall_time.latest)
    rows.push([product.name, if stock is some(units) { "{units}" } else { "not counted" }])
  }

  unicode.format_table(rows, [:left, :right])
}

fn counted(number: Int, noun: Str) -> Text {
  "{number.with_commas()} {noun}{if number == 1 { "" } else { "s" }}"
}

fn name_of(product: Size, store: Store) -> Text {
  printf.replace_control_chars(store.products[product].name)
}

fn paragraph(finding: Finding, store: Store) -> Text {
  span = finding.silence.span
  until = if span.to is some(to) { wall_time.format(to) } else { "the end of the records" }
  lines = [
    "{name_of(finding.product, store)}: no sale from {wall_time.format(span.from)} to {until}",
    "  Passed by  {counted(finding.silence.baskets, "basket")}",
    "  Lost       about {counted(finding.lost_units, "unit")}, in {counted(finding.lost_purchases, "purchase")}",
  ]

  lines.join("\n") + "\n\n"
}

// Says what the findings rest on, so that wrong hours or thin records don't pass for full shelves.
fn coverage(analysis: Analysis, store: Store) -> Text {
  var text =
    "Read {counted(store.baskets.size, "basket")} and {counted(store.products.size, "product")}.\n"
  ignored = store.baskets.size - analysis.trading_baskets
  if ignored > 0 {
    text += "Not used as evidence: {counted(ignored, "basket")} in closed hours or outages.\n"
  }

  if not analysis.unjudged.is_empty() {
    text += "Sold too seldom to judge: {counted(analysis.unjudged.size, "product")}.\n"
  }

  text
}

// Describes each episode, with the costliest first.
pub fn episodes_text(analysis: Analysis, store: Store) -> Text {
  var text = ""
  for finding in analysis.findings.sorted_by(finding => -finding.lost_units) {
    text += paragraph(finding, store)
  }

  if analysis.findings.is_empty() { text += "No episodes were found.\n" }
  text + coverage(analysis, store)
}

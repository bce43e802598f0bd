// Writes what the commands print.
import csv
import printf
import unicode
import ./analysis { Analysis, Finding, Store, Total }
import ./causes { Diagnosis, Ending }
import ./episode_book { Count }
import ./product { Product }
import ./wall_time { Time }

// Whether a row has a product's name and its book stock.
spec fn shows_stock(row: [Text], product: Product, at: Time?) -> Bool {
  row.size == 2 and row[0] == product.name and any stock: Int? {
    product.book.has_stock(stock, at)
      and if stock is some(units) {
        row[1].bytes == signed_decimal(units)
      } else {
        row[1] == "not counted"
      }
  }
}

fn stock_row(product: Product, at: Time?) -> List<Text> {
  claim shows_stock(result, product, at)

  stock = product.book.stock_at(at else wall_time.latest)
  [product.name, if stock is some(units) { "{units}" } else { "not counted" }]
}

// Lists each product's book stock at a time, or else after all of its entries.
pub fn stock_table(products: [Product], at: Time?) -> Text {
  claim any unicode.format_table(rows, _) returned text {
    text == result
      and rows.size == products.size + 1
      and every position, product in products { shows_stock(rows[position + 1], product, at) }
  }

  var rows: List<List<Text>> = [["product", "book stock"]]
  for product in products { rows.push(stock_row(product, at)) }
  unicode.format_table(rows, [:left, :right])
}

fn counted(number: Int, noun: Str) -> Text {
  "{number.with_commas()} {noun}{if number == 1 { "" } else { "s" }}"
}

fn name_of(product: Size, store: Store) -> Text {
  printf.replace_control_chars(store.products[product].name)
}

fn book_text(stock: Int?) -> Text {
  if stock is some(units) { "the book said {units}" } else { "there was no book stock" }
}

fn count_text(count: Count) -> Text {
  "the count at {wall_time.format(count.time)} found {count.found}, when {book_text(count.book)}"
}

fn reason_text(diagnosis: Diagnosis) -> Text {
  book = book_text(diagnosis.reason_book)
  match diagnosis.reason {
    :counted(count) => count_text(count)
    :book_was_empty | :book_had_remnant => book
    :written_off(time) => "{book}, until the write-off at {wall_time.format(time)}"
    :resumed_without_delivery => "{book}, and sales began again with no delivery"
    :resumed_on_arrival => "{book}, and nothing sold until more arrived"
    :delivery_did_not_help => "{book}, and a delivery didn't bring sales back"
    :no_record => "{book}, so go and count it"
  }
}

fn ending_text(ending: Ending) -> Text {
  match ending {
    :delivery(time) => "a delivery at {wall_time.format(time)}"
    :count_correction(time) => "a count correction at {wall_time.format(time)}"
    :count(time) => "a count at {wall_time.format(time)}"
    :customer_return(time) => "a customer's return at {wall_time.format(time)}"
    :nothing_recorded => "a sale, with nothing recorded just before it"
    :left_range(time) => "leaving the range at {wall_time.format(time)}"
    :ongoing => "nothing yet"
  }
}

fn paragraph(finding: Finding, store: Store) -> Text {
  Finding { silence, diagnosis, .. } = finding
  from = wall_time.format(silence.span.from)
  when = if silence.span.to is some(to) {
    "from {from} to {wall_time.format(to)}"
  } else {
    "since {from}"
  }

  var text =
    "{name_of(finding.product, store)}: no sale {when}, in {counted(silence.baskets, "basket")}\n"
  text += "  Cause     {diagnosis.cause.title}: {reason_text(diagnosis)}\n"
  if diagnosis.unshelved is some(wait) {
    text += "  Then      back room: the delivery at {wall_time.format(wait.since)} wasn't shelved, "
    text += "which cost {finding.unshelved_units.with_commas()} of the lost units\n"
  }

  text += "  Ended by  {ending_text(diagnosis.ending)}\n"
  text += "  Lost      about {counted(finding.lost_units, "unit")}, "
  text += "in {counted(finding.lost_purchases, "purchase")}\n"
  if finding.promoted_units > 0 {
    text += "  Promoted  {finding.promoted_units.with_commas()} of the lost units\n"
  }

  for gain in finding.shifted {
    if gain.purchases == 0 { continue }
    substitute = name_of(gain.substitute, store)
    text += "  Shifted   about {counted(gain.purchases, "purchase")} to {substitute}\n"
  }

  text
}

spec fn shows_total(row: [Text], total: Total) -> Bool {
  row.size == 3
    and row[0] == total.cause.title
    and row[1].bytes == decimal_with_commas(total.episodes)
    and row[2].bytes == decimal_with_commas(total.lost_units)
}

fn totals_table(findings: [Finding]) -> Text {
  claim any unicode.format_table(rows, _) returned text {
    totals = analysis.totals_by_cause(findings)
    text == result
      and rows.size == totals.size + 1
      and every at, total in totals { shows_total(rows[at + 1], total) }
  }

  var rows: List<List<Text>> = [["likely cause", "episodes", "lost units"]]
  for total in analysis.totals_by_cause(findings) {
    rows.push([total.cause.title, total.episodes.with_commas(), total.lost_units.with_commas()])
  }

  unicode.format_table(rows, [:left, :right, :right])
}

const names_shown = 5

// Says what the findings rest on, so that wrong hours or thin records don't pass for full shelves.
pub fn coverage(analysis: Analysis, store: Store) -> Text {
  var text =
    "Read {counted(store.baskets.size, "basket")} and {counted(store.products.size, "product")}.\n"
  ignored = store.baskets.size - analysis.trading_baskets
  if ignored > 0 {
    text += "Not used as evidence: {counted(ignored, "basket")} in closed hours or outages.\n"
  }

  if not analysis.unjudged.is_empty() {
    names = analysis.unjudged.first_items(names_shown).map(product => name_of(product, store))
    more = if analysis.unjudged.size > names.size {
      " and {(analysis.unjudged.size - names.size).with_commas()} more"
    } else {
      ""
    }

    text += "Sold too seldom to judge: {names.join(", ")}{more}.\n"
  }

  text
}

fn costliest_first(findings: [Finding]) -> List<Finding> {
  claim is_permutation(result, findings)
  claim result.sorted((a, b) => a.lost_units > b.lost_units)

  findings.sorted_by(finding => -finding.lost_units)
}

// Describes each episode, and then totals them by cause.
pub fn episodes_text(analysis: Analysis, store: Store) -> Text {
  var text = ""
  for finding in costliest_first(analysis.findings) { text += "{paragraph(finding, store)}\n" }

  text += if analysis.findings.is_empty() {
    "No episodes were found.\n"
  } else {
    totals_table(analysis.findings)
  }

  promoted = analysis.findings.sum(finding => finding.promoted_units)
  if promoted > 0 { text += "Lost in promotions: {counted(promoted, "unit")}.\n" }
  "{text}\n{coverage(analysis, store)}"
}

data EpisodeRow {
  product: Text,
  from: Text,
  to: Text?,
  baskets: Int,
  cause: Text,
  ended_by: Text,
  book_stock: Int?,
  lost_units: Int,
  back_room_units: Int,
  lost_purchases: Int,
  shifted_purchases: Int,
  shifted_to: Text,
  evidence: Text,
  promoted_units: Int,
}

EpisodeRow is csv.Csv

fn ending_name(ending: Ending) -> Str {
  match ending {
    :delivery(_) => "delivery"
    :count_correction(_) => "count_correction"
    :count(_) => "count"
    :customer_return(_) => "customer_return"
    :nothing_recorded => "nothing_recorded"
    :left_range(_) => "left_range"
    :ongoing => "ongoing"
  }
}

fn episode_row(finding: Finding, store: Store) -> EpisodeRow {
  Finding { silence, diagnosis, .. } = finding
  shifted = finding.shifted.filter(gain => gain.purchases > 0)
  EpisodeRow {
    product: store.products[finding.product].name,
    from: wall_time.format(silence.span.from),
    to: silence.span.to.map(to => wall_time.format(to)),
    baskets: silence.baskets,
    cause: diagnosis.cause.name,
    ended_by: ending_name(diagnosis.ending),
    book_stock: diagnosis.book,
    lost_units: finding.lost_units,
    back_room_units: finding.lost_to(:back_room),
    lost_purchases: finding.lost_purchases,
    shifted_purchases: shifted.sum(gain => gain.purchases),
    shifted_to: shifted
      .map(gain => "{store.products[gain.substitute].name}: {gain.purchases}")
      .join("; "),
    evidence: reason_text(diagnosis),
    promoted_units: finding.promoted_units,
  }
}

// Planners open this in a spreadsheet, so a name that could run as a formula is marked as text.
// Times and product codes are left as they are, for programs.
pub fn episodes_csv(analysis: Analysis, store: Store) -> Text {
  formats = csv.column_names<EpisodeRow>().map(_ => csv.ColumnFormat.general)
  var writer = csv.Writer.for_people(',', formats, line_ending: :lf)
  writer.write_header<EpisodeRow>()
  for finding in costliest_first(analysis.findings) {
    writer.write_record(episode_row(finding, store)) catch _ { panic("every field fits in a cell") }
  }

  writer.take_text()
}

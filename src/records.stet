// Reads the text of a store's CSV files.
import csv
import time
import ./book { Book, Entry, Units }
import ./calendar { Days, Offset, Shift }
import ./period { Period, never_ends }
import ./product { Correction, Product, are_by_name }
import ./promotion { Lift, Promotion }
import ./substitutes { Pair }
import ./wall_time { Time, Weekday, seconds_per_day }

// What's wrong with a file. The caller knows which file it is.
pub data Problem { message: Text }

// A time in a cell or on the command line.
pub data Stamp { time: Time }

pub Stamp is Shown, FromText {
  misfit = "must be a local time such as 2027-01-04 09:30"
  fn text(self) -> Text { wall_time.format(@time) }
  fn read(text: Str) -> Stamp? { Stamp { time: try wall_time.parse(text) } }
}

type Name = Text where not it.is_empty(), "can't be blank"
type Change = Int where -(1 << 31) < it < 1 << 31

data SaleRow { time: Stamp, receipt: Name, product: Name, units: Change }
data DeliveryRow { time: Stamp, product: Name, units: Change }
data CountRow { time: Stamp, product: Name, units: Units }
data HoursRow { day: Name, opens: Text, closes: Text }
data OutageRow { from: Stamp, to: Stamp }
data SubstituteRow { product: Name, substitute: Name }
data DelistingRow { product: Name, from: Text, to: Text }
data PromotionRow { product: Name, from: Text, to: Text, lift: Text = "" }

SaleRow is csv.Csv
DeliveryRow is csv.Csv
CountRow is csv.Csv
HoursRow is csv.Csv
OutageRow is csv.Csv
SubstituteRow is csv.Csv
DelistingRow is csv.Csv
PromotionRow is csv.Csv

fn problem_on(line: Int, message: Str) -> Problem {
  Problem { message: "{message}, on line {line}" }
}

// Passes each row to `handle`, with the number of its line. The file may lack the `optional`
// columns.
fn each_row<T: csv.Csv + Owned>(text: Str, optional: [Str] = [], handle: fn(T, Int) fails Problem) {
  {
    var reader = csv.named_reader(text, ',')
    reader.rename_columns(name => name.trim().lower_ascii())
    for column in csv.column_names<T>() {
      if not reader.names.has(column) and not optional.has(column) {
        fail Problem { message: "there's no column \"{column}\"" }
      }
    }

    options = csv.RecordOptions { trim_cells: true, allow_missing: optional }
    while reader.next() { handle(reader.decode<T>(options), reader.line) }
  } catch e {
    fail match e {
      Problem(problem) => problem
      csv.ParseError(problem) => Problem { message: "{problem}" }
      csv.RecordError(problem) => Problem { message: "{problem}" }
    }
  }
}

// A product as its files are read. `baskets` has the basket of each sale in `entries`, so it may
// name one several times.
type Draft {
  entries: List<Entry> = [],
  baskets: List<Size> = [],
  negative_rows: List<SaleRow> = [],
}

// A negative row may come before its purchase in the file, so they're matched after it's all read.
fn Draft.corrections(self, basket_numbers: Map<(Time, Text), Size>) -> List<Correction> {
  var by_basket = Map<Size, Correction>()
  for row in @negative_rows {
    basket = basket_numbers.get((row.time.time, row.receipt)) else continue
    by_basket.get_or_insert(basket, Correction { time: row.time.time }).taken_off += row.units.abs()
  }

  if by_basket.is_empty() { return [] }
  for at, sale in @entries.filter(entry => entry.kind == :sale) {
    if edit by_basket.get(@baskets[at]) is some(correction) { correction.rung_up += sale.units }
  }

  by_basket.values().filter(correction => correction.rung_up > 0)
}

// Rows with the same time and receipt are one basket, since receipt numbers often start again.
pub type Records {
  drafts: Map<Text, Draft> = Map(),
  basket_numbers: Map<(Time, Text), Size> = Map(),
  basket_times: List<Time> = [],
}

pub fn Records.new() -> Records { Records {} }

fn Records.add(edit self, product: Str, entry: Entry) {
  @drafts.get_or_insert(product, Draft {}).entries.push(entry)
}

fn Records.add_to_basket(edit self, row: SaleRow) {
  basket = @basket_numbers.get_or_insert((row.time.time, row.receipt), @basket_times.size)
  if basket == @basket_times.size { @basket_times.push(row.time.time) }
  @drafts.get_or_insert(row.product, Draft {}).baskets.push(basket)
}

pub fn Records.add_sales(edit self, text: Str) {
  each_row<SaleRow>(text, (row, _) => {
    if row.units == 0 { return }
    kind: book.Kind = if row.units > 0 { :sale } else { :customer_return }
    @add(row.product, Entry { time: row.time.time, kind, units: row.units.abs() })
    if kind == :sale {
      @add_to_basket(row)
    } else {
      @drafts.get_or_insert(row.product, Draft {}).negative_rows.push(row)
    }
  })
}

// A product's delivery rows with one time are one delivery, and likewise its write-offs.
pub fn Records.add_deliveries(edit self, text: Str) {
  var totals = Map<(Text, Time, book.Kind), Size>()
  each_row<DeliveryRow>(text, (row, _) => {
    if row.units == 0 { return }
    kind: book.Kind = if row.units > 0 { :delivery } else { :write_off }
    totals.get_or_insert((row.product, row.time.time, kind), 0) += row.units.abs()
  })

  for (name, time, kind), units in totals { @add(name, Entry { time, kind, units }) }
}

// Refuses two counts that disagree at one time, since neither would be the last.
pub fn Records.add_counts(edit self, text: Str) {
  var counted = Map<(Text, Time), Units>()
  each_row<CountRow>(text, (row, line) => {
    if counted.get_or_insert((row.product, row.time.time), row.units) != row.units {
      fail problem_on(line, "the product has a different count at the same time")
    }

    @add(row.product, Entry { time: row.time.time, kind: :count, units: row.units })
  })
}

// Returns the products in order of their names, and the time of every basket.
pub fn Records.finish(take self) -> (List<Product>, List<Time>) {
  claim are_by_name(result.0)

  var products = List<Product>()
  spec names = @drafts.keys()
  for name, draft in take @drafts {
    invariant products.size <= names.size
      and every at, product in products { product.name == names[at] }

    corrections = draft.corrections(@basket_numbers)
    var baskets = take draft.baskets
    baskets.sort_by_int(basket => basket)
    baskets.dedup()
    purchases = baskets.map(basket => @basket_times[basket])
    products.push(Product { name, book: Book(take draft.entries), purchases, corrections })
  }

  products.sort_by(product => product.name[..])
  (products, @basket_times)
}

fn parse_days(text: Str) -> Days? {
  if time.Date.parse(text) is some(date) { return :date(date.day_number()) }
  name = text.lower_ascii()
  :weekly(try Weekday.all.first_where(day => day.name == name or day.name[..3] == name))
}

// Reads a time of day, which may be 24:00, as seconds after midnight.
fn parse_offset(text: Str) -> Offset? {
  if text is "24:00" | "24:00:00" { return seconds_per_day }
  (try time.TimeOfDay.parse(text)).ms_since_midnight() / 1000
}

fn parse_shift(row: HoursRow, line: Int) -> Shift {
  days = parse_days(row.day) else fail problem_on(line, "day: must be a weekday or a date")
  if row.opens.is_empty() and row.closes.is_empty() { return Shift { days, opens: 0, closes: 0 } }

  (some(opens), some(closes)) = (parse_offset(row.opens), parse_offset(row.closes))
    else fail problem_on(line, "opens and closes must be times such as 08:00, or both be blank")
  if opens == closes {
    fail problem_on(line, "for a store that stays open, write 00:00 and 24:00")
  }

  Shift { days, opens, closes: if closes < opens { closes + seconds_per_day } else { closes } }
}

pub fn parse_hours(text: Str) -> List<Shift> {
  var shifts = List<Shift>()
  each_row<HoursRow>(text, (row, line) => shifts.push(parse_shift(row, line)))
  shifts
}

pub fn parse_outages(text: Str) -> List<Period> {
  var outages = List<Period>()
  each_row<OutageRow>(text, (row, line) => {
    if row.to.time < row.from.time { fail problem_on(line, "the outage ends before it begins") }
    outages.push(Period { from: row.from.time, to: row.to.time })
  })

  outages
}

// The list may be the whole chain's, so a row about a product that this store lacks is passed over.
pub fn parse_substitutes(text: Str, products: [Product]) -> List<Pair> {
  var pairs = Set<Pair>()
  each_row<SubstituteRow>(text, (row, line) => {
    if row.product == row.substitute {
      fail problem_on(line, "a product can't be its own substitute")
    }

    missed = product.find(products, row.product) else return
    substitute = product.find(products, row.substitute) else return
    pairs.add(Pair { product: missed, substitute })
  })

  // Ties and rounding go by this order, so it can't be the file's.
  pairs.keys().sorted_by(pair => (pair.substitute, pair.product))
}

// Reads the time at which a period ends, or else begins. A bare date means that whole day.
fn parse_bound(text: Str, is_end: Bool) -> Int? {
  date = time.Date.parse(text) else return try wall_time.parse(text)
  (date.day_number() + Int(is_end)) * seconds_per_day
}

fn parse_period(start: Str, end: Str, line: Int) -> Period {
  misfit = "must be a date such as 2027-01-04, or a local time such as 2027-01-04 09:30"
  from = parse_bound(start, is_end: false) else fail problem_on(line, "from: {misfit}")
  if end.is_empty() { return Period { from, to: never_ends } }
  to = parse_bound(end, is_end: true) else fail problem_on(line, "to: {misfit}")

  // A last day that's over as the period begins is before its first.
  if to < from or (to == from and time.Date.parse(end) is not none) {
    fail problem_on(line, "the period ends before it begins")
  }

  Period { from, to }
}

// Returns each product's delistings. A row about a product that this store lacks is passed over.
pub fn parse_delistings(text: Str, products: [Product]) -> List<List<Period>> {
  var by_product = List.filled(products.size, List<Period>())
  each_row<DelistingRow>(text, (row, line) => {
    delisting = parse_period(row.from, row.to, line)
    if product.find(products, row.product) is some(at) { by_product[at].push(delisting) }
  })

  by_product.map(periods => period.joined(periods, joins_touching: true))
}

fn parse_lift(text: Str, line: Int) -> Lift? {
  if text.is_empty() { return none }
  if text.to_float() is some(number) and Lift.of(number) is some(lift) { return lift }
  fail problem_on(line, "lift: must be a number from 1 to 100, or blank")
}

// Returns each product's promotions. A row about a product that this store lacks is passed over.
pub fn parse_promotions(text: Str, products: [Product]) -> List<List<Promotion>> {
  var by_product = List.filled(products.size, List<Promotion>())
  each_row<PromotionRow>(text, optional: ["lift"], (row, line) => {
    if row.to.is_empty() {
      fail problem_on(line, "to: can't be blank, since a promotion has to end")
    }

    listed = Promotion {
      period: parse_period(row.from, row.to, line),
      lift: parse_lift(row.lift, line),
    }

    if product.find(products, row.product) is some(at) { by_product[at].push(listed) }
  })

  by_product.map(rows => promotion.joined(rows))
}

// Reads the text of a store's CSV files.
import csv
import ./book { Book, Entry, Units }
import ./wall_time { Time }

// What's wrong with a file. The caller knows which file it is.
pub data Problem { message: Text }

// A time in a cell or on the command line.
pub data Stamp { time: Time }

pub Stamp is Shown, FromText {
  misfit = "must be a local time such as 2027-01-04 09:30"
  fn text(self) -> Text { wall_time.format(@time) }
  fn read(text: Str) -> Stamp? { Stamp { time: try wall_time.parse(text) } }
}

type Name = Text where not it.is_empty(), "can't be blank"
type Change = Int where -(1 << 31) < it < 1 << 31

data SaleRow { time: Stamp, receipt: Name, product: Name, units: Change }
data DeliveryRow { time: Stamp, product: Name, units: Change }
data CountRow { time: Stamp, product: Name, units: Units }

SaleRow is csv.Csv
DeliveryRow is csv.Csv
CountRow is csv.Csv

// Passes each row to `handle`, with the number of its line.
fn each_row<T: csv.Csv + Owned>(text: Str, handle: fn(T, Int) fails Problem) {
  {
    var reader = csv.named_reader(text, ',')
    reader.rename_columns(name => name.trim().lower_ascii())
    for column in csv.column_names<T>() {
      if not reader.names.has(column) { fail Problem { message: "there's no column \"{column}\"" } }
    }

    while reader.next() {
      handle(reader.decode<T>(csv.RecordOptions { trim_cells: true }), reader.line)
    }
  } catch e {
    fail match e {
      Problem(problem) => problem
      csv.ParseError(problem) => Problem { message: "{problem}" }
      csv.RecordError(problem) => Problem { message: "{problem}" }
    }
  }
}

pub data Product { name: Text, book: Book }

// Each product's entries, as the files are read.
pub type Records { entries: Map<Text, List<Entry>> = Map() }

pub fn Records.new() -> Records { Records {} }

fn Records.add(edit self, product: Str, entry: Entry) {
  @entries.get_or_insert(product, []).push(entry)
}

pub fn Records.add_sales(edit self, text: Str) {
  each_row<SaleRow>(text, (row, _) => {
    if row.units == 0 { return }
    kind: book.Kind = if row.units > 0 { :sale } else { :customer_return }
    @add(row.product, Entry { time: row.time.time, kind, units: row.units.abs() })
  })
}

pub fn Records.add_deliveries(edit self, text: Str) {
  each_row<DeliveryRow>(text, (row, _) => {
    if row.units == 0 { return }
    kind: book.Kind = if row.units > 0 { :delivery } else { :write_off }
    @add(row.product, Entry { time: row.time.time, kind, units: row.units.abs() })
  })
}

// Refuses two counts that disagree at one time, since neither would be the last.
pub fn Records.add_counts(edit self, text: Str) {
  var counted = Map<(Text, Time), Units>()
  each_row<CountRow>(text, (row, line) => {
    if counted.get_or_insert((row.product, row.time.time), row.units) != row.units {
      fail Problem { message: "line {line}: the product has a different count at the same time" }
    }

    @add(row.product, Entry { time: row.time.time, kind: :count, units: row.units })
  })
}

// Returns the products in order of their names.
pub fn Records.products(take self) -> List<Product> {
  var products = List<Product>()
  for name, entries in take @entries { products.push(Product { name, book: Book(entries) }) }

  products.sort_by(product => product.name[..])
  products
}

// The command line, and the only module that touches files.
import cli
import io
import system
import ./analysis { Analysis, Store, is_named }
import ./calendar { Calendar }
import ./episodes { Odds }
import ./product { are_by_name }
import ./records { Records, Stamp }
import ./report
import ./substitutes { Pair }

// Finds when a store's shelves were empty, from a folder of CSV files.
type Command =
  | episodes(folder: cli.File, EpisodeOptions)  // list the times when a shelf was empty
  | stock(folder: cli.File, StockOptions)       // list each product's book stock

data EpisodeOptions {
  product: Text?,                    // list only this product's episodes
  csv: Bool,                         // print CSV, for a spreadsheet
  odds: Odds = episodes.usual_odds,  // allow each product a false alarm in one run of N
}

data StockOptions {
  at: Stamp?,  // as it was at this time, such as "2027-01-04 09:30"
}

Command is cli.Cli
EpisodeOptions is cli.Cli { product as "--product NAME" }
StockOptions is cli.Cli { at as "--at TIME" }

// Why a run can't go on, in words for the user.
data BadInput { message: Text }

type Presence = required | optional

fn read_file(folder: Path, name: Str, presence: Presence, parse: fn(Str) fails records.Problem) {
  text = io.read_text("{folder}/{name}") catch e {
    if e.reason is :missing and presence == :optional { return }
    fail BadInput { message: e.unquoted() }
  }

  parse(text) catch e { fail BadInput { message: "{name}: {e.message}" } }
}

fn read_records(folder: Path) -> Records {
  var read = Records()
  read_file(folder, "sales.csv", :required, text => read.add_sales(text))
  read_file(folder, "deliveries.csv", :required, text => read.add_deliveries(text))
  read_file(folder, "counts.csv", :required, text => read.add_counts(text))
  read
}

fn read_store(folder: Path) -> Store {
  claim if succeeds { are_by_name(result.products) }

  var calendar = Calendar { shifts: [], outages: [] }
  read_file(folder, "hours.csv", :required, text => calendar.shifts = records.parse_hours(text))
  read_file(
    folder,
    "outages.csv",
    :optional,
    text => calendar.outages = records.parse_outages(text),
  )
  var (products, baskets) = read_records(folder).finish()
  read_file(folder, "promotions.csv", :optional, text => {
    for at, promotions in records.parse_promotions(text, products) {
      products[at].promotions = promotions
    }
  })

  read_file(folder, "delistings.csv", :optional, text => {
    for at, periods in records.parse_delistings(text, products) {
      products[at].delistings = periods
    }
  })

  var pairs = List<Pair>()
  read_file(
    folder,
    "substitutes.csv",
    :optional,
    text => pairs = records.parse_substitutes(text, products),
  )
  Store { products, baskets, calendar, substitutes: pairs }
}

// Whether `shown` is the store's analysis, or the part of it that the options ask for.
spec fn is_asked_for(shown: Analysis, store: Store, options: EpisodeOptions) -> Bool {
  whole = analysis.analyze(store, options.odds)
  name = options.product else return identical(shown, whole)
  shown.findings
    == whole.findings.filter(finding => is_named(finding.product, store.products, name))
}

fn list_episodes(folder: Path, options: EpisodeOptions) -> Text {
  claim before report.episodes_text(shown, store) { is_asked_for(shown, store, options) }
  claim before report.episodes_csv(shown, store) { is_asked_for(shown, store, options) }

  store = read_store(folder)
  var found = analysis.analyze(store, options.odds)
  if options.product is some(name) {
    found = found.only(name, store.products)
      else fail BadInput { message: "no record names the product \"{name}\"" }
  }

  if not options.csv { return report.episodes_text(found, store) }
  io.print_error(report.coverage(found, store).trim_end())
  report.episodes_csv(found, store)
}

fn list_stock(folder: Path, options: StockOptions) -> Text {
  (products, _) = read_records(folder).finish()
  report.stock_table(products, options.at?.time)
}

fn run(command: Command) -> Text {
  match command {
    :episodes(folder, options) => list_episodes(folder.path(), options)
    :stock(folder, options) => list_stock(folder.path(), options)
  }
}

fn main() -> u8 {
  command = cli.read<Command>("shelf") catch e { return cli.report(e) }
  output = run(command) catch e {
    return io.report(2, "shelf: {system.unquoted_line(e.message)}")
  }

  io.with_stdout(add => add(output)) catch e { return io.report(3, "shelf: output was lost: {e}") }

  0
}

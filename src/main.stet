// The command line, and the only module that touches files.
import cli
import io
import system
import ./product { Product }
import ./records { Records, Stamp }
import ./report

// Finds when a store's shelves were empty, from a folder of CSV files.
type Command =
  | stock(folder: cli.File, StockOptions)  // list each product's book stock

data StockOptions {
  at: Stamp?,  // as it was at this time, such as "2027-01-04 09:30"
}

Command is cli.Cli
StockOptions is cli.Cli { at as "--at TIME" }

// Why a run can't go on, in words for the user.
data BadInput { message: Text }

fn read_file(folder: Path, name: Str, parse: fn(Str) fails records.Problem) {
  path: Path = "{folder}/{name}"
  text = io.read_text(path) catch e { fail BadInput { message: e.unquoted() } }
  parse(text) catch e { fail BadInput { message: "{name}: {e.message}" } }
}

fn read_products(folder: Path) -> List<Product> {
  var read = Records()
  read_file(folder, "sales.csv", text => read.add_sales(text))
  read_file(folder, "deliveries.csv", text => read.add_deliveries(text))
  read_file(folder, "counts.csv", text => read.add_counts(text))
  read.finish().0
}

fn run(command: Command) -> Text {
  match command {
    :stock(folder, options) => report.stock_table(read_products(folder.path()), options.at?.time)
  }
}

fn main() -> u8 {
  command = cli.read<Command>("shelf") catch e { return cli.report(e) }
  output = run(command) catch e {
    return io.report(2, "shelf: {system.unquoted_line(e.message)}")
  }

  io.with_stdout(add => add(output)) catch e { return io.report(3, "shelf: output was lost: {e}") }

  0
}

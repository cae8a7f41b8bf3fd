// missed-sales --from DATE --to DATE [--store ID]... [--wait TIME]
//
// SALES_URL and STOCK_URL say where the two servers are, and SALES_TOKEN and STOCK_TOKEN are their
// tokens.
import cli
import io
import system
import time
import ./servers { Servers }
import ./survey
import ./text_report
import ./uploads { Store }

// Estimates the sales that empty shelves missed. Set SALES_URL, SALES_TOKEN, STOCK_URL and
// STOCK_TOKEN first.
data Options {
  first_day: time.Date,  // the first day, such as 2027-01-04, on each store's own clock
  last_day: time.Date,   // the last day, which is included
  stores: List<Text>,    // report on this store, and not on all of them
  wait: Wait = 10m,      // how long to wait for incomplete uploads
} where first_day <= last_day, "--from is after --to"

Options is cli.Cli {
  first_day as "--from DATE", last_day as "--to DATE", stores as "--store ID"
}

type Wait = Duration where it >= 0s, "can't be negative"

table Exit      | code: u8 {
  all_reported  | 0
  some_left_out | 1
  bad_request   | 2
  no_store_list | 3
  output_lost   | 4
}

data Failure { exit: Exit, message: Text }

fn choose(take stores: List<Store>, wanted: [Text]) -> List<Store> {
  for id in wanted {
    if not stores.any(store => store.id == id) {
      fail Failure { exit: :bad_request, message: "the sales server has no store {id}" }
    }
  }

  stores.retain(store => wanted.is_empty() or wanted.has(store.id))
  stores
}

fn run(options: Options) -> Exit {
  chain = Servers.from_env() catch e { fail Failure { exit: :bad_request, message: "{e}" } }
  listed = chain.stores() catch e { fail Failure { exit: :no_store_list, message: e.message } }
  stores = choose(listed, options.stores)

  found = survey.run(chain, stores, options.first_day, options.last_day, options.wait)
  text_report.write(found, piece => io.write_stdout(piece)) catch e {
    fail Failure { exit: :output_lost, message: "the report is incomplete: {e}" }
  }

  if found.reported_count() == stores.size { :all_reported } else { :some_left_out }
}

fn main() -> u8 {
  options = cli.read<Options>("missed-sales") catch e { return cli.report(e) }
  exit = run(options) catch failure {
    return io.report(failure.exit.code, "missed-sales: {system.unquoted_line(failure.message)}")
  }

  exit.code
}

// sorter --config FILE --data FOLDER [--appraiser PROGRAM] [--appraisal-timeout DURATION]
//
// Reads volunteers' scans from standard input, and tells them where each donation goes.
import cli
import error
import io
import settings
import sockets
import ./appraiser { Appraiser }
import ./config { Config }
import ./depot { Depot }
import ./desk { Desk }
import ./inbox { Inbox }
import ./journal { Journal }
import ./records { Records }
import ./worker

// Directs donations to the shops that are likeliest to sell them. Type help once it's running.
data Options {
  config: cli.File,  // the shops and categories, as JSON
  data: cli.File,  // where to keep the journal and the shops' sales reports
  appraiser: cli.Setting?,  // a program that's given a tag and a category, and prints a price
  appraisal_timeout: Timeout = 10m,  // how long it may take over one item
}

Options is cli.Cli {
  config as "--config FILE",
  data as "--data FOLDER",
  appraiser as "--appraiser PROGRAM",
  appraisal_timeout as "--appraisal-timeout DURATION"
}

type Timeout = Duration where it > 0s, "must be more than 0s"

data MissingShop { shop: Text }

fn serve(options: Options) {
  config = settings.json_file<Config>(options.config.path())
  var records = Records.new(config)
  journal = Journal.open(options.data.path(), edit records)
  depot = Depot.new(records)
  check_shops(depot)
  appraiser = Appraiser.new(options.appraiser?.setting(), options.appraisal_timeout)
  inbox = Inbox.new("{options.data.path()}/sales")
  worker.run(Desk.new(depot), journal, appraiser, inbox)
}

// A renamed shop would look empty, and would be sent the goods that it had already tried.
fn check_shops(depot: Depot) {
  for _, item in depot.ledger().inventory.items {
    if item.place is :sent(shop, _) and not depot.config.shops.has(shop) {
      fail MissingShop { shop }
    }
  }
}

fn serve_or_report(options: Options) -> u8 {
  serve(options) catch e {
    return match e {
      settings.Invalid(problem) => io.report(2, "sorter: {problem}")
      MissingShop(missing) => {
        io.report(2, "sorter: {missing.shop} still has goods, so the config has to list it")
      }
      error.Error(problem) => io.report(1, "sorter: {problem.detail()}")
      else => io.report(1, "sorter: {e}")
    }
  }

  0
}

fn main() -> u8 {
  options = cli.read<Options>("sorter") catch e { return cli.report(e) }
  (exit_code, received) =
    sockets.until_signal([:int, :term, :hup], 5s, () => serve_or_report(options))
  if received is some(signal) { Signals.exit_with_signal(signal) }
  exit_code
}

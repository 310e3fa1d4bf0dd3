// sorter --config FILE
//
// Reads volunteers' scans from standard input, and tells them where each donation goes.
import cli
import io
import settings
import sockets
import ./config { Config }
import ./depot { Depot }
import ./desk { Desk }
import ./records { Records }
import ./worker

// Directs donations to the shops that are likeliest to sell them. Type help once it's running.
data Options {
  config: cli.File,  // the shops and categories, as JSON
}

Options is cli.Cli { config as "--config FILE" }

fn serve(options: Options) -> u8 {
  config = settings.json_file<Config>(options.config.path()) catch e {
    return io.report(2, "sorter: {e}")
  }

  worker.run(Desk.new(Depot.new(config, Records.new()))) catch e {
    return io.report(1, "sorter: {e}")
  }

  0
}

fn main() -> u8 {
  options = cli.read<Options>("sorter") catch e { return cli.report(e) }
  (exit_code, received) = sockets.until_signal([:int, :term, :hup], 5s, () => serve(options))
  if received is some(signal) { Signals.exit_with_signal(signal) }
  exit_code
}

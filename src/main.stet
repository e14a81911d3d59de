// line-ledger [--data DIR] COMMAND
//
// Reads the command line, runs the command, and turns its outcome into an exit code.
import cli
import error
import io
import system
import ./collector/collector
import ./ledger/ledger
import ./ports/rack { Rack }
import ./queries/listings

// Keeps a history of the errors on serial lines.
data Options {
  data: cli.File?,  // the folder that holds the ledger (data by default)
  command: Command,
}

type Command =
  | collect         // close any breaks that were left open, then record reports from standard input
  | events(Filter)  // list the events in the order that they were recorded
  | counts(Filter)  // count each port's errors
  | breaks(Filter)  // list the breaks, and how long each lasted

data Filter {
  port: Text?,  // show only this port
}

Options is cli.Cli { data as "--data DIR", command as "COMMAND" }
Filter is cli.Cli { port as "--port NAME" }

table Exit      | code: u8 {
  done          | 0
  lines_refused | 1
  ledger_failed | 3
  stream_failed | 4
}

fn print(text: Str) { io.with_stdout(add => add(text)) }

fn read_rack(folder: Path) -> Rack {
  ledger.read(folder, _ => {})
}

// The events are printed as they're replayed, since there may be too many to hold.
fn print_events(folder: Path, port: Str?) {
  _ = ledger.read(folder, event => {
    if listings.is_chosen(event.port, port) { Console.print(listings.event_line(event)) }
  })
}

fn run(folder: Path, command: Command) -> Exit {
  match command {
    :collect => if collector.collect(folder) > 0 { return :lines_refused }
    :events(filter) => print_events(folder, filter.port)
    :counts(filter) => print(listings.counts_table(read_rack(folder), filter.port))
    :breaks(filter) => print(listings.breaks_table(read_rack(folder), filter.port))
  }

  :done
}

fn report(exit: Exit, message: Str) -> u8 {
  io.report(exit.code, "line-ledger: {system.unquoted_line(message)}")
}

fn main() -> u8 {
  options = cli.read<Options>("line-ledger") catch e { return cli.report(e) }
  folder: Path = options.data?.path() else "data"
  exit = run(folder, options.command) catch failure {
    return match failure {
      error.Error(e) if e.cause is :missing =>
        report(:ledger_failed, "there's no ledger in {folder}")
      error.Error(e) => report(:ledger_failed, e.operator_message())
      io.Error(e) => report(:stream_failed, e.unquoted())
    }
  }

  exit.code
}

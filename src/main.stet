// line-ledger [--data DIR] COMMAND
//
// Reads the command line, runs the command, and turns its outcome into an exit code.
import cli
import error
import io
import system
import ./collector/collector
import ./ledger/ledger
import ./ports/events { Event }
import ./ports/rack { Rack }
import ./queries/downtime { Downtime }
import ./queries/hours { Hour }
import ./queries/listings
import ./queries/percents { Percent }
import ./queries/periods { BadPeriod, Unit }
import ./queries/port_filters { PortFilter }
import ./queries/times { AnyTime, Length, Time }
import ./queries/trends { Trend }

// Keeps a history of the errors on serial lines.
data Options {
  data: cli.File?,  // the folder that holds the ledger (data by default)
  command: Command,
}

type Command =
  | collect  // close any breaks that were left open, then record reports from standard input
  | events(PortFilter)  // list the events in the order that they were recorded
  | counts(PortFilter)  // count each port's errors
  | breaks(PortFilter)  // list the breaks, and how long each lasted
  | hour(hour: Hour, PortFilter)  // show what happened in an hour, such as 2027-01-07T14 (UTC)
  | worse(Period)  // list the ports with more errors in the latest window than in the one before
  | downtime(DowntimeOptions, PortFilter)  // show how long each port was down over a period

data Period {
  window: Length = 24h,  // the length of each window
  until: AnyTime?,       // when the latest window ends (now by default)
}

data DowntimeOptions {
  from: Time,             // when the period starts, as a date (UTC) or a time
  until: Time?,           // when it ends (now by default, and at the latest)
  by: Unit?,              // report each UTC day or hour by itself
  below: Percent?,        // show only the rows whose up is less than this
  ignore_under: Length?,  // count an outage that's shorter than this as up, unless it's still open
}

Options is cli.Cli { data as "--data DIR", command as "COMMAND" }
Period is cli.Cli { window as "--window LENGTH", until as "--until TIME" }

DowntimeOptions is cli.Cli {
  from as "--from TIME"
  until as "--until TIME"
  by as "--by UNIT"
  below as "--below PERCENT"
  ignore_under as "--ignore-under LENGTH"
}

table Exit      | code: u8 {
  done          | 0
  lines_refused | 1
  ledger_failed | 3
  stream_failed | 4
}

fn print(text: Str) { io.with_stdout(add => add(text)) }

// Replays the ledger for a question. A port that never reported may be healthy or
// mistyped, so it gets a notice, and the question is still answered.
fn read_about(folder: Path, filter: PortFilter, visit: fn(Event)) -> Rack {
  rack = ledger.read(folder, visit)
  if filter.port is some(name) and not rack.ports.has(name) {
    Log.line("line-ledger: the ledger has no port named {system.unquoted_line(name)}")
  }

  rack
}

fn read_rack(folder: Path, filter: PortFilter) -> Rack {
  read_about(folder, filter, _ => {})
}

// The events are printed as they're replayed, since there may be too many to hold.
fn print_events(folder: Path, filter: PortFilter) {
  ledger.refuse_if_damaged(folder)
  io.with_stdout(add => {
    // A replay can't be stopped from inside, so a failed write is held until it ends.
    var write_failure: io.Error? = none
    _ = read_about(folder, filter, event => {
      if write_failure is none and filter.keeps(event.port) {
        add("{listings.event_line(event)}\n") catch e { write_failure = e }
      }
    })

    if write_failure is some(e) { fail e }
  })
}

fn print_hour(folder: Path, hour: Hour, filter: PortFilter) {
  var during = List<Event>()
  rack = read_about(folder, filter, event => {
    if hour.has(event.at) and filter.keeps(event.port) { during.push(event) }
  })

  print(hour.story(rack, filter, during))
}

fn print_worsening(folder: Path, period: Period) {
  var trend = Trend.new(period.until?.at else Clock.now(), period.window)
  _ = ledger.read(folder, event => trend.add(event))
  print(trend.worsening_table())
}

fn print_downtime(folder: Path, options: DowntimeOptions, filter: PortFilter) {
  period = periods.Period.new(options.from.at, options.until?.at, Clock.now(), options.by)
  var downtime = Downtime.new(period, filter, options.below, options.ignore_under else 0s)
  rack = read_about(folder, filter, event => downtime.add(event))
  io.with_stdout(add => downtime.write_table(rack, add))
}

fn run(folder: Path, command: Command) -> Exit {
  // A question changes no file, so asking one can't close a break.
  claim never uses files except [files.read, collector.collect]
  claim before collector.collect(_) { command is :collect }

  match command {
    :collect => if collector.collect(folder) > 0 { return :lines_refused }
    :events(filter) => print_events(folder, filter)
    :counts(filter) => print(listings.counts_table(read_rack(folder, filter), filter))
    :breaks(filter) => print(listings.breaks_table(read_rack(folder, filter), filter))
    :hour(hour, filter) => print_hour(folder, hour, filter)
    :worse(period) => print_worsening(folder, period)
    :downtime(options, filter) => print_downtime(folder, options, filter)
  }

  :done
}

fn report(exit: Exit, message: Str) -> u8 {
  io.report(exit.code, "line-ledger: {system.unquoted_line(message)}")
}

fn main() -> u8 {
  options = cli.read<Options>("line-ledger") catch e { return cli.report(e) }
  folder: Path = options.data?.path() else "data"
  exit = run(folder, options.command) catch failure {
    return match failure {
      BadPeriod(e) => cli.report(cli.invalid("line-ledger", e.message))
      error.Error(e) if e.cause is :missing =>
        report(:ledger_failed, "there's no ledger in {folder}")
      error.Error(e) => report(:ledger_failed, e.operator_message())
      io.Error(e) => report(:stream_failed, e.unquoted())
    }
  }

  exit.code
}

// line-ledger [--data DIR] COMMAND
//
// Reads the command line, runs the command, and turns its outcome into an exit code.
import cli
import error
import io
import system
import ./collector/collector
import ./queries/downtime { Downtime }
import ./queries/hours { Hour }
import ./queries/percents { Percent }
import ./queries/periods { BadPeriod, Period, Unit }
import ./queries/port_filters { PortFilter }
import ./queries/questions
import ./queries/times { AnyYearTime, FourDigitYearTime, Length }
import ./queries/trends { Trend }

// Keeps a history of the errors on serial lines.
data Options {
  data: cli.File?,  // the folder that holds the ledger (data by default)
  command: Command,
}

type Command =
  | collect  // close any breaks that were left open, then record reports from standard input
  | events(PortFilter)  // list the events in the order that they were recorded
  | counts(PortFilter)  // count each port's errors
  | breaks(PortFilter)  // list the breaks, and how long each lasted
  | hour(hour: Hour, PortFilter)  // show what happened in an hour, such as 2027-01-07T14 (UTC)
  // list the ports with more errors in the latest window than in the one before
  | worse(WorseOptions)
  | downtime(DowntimeOptions, PortFilter)  // show how long each port was down over a period

data WorseOptions {
  window: Length = 24h,  // the length of each window
  until: AnyYearTime?,   // when the latest window ends (now by default)
}

data DowntimeOptions {
  from: FourDigitYearTime,  // when the period starts, as a date (UTC) or a time
  until: FourDigitYearTime?,  // when it ends (now by default, and at the latest)
  by: Unit?,  // report each UTC day or hour by itself
  below: Percent?,  // show only the rows whose up is less than this
  ignore_under: Length?,  // count an outage that's shorter than this as up, unless it's still open
}

Options is cli.Cli { data as "--data DIR", command as "COMMAND" }
WorseOptions is cli.Cli { window as "--window LENGTH", until as "--until TIME" }

DowntimeOptions is cli.Cli {
  from as "--from TIME"
  until as "--until TIME"
  by as "--by UNIT"
  below as "--below PERCENT"
  ignore_under as "--ignore-under LENGTH"
}

table Exit      | code: u8 {
  done          | 0
  lines_refused | 1
  ledger_failed | 3
  stream_failed | 4
}

fn WorseOptions.trend(self) -> Trend { Trend.new(@until?.at else Clock.now(), @window) }

fn DowntimeOptions.downtime(self) -> Downtime {
  period = Period.new(@from.at, @until?.at, Clock.now(), @by)
  Downtime.new(period, @below, @ignore_under else 0s)
}

fn run(folder: Path, command: Command) -> Exit {
  // A question changes no file, so asking one can't close a break.
  claim never uses files except [files.read, collector.collect]
  claim before collector.collect(_) { command is :collect }

  match command {
    :collect => if collector.collect(folder) > 0 { return :lines_refused }
    :events(filter) => questions.print_events(folder, filter)
    :counts(filter) => questions.print_counts(folder, filter)
    :breaks(filter) => questions.print_breaks(folder, filter)
    :hour(hour, filter) => questions.print_hour(folder, hour, filter)
    :worse(options) => questions.print_worsening(folder, options.trend())
    :downtime(options, filter) => questions.print_downtime(folder, options.downtime(), filter)
  }

  :done
}

fn report(exit: Exit, message: Str) -> u8 {
  io.report(exit.code, "line-ledger: {system.unquoted_line(message)}")
}

fn main() -> u8 {
  options = cli.read<Options>("line-ledger") catch e { return cli.report(e) }
  folder: Path = options.data?.path() else "data"
  exit = run(folder, options.command) catch failure {
    return match failure {
      BadPeriod(e) => cli.report(cli.invalid("line-ledger", e.message))
      error.Error(e) if e.cause is :missing =>
        report(:ledger_failed, "there's no ledger in {folder}")
      error.Error(e) => report(:ledger_failed, e.operator_message())
      io.Error(e) => report(:stream_failed, e.unquoted())
    }
  }

  exit.code
}

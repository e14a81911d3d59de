// line-ledger [--data DIR] COMMAND
//
// Reads the command line, runs the command, and turns its outcome into an exit code.
import cli
import error
import io
import system
import ./collector/collector

// Keeps a history of the errors on serial lines.
data Options {
  data: cli.File?,  // the folder that holds the ledger (data by default)
  command: Command,
}

type Command =
  | collect  // close any breaks that were left open, then record reports from standard input

Options is cli.Cli { data as "--data DIR", command as "COMMAND" }

table Exit      | code: u8 {
  done          | 0
  lines_refused | 1
  ledger_failed | 3
  stream_failed | 4
}

fn run(folder: Path, command: Command) -> Exit {
  match command {
    :collect => if collector.collect(folder) > 0 { return :lines_refused }
  }

  :done
}

fn report(exit: Exit, message: Str) -> u8 {
  io.report(exit.code, "line-ledger: {system.unquoted_line(message)}")
}

fn main() -> u8 {
  options = cli.read<Options>("line-ledger") catch e { return cli.report(e) }
  exit = run(options.data?.path() else "data", options.command) catch failure {
    return match failure {
      error.Error(e) => report(:ledger_failed, e.operator_message())
      io.Error(e) => report(:stream_failed, e.unquoted())
    }
  }

  exit.code
}

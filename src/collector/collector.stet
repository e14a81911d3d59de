// Reads the ports' reports from standard input, records them, and answers each one.
pub module

import io
import /src/ledger/ledger { Ledger }
import /src/ports/port_state { Refusal }
import ./feed

// Runs until the input ends, and returns how many lines were refused.
pub fn collect(folder: Path) -> Int {
  // Nothing is printed except by `answer`.
  claim never uses Stdout except [answer]

  var open_ledger = ledger.open(folder)
  answer(open_ledger, "ready {open_ledger.rack.report_count}\n")

  var input = io.stdin(), line_number = 0, refused = 0, answers = ""
  while input.read_line() is some(line) {
    line_number += 1
    if not line.trim().is_empty() {
      if add_report(edit open_ledger, line) is some(reason) {
        refused += 1
        answers.add("refused line {line_number}: {reason}\n")
      } else {
        answers.add("ok {open_ledger.rack.report_count}\n")
      }
    }

    // Lines that arrived together share one sync. None is left waiting for input that may not come.
    if not input.buffered().has('\n') {
      open_ledger.sync()
      answer(open_ledger, answers)
      answers.clear()
    }
  }

  refused
}

// Returns the reason if the line is refused.
fn add_report(edit open_ledger: Ledger, line: [u8]) -> Str? {
  open_ledger.add(feed.parse_report(line)) catch e {
    return match e {
      feed.Problem(problem) => problem.message
      Refusal(refusal) => refusal.message
    }
  }

  none
}

// Even a refusal has to wait for the disk, since it may rest on an event that a crash would undo.
fn answer(open_ledger: Ledger, answers: Str) {
  proved require open_ledger.unsynced.is_empty()

  io.write_stdout(answers)
}

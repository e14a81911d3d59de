// Reads the ports' reports from standard input, records them, and answers each one.
pub module

import io
import /src/ledger/ledger { Ledger }
import /src/ports/arrivals { ArrivalRefusal }
import /src/ports/histories { may_arrive }
import /src/ports/port_state { Refusal }
import ./feed
import ./lines

type Answer = ok(report_count: Size) | refused(line_number: Int, reason: Text)

// Runs until the input ends, and returns how many lines were refused.
pub fn collect(folder: Path) -> Int {
  // Nothing is printed except by `answer`.
  claim never uses Stdout except [answer]
  claim never uses answer except [say_ready, save_and_answer]

  // Nothing is added but the line that was just read.
  claim never uses Ledger.add except [add_report]
  claim before add_report(_, line, _) {
    last lines.next returned some(:whole(latest)) and latest == line
  }

  // No read asks for more than the longest line and its line feed, and no longer line is taken up.
  claim never uses Stdin except [io.stdin, io.Reader.read_until, lines.skip_line]
  claim before io.Reader.read_until(_, _, max_bytes) { max_bytes <= 4097 }
  claim before add_report(_, line, _) { line.size <= 4096 }

  var open_ledger = ledger.open(folder)
  say_ready(open_ledger)

  var input = io.stdin(), line_number = 0, refused = 0, answers = List<Answer>()
  while lines.next(edit input, is_first: line_number == 0) is some(arrived) {
    invariant is_one_ok_each(answers, open_ledger)

    line_number += 1
    reply: Answer? = match arrived {
      :too_long => :refused(line_number, "the line is longer than {lines.max_bytes} bytes")
      :whole(line) if line.trim().is_empty() => none
      :whole(line) => add_report(edit open_ledger, line, line_number)
    }

    if reply is some(given) {
      if given is :refused(_, _) { refused += 1 }
      answers.push(given)
    }

    // Lines that arrived together share one sync. None is left waiting for input that may not come.
    if not input.buffered().has('\n') {
      save_and_answer(edit open_ledger, answers)
      answers.clear()
    }
  }

  refused
}

fn add_report(edit open_ledger: Ledger, line: [u8], line_number: Int) -> Answer {
  // Every report that can be read and that the rules allow is accepted, and no other.
  claim (result is :ok(_))
    == (feed.parse_report(line) returns event
      and last Clock.now returned now
      and may_arrive(old open_ledger.rack.history, event, now))

  // An `ok` means that this very report was added, and a refusal that nothing was.
  claim if result is :ok(count) {
    feed.parse_report(line) returns event
      and open_ledger.unsynced == old open_ledger.unsynced + [event]
      and count == open_ledger.rack.report_count
      and count == old open_ledger.rack.report_count + 1
  } else {
    open_ledger.unsynced == old open_ledger.unsynced
      and identical(open_ledger.rack, old open_ledger.rack)
  }

  open_ledger.add(feed.parse_report(line)) catch e {
    return match e {
      feed.Problem(problem) => :refused(line_number, problem.message)
      ArrivalRefusal(refusal) => :refused(line_number, refusal.message)
      Refusal(refusal) => :refused(line_number, refusal.message)
    }
  }

  :ok(open_ledger.rack.report_count)
}

spec fn ok_counts(answers: [Answer]) -> [Int] {
  answers.flat_map(given => if given is :ok(count) { [Int(count)] } else { [] })
}

// Whether there's one `ok` for each event that's waiting, with that event's number, and no other.
spec fn is_one_ok_each(answers: [Answer], open_ledger: Ledger) -> Bool {
  next = open_ledger.rack.report_count + 1
  ok_counts(answers) == range_list(next - open_ledger.unsynced.size, next)
}

fn say_ready(open_ledger: Ledger) {
  proved require open_ledger.unsynced.is_empty()
  claim before answer(_, text) { text == "ready {open_ledger.rack.report_count}\n" }

  answer(open_ledger, "ready {open_ledger.rack.report_count}\n")
}

fn save_and_answer(edit open_ledger: Ledger, answers: [Answer]) {
  proved require is_one_ok_each(answers, open_ledger)
  claim before answer(_, text) { text.bytes == answers.flat_map(given => wording(given)) }
  claim answer.calls.size <= 1
  claim if succeeds { answer returned _ }

  open_ledger.sync()
  var text = ""
  for index, given in answers {
    // This makes the proof quick and steady.
    invariant text.bytes == answers[..index].flat_map(earlier => wording(earlier))

    match given {
      :ok(count) => text.add("ok {count}\n")
      :refused(line_number, reason) => text.add("refused line {line_number}: {reason}\n")
    }
  }

  answer(open_ledger, text)
}

spec fn wording(given: Answer) -> [u8] {
  match given {
    :ok(count) => "ok {count}\n".bytes
    :refused(line_number, reason) => "refused line {line_number}: {reason}\n".bytes
  }
}

// Even a refusal has to wait for the disk, since it may rest on an event that a crash would undo.
fn answer(open_ledger: Ledger, answers: Str) {
  proved require open_ledger.unsynced.is_empty()
  claim if succeeds { io.printed() == answers.bytes }

  io.write_stdout(answers)
}

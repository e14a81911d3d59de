// How the collector splits its input into lines, and which reports it accepts.
import sim
import server/scenarios { run_command, start_command, wait }
import ./helpers {
  before_2001, collect, expect_output, lines, over_a_day_ahead, recorded_lines, send, set_clock,
  stop_collector, with_tool,
}

test "each line is answered, and a refused one doesn't stop the rest" with scenarios {
  with_tool(() => {
    result = collect([
      "2027-01-07T14:00:00Z ttyS0 break",
      "2027-01-07T14:00:01Z ttyS0 break",
      "",
      "noise",
      "2027-01-07T14:00:02Z ttyS0 recovery",
    ])
    expect result.exit_code == 1
    expect result.stdout == lines([
      "ready 0",
      "ok 1",
      "refused line 2: the port already has a break open",
      "refused line 4: expected TIME PORT KIND",
      "ok 2",
    ])
  })
}

test "a report is answered while the next is still arriving" with scenarios {
  with_tool(() => {
    process = start_command("collect")
    send(process, "2027-01-07T14:00:00Z ttyS0 parity\n\n2027-01-07T14:", "ok 1")
    send(process, "00:01Z ttyS0 parity\n2027-01-07T14:00:02Z ttyS0 parity", "ok 2")
    expect stop_collector(process, :end_of_input) == 0
    expect process.stdout() == lines(["ready 0", "ok 1", "ok 2", "ok 3"])
  })
}

const too_long = "the line is longer than 4096 bytes"

test "a line of more than 4096 bytes is refused once, and none of it is recorded" with scenarios {
  with_tool(() => {
    input = lines([
      "2026-12-01T09:00:00Z s0 parity".pad_end(4096),
      "2026-12-01T09:01:00Z s0 framing".pad_end(4097),
      " ".repeat(4097) + "2026-12-01T09:02:00Z s0 break",
      " ".repeat(4097),
      "2026-12-01T09:03:00Z s0 overrun",
    ])
    result = run_command("collect", input: input + "2026-12-01T09:04:00Z s0 parity".pad_end(4097))
    expect result.exit_code == 1
    expect result.stdout == lines([
      "ready 0",
      "ok 1",
      "refused line 2: {too_long}",
      "refused line 3: {too_long}",
      "refused line 4: {too_long}",
      "ok 2",
      "refused line 6: {too_long}",
    ])
    expect_output("events", [
      "2026-12-01T09:00:00.000Z s0 parity",
      "2026-12-01T09:03:00.000Z s0 overrun",
    ])
  })
}

// The sizes are on both sides of the limit, and of what's read at once.
const line_sizes: List<Size> = [40, 4095, 4096, 4097, 4098, 8194, 70_000]
const piece_sizes: List<Size> = [1000, 4095, 4096, 4097, 4098, 10_000, 1_000_000]

type SizeChoice = Int where 0 <= it <= 6
type Filling = blank | report_first | report_last | report_and_return
data SizedLine { size: SizeChoice, filling: Filling }
type SizedLines = List<SizedLine> where it.size <= 6

fn SizedLine.text(self) -> Text {
  report = "2026-12-01T09:00:00Z é parity"
  padding = " ".repeat(line_sizes[@size] - report.size)
  match @filling {
    :blank => " ".repeat(line_sizes[@size])
    :report_first => "{report}{padding}"
    :report_last => "{padding}{report}"
    :report_and_return => "{report}{padding[1..]}\r"
  }
}

// What a collector has printed once these lines have ended.
fn answers_to(sent: [SizedLine]) -> Text {
  var answers = "ready 0\n", accepted = 0
  for index, line in sent {
    if line_sizes[line.size] > 4096 {
      answers.add("refused line {index + 1}: {too_long}\n")
    } else if line.filling is not :blank {
      accepted += 1
      answers.add("ok {accepted}\n")
    }
  }

  answers
}

test "each line is answered by its size as soon as it ends, however it arrives" (
  sent: SizedLines,
  piece_size: SizeChoice,
  has_final_feed: Bool,
) with scenarios {
  with_tool(() => {
    var input = sent.map(line => line.text()).join("\n"), ended = 0
    if has_final_feed and not sent.is_empty() { input.push('\n') }

    process = start_command("collect")
    var rest = input[..]
    while not rest.is_empty() {
      piece = rest.first_bytes(piece_sizes[piece_size])
      rest = rest[piece.size..]
      process.type_text(piece)
      ended += piece.count("\n")
      wait(1s)
      expect process.stdout() == answers_to(sent[..ended])
    }

    answers = answers_to(sent)
    expect stop_collector(process, :end_of_input) == if answers.contains("refused") { 1 } else { 0 }
    expect process.stdout() == answers
    expect recorded_lines().size == answers.count("ok ")
  })
}

test "a byte-order mark is dropped only from the first line, whose size it's in" with scenarios {
  with_tool(() => {
    marked = "\u{feff}2026-12-01T09:00:00Z s0 parity"
    misplaced = "refused line 2: expected a time such as 2027-01-07T14:05:00.250Z"
    expect collect([marked + " ".repeat(4096 - marked.size), marked]).stdout
      == lines(["ready 0", "ok 1", misplaced])
    expect collect([marked + " ".repeat(4097 - marked.size), marked]).stdout
      == lines(["ready 1", "refused line 1: {too_long}", misplaced])
  })
}

test "an invisible character doesn't make a second port" with scenarios {
  with_tool(() => {
    result = collect([
      "\u{feff}2024-03-05T09:00:00Z ttyS0 parity",
      "2024-03-05T09:01:00Z ttyS0\u{200b} parity",
      "2024-03-05T09:02:00Z tty\u{ad}S0 break",
      "2024-03-05T09:03:00Z \u{feff}ttyS0 framing",
      "1970-01-01T00:00:05Z ttyS0\u{3164} break",
      "2024-03-05T09:05:00Z baie-é/ttyS0 overrun",
    ])
    expect result.exit_code == 1
    expect result.stdout == lines([
      "ready 0",
      "ok 1",
      "refused line 2: the port's name isn't printable text",
      "refused line 3: the port's name isn't printable text",
      "refused line 4: the port's name isn't printable text",
      "refused line 5: the port's name isn't printable text",
      "ok 2",
    ])
  })
}

test "a repeated recovery leaves a later break open, in this run or the next" with scenarios {
  with_tool(() => {
    first = collect([
      "2026-12-01T09:00:00Z s0 break",
      "2026-12-01T09:05:00Z s0 recovery",
      "2026-12-01T10:00:00Z s0 break",
      "2026-12-01T09:05:00Z s0 recovery",
      "2026-12-01T11:25:00Z s0 recovery",
    ])
    expect first.exit_code == 1
    expect first.stdout == lines([
      "ready 0",
      "ok 1",
      "ok 2",
      "ok 3",
      "refused line 4: this recovery is already recorded",
      "ok 4",
    ])

    second = collect([
      "2026-12-01T11:25:00Z s0 recovery",
      "2026-12-01T12:00:00Z s0 break",
      "2026-12-01T10:05:00+01:00 s0 recovery",
      "2026-12-01T11:25:00.000Z s0 recovery",
      "2026-12-01T12:30:00Z s0 recovery",
    ])
    expect second.exit_code == 1
    expect second.stdout == lines([
      "ready 4",
      "refused line 1: the port has no break open",
      "ok 5",
      "refused line 3: this recovery is already recorded",
      "refused line 4: this recovery is already recorded",
      "ok 6",
    ])
    expect_output("breaks", [
      "port  start                     end                        lasted  closed by",
      "s0    2026-12-01T09:00:00.000Z  2026-12-01T09:05:00.000Z     5m0s  recovery",
      "s0    2026-12-01T10:00:00.000Z  2026-12-01T11:25:00.000Z  1h25m0s  recovery",
      "s0    2026-12-01T12:00:00.000Z  2026-12-01T12:30:00.000Z    30m0s  recovery",
    ])
  })
}

test "a recovery is a repeat by its port and the time that it was reported with" with scenarios {
  with_tool(() => {
    result = collect([
      "2026-12-01T09:00:00Z a break",
      "2026-12-01T09:05:00Z a recovery",
      "2026-12-01T09:05:00Z a break",
      "2026-12-01T09:05:00Z a recovery",  // not before the break's start
      "2026-12-01T10:00:00Z b break",
      "2026-12-01T09:05:00Z b recovery",  // only another port has it
      "2026-12-01T11:00:00Z b break",
      "2026-12-01T09:05:00Z b recovery",
      "2026-12-01T10:00:00Z b recovery",  // a break ends then, but no recovery said so
    ])
    expect result.exit_code == 1
    expect result.stdout == lines([
      "ready 0",
      "ok 1",
      "ok 2",
      "ok 3",
      "ok 4",
      "ok 5",
      "ok 6",
      "ok 7",
      "refused line 8: this recovery is already recorded",
      "ok 8",
    ])
    expect_output("breaks", [
      "port  start                     end                        lasted  closed by",
      "a     2026-12-01T09:00:00.000Z  2026-12-01T09:05:00.000Z     5m0s  recovery",
      "a     2026-12-01T09:05:00.000Z  2026-12-01T09:05:00.000Z       0s  recovery",
      "b     2026-12-01T10:00:00.000Z  2026-12-01T10:00:00.000Z  unknown  recovery",
      "b     2026-12-01T11:00:00.000Z  2026-12-01T11:00:00.000Z  unknown  recovery",
    ])
  })
}

test "a misdated break or recovery is refused, and doesn't spoil downtime" with scenarios {
  with_tool(() => {
    result = collect([
      "1970-01-01T00:00:05Z ttyS0 break",
      "2024-03-05T09:00:00Z ttyS0 recovery",
      "1970-01-01T00:00:06Z ttyS0 parity",
      "2024-03-05T09:00:00Z ttyS1 break",
      "2072-03-05T09:05:00Z ttyS1 recovery",
      "2072-03-05T09:06:00Z ttyS1 break",
      "2024-03-05T09:05:00Z ttyS1 recovery",
      "2001-01-01T00:59:59.999999+01:00 ttyS2 break",
      "2001-01-01T00:00:00Z ttyS2 break",
      "1970-01-01T00:00:07Z ttyS2 recovery",
      "2072-03-05T09:07:00Z ttyS2 overrun",
    ])
    expect result.exit_code == 1
    expect result.stdout == lines([
      "ready 0",
      "refused line 1: {before_2001}",
      "refused line 2: the port has no break open",
      "ok 1",
      "ok 2",
      "refused line 5: {over_a_day_ahead}",
      "refused line 6: {over_a_day_ahead}",
      "ok 3",
      "refused line 8: {before_2001}",
      "ok 4",
      "ok 5",
      "ok 6",
    ])
    expect_output("downtime --from 2024-03-05 --until 2024-03-06", [
      "port         up  down  unknown  longest  breaks  framing  parity  overruns",
      "ttyS1   99.652%  5m0s       0s     5m0s       1        0       0         0",
      "ttyS0  100.000%    0s       0s       0s       0        0       0         0",
      "ttyS2  100.000%    0s       0s       0s       0        0       0         0",
    ])
  })
}

test "a date is judged to the microsecond, by the clock as its line arrives" with scenarios {
  sim.set_max_delay(0ms)  // The clock stands still while a line is handled.
  with_tool(() => {
    process = start_command("collect")
    send(process, "", "ready 0")
    set_clock(each("2001-01-01T00:00:00.001Z", "2026-12-01T09:00:00Z", "2072-03-05T09:00:00Z"))
    limit = Clock.now() + 24h
    reports = [
      "{limit + 1us} a break",
      "{limit} a break",
      "{limit + 1us} a recovery",
      "{limit} a recovery",
    ]
    process.type_text(reports.join("\n") + "\n")
    expect stop_collector(process, :end_of_input) == 1
    expect process.stdout() == lines([
      "ready 0",
      "refused line 1: {over_a_day_ahead}",
      "ok 1",
      "refused line 3: {over_a_day_ahead}",
      "ok 2",
    ])
  })
}

test "an unset clock refuses nothing as ahead, but still a break before 2001" with scenarios {
  with_tool(() => {
    set_clock(each("1970-01-01T00:00:00Z", "2000-12-31T23:59:00Z"))
    result = collect([
      "{Clock.now()} a break",
      "2072-03-05T09:00:00Z a break",
      "9999-01-01T00:00:00Z a recovery",
    ])
    expect result.stdout == lines(["ready 0", "refused line 1: {before_2001}", "ok 1", "ok 2"])
  })
}

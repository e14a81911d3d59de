// The tests in this folder run the real main on a simulated machine. Each file has one subject, and
// the helpers that only it uses. This one has the helpers that several share.
import bytes
import time
import server/scenarios {
  CommandResult, HostProcess, becomes_true, main_host, move_clock, power_loss, run_command,
  write_file,
}
import server/wal
import /src/main
import /src/ports/events { Event, Kind }

pub fn with_tool(scene: fn()) { scenarios.run(main.main, autostart: false, scene) }

pub fn lines(texts: [Str]) -> Text { texts.map(text => "{text}\n").join("") }

pub fn set_clock(now: Str) {
  move_clock((time.parse(now) else panic("it's a time")) - Clock.now())
}

pub fn collect(reports: [Str]) -> CommandResult { run_command("collect", input: lines(reports)) }

// Sends text to a collector that's running, and waits until its output ends with `answer`.
pub fn send(process: HostProcess, text: Str, answer: Str) {
  process.type_text(text)
  expect becomes_true(5s, () => process.stdout().ends_with("{answer}\n"))
}

pub type Stop = end_of_input | kill | power_cut

// Returns the exit code, or none if the collector is still running.
pub fn stop_collector(process: HostProcess, stop: Stop) -> Int? {
  match stop {
    :end_of_input => process.close_input()
    :kill => process.signal(:kill)
    :power_cut => power_loss()
  }

  process.wait_for_exit(5s)
}

pub const before_2001 = "the time is before 2001"
pub const over_a_day_ahead = "the time is over a day ahead"

pub fn expect_output(command: Str, expected: [Str], notice: Str = "") {
  expect run_command(command) == CommandResult { stdout: lines(expected), stderr: notice }
}

// Returns the lines that a command prints, without their padding.
pub fn printed_rows(command: Str, notice: Str = "") -> List<Text> {
  result = run_command(command)
  expect result.exit_code == 0 and result.stderr == notice
  result.stdout.lines().map(line => line.words().list().join(" "))
}

pub fn recorded_lines() -> List<Text> {
  result = run_command("events")
  expect result.exit_code == 0
  result.stdout.lines().map(line => "{line}")
}

pub fn no_port(name: Str) -> Text { "line-ledger: the ledger has no port named {name}\n" }

// Saves a log of these reports, a batch for each, without asking whether they'd be accepted today.
pub fn save_unchecked(reports: [Str]) {
  main_host().run_function(() => {
    var log = wal.open_blocking("data", "events", _ => true)
    for report in reports {
      [stamp, port, word] = report.words().list() else panic("a report has three words")
      at = time.parse(stamp) else panic("it's a time")
      kind = Kind.all.first_where(known => known.word == word) else panic("it's a kind")
      batch: List<Event> = [Event { at, port, kind }]
      log.append(bytes.encode(batch))
    }

    wal.ended(log)
  })
}

pub fn write_log(log: [u8]) {
  write_file("data/events.0", log)
  write_file("data/events.1", "\n{"-".repeat(62)}\n")
}

pub const every_question: List<Str> = [
  "events",
  "counts",
  "breaks",
  "hour 2027-01-07T08",
  "worse --until 2027-01-07T09:00:00Z",
  "downtime --from 2027-01-07 --until 2027-01-07T09:00:00Z",
]

pub const every_command: List<Str> = every_question + ["collect"]

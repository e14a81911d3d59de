// Compares every answer and question with a slow model of the spec, which keeps plain lists and
// calls none of the program's code.
import sim
import time
import unicode
import server/scenarios { HostProcess, move_clock, run_command, start_command, wait }
import ./helpers {
  Stop, before_2001, no_port, over_a_day_ahead, printed_rows, recorded_lines, send, stop_collector,
  with_tool,
}

// There are few ports and times, so that reports often tie, repeat and arrive out of order. The
// times are on the edges of hours and windows, and just beside them.
const offsets: List<Duration> = [0s, 30m, 1h - 1ms, 1h, 1h + 1ms, 90m, 2h - 1ms, 2h]

type Tick = Int where 0 <= it <= 7
type ModelPort = a | b

table ModelKind | word: Str {
  drop          | "break"
  recovery      | "recovery"
  framing       | "framing"
  parity        | "parity"
  overrun       | "overrun"
}

// The ticks of an era lie on both sides of a limit on dates.
type Era = turn_of_2001 | next_day

data Report { tick: Tick, port: ModelPort, kind: ModelKind }

type Step =
  | report(Report)
  | flap(Report, end: Tick)
  | resend(drop: Tick, which: u8)  // A line drops, and then one of its recoveries is sent again.
  | misdated(Report, Era)
  | restart(Stop, at: Tick)

data ModelEvent { at: Moment, port: ModelPort, word: Text }
data ModelBreak { port: ModelPort, start: Moment, closed_by: ModelEvent? = none }
type Model { events: List<ModelEvent> = [], breaks: List<ModelBreak> = [] }

fn moment(tick: Tick) -> Moment { Moment.from_seconds(1_800_000_000) + offsets[tick] }

fn Report.event(self, era: Era? = none) -> ModelEvent {
  at = match era {
    none => moment(@tick)
    some(:turn_of_2001) => start_of_2001() - 1h + offsets[@tick]
    some(:next_day) => moment(@tick) + 24h
  }

  ModelEvent { at, port: @port, word: @kind.word }
}

fn start_of_2001() -> Moment { time.parse("2001-01-01T00:00:00Z") else panic("it's a time") }

fn ModelEvent.line(self) -> Text { "{@at} {@port} {@word}" }

fn Model.report_count(self) -> Int { @events.count(event => event.word != "restart") }

// Records the event, or returns why it's refused.
fn Model.record(edit self, event: ModelEvent) -> Str? {
  if event.word == "break" and event.at < start_of_2001() { return before_2001 }
  if event.word is "break" | "recovery" and event.at > Clock.now() + 24h { return over_a_day_ahead }

  open_index = @breaks.find_where(known => known.port == event.port and known.closed_by is none)
  if event.word == "break" {
    if @breaks.any(known => known.port == event.port and known.start == event.at) {
      return "this break is already recorded"
    }

    if open_index is not none { return "the port already has a break open" }
    @breaks.push(ModelBreak { port: event.port, start: event.at })
  } else if event.word is "recovery" | "restart" {
    index = open_index else return "the port has no break open"
    if event.word == "recovery" and event.at < @breaks[index].start and @events.has(event) {
      return "this recovery is already recorded"
    }

    @breaks[index].closed_by = event
  }

  @events.push(event)
  none
}

// Starts a collector at about `near`, and closes the open breaks, in the order that their ports
// were first heard from. Starting takes a moment, so the exact time is the one thing that the model
// takes from the program. It has to be between the start and `ready`.
fn Model.start_collector(edit self, near: Moment) -> HostProcess {
  move_clock(near - Clock.now())
  began = Clock.now()
  process = start_command("collect")
  wait(5ms)
  expect process.stdout() == "ready {@report_count()}\n"
  if @breaks.all(known => known.closed_by is not none) { return process }

  ready_by = Clock.now()
  last_line = recorded_lines().last() else panic("an open break is an event")
  at = time.parse(last_line.cut(' ').0) else panic("an event begins with its time")
  expect began <= at <= ready_by
  for port in @events.map(event => event.port) {
    _ = @record(ModelEvent { at, port, word: "restart" })
  }

  process
}

// Runs one collector on the reports, and expects it to answer each as the model does.
fn Model.run_collector(edit self, started: Moment, reports: [ModelEvent], stop: Stop) {
  process = @start_collector(started)
  var input = "", expected = "ready {@report_count()}\n"
  for index, event in reports {
    input.add("{event.line()}\n")
    if @record(event) is some(reason) {
      expected.add("refused line {index + 1}: {reason}\n")
    } else {
      expected.add("ok {@report_count()}\n")
    }
  }

  send(process, input, expected.trim())
  exit_code = if stop is not :end_of_input {
    137
  } else if expected.contains("refused") {
    1
  } else {
    0
  }

  expect stop_collector(process, stop) == exit_code
  expect process.stdout() == expected
}

fn Model.only(self, port: ModelPort) -> Model {
  Model {
    events: @events.filter(event => event.port == port),
    breaks: @breaks.filter(known => known.port == port),
  }
}

fn Model.count_rows(self) -> List<Text> {
  var rows = List<Text>()
  for port in ModelPort.all {
    own = @only(port)
    if own.events.is_empty() { continue }
    var row = "{port}"
    for kind in [ModelKind.drop, :framing, :parity, :overrun] {
      row.add(" {own.events.count(event => event.word == kind.word)}")
    }

    down = own.breaks.first_where(known => known.closed_by is none)
    rows.push("{row} {down.map(known => "{known.start}") else "-"}")
  }

  rows
}

fn Model.breaks_by_start(self) -> List<ModelBreak> {
  @breaks.sorted_by(known => (known.start, known.port.name))
}

fn Model.break_rows(self) -> List<Text> {
  @breaks_by_start().map(known => {
    ending: Text = match known.closed_by {
      none => "- - open"
      some(closer) if closer.at < known.start => "{known.start} unknown {closer.word}"
      some(closer) if closer.word == "restart" => "{closer.at} unknown restart"
      some(closer) => "{closer.at} {time.format_duration(closer.at - known.start)} {closer.word}"
    }

    "{known.port} {known.start} {ending}"
  })
}

fn Model.events_between(self, start: Moment, end: Moment) -> List<ModelEvent> {
  @events.filter(event => start <= event.at and event.at < end)
}

// Whether, for all that the ledger knows, the line was still down from this break at `at`.
fn Model.lasts_until(self, known: ModelBreak, at: Moment) -> Bool {
  if known.start >= at { return false }
  closer = known.closed_by else return true
  has_dropped_again = @only(known.port).breaks.any(later => known.start < later.start < at)
  at <= closer.at and not (closer.word == "restart" and has_dropped_again)
}

fn Model.hour_lines(self, start: Moment) -> List<Text> {
  lasting = @breaks_by_start().filter(known => @lasts_until(known, start))
  down = lasting.filter(known => {
    not lasting.any(later => later.port == known.port and later.start > known.start)
  })

  down.map(known => "{start} {known.port} down since {known.start}")
    + @events_between(start, start + 1h).sorted_by(event => event.at).map(event => event.line())
}

fn Model.errors_between(self, start: Moment, end: Moment) -> Int {
  @events_between(start, end).count(event => event.word != "recovery" and event.word != "restart")
}

fn Model.worse_rows(self, until: Moment, window: Duration) -> List<Text> {
  var rows = List<(Int, Text)>()
  for port in ModelPort.all {
    before = @only(port).errors_between(until - window * 2, until - window)
    latest = @only(port).errors_between(until - window, until)
    if latest > before {
      rows.push((latest - before, "{port} {before} {latest} +{latest - before}"))
    }
  }

  rows.sorted_by(row => -row.0).map(row => row.1)
}

type ModelState = up | down | unknown

// What one port was at an instant. The model has to hold only that port.
fn Model.state_at(self, at: Moment) -> ModelState {
  var state = ModelState.up
  for known in @breaks {
    if at < known.start { continue }
    closer = known.closed_by else return :down
    if at >= closer.at { continue }
    if closer.word == "recovery" { return :down }
    if not @breaks.any(next => known.start < next.start <= at) { state = :unknown }
  }

  state
}

// Whether the outage around an instant at which the port was down is over, and shorter than
// `limit`. An outage can only begin or end at an event.
fn Model.is_blip(self, at: Moment, limit: Duration) -> Bool {
  times = @events.map(event => event.at)
  end = times.filter(later => later > at and @state_at(later) is not :down).min() else return false
  start = times.filter(earlier => earlier <= at and @state_at(earlier - 1us) is not :down).max()
  end - (start else panic("an outage begins with a break")) < limit
}

data ModelDowntime { lost: Duration, errors: Int, up: Int, line: Text }

// A port's state only changes at an event, so this steps from each event's time to the next.
fn Model.downtime(
  self,
  port: ModelPort,
  start: Moment,
  end: Moment,
  ignore_under: Duration?,
) -> ModelDowntime {
  own = @only(port)
  during = own.events_between(start, end)
  var down = 0s, unknown = 0s, longest = 0s, run = 0s, at = start
  while at < end {
    next = during.map(event => event.at).filter(later => later > at).min() else end
    var state = own.state_at(at)
    if state is :down and ignore_under is some(limit) and own.is_blip(at, limit) { state = :up }
    if state is :down { down += next - at }
    if state is :unknown { unknown += next - at }
    run = if state is :down { run + (next - at) } else { 0s }
    longest = max(longest, run)
    at = next
  }

  up = (end - start - down - unknown).micros() * 100_000 / (end - start).micros()
  var line = "{port} {up / 1000}.{(up % 1000).zero_pad(3)}%"
  for length in [down, unknown, longest] { line.add(" {time.format_duration(length)}") }
  for kind in [ModelKind.drop, :framing, :parity, :overrun] {
    line.add(" {during.count(event => event.word == kind.word)}")
  }

  ModelDowntime { lost: down + unknown, errors: own.errors_between(start, end), up, line }
}

fn Model.downtime_rows(
  self,
  start: Moment,
  end: Moment,
  ignore_under: Duration?,
) -> List<ModelDowntime> {
  ModelPort.all
    .filter(port => not @only(port).events.is_empty())
    .map(port => @downtime(port, start, end, ignore_under))
    .sorted_by(row => (-row.lost, -row.errors, row.line[..]))
}

// Whatever the model says, a length is only given from a reported drop to a reported recovery.
fn Model.expect_length_was_reported(self, row: Str) {
  [port, start, end, lasted, _] = row.words().list() else panic("a break has five columns")
  if lasted is "-" | "unknown" { return }
  expect @events.any(event => event.line() == "{start} {port} break")
  expect @events.any(event => event.line() == "{end} {port} recovery")
}

// What a question says on standard error. The model has to hold only the port that `filter` names.
fn Model.notice(self, filter: Str) -> Text {
  if filter.strip_prefix("--port ") is some(name) and @events.is_empty() {
    no_port(name)
  } else {
    ""
  }
}

fn Model.expect_listings(self, filter: Str) {
  notice = @notice(filter)
  expect printed_rows("events {filter}", notice) == @events.map(event => event.line())
  expect printed_rows("counts {filter}", notice)[1..] == @count_rows()
  break_rows = copy printed_rows("breaks {filter}", notice)[1..]
  for row in break_rows { @expect_length_was_reported(row) }
  expect break_rows == @break_rows()
  for tick in 0..offsets.size {
    rows = printed_rows("hour {moment(tick)} {filter}", notice)

    // Whatever the model says, a port never has two breaks open at once.
    for port in ModelPort.all {
      expect rows.count(row => row.contains(" {port} down since ")) <= 1
    }

    expect rows == @hour_lines(moment(tick))
  }
}

fn Model.expect_trends(self, window: Duration) {
  for tick in 0..offsets.size {
    expect printed_rows("worse --window {window} --until {moment(tick)}")[1..]
      == @worse_rows(moment(tick), window)
  }
}

// The table's layout is compared too, since its columns have to line up across the parts.
fn Model.expect_downtime(
  self,
  start: Moment,
  end: Moment,
  filter: Str,
  ignore_under: Duration? = none,
) {
  var command = "downtime --from {start} --until {end} {filter}"
  if ignore_under is some(limit) { command.add(" --ignore-under {limit}") }
  rows = @downtime_rows(start, end, ignore_under)
  expect printed_rows(command, @notice(filter))[1..] == rows.map(row => row.line)
  expect printed_rows("{command} --below 50", @notice(filter))[1..]
    == rows.filter(row => row.up < 50_000).map(row => row.line)

  whole_hours = [moment(0), moment(3), moment(7)]
  cuts = [start] + whole_hours.filter(at => start < at < end) + [end]
  var hourly: List<Text> = ["from port up down unknown longest breaks framing parity overruns"]
  for index in 1..cuts.size {
    for row in @downtime_rows(cuts[index - 1], cuts[index], ignore_under) {
      hourly.push("{cuts[index - 1]} {row.line}")
    }
  }

  cells: List<List<Text>> = hourly.map(line => line.words().map(word => "{word}"))
  expect run_command("{command} --by hour").stdout
    == unicode.format_table(cells, [:left, :left] + List.filled(8, unicode.Align.right))
}

test "every answer and question matches a plain model" (steps: List<Step>, last_stop: Stop)
    with scenarios {
  sim.set_max_delay(0ms)  // This keeps the time that a collector takes to start short.
  with_tool(() => {
    var model = Model {}, pending = List<ModelEvent>(), started = moment(0)
    var recoveries = List<Report>()
    for step in steps {
      match step {
        :report(sent) => pending.push(sent.event())
        :misdated(sent, era) => pending.push(sent.event(era))
        :flap(sent, end) => {
          pending.push(Report { ..sent, kind: :drop }.event())
          recovery = Report { ..sent, tick: end, kind: :recovery }
          pending.push(recovery.event())
          recoveries.push(recovery)
        }
        :resend(drop, which) => if not recoveries.is_empty() {
          recovery = recoveries[Int(which) % recoveries.size]
          pending.push(Report { ..recovery, tick: drop, kind: :drop }.event())
          pending.push(recovery.event())
        }
        :restart(stop, at) => {
          model.run_collector(started, pending, stop)
          pending.clear()
          started = moment(at)
        }
      }
    }

    model.run_collector(started, pending, last_stop)
    model.expect_listings("")
    model.only(:a).expect_listings("--port a")
    for window in [1ms, 30m, 1h] { model.expect_trends(window) }

    move_clock(4h)
    model.expect_downtime(moment(0) - 1m, moment(7) + 1m, "")
    model.expect_downtime(moment(1), moment(6), "")
    model.expect_downtime(moment(2), moment(4), "")
    model.only(:a).expect_downtime(moment(3), moment(7), "--port a")

    model.expect_downtime(moment(0) - 1m, moment(7) + 1m, "", ignore_under: 1h)
    model.expect_downtime(moment(1), moment(6), "", ignore_under: 3h)
    model.expect_downtime(moment(2), moment(4), "", ignore_under: 30m)
    model.only(:a).expect_downtime(moment(3), moment(7), "--port a", ignore_under: 1h + 1ms)
  })
}

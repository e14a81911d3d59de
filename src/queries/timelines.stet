// When one port was down or unknown, and when it had errors.
pub module

import /src/ports/events { Kind }
import /src/ports/port_state { Counts, PortState }
import ./spans { Span, SpanSet }

// An open break has no end, so its span runs to the last time that there is.
const end_of_time = Moment.checked_from_micros(1 << 59) else panic("it's the largest Moment")

pub data LineError { at: Moment, kind: Kind }

pub type Timeline {
  down: SpanSet,
  lost: SpanSet,            // down or unknown
  errors: List<LineError>,  // in order of time
}

pub fn Timeline.new(state: PortState, take errors: List<LineError>) -> Timeline {
  down = down_spans(state)
  errors.sort_by(error => error.at)
  Timeline { down: SpanSet.of(down), lost: SpanSet.of(down + restart_spans(state)), errors }
}

fn down_spans(state: PortState) -> List<Span> {
  var spans = List<Span>()
  for start, closing in state.closed {
    if closing.gives_length() { spans.push(Span { start, end: closing.end }) }
  }

  if state.open_since is some(start) { spans.push(Span { start, end: end_of_time }) }
  spans
}

// A restart doesn't say when the line came back, but a later break shows that it had.
fn restart_spans(state: PortState) -> List<Span> {
  starts = state.break_starts().sorted()
  var spans = List<Span>()
  for start, closing in state.closed {
    if closing.closer is not :restart { continue }
    next = starts.get(starts.partition_point(other => other <= start)) else end_of_time
    spans.push(Span { start, end: min(closing.end, next) })
  }

  spans
}

// What a period held for one port.
pub data Summary { down: Duration, unknown: Duration, longest: Duration, counts: Counts }

pub fn Summary.lost(self) -> Duration { @down + @unknown }

pub fn Summary.error_count(self) -> Int {
  @counts.breaks + @counts.framing + @counts.parity + @counts.overruns
}

pub fn Timeline.summary(self, period: Span) -> Summary {
  down = @down.coverage(period)
  Summary {
    down: down.total,
    unknown: @lost.coverage(period).total - down.total,
    longest: down.longest,
    counts: counts_within(@errors, period),
  }
}

fn counts_within(errors: [LineError], period: Span) -> Counts {
  first = errors.partition_point(error => error.at < period.start)
  past = errors.partition_point(error => error.at < period.end)
  within = errors[first..past]
  Counts {
    breaks: within.count(error => error.kind is :line_break),
    framing: within.count(error => error.kind is :framing),
    parity: within.count(error => error.kind is :parity),
    overruns: within.count(error => error.kind is :overrun),
  }
}

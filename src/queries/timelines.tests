type Second = Int where 0 <= it <= 15
type Happening = (Kind, Second)

fn span_between(start: Second, end: Second) -> Span {
  Span { start: Moment.from_seconds(start), end: Moment.from_seconds(end) }
}

// Events that the port's rules refuse are left out, as they are from a ledger.
fn timeline_of(happenings: [Happening]) -> Timeline {
  var state = PortState.new(), errors = List<LineError>()
  for (kind, second) in happenings {
    at = Moment.from_seconds(second)
    state.record(kind, at) catch _ { continue }
    if kind.is_error { errors.push(LineError { at, kind }) }
  }

  Timeline.new(state, errors)
}

fn down_and_unknown(happenings: [Happening]) -> (Duration, Duration) {
  summary = timeline_of(happenings).summary(span_between(0, 15))
  (summary.down, summary.unknown)
}

test "an open break is down from its start onward, until a restart makes that unknown" {
  expect down_and_unknown([(:line_break, 4)]) == (11s, 0s)
  expect down_and_unknown([(:line_break, 4), (:restart, 9)]) == (0s, 5s)
}

test "a break whose closing is dated before its start adds no time" {
  expect down_and_unknown([(:line_break, 4), (each(Kind.recovery, :restart), 3)]) == (0s, 0s)
}

test "an unknown stretch stops at the next break by time, whatever became of that" {
  unknown: List<Happening> = [(:line_break, 2), (:restart, 12)]
  expect down_and_unknown(unknown + [(:line_break, 5)]) == (10s, 3s)
  expect down_and_unknown([(:line_break, 5), (:recovery, 6)] + unknown) == (1s, 3s)
  expect down_and_unknown(unknown + [(:line_break, 5), (:recovery, 1)]) == (0s, 3s)
  expect down_and_unknown(unknown + [(:line_break, 5), (:restart, 7)]) == (0s, 5s)
  expect down_and_unknown(unknown + [(:line_break, 14)]) == (1s, 10s)
}

test "an instant that's down isn't also unknown" {
  expect down_and_unknown([(:line_break, 2), (:restart, 12), (:line_break, 1), (:recovery, 5)])
    == (4s, 7s)
  expect down_and_unknown([(:line_break, 2), (:restart, 12), (:line_break, 1)]) == (14s, 0s)
}

test "the two parts of a period add up to the whole, and no instant counts twice" (
  happenings: List<Happening>,
  ends: [Second; 3],
) {
  [start, cut, end] = ends.sorted() else panic("there are three")
  timeline = timeline_of(happenings)
  whole = timeline.summary(span_between(start, end))
  early = timeline.summary(span_between(start, cut))
  late = timeline.summary(span_between(cut, end))
  expect early.down + late.down == whole.down
  expect early.unknown + late.unknown == whole.unknown
  expect whole.counts == Counts {
    breaks: early.counts.breaks + late.counts.breaks,
    framing: early.counts.framing + late.counts.framing,
    parity: early.counts.parity + late.counts.parity,
    overruns: early.counts.overruns + late.counts.overruns,
  }

  expect whole.unknown >= 0s and whole.down + whole.unknown <= span_between(start, end).length()
}

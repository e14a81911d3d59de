type Second = Int where 0 <= it <= 15
type Happening = (Kind, Second)

fn span_between(start: Second, end: Second) -> Span {
  Span { start: Moment.from_seconds(start), end: Moment.from_seconds(end) }
}

// Events that the port's rules refuse are left out, as they are from a ledger.
fn timeline_of(happenings: [Happening], ignore_under: Duration) -> Timeline {
  var state = PortState.new(), errors = List<LineError>()
  for (kind, second) in happenings {
    at = Moment.from_seconds(second)
    state.record(kind, at) catch _ { continue }
    if kind.is_error { errors.push(LineError { at, kind }) }
  }

  Timeline.new(state, errors, ignore_under)
}

fn down_and_unknown(happenings: [Happening], ignore_under: Duration = 0s) -> (Duration, Duration) {
  summary = timeline_of(happenings, ignore_under).summary(span_between(0, 15))
  (summary.down, summary.unknown)
}

test "an open break is down from its start onward, until a restart makes that unknown" {
  expect down_and_unknown([(:line_break, 4)]) == (11s, 0s)
  expect down_and_unknown([(:line_break, 4), (:restart, 9)]) == (0s, 5s)
}

test "a break whose closing is dated before its start adds no time" {
  expect down_and_unknown([(:line_break, 4), (each(Kind.recovery, :restart), 3)]) == (0s, 0s)
}

test "an unknown stretch stops at the next break by time, whatever became of that" {
  unknown: List<Happening> = [(:line_break, 2), (:restart, 12)]
  expect down_and_unknown(unknown + [(:line_break, 5)]) == (10s, 3s)
  expect down_and_unknown([(:line_break, 5), (:recovery, 6)] + unknown) == (1s, 3s)
  expect down_and_unknown(unknown + [(:line_break, 5), (:recovery, 1)]) == (0s, 3s)
  expect down_and_unknown(unknown + [(:line_break, 5), (:restart, 7)]) == (0s, 5s)
  expect down_and_unknown(unknown + [(:line_break, 14)]) == (1s, 10s)
}

test "an instant that's down isn't also unknown" {
  expect down_and_unknown([(:line_break, 2), (:restart, 12), (:line_break, 1), (:recovery, 5)])
    == (4s, 7s)
  expect down_and_unknown([(:line_break, 2), (:restart, 12), (:line_break, 1)]) == (14s, 0s)
}

fn flap(start: Second, end: Second) -> List<Happening> { [(:line_break, start), (:recovery, end)] }

test "an outage is a blip only if it's shorter than the limit, and otherwise counts in full" {
  expect down_and_unknown(flap(2, 6), ignore_under: 4s) == (4s, 0s)
  expect down_and_unknown(flap(2, 6), ignore_under: 4s + 1us) == (0s, 0s)
}

test "breaks that overlap or touch are judged as one outage" {
  expect down_and_unknown(flap(2, 4) + flap(4, 6), ignore_under: 4s) == (4s, 0s)
  expect down_and_unknown(flap(3, 6) + flap(2, 5), ignore_under: 4s) == (4s, 0s)
  expect down_and_unknown(flap(3, 6) + flap(2, 5), ignore_under: 5s) == (0s, 0s)
  expect down_and_unknown(flap(2, 4) + flap(5, 7), ignore_under: 4s) == (0s, 0s)
}

test "an outage is judged whole, however little of it the period has" {
  summary = timeline_of(flap(2, 8), 6s).summary(each(span_between(0, 3), span_between(7, 15)))
  expect summary.down == 1s and summary.longest == 1s
}

test "an outage that's still open is never a blip, and nor is a break that touches it" {
  limit = each(1h, Duration.from_seconds(Int.max_value()))
  expect down_and_unknown([(:line_break, 14)], limit) == (1s, 0s)
  expect down_and_unknown(flap(1, 2) + flap(12, 14) + [(:line_break, 14)], limit) == (3s, 0s)
  expect down_and_unknown(flap(12, 13) + [(:line_break, 10)], limit) == (5s, 0s)
}

test "unknown time isn't excused, and doesn't make an outage longer" {
  unknown: List<Happening> = [(:line_break, 4), (:restart, 9)]
  expect down_and_unknown(unknown, ignore_under: 1h) == (0s, 5s)
  expect down_and_unknown(flap(2, 4) + unknown, ignore_under: 3s) == (0s, 5s)
}

test "a blip still stops an unknown stretch, and none of it becomes unknown" {
  unknown: List<Happening> = [(:line_break, 4), (:restart, 9)]
  expect down_and_unknown(unknown + flap(6, 7), ignore_under: 1h) == (0s, 2s)
  expect down_and_unknown(unknown + flap(3, 6), ignore_under: 1h) == (0s, 3s)
}

test "a longer limit never adds down time, or changes the unknown time or a count" (
  happenings: List<Happening>,
  one: Second,
  other: Second,
) {
  period = span_between(min(one, other), max(one, other))
  var previous = timeline_of(happenings, 0s).summary(period)
  for limit in 1..=16 {
    summary = timeline_of(happenings, limit * 1s).summary(period)
    expect summary.down <= previous.down
    expect summary.unknown == previous.unknown and summary.counts == previous.counts
    previous = summary
  }
}

test "the two parts of a period add up to the whole, and no instant counts twice" (
  happenings: List<Happening>,
  ends: [Second; 3],
  limit: Second,
) {
  [start, cut, end] = ends.sorted() else panic("there are three")
  timeline = timeline_of(happenings, each(0s, limit * 1s))
  whole = timeline.summary(span_between(start, end))
  early = timeline.summary(span_between(start, cut))
  late = timeline.summary(span_between(cut, end))
  expect early.down + late.down == whole.down
  expect early.unknown + late.unknown == whole.unknown
  expect whole.counts == Counts {
    breaks: early.counts.breaks + late.counts.breaks,
    framing: early.counts.framing + late.counts.framing,
    parity: early.counts.parity + late.counts.parity,
    overruns: early.counts.overruns + late.counts.overruns,
  }

  expect whole.unknown >= 0s and whole.down + whole.unknown <= span_between(start, end).length()
}

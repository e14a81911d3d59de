// When one port was down or unknown, and when it had errors.
pub module

import /src/ports/events { Kind }
import /src/ports/port_state { Counts, PortState }
import ./instants {
  counts_as_down, has_dropped_again, is_down, is_in_blip, is_in_doubt, is_unknown,
}
import ./spans { Span, SpanSet, any_holds }

// An open break has no end, so its span runs to the last time that there is.
const end_of_time = Moment.checked_from_micros(1 << 59) else panic("it's the largest Moment")

pub data LineError { at: Moment, kind: Kind }

pub type Timeline {
  down: SpanSet,  // the outages that aren't blips
  blips: SpanSet,
  not_up: SpanSet,          // either of those, or unknown
  errors: List<LineError>,  // in order of time
  pub readonly state: ProofOnly<PortState>,
  pub readonly ignore_under: ProofOnly<Duration>,
}
  claim every instant in Int.min_value()..end_of_time.micros() {
    @down.holds(instant) == counts_as_down(@state, @ignore_under, instant)
      and @blips.holds(instant) == is_in_blip(@state, @ignore_under, instant)
      and @not_up.holds(instant) == (is_down(@state, instant) or is_unknown(@state, instant))
  }
  claim is_in_order(@errors)

spec fn is_in_order(errors: [LineError]) -> Bool {
  every later in 0..errors.size {
    every earlier in 0..later { errors[earlier].at <= errors[later].at }
  }
}

// Blips are picked out here, before any period cuts an outage short. With 0s, there are none.
pub fn Timeline.new(
  state: PortState,
  take errors: List<LineError>,
  ignore_under: Duration,
) -> Timeline {
  claim identical(result.state, state) and is_permutation(result.errors, old errors)
  claim result.ignore_under == ignore_under

  spans = down_spans(state)
  var down = SpanSet.of(spans)

  // An outage that reaches the open break is still open.
  blips = down.split_off_short(ignore_under, deadline: state.open_since)
  errors.sort_by(error => error.at)
  Timeline {
    down,
    blips,
    not_up: SpanSet.of(spans + restart_spans(state)),
    errors,
    state: proof_only(state),
    ignore_under: proof_only(ignore_under),
  }
}

fn down_spans(state: PortState) -> List<Span> {
  claim every instant in Int.min_value()..end_of_time.micros() {
    any_holds(result, instant) == is_down(state, instant)
  }

  var spans = List<Span>()
  for start, closing in state.closed {
    if closing.gives_length() { spans.push(Span { start, end: closing.end }) }
  }

  if state.open_since is some(start) { spans.push(Span { start, end: end_of_time }) }
  spans
}

// A restart doesn't say when the line came back, but a later break shows that it had.
fn restart_spans(state: PortState) -> List<Span> {
  claim every instant: Int { any_holds(result, instant) == is_in_doubt(state, instant) }

  starts = state.break_starts().sorted()
  var spans = List<Span>()
  prove every start: Moment { starts.has(start) == state.has_break(start) }
  for start, closing in state.closed {
    invariant every instant: Int {
      any_holds(spans, instant) == any done, ended in state.closed {
        not _rest.has(done)
          and ended.closer is :restart
          and done.micros() <= instant < ended.end.micros()
          and not has_dropped_again(state, done, instant)
      }
    }

    if closing.closer is not :restart { continue }
    next = first_after(starts, start) else end_of_time
    spans.push(Span { start, end: min(closing.end, next) })
  }

  spans
}

fn first_after(times: [Moment], at: Moment) -> Moment? {
  proved require times.is_sorted()
  claim if result is some(first) { times.has(first) and first > at }
  claim every later in times {
    if later > at { result is some(first) and first <= later }
  }

  times.get(times.partition_point(other => other <= at))
}

// What a period held for one port.
pub data Summary { down: Duration, unknown: Duration, longest: Duration, counts: Counts }

pub fn Summary.lost(self) -> Duration { @down + @unknown }

pub fn Summary.error_count(self) -> Int {
  @counts.breaks + @counts.framing + @counts.parity + @counts.overruns
}

pub fn Timeline.summary(self, period: Span) -> Summary {
  claim result.down.micros()
    == period.instants().count(instant => counts_as_down(@state, @ignore_under, instant))
  claim result.unknown.micros() == period.instants().count(instant => is_unknown(@state, instant))
  claim @down.is_longest_run(result.longest, period)
  claim is_tally(result.counts, @errors, period)

  // No instant counts twice.
  claim result.down >= 0s and result.unknown >= 0s
  claim result.down.micros() + result.unknown.micros() <= period.length().micros()

  down = @down.coverage(period)
  Summary {
    down: down.total,
    unknown: @not_up.coverage(period).total - down.total - @blips.coverage(period).total,
    longest: down.longest,
    counts: counts_within(@errors, period),
  }
}

spec fn dated_within(errors: [LineError], period: Span, kind: Kind) -> Int {
  errors.count(error => error.kind == kind and period.start <= error.at < period.end)
}

spec fn is_tally(counts: Counts, errors: [LineError], period: Span) -> Bool {
  counts.breaks == dated_within(errors, period, :line_break)
    and counts.framing == dated_within(errors, period, :framing)
    and counts.parity == dated_within(errors, period, :parity)
    and counts.overruns == dated_within(errors, period, :overrun)
}

fn counts_within(errors: [LineError], period: Span) -> Counts {
  proved require is_in_order(errors)
  claim is_tally(result, errors, period)

  first = errors.partition_point(error => error.at < period.start)
  past = errors.partition_point(error => error.at < period.end)
  within = errors[first..past]
  prove every error in errors[..first] { error.at < period.start }
  prove every error in errors[past..] { error.at >= period.end }
  prove every error in within { period.start <= error.at < period.end }
  prove errors == errors[..first] + within + errors[past..]
  Counts {
    breaks: within.count(error => error.kind is :line_break),
    framing: within.count(error => error.kind is :framing),
    parity: within.count(error => error.kind is :parity),
    overruns: within.count(error => error.kind is :overrun),
  }
}

// Wherever a period is cut in two, the parts add up exactly to the whole.
pub proof fn parts_add_up(timeline: Timeline, whole: Span, cut: Moment) {
  require whole.start <= cut <= whole.end

  claim is_sum(
    timeline.summary(whole),
    timeline.summary(Span { start: whole.start, end: cut }),
    timeline.summary(Span { start: cut, end: whole.end }),
  )

  early = Span { start: whole.start, end: cut }
  late = Span { start: cut, end: whole.end }
  prove whole.instants() == early.instants() + late.instants()
  prove every kind: Kind {
    dated_within(timeline.errors, whole, kind)
      == dated_within(timeline.errors, early, kind) + dated_within(timeline.errors, late, kind)
  }
}

spec fn is_sum(whole: Summary, early: Summary, late: Summary) -> Bool {
  whole.down.micros() == early.down.micros() + late.down.micros()
    and whole.unknown.micros() == early.unknown.micros() + late.unknown.micros()
    and whole.counts.breaks == early.counts.breaks + late.counts.breaks
    and whole.counts.framing == early.counts.framing + late.counts.framing
    and whole.counts.parity == early.counts.parity + late.counts.parity
    and whole.counts.overruns == early.counts.overruns + late.counts.overruns
}

// A longer limit never adds down time, and leaves the unknown time and the counts as they were.
pub proof fn longer_limit_only_excuses_down_time(
  strict: Timeline,
  lenient: Timeline,
  period: Span,
) {
  require identical(strict.state, lenient.state) and is_permutation(strict.errors, lenient.errors)
  require strict.ignore_under <= lenient.ignore_under

  claim lenient.summary(period).down <= strict.summary(period).down
  claim lenient.summary(period).unknown == strict.summary(period).unknown
  claim lenient.summary(period).counts == strict.summary(period).counts
}

// Without a limit, all of the down time counts.
pub proof fn no_limit_excuses_nothing(timeline: Timeline, period: Span) {
  require timeline.ignore_under == 0s

  claim timeline.summary(period).down.micros()
    == period.instants().count(instant => is_down(timeline.state, instant))
}

// Whatever the limit, a port whose line has stayed down is charged for all of the period.
pub proof fn open_break_is_never_excused(timeline: Timeline, period: Span) {
  require timeline.state.open_since is some(since) and since <= period.start

  claim timeline.summary(period).down == period.length()
}

// A break that lasted as long as the limit is charged for every part of it, however small.
pub proof fn long_break_is_never_excused(timeline: Timeline, start: Moment, period: Span) {
  require timeline.state.closed.get(start) is some(closing)
    and closing.gives_length()
    and closing.end - start >= timeline.ignore_under
    and start <= period.start
    and period.end <= closing.end

  claim timeline.summary(period).down == period.length()
}

// Two ports that differ only in breaks that were closed at restart have the same down time.
pub proof fn restarts_add_no_down_time(a: Timeline, b: Timeline, period: Span) {
  require a.ignore_under == b.ignore_under
  require a.state.open_since == b.state.open_since
  require every start, closing in a.state.closed {
    closing.closer is :restart or b.state.closed.get(start) == closing
  }

  require every start, closing in b.state.closed {
    closing.closer is :restart or a.state.closed.get(start) == closing
  }

  claim a.summary(period).down == b.summary(period).down

  count_same(
    period.instants(),
    instant => counts_as_down(a.state, a.ignore_under, instant),
    instant => counts_as_down(b.state, b.ignore_under, instant),
  )
}

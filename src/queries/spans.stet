// Spans of time, and how much of a period some of them cover.
pub module

// A span includes its start but not its end.
pub data Span { start: Moment, end: Moment } where start <= end

pub fn Span.has(self, at: Moment) -> Bool { @start <= at < @end }

pub fn Span.length(self) -> Duration { @end - @start }

// In claims, an instant is a number of microseconds since 1970, so that instants can be counted.
pub spec fn Span.holds(self, instant: Int) -> Bool { @start.micros() <= instant < @end.micros() }

pub spec fn Span.instants(self) -> [Int] { range_list(@start.micros(), @end.micros()) }

pub spec fn any_holds(spans: [Span], instant: Int) -> Bool {
  any span in spans { span.holds(instant) }
}

spec fn are_apart(spans: [Span]) -> Bool {
  every later in 0..spans.size {
    every earlier in 0..later { spans[earlier].end < spans[later].start }
  }
}

// A set of instants, kept as its unbroken stretches, in order.
pub type SpanSet { stretches: List<Span> }
  claim are_apart(@stretches)

pub spec fn SpanSet.holds(self, instant: Int) -> Bool { any_holds(@stretches, instant) }

// Spans that overlap or touch become one stretch.
pub fn SpanSet.of(spans: [Span]) -> SpanSet {
  claim every instant: Int { result.holds(instant) == any_holds(spans, instant) }

  var stretches = List<Span>()
  sorted = spans.sorted_by(span => span.start)
  for index, span in sorted {
    invariant every stretch in stretches {
      every next in sorted[index..] { stretch.start <= next.start }
    }

    invariant every instant: Int {
      any_holds(stretches, instant) == any_holds(sorted[..index], instant)
    }

    if edit stretches.last() is some(latest) and span.start <= latest.end {
      latest.end = max(latest.end, span.end)
    } else {
      stretches.push(span)
    }
  }

  SpanSet { stretches }
}

// Whether the set has the instant, but lacks two on either side of it, which have less than
// `length` between them and come before `deadline`.
pub spec fn SpanSet.holds_briefly(self, length: Duration, deadline: Moment?, instant: Int) -> Bool {
  @holds(instant) and any before: Int, after: Int {
    before < instant < after
      and after - (before + 1) < length.micros()
      and not @holds(before)
      and not @holds(after)
      and not (deadline is some(at) and at.micros() <= after)
  }
}

fn Span.is_short(self, length: Duration, deadline: Moment?) -> Bool {
  @length() < length and not (deadline is some(at) and at <= @end)
}

// Moves out each stretch that's shorter than `length`, unless it lasts until `deadline` or later.
pub fn SpanSet.split_off_short(edit self, length: Duration, deadline: Moment?) -> SpanSet {
  claim every instant: Int {
    result.holds(instant) == (old self).holds_briefly(length, deadline, instant)
  }

  claim every instant: Int {
    @holds(instant) == ((old self).holds(instant) and not result.holds(instant))
  }

  var short = List<Span>(), others = List<Span>()
  for index, stretch in @stretches {
    invariant every done in short {
      every next in @stretches[index..] { done.end < next.start }
    }

    invariant every done in others {
      every next in @stretches[index..] { done.end < next.start }
    }

    invariant every instant: Int {
      any_holds(short, instant)
        == (any_holds(@stretches[..index], instant) and @holds_briefly(length, deadline, instant))
    }

    proof short_stretch_is_held_briefly(self, index, length, deadline)
    if stretch.is_short(length, deadline) { short.push(stretch) } else { others.push(stretch) }
  }

  @stretches = others
  SpanSet { stretches: short }
}

proof fn short_stretch_is_held_briefly(
  set: SpanSet,
  index: Int,
  length: Duration,
  deadline: Moment?,
) {
  require 0 <= index < set.stretches.size

  claim every instant: Int {
    if set.stretches[index].holds(instant) {
      set.holds_briefly(length, deadline, instant)
        == set.stretches[index].is_short(length, deadline)
    }
  }

  stretch = set.stretches[index]
  prove not set.holds(stretch.start.micros() - 1) and not set.holds(stretch.end.micros())
}

// Whether `run` is inside `period`, and the set has all of it.
pub spec fn SpanSet.has_run(self, run: Span, period: Span) -> Bool {
  period.start <= run.start
    and run.end <= period.end
    and every instant in run.start.micros()..run.end.micros() { @holds(instant) }
}

pub spec fn SpanSet.is_longest_run(self, length: Duration, period: Span) -> Bool {
  (any run: Span { @has_run(run, period) and run.length() == length }) and every run: Span {
    if @has_run(run, period) { run.length() <= length }
  }
}

pub data Coverage { total: Duration, longest: Duration }

// Measures the set's time within `period`, and its longest unbroken stretch there.
pub fn SpanSet.coverage(self, period: Span) -> Coverage {
  claim result.total.micros() == period.instants().count(instant => @holds(instant))
  claim @is_longest_run(result.longest, period)

  spec var best = Span { start: period.start, end: period.start }
  var total = 0s, longest = 0s
  spec var reached = period.start.micros()
  first = @stretches.partition_point(stretch => stretch.end <= period.start)
  for index in first..@stretches.size {
    invariant period.start.micros() <= reached <= period.end.micros()
    invariant reached
      == if index == first {
        period.start.micros()
      } else {
        min(@stretches[index - 1].end, period.end).micros()
      }

    invariant total.micros()
      == range_list(period.start.micros(), reached).count(instant => @holds(instant))
    invariant @has_run(best, period) and best.length() == longest
    invariant every done in first..index { overlap(@stretches[done], period) <= longest }

    stretch = @stretches[index]
    if stretch.start >= period.end { break }
    length = min(stretch.end, period.end) - max(stretch.start, period.start)
    spec from = max(stretch.start, period.start).micros()
    spec to = min(stretch.end, period.end).micros()
    prove every instant in reached..from { not @holds(instant) }
    prove every instant in from..to { @holds(instant) }
    prove range_list(reached, from).count(instant => @holds(instant)) == 0
    prove range_list(from, to).count(instant => @holds(instant)) == to - from
    spec reached = to
    spec best = if length > longest {
      Span { start: max(stretch.start, period.start), end: min(stretch.end, period.end) }
    } else {
      best
    }

    total += length
    longest = max(longest, length)
  }

  prove every instant in reached..period.end.micros() { not @holds(instant) }
  prove every stretch in @stretches { overlap(stretch, period) <= longest }
  prove every run: Span {
    if @has_run(run, period) { run.length() <= longest }
  } by {
    run_is_in_one_stretch(self, run, period)
  }

  Coverage { total, longest }
}

spec fn overlap(a: Span, b: Span) -> Duration { min(a.end, b.end) - max(a.start, b.start) }

proof fn run_is_in_one_stretch(set: SpanSet, run: Span, period: Span) {
  claim if set.has_run(run, period) and run.start < run.end {
    any stretch in set.stretches { stretch.start <= run.start and run.end <= stretch.end }
  }

  // A run can't cross a stretch's end, since the set lacks that instant.
  prove every stretch in set.stretches { not set.holds(stretch.end.micros()) }
}

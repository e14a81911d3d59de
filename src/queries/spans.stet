// Spans of time, and how much of a period some of them cover.
pub module

// A span includes its start but not its end.
pub data Span { start: Moment, end: Moment } where start <= end

pub fn Span.has(self, at: Moment) -> Bool { @start <= at < @end }

pub fn Span.length(self) -> Duration { @end - @start }

// A set of instants, kept as its unbroken stretches, in order.
pub type SpanSet { stretches: List<Span> }

// Spans that overlap or touch become one stretch.
pub fn SpanSet.of(spans: [Span]) -> SpanSet {
  var stretches = List<Span>()
  for span in spans.sorted_by(span => span.start) {
    if edit stretches.last() is some(latest) and span.start <= latest.end {
      latest.end = max(latest.end, span.end)
    } else {
      stretches.push(span)
    }
  }

  SpanSet { stretches }
}

pub data Coverage { total: Duration, longest: Duration }

// Measures the set's time within `period`, and its longest unbroken stretch there.
pub fn SpanSet.coverage(self, period: Span) -> Coverage {
  var total = 0s, longest = 0s
  first = @stretches.partition_point(stretch => stretch.end <= period.start)
  for stretch in @stretches[first..] {
    if stretch.start >= period.end { break }
    length = min(stretch.end, period.end) - max(stretch.start, period.start)
    total += length
    longest = max(longest, length)
  }

  Coverage { total, longest }
}

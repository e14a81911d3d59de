type Second = Int where 0 <= it <= 15

fn span_between(one: Second, other: Second) -> Span {
  Span { start: Moment.from_seconds(min(one, other)), end: Moment.from_seconds(max(one, other)) }
}

test "spans that overlap or touch are one stretch, which the period cuts short" {
  set = SpanSet.of([span_between(8, 9), span_between(3, 6), span_between(1, 3), span_between(4, 5)])
  expect set.coverage(span_between(0, 15)) == Coverage { total: 6s, longest: 5s }
  expect set.coverage(span_between(4, 9)) == Coverage { total: 3s, longest: 2s }
  expect set.coverage(span_between(6, 8)) == Coverage { total: 0s, longest: 0s }
}

test "coverage matches a walk through the period, a second at a time" (
  ends: List<(Second, Second)>,
  one: Second,
  other: Second,
) {
  var total = 0s, longest = 0s, run = 0s
  for second in min(one, other)..max(one, other) {
    if ends.any(((a, b)) => min(a, b) <= second < max(a, b)) {
      total += 1s
      run += 1s
      longest = max(longest, run)
    } else {
      run = 0s
    }
  }

  set = SpanSet.of(ends.map(((a, b)) => span_between(a, b)))
  expect set.coverage(span_between(one, other)) == Coverage { total, longest }
}

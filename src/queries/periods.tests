fn hours(count: Int) -> Moment { Moment.epoch() + 1h * count }

test "a period is cut at each midnight, before 1970 too" {
  expect Period.new(hours(-30), none, hours(1), :day).parts == [
    Span { start: hours(-30), end: hours(-24) },
    Span { start: hours(-24), end: hours(0) },
    Span { start: hours(0), end: hours(1) },
  ]
}

test "a period may have 10,000 parts, counting short ones, and none after now" {
  expect Period.new(hours(0), hours(20_000), hours(10_000), :hour).parts.size == 10_000
  expect Period.new(hours(0), none, hours(10_000) + 1us, :hour) fails :too_many_parts
  expect Period.new(hours(1) - 1us, none, hours(10_000) + 1us, :hour) fails :too_many_parts
}

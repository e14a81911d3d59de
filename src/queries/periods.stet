// The period that `downtime` is asked about, and the parts that it's cut into.
pub module

import ./spans { Span }

const max_parts = 10_000

pub table Unit | length: Duration {
  day          | 24h
  hour         | 1h
}

pub table BadPeriod | message: LogLine {
  empty             | "--from has to be before --until, and before now"
  too_many_parts    | "--by would cut the period into more than 10,000 parts"
}

pub type Period { pub readonly whole: Span, pub readonly by: Unit?, pub readonly parts: List<Span> }
  // The parts have no gap or overlap, so each instant of the period is in just one.
  claim are_consecutive(@parts, @whole.start, @whole.end)

spec fn are_consecutive(parts: [Span], start: Moment, end: Moment) -> Bool {
  if parts.is_empty() { return start == end }
  parts[0].start == start
    and parts[parts.size - 1].end == end
    and (every part in parts { part.start < part.end })
    and every index in 1..parts.size { parts[index - 1].end == parts[index].start }
}

// The period ends at `until`, or now if that's sooner. Without `by`, it's all one part.
pub fn Period.new(from: Moment, until: Moment?, now: Moment, by: Unit?) -> Period {
  end = min(until else now, now)
  if from >= end { fail BadPeriod.empty }

  var parts = List<Span>(), start = from
  while start < end {
    if parts.size == max_parts { fail BadPeriod.too_many_parts }
    cut = if by is some(unit) { min(start.round_down(unit.length) + unit.length, end) } else { end }
    parts.push(Span { start, end: cut })
    start = cut
  }

  Period { whole: Span { start: from, end }, by, parts }
}

// The collector's input, which has one report on each line: `TIME PORT KIND`.
import time
import unicode
import /src/ports/events { Event, Kind }

pub table Problem | message: Str {
  bad_shape       | "expected TIME PORT KIND"
  bad_time        | "expected a time such as 2027-01-07T14:05:00.250Z"
  bad_port        | "the port's name isn't printable text"
  bad_kind        | "expected break, recovery, framing, parity or overrun"
}

pub fn parse_report(line: [u8]) -> Event {
  // A feeder can't pass a break off as closed at restart.
  claim if succeeds { result.kind is not :restart }

  [stamp, name, word] = line.words().list() else fail Problem.bad_shape
  at = time.parse(stamp) else fail Problem.bad_time
  port = name.utf8() else fail Problem.bad_port
  if port.chars.any(
    c => c.is_space() or c.is_unsafe_to_print() or unicode.is_default_ignorable(c)
  ) {
    fail Problem.bad_port
  }

  // No kind's word begins with another's, so a line that was cut short is always refused.
  kind = Kind.all.first_where(known => known.word.bytes == word) else fail Problem.bad_kind
  if kind is :restart { fail Problem.bad_kind }

  Event { at, port, kind }
}

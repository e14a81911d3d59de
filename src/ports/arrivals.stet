// The rules that only new reports obey. Replay skips them, since a ledger from an earlier build may
// hold a report that they'd refuse, and has to keep its events. The rules that every event obeys
// are in port_state.stet.
pub module

import ./events { Event }
import ./port_state { PortState }

// A clock that says an earlier time has never been set. So a break with an earlier date is refused,
// and the collector's own clock isn't believed until then.
const start_of_2001 = Moment.from_seconds(978_307_200)

// How far a break or a recovery may be dated after the collector's clock.
const max_lead = 24h

pub table ArrivalRefusal | message: Str {
  before_2001            | "the time is before 2001"
  far_ahead              | "the time is over a day ahead"
  repeated_recovery      | "this recovery is already recorded"
}

// Returns why an event that arrived at `now` is refused, if it is.
pub fn refusal(event: Event, now: Moment, ports: Map<Text, PortState>) -> ArrivalRefusal? {
  if is_dated_too_early(event) { return :before_2001 }
  if is_dated_too_late(event, now) { return :far_ahead }
  if is_repeated_recovery(event, ports) { return :repeated_recovery }
  none
}

fn is_dated_too_early(event: Event) -> Bool {
  event.kind is :line_break and event.at < start_of_2001
}

fn is_dated_too_late(event: Event, now: Moment) -> Bool {
  is_clock_set = now >= start_of_2001
  event.kind is :line_break | :recovery and is_clock_set and event.at > now + max_lead
}

// Whether it's a recovery that's already recorded, and too early for its port's open break.
fn is_repeated_recovery(event: Event, ports: Map<Text, PortState>) -> Bool {
  event.kind is :recovery
    and ports.get(event.port) is some(state)
    and state.open_since is some(start)
    and event.at < start
    and state.recoveries.has(event.at)
}

// What a list of events means, in the spec's terms. Only claims use these, and they share no code
// with the rules that they judge.
pub module

import ./events { Event }
import ./port_state { Closing }

// The start of the port's latest break, unless a recovery or a restart came after it.
pub spec fn down_since(history: [Event], name: Str) -> Moment? {
  last = history.last() else return none
  if last.port == name and last.kind is :line_break { return last.at }
  if last.port == name and last.kind is :recovery | :restart { return none }
  down_since(history[..history.size - 1], name)
}

// How a break was closed: by the first recovery or restart on its port that came while it was open.
pub spec fn closing_of(history: [Event], name: Str, start: Moment) -> Closing? {
  last = history.last() else return none
  earlier = history[..history.size - 1]
  if closing_of(earlier, name, start) is some(closing) { return closing }
  if last.port != name or down_since(earlier, name) != start { return none }
  if last.kind is not :recovery | :restart { return none }

  Closing {
    end: if last.at < start { start } else { last.at },
    closer: if last.kind is :restart { :restart } else { :recovery },
    was_clock_behind: last.at < start,
  }
}

pub spec fn has_break(history: [Event], name: Str, start: Moment) -> Bool {
  history.any(event => event.kind is :line_break and event.port == name and event.at == start)
}

// Any event may be recorded, unless it would count a break twice, open a second or close none.
pub spec fn may_follow(history: [Event], event: Event) -> Bool {
  match event.kind {
    :line_break =>
      down_since(history, event.port) is none and not has_break(history, event.port, event.at)
    :recovery | :restart => down_since(history, event.port) is not none
    :framing | :parity | :overrun => true
  }
}

pub spec fn is_before_2001(at: Moment) -> Bool { at < Moment.from_seconds(978_307_200) }

// A clock that's before 2001 is unset, so nothing is ahead of it.
pub spec fn is_far_ahead(at: Moment, now: Moment) -> Bool {
  not is_before_2001(now) and at - now > 24h
}

// A new event has more rules, which a saved one needn't obey. A break can't be dated before 2001,
// and neither it nor a recovery far ahead of the clock. Nor can it repeat a recovery that's dated
// before its port's open break.
pub spec fn may_arrive(history: [Event], event: Event, now: Moment) -> Bool {
  if event.kind is :line_break and is_before_2001(event.at) { return false }
  if event.kind is :line_break | :recovery and is_far_ahead(event.at, now) { return false }

  is_early = down_since(history, event.port) is some(start) and event.at < start
  may_follow(history, event) and not (event.kind is :recovery and is_early and history.has(event))
}

// Whether `event` isn't a recovery that's already recorded, or leaves every break that began after
// its time as it was.
pub spec fn spares_later_breaks(history: [Event], event: Event) -> Bool {
  every start: Moment {
    if event.kind is :recovery and history.has(event) and event.at < start {
      closing_of(history + [event], event.port, start) == closing_of(history, event.port, start)
    }
  }
}

pub spec fn is_lawful(history: [Event]) -> Bool {
  every index in 0..history.size { may_follow(history[..index], history[index]) }
}

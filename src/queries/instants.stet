// What a port is at an instant, in the spec's terms. Only claims use these, and they share no code
// with the timelines that they judge. An instant is a number of microseconds since 1970.
pub module

import /src/ports/port_state { PortState }

pub spec fn is_down(state: PortState, instant: Int) -> Bool {
  (state.open_since is some(since) and since.micros() <= instant)
    or any start, closing in state.closed {
      closing.closer is :recovery
        and not closing.was_clock_behind
        and start.micros() <= instant < closing.end.micros()
    }
}

// Whether the instant is in an outage that's shorter than `length`: the port is down, but wasn't at
// two instants on either side, which have less than `length` between them. An outage that's still
// open has no such instant after it.
pub spec fn is_in_blip(state: PortState, length: Duration, instant: Int) -> Bool {
  is_down(state, instant) and any before: Int, after: Int {
    before < instant < after
      and after - (before + 1) < length.micros()
      and not is_down(state, before)
      and not is_down(state, after)
  }
}

pub spec fn counts_as_down(state: PortState, ignore_under: Duration, instant: Int) -> Bool {
  is_down(state, instant) and not is_in_blip(state, ignore_under, instant)
}

// Whether another break began after `start`, and no later than the instant.
pub spec fn has_dropped_again(state: PortState, start: Moment, instant: Int) -> Bool {
  any next: Moment {
    state.has_break(next) and start < next and next.micros() <= instant
  }
}

// Whether the instant is in a break that was closed at restart, and before the port's next break.
pub spec fn is_in_doubt(state: PortState, instant: Int) -> Bool {
  any start, closing in state.closed {
    closing.closer is :restart
      and start.micros() <= instant < closing.end.micros()
      and not has_dropped_again(state, start, instant)
  }
}

pub spec fn is_unknown(state: PortState, instant: Int) -> Bool {
  not is_down(state, instant) and is_in_doubt(state, instant)
}

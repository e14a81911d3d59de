// The state of every port, which follows from the events that were recorded.
pub module

import ./arrivals
import ./events { Event, Kind }
import ./histories { closing_of, down_since, has_break, is_lawful, may_arrive, may_follow }
import ./port_state { PortState }

pub type Rack {
  pub readonly ports: Map<Text, PortState> = Map(),
  pub readonly report_count: Size = 0,  // the events that ports reported, which leaves out restarts
  pub readonly history: ProofOnly<List<Event>> = proof_only([]),
}
  // Each port's counts equal the events recorded for it.
  claim every name: Text { is_tally(state_of(@ports, name), name, @history) }

  claim @report_count == @history.count(event => event.kind is not :restart)

  // The breaks, open and closed, are just the ones that the events give. So replaying the same
  // events gives the same breaks.
  claim every name: Text {
    state_of(@ports, name).open_since == down_since(@history, name)
  }
  claim every name: Text, start: Moment {
    state_of(@ports, name).closed.get(start) == closing_of(@history, name, start)
  }

  // No break that was recorded is ever lost, and none appears that wasn't.
  claim every name: Text, start: Moment {
    state_of(@ports, name).has_break(start) == has_break(@history, name, start)
  }

  // A port remembers each recovery that was recorded for it, and no other.
  claim every name: Text, at: Moment {
    state_of(@ports, name).recoveries.holds(at)
      == @history.has(Event { at, port: name, kind: :recovery })
  }

  claim is_lawful(@history)

  // No break is recorded twice.
  claim every event in @history {
    if event.kind is :line_break { @history.count(other => other == event) == 1 }
  }

spec fn state_of(ports: Map<Text, PortState>, name: Str) -> PortState {
  ports.get(name) else PortState.new()
}

spec fn recorded(history: [Event], name: Str, kind: Kind) -> Int {
  history.count(event => event.port == name and event.kind == kind)
}

spec fn is_tally(state: PortState, name: Str, history: [Event]) -> Bool {
  state.counts.breaks == recorded(history, name, :line_break)
    and state.counts.framing == recorded(history, name, :framing)
    and state.counts.parity == recorded(history, name, :parity)
    and state.counts.overruns == recorded(history, name, :overrun)
    and state.closed.size == recorded(history, name, :recovery) + recorded(history, name, :restart)
}

pub fn Rack.new() -> Rack {
  claim result.history.is_empty()

  Rack {}
}

pub fn Rack.record(edit self, event: Event) {
  claim fails == (state_of(old @ports, event.port).refusal(event.kind, event.at) is not none)
  claim succeeds == may_follow(old @history, event)
  claim if fails { identical(self, old self) } else { @history == old @history + [event] }
  claim every name: Text {
    name == event.port or identical(@ports.get(name), (old @ports).get(name))
  }

  if edit @ports.get(event.port) is some(state) {
    state.record(event.kind, event.at)
  } else {
    // A port is only listed once it has had an event that wasn't refused.
    var state = PortState.new()
    state.record(event.kind, event.at)
    @ports[event.port] = state
  }

  if event.kind is not :restart { @report_count += 1 }
  @history = proof_only(@history + [event])
}

// Records an event that arrived at `now`, unless the rules for new reports refuse it. Replay calls
// `record` instead.
pub fn Rack.admit(edit self, event: Event, now: Moment) {
  claim succeeds == may_arrive(old @history, event, now)
  claim if fails { identical(self, old self) } else { @history == old @history + [event] }

  if arrivals.refusal(event, now, @ports) is some(refusal) { fail refusal }
  @record(event)
}

pub spec fn Rack.is_settled(self) -> Bool {
  every _, state in @ports { state.open_since is none }
}

pub spec fn is_closed_at_restart(
  ports: Map<Text, PortState>,
  name: Str,
  start: Moment,
  now: Moment,
) -> Bool {
  state_of(ports, name).closed.get(start) is some(closing)
    and closing.closer is :restart
    and closing.end == max(start, now)
}

// Closes every open break as closed at restart, and returns the events that did so.
pub fn Rack.settle(edit self, now: Moment) -> List<Event> {
  claim @is_settled()
  claim @history == old @history + result
  claim every event in result { event.kind is :restart and event.at == now }

  // Each break that was open is now closed, and marked as closed at restart.
  claim every name: Text {
    if down_since(old @history, name) is some(start) {
      is_closed_at_restart(@ports, name, start, now)
    }
  }

  var closings = List<Event>()
  names = @ports.keys()
  for index, name in names {
    invariant @history == old @history + closings
    invariant every event in closings { event.kind is :restart and event.at == now }
    invariant every other, state in @ports { state.open_since is none or names[index..].has(other) }
    invariant every other: Text {
      if down_since(old @history, other) is some(start) {
        state_of(@ports, other).open_since == start
          or is_closed_at_restart(@ports, other, start, now)
      }
    }

    if @ports[name].open_since is none { continue }
    event = Event { at: now, port: name, kind: :restart }
    @record(event) catch _ { panic("an open break can always be closed") }
    closings.push(event)
  }

  closings
}

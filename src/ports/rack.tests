import ./port_state { Counts }

fn event(second: Int, port: Str, kind: Kind) -> Event {
  Event { at: Moment.from_seconds(second), port, kind }
}

test "each port has its own counts and its own break" {
  var rack = Rack.new()
  rack.record(event(1, "a", :line_break))
  rack.record(event(1, "b", :line_break))
  rack.record(event(2, "b", :parity))
  rack.record(event(3, "a", :recovery))
  expect rack.ports["a"].counts == Counts { breaks: 1 } and rack.ports["a"].open_since is none
  expect rack.ports["b"].counts == Counts { breaks: 1, parity: 1 }
  expect rack.ports["b"].open_since == Moment.from_seconds(1)
}

test "a refused event doesn't add its port" {
  var rack = Rack.new()
  expect rack.record(event(1, "a", :recovery)) fails :nothing_open
  expect rack.ports.is_empty()
}

test "a restart's time isn't taken for a recovery's" {
  var rack = Rack.new()
  rack.admit(event(1, "a", :line_break))
  _ = rack.settle(Moment.from_seconds(2))
  rack.admit(event(3, "a", :line_break))
  rack.admit(event(2, "a", :recovery))
  expect rack.ports["a"].open_since is none
}

test "a restart closes a later break, even at the time of a recorded recovery" {
  var rack = Rack.new()
  rack.admit(event(1, "a", :line_break))
  rack.admit(event(2, "a", :recovery))
  rack.admit(event(3, "a", :line_break))
  expect rack.admit(event(2, "a", :recovery)) fails :repeated_recovery
  expect rack.settle(Moment.from_seconds(2)) == [event(2, "a", :restart)]
}

test "settling closes just the open breaks, and only the first time" {
  var rack = Rack.new()
  for port in ["a", "b", "c"] { rack.record(event(1, port, :line_break)) }
  rack.record(event(2, "b", :recovery))
  expect rack.settle(Moment.from_seconds(9)) == [event(9, "a", :restart), event(9, "c", :restart)]
  expect rack.settle(Moment.from_seconds(10)).is_empty()
  expect rack.ports.all((_, state) => state.closed.size == 1)
}

import ./port_state { Counts }

// Counts from the first instant of 2001.
fn moment(second: Int) -> Moment { Moment.from_seconds(978_307_200 + second) }

fn event(second: Int, port: Str, kind: Kind) -> Event { Event { at: moment(second), port, kind } }

test "each port has its own counts and its own break" {
  var rack = Rack.new()
  rack.record(event(1, "a", :line_break))
  rack.record(event(1, "b", :line_break))
  rack.record(event(2, "b", :parity))
  rack.record(event(3, "a", :recovery))
  expect rack.ports["a"].counts == Counts { breaks: 1 } and rack.ports["a"].open_since is none
  expect rack.ports["b"].counts == Counts { breaks: 1, parity: 1 }
  expect rack.ports["b"].open_since == moment(1)
}

test "a refused event doesn't add its port" {
  var rack = Rack.new()
  expect rack.record(event(1, "a", :recovery)) fails :nothing_open
  expect rack.ports.is_empty()
}

test "a restart's time isn't taken for a recovery's" {
  var rack = Rack.new()
  rack.admit(event(1, "a", :line_break), moment(9))
  _ = rack.settle(moment(2))
  rack.admit(event(3, "a", :line_break), moment(9))
  rack.admit(event(2, "a", :recovery), moment(9))
  expect rack.ports["a"].open_since is none
}

test "a restart closes a later break, even at the time of a recorded recovery" {
  var rack = Rack.new()
  rack.admit(event(1, "a", :line_break), moment(9))
  rack.admit(event(2, "a", :recovery), moment(9))
  rack.admit(event(3, "a", :line_break), moment(9))
  expect rack.admit(event(2, "a", :recovery), moment(9)) fails :repeated_recovery
  expect rack.settle(moment(2)) == [event(2, "a", :restart)]
}

test "settling closes just the open breaks, and only the first time" {
  var rack = Rack.new()
  for port in ["a", "b", "c"] { rack.record(event(1, port, :line_break)) }
  rack.record(event(2, "b", :recovery))
  expect rack.settle(moment(9)) == [event(9, "a", :restart), event(9, "c", :restart)]
  expect rack.settle(moment(10)).is_empty()
  expect rack.ports.all((_, state) => state.closed.size == 1)
}

test "a clock is set from the first instant of 2001" {
  var rack = Rack.new()
  ahead = event(100_000, "a", :line_break)
  expect rack.admit(ahead, moment(0)) fails :far_ahead
  rack.admit(ahead, moment(0) - 1us)
}

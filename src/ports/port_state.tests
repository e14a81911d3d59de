fn second(count: Int) -> Moment { Moment.from_seconds(count) }

fn with_open_break(start: Int) -> PortState {
  var state = PortState.new()
  state.record(:line_break, second(start))
  state
}

test "a recovery closes the break, once" {
  var state = with_open_break(10)
  state.record(:recovery, second(25))
  expect state.record(:recovery, second(26)) fails :nothing_open
  expect state.record(:restart, second(27)) fails :nothing_open
  expect state.closed.get(second(10))
    == Closing { end: second(25), closer: :recovery, was_clock_behind: false }
  expect state.counts == Counts { breaks: 1 }
}

test "a second break can't open while the first is open" {
  var state = with_open_break(10)
  expect state.record(:line_break, second(11)) fails :already_open
  expect state.open_since == second(10)
}

test "a break that's sent again isn't counted again, whether it's open or closed" {
  var state = with_open_break(10)
  expect state.record(:line_break, second(10)) fails :repeated_break
  state.record(each(:recovery, :restart), second(20))
  expect state.record(:line_break, second(10)) fails :repeated_break
  expect state.counts == Counts { breaks: 1 }
}

test "a break may end at the instant that it starts" {
  var state = with_open_break(10)
  state.record(:recovery, second(10))
  expect state.closed.get(second(10))
    == Closing { end: second(10), closer: :recovery, was_clock_behind: false }
}

test "a break that's dated far in the future doesn't block the port" {
  start = 200_000_000_000
  var state = with_open_break(start)
  state.record(:recovery, second(20))
  state.record(:line_break, second(30))
  expect state.closed.get(second(start))
    == Closing { end: second(start), closer: :recovery, was_clock_behind: true }
  expect state.open_since == second(30)
}

test "other errors all count, even at one instant and during a break" {
  var state = with_open_break(10)
  for kind in [Kind.parity, :parity, :parity, :framing, :framing, :overrun] {
    state.record(kind, second(11))
  }

  expect state.counts == Counts { breaks: 1, framing: 2, parity: 3, overruns: 1 }
  expect state.open_since == second(10)
}

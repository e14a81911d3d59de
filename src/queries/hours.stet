// What happened during a given hour.
pub module

import time
import /src/ports/events { Event }
import /src/ports/port_state { PortState }
import /src/ports/rack { Rack }
import ./listings
import ./port_filters { PortFilter }

// Sixty minutes, which include their start but not their end.
pub data Hour { start: Moment }

pub Hour is Shown {
  fn text(self) -> Text { "{@start}" }
}

pub Hour is FromText {
  misfit = "must be an hour such as 2027-01-07T14, or a time such as 2027-01-07T14:30:00+01:00"

  fn read(text: Str) -> Hour? {
    start = time.parse(text) else time.parse("{text}:00:00Z")
    Hour { start: try start }
  }
}

fn Hour.has(self, at: Moment) -> Bool { @start <= at < @start + 1h }

pub type Story { hour: Hour, events: List<Event> }

pub fn Story.new(hour: Hour) -> Story { Story { hour, events: [] } }

pub fn Story.add(edit self, event: Event) {
  if @hour.has(event.at) { @events.push(event) }
}

// Lists the ports that were down as the hour began, and then its events in order of time. A port
// that's down for the whole hour has no event in it, and would otherwise look healthy.
pub fn Story.text(self, rack: Rack, filter: PortFilter) -> Text {
  start = @hour.start
  var down = List<(Moment, Text)>()
  for port, state in rack.ports {
    if filter.keeps(port) and start_of_break_at(state, start) is some(since) {
      down.push((since, port))
    }
  }

  var story = ""
  for (since, port) in down.sorted() { story.add("{start} {port} down since {since}\n") }
  for event in @events.sorted_by(event => event.at) { story.add("{listings.event_line(event)}\n") }
  story
}

// Returns the start of the break that the port was in at `at`, or of the latest if several overlap.
fn start_of_break_at(state: PortState, at: Moment) -> Moment? {
  var starts = state.break_starts()
  starts.retain(start => start < at)
  latest = try starts.max()

  starts.retain(start => {
    closing = state.closed.get(start) else return true

    // A restart doesn't say when the line came back, but a later break shows that it had.
    at <= closing.end and (closing.closer is :recovery or start == latest)
  })

  starts.max()
}

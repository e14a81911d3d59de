// What happened during a given hour.
pub module

import time
import /src/ports/events { Event }
import /src/ports/rack { Rack }
import ./listings { Break }

// Sixty minutes, which include their start but not their end.
pub data Hour { start: Moment }

pub Hour is Shown {
  fn text(self) -> Text { "{@start}" }
}

pub Hour is FromText {
  misfit = "must be an hour such as 2027-01-07T14, or a time such as 2027-01-07T14:30:00+01:00"

  fn read(text: Str) -> Hour? {
    start = time.parse(text) else time.parse("{text}:00:00Z")
    Hour { start: try start }
  }
}

pub fn Hour.has(self, at: Moment) -> Bool { @start <= at < @start + 1h }

// Lists the breaks that the hour began with, and then its `events` in order of time. A port that's
// down for the whole hour has no event in it, and would otherwise look healthy.
pub fn Hour.story(self, rack: Rack, chosen: Str?, events: [Event]) -> Text {
  var story = ""
  for earlier in listings.breaks_of(rack, chosen) {
    if was_down_at(earlier, @start) {
      story.add("{@start} {earlier.port} down since {earlier.start}\n")
    }
  }

  for event in events.sorted_by(event => event.at) { story.add("{listings.event_line(event)}\n") }
  story
}

fn was_down_at(earlier: Break, at: Moment) -> Bool {
  if earlier.closing is some(closing) and closing.end < at { return false }
  earlier.start < at
}

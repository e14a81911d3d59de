// Answers each question, by replaying the ledger and printing what it shows.
pub module

import io
import system
import /src/ledger/ledger
import /src/ports/events { Event }
import /src/ports/rack { Rack }
import ./downtime { Downtime }
import ./hours { Hour, Story }
import ./listings
import ./port_filters { PortFilter }
import ./trends { Trend }

// The events are printed as they're replayed, since there may be too many to hold.
pub fn print_events(folder: Path, filter: PortFilter) {
  ledger.refuse_if_damaged(folder)
  io.with_stdout(add => {
    // A replay can't be stopped from inside, so a failed write is held until it ends.
    var write_failure: io.Error? = none
    _ = replay(folder, filter, event => {
      if write_failure is none {
        add("{listings.event_line(event)}\n") catch e { write_failure = e }
      }
    })

    if write_failure is some(e) { fail e }
  })
}

pub fn print_counts(folder: Path, filter: PortFilter) {
  rack = replay(folder, filter, _ => {})
  print(listings.counts_table(rack, filter))
}

pub fn print_breaks(folder: Path, filter: PortFilter) {
  rack = replay(folder, filter, _ => {})
  print(listings.breaks_table(rack, filter))
}

pub fn print_hour(folder: Path, hour: Hour, filter: PortFilter) {
  var story = Story.new(hour)
  rack = replay(folder, filter, event => story.add(event))
  print(story.text(rack, filter))
}

pub fn print_worsening(folder: Path, take trend: Trend) {
  _ = ledger.read(folder, event => trend.add(event))
  print(trend.worsening_table())
}

pub fn print_downtime(folder: Path, take downtime: Downtime, filter: PortFilter) {
  rack = replay(folder, filter, event => downtime.add(event))
  io.with_stdout(add => downtime.write_table(rack, filter, add))
}

// Visits the events that `filter` keeps, and returns the state of every port. A port that never
// reported may be healthy or mistyped, so it gets a notice, and the question is still answered.
fn replay(folder: Path, filter: PortFilter, visit: fn(Event)) -> Rack {
  rack = ledger.read(folder, event => if filter.keeps(event.port) { visit(event) })
  if filter.port is some(name) and not rack.ports.has(name) {
    Log.line("line-ledger: the ledger has no port named {system.unquoted_line(name)}")
  }

  rack
}

fn print(text: Str) { io.with_stdout(add => add(text)) }

// Lists what the ledger holds: its events, each port's counts, and the breaks.
import time
import unicode
import /src/ports/events { Event }
import /src/ports/port_state { Closing }
import /src/ports/rack { Rack }
import ./port_filters { PortFilter }

// This is the form that the collector reads.
pub fn event_line(event: Event) -> Text { "{event.at} {event.port} {event.kind.word}" }

pub fn counts_table(rack: Rack, filter: PortFilter) -> Text {
  var rows: List<List<Text>> = [["port", "breaks", "framing", "parity", "overruns", "down since"]]
  for port in filter.names_in(rack) {
    state = rack.ports[port]
    rows.push([
      port,
      "{state.counts.breaks}",
      "{state.counts.framing}",
      "{state.counts.parity}",
      "{state.counts.overruns}",
      state.open_since.map(start => "{start}") else "-",
    ])
  }

  unicode.format_table(rows, [:left, :right, :right, :right, :right])
}

data Break { port: Text, start: Moment, closing: Closing? }

// Returns the breaks, open ones too, in order of their starts.
fn breaks_of(rack: Rack, filter: PortFilter) -> List<Break> {
  var breaks = List<Break>()
  for port, state in rack.ports {
    if not filter.keeps(port) { continue }
    for start, closing in state.closed { breaks.push(Break { port, start, closing }) }
    if state.open_since is some(start) { breaks.push(Break { port, start, closing: none }) }
  }

  breaks.sort_by(each_break => (each_break.start, each_break.port[..]))
  breaks
}

pub fn breaks_table(rack: Rack, filter: PortFilter) -> Text {
  var rows: List<List<Text>> = [["port", "start", "end", "lasted", "closed by"]]
  for each_break in breaks_of(rack, filter) { rows.push(break_row(each_break)) }
  unicode.format_table(rows, [:left, :left, :left, :right])
}

fn break_row(shown: Break) -> List<Text> {
  // A length is only given where both of its ends are times that the port reported.
  claim result[3] == "-"
    or result[3] == "unknown"
    or (shown.closing is some(known) and known.closer is :recovery and not known.was_clock_behind)

  closing = shown.closing else return [shown.port, "{shown.start}", "-", "-", "open"]
  lasted: Text = if closing.gives_length() {
    time.format_duration(closing.end - shown.start)
  } else {
    "unknown"
  }

  [shown.port, "{shown.start}", "{closing.end}", lasted, closing.closer.name]
}

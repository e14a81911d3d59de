// How long each port was down over a period.
pub module

import printf
import time
import unicode
import /src/ports/events { Event }
import /src/ports/rack { Rack }
import ./layouts { Layout }
import ./percents { Percent }
import ./periods { Period }
import ./port_filters { PortFilter }
import ./spans { Span }
import ./timelines { LineError, Summary, Timeline }

pub type Downtime {
  period: Period,
  below: Percent?,
  ignore_under: Duration,
  errors: Map<Text, List<LineError>>,
}

pub fn Downtime.new(take period: Period, below: Percent?, ignore_under: Duration) -> Downtime {
  Downtime { period, below, ignore_under, errors: Map() }
}

// The rack has the breaks, but not the times of the other errors, so those are kept from replay.
pub fn Downtime.add(edit self, event: Event) {
  if event.kind.is_error and @period.whole.has(event.at) {
    @errors.get_or_insert(event.port, []).push(LineError { at: event.at, kind: event.kind })
  }
}

pub fn Downtime.write_table<E>(take self, rack: Rack, filter: PortFilter, write: fn([u8]) fails E) {
  ports = @take_ports(rack, filter)
  columns = Column.all.filter(column => column is not :from or @period.by is not none)
  headings = columns.map(column => "{column.name}")

  // There may be too many rows to hold, so each part's are made twice: to measure, and to print.
  var layout = Layout.new(columns.map(column => column.align))
  layout.fit(headings)
  for part in @period.parts {
    for row in ranked_rows(ports, part, @below) { layout.fit(row.cells(columns)) }
  }

  write(layout.line(headings))
  for part in @period.parts {
    for row in ranked_rows(ports, part, @below) { write(layout.line(row.cells(columns))) }
  }
}

data Port { label: Text, timeline: Timeline }

// Returns the ports in order of name. The errors that were gathered move to their timelines.
fn Downtime.take_ports(edit self, rack: Rack, filter: PortFilter) -> List<Port> {
  var ports = List<Port>()
  for name in filter.names_in(rack) {
    timeline = Timeline.new(rack.ports[name], @errors.swap_remove(name) else [], @ignore_under)

    // Replay doesn't check names, so a forged one mustn't be able to break the table.
    ports.push(Port { label: printf.replace_control_chars(name), timeline })
  }

  ports
}

data Row { from: Moment, port: Str, up: Percent, summary: Summary }

// The most time lost comes first, and then the most errors. Ties keep the order of `ports`.
fn ranked_rows(ports: [Port], part: Span, below: Percent?) -> List<Row> {
  var rows = List<Row>()
  for port in ports {
    summary = port.timeline.summary(part)
    up = Percent.share(part.length() - summary.lost(), part.length())
    if below is some(target) and up.thousandths >= target.thousandths { continue }
    rows.push(Row { from: part.start, port: port.label, up, summary })
  }

  rows.sort_by(row => (-row.summary.lost(), -row.summary.error_count()))
  rows
}

// A column's name is its heading.
table Column | align: unicode.Align {
  from       | :left  // only with --by
  port       | :left
  up         | :right
  down       | :right
  unknown    | :right
  longest    | :right
  breaks     | :right
  framing    | :right
  parity     | :right
  overruns   | :right
}

fn Row.cells(self, columns: [Column]) -> List<Text> { columns.map(column => @cell(column)) }

fn Row.cell(self, column: Column) -> Text {
  match column {
    :from => "{@from}"
    :port => @port
    :up => "{@up}%"
    :down => time.format_duration(@summary.down)
    :unknown => time.format_duration(@summary.unknown)
    :longest => time.format_duration(@summary.longest)
    :breaks => "{@summary.counts.breaks}"
    :framing => "{@summary.counts.framing}"
    :parity => "{@summary.counts.parity}"
    :overruns => "{@summary.counts.overruns}"
  }
}

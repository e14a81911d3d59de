// How long each port was down over a period.
pub module

import time
import unicode
import /src/ports/events { Event }
import /src/ports/port_state { Counts }
import /src/ports/rack { Rack }
import ./percents { Percent }
import ./periods { Period }
import ./port_filters { PortFilter }
import ./spans { Span }
import ./timelines { LineError, Summary, Timeline }

const headings: List<Text> = [
  "port", "up", "down", "unknown", "longest", "breaks", "framing", "parity", "overruns",
]

const alignments = [:left] + List.filled(8, unicode.Align.right)

pub type Downtime {
  period: Period,
  below: Percent?,
  ignore_under: Duration,
  errors: Map<Text, List<LineError>>,
}

pub fn Downtime.new(take period: Period, below: Percent?, ignore_under: Duration) -> Downtime {
  Downtime { period, below, ignore_under, errors: Map() }
}

// The rack has the breaks, but not the times of the other errors, so those are kept from replay.
pub fn Downtime.add(edit self, event: Event) {
  if event.kind.is_error and @period.whole.has(event.at) {
    @errors.get_or_insert(event.port, []).push(LineError { at: event.at, kind: event.kind })
  }
}

pub fn Downtime.write_table<E>(take self, rack: Rack, filter: PortFilter, write: fn([u8]) fails E) {
  ports = filter.names_in(rack)
  var timelines = List<Timeline>()
  for port in ports {
    timelines.push(Timeline.new(rack.ports[port], @errors.swap_remove(port) else [], @ignore_under))
  }

  // There may be too many rows to hold, so each part's are made twice: to measure, and to print.
  var widest = @with_from("from", headings)
  for part in @period.parts {
    for row in @part_cells(ports, timelines, part) { widen(edit widest, row) }
  }

  write(@lined_up([@with_from("from", headings)], widest))
  for part in @period.parts {
    write(@lined_up(@part_cells(ports, timelines, part), widest))
  }
}

fn Downtime.part_cells(self, ports: [Text], timelines: [Timeline], part: Span) -> List<List<Text>> {
  from = "{part.start}"
  ranked_rows(timelines, part, @below)
    .map(row => @with_from(from, row.cells(ports[row.port_index])))
}

fn widen(edit widest: List<Text>, row: [Text]) {
  for column, cell in row {
    if unicode.display_width(cell) > unicode.display_width(widest[column]) { widest[column] = cell }
  }
}

// Formats some of the table's rows. The row of `widest` cells sets the columns, and is then
// dropped.
fn Downtime.lined_up(self, take rows: List<List<Text>>, widest: List<Text>) -> Text {
  rows.insert(0, widest)
  text = unicode.format_table(rows, @with_from(unicode.Align.left, alignments))
  text.cut('\n').1 else panic("each row ends with a line feed")
}

// Adds the first column's entry, if the table has a column for each part's start.
fn Downtime.with_from<T: Copy>(self, take from: T, take others: List<T>) -> List<T> {
  if @period.by is not none { others.insert(0, from) }
  others
}

data Row { port_index: Size, up: Percent, summary: Summary }

// The most time lost comes first, and then the most errors. Ties keep the order of `timelines`.
fn ranked_rows(timelines: [Timeline], period: Span, below: Percent?) -> List<Row> {
  var rows = List<Row>()
  for port_index, timeline in timelines {
    summary = timeline.summary(period)
    up = Percent.share(period.length() - summary.lost(), period.length())
    if below is some(target) and up.thousandths >= target.thousandths { continue }
    rows.push(Row { port_index, up, summary })
  }

  rows.sort_by(row => (-row.summary.lost(), -row.summary.error_count()))
  rows
}

fn Row.cells(self, port: Str) -> List<Text> {
  Counts { breaks, framing, parity, overruns } = @summary.counts
  [
    port,
    "{@up}%",
    time.format_duration(@summary.down),
    time.format_duration(@summary.unknown),
    time.format_duration(@summary.longest),
    "{breaks}",
    "{framing}",
    "{parity}",
    "{overruns}",
  ]
}

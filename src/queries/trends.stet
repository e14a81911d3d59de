// Which ports are getting worse: those with more errors in the latest window of time than in the
// window before it.
pub module

import unicode
import /src/ports/events { Event }
import ./times { Length }

data Errors { before: Size = 0, latest: Size = 0 }

pub type Trend { end: Moment, window: Length, by_port: Map<Text, Errors> }

// The latest window is the one that ends at `end`. A window includes its start but not its end.
pub fn Trend.new(end: Moment, window: Length) -> Trend { Trend { end, window, by_port: Map() } }

pub fn Trend.add(edit self, event: Event) {
  age = @end - event.at
  if not event.kind.is_error or age <= 0s or age - @window > @window { return }

  edit errors = @by_port.get_or_insert(event.port, Errors {})
  if age <= @window { errors.latest += 1 } else { errors.before += 1 }
}

// Lists the ports that got worse, with the largest rise first.
pub fn Trend.worsening_table(self) -> Text {
  var worse = @by_port.entry_list().filter(entry => entry.value.latest > entry.value.before)
  worse.sort_by(entry => (entry.value.before - entry.value.latest, entry.key[..]))

  var rows: List<List<Text>> = [["port", "before", "latest", "rise"]]
  for entry in worse {
    Errors { before, latest } = entry.value
    rows.push([entry.key, "{before}", "{latest}", "+{latest - before}"])
  }

  unicode.format_table(rows, [:left, :right, :right, :right])
}

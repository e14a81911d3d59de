// The times that a question takes on the command line.
pub module

import time

pub type Length = Duration where it > 0s, "must be longer than 0s"

// A time in RFC 3339, or a bare date, which means midnight UTC.
pub data Time { at: Moment }

pub Time is Shown {
  fn text(self) -> Text { "{@at}" }
}

const time_misfit = "must be a date such as 2027-01-07, or a time such as 2027-01-07T14:30:00+01:00"

pub Time is FromText {
  misfit = time_misfit

  fn read(text: Str) -> Time? {
    at = time.parse(text) else time.Date.parse(text)?.start_of_day()
    Time { at: try at }
  }
}

// The same, or a time whose year has a sign and six digits, which `worse` has always taken.
pub data AnyTime { at: Moment }

pub AnyTime is Shown {
  fn text(self) -> Text { "{@at}" }
}

pub AnyTime is FromText {
  misfit = time_misfit

  fn read(text: Str) -> AnyTime? {
    at = time.parse_moment(text) else Time.read(text)?.at
    AnyTime { at: try at }
  }
}

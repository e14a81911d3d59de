// The times that a question takes on the command line.
pub module

import time

pub type Length = Duration where it > 0s, "must be longer than 0s"

// A time in RFC 3339, or a bare date, which means midnight UTC.
pub type FourDigitYearTime = Time<4>

// The same, or a time whose year has a sign and six digits, such as +002027-01-07T14:30:00Z.
pub type AnyYearTime = Time<6>

pub data Time<max_year_digits> { at: Moment }

pub Time<max_year_digits> is Shown {
  fn text(self) -> Text { "{@at}" }
}

pub Time<max_year_digits> is FromText {
  misfit = "must be a date such as 2027-01-07, or a time such as 2027-01-07T14:30:00+01:00"

  fn read(text: Str) -> Time<max_year_digits>? {
    exact = if max_year_digits == 4 { time.parse(text) } else { time.parse_moment(text) }
    at = exact else time.Date.parse(text)?.start_of_day()
    Time { at: try at }
  }
}

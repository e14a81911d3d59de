// Percentages from 0 to 100, with three decimals.
pub module

type Thousandths = Int where 0 <= it <= 100_000

pub data Percent { thousandths: Thousandths }

pub Percent is Shown {
  fn text(self) -> Text { "{@thousandths / 1000}.{(@thousandths % 1000).zero_pad(3)}" }
}

pub Percent is FromText {
  misfit = "must be a number from 0 to 100 with at most three decimals, such as 99.9"

  fn read(text: Str) -> Percent? {
    (whole, after_point) = text.cut('.')
    decimals = after_point else "0"
    if whole.is_empty() or decimals.size is not 1..=3 { return none }
    thousandths = try "{whole}{decimals.pad_end(3, '0')}".parse_digits(10)
    Percent { thousandths: try Thousandths.of(thousandths) }
  }
}

// This rounds down, so only the whole is 100%.
pub fn Percent.share(part: Duration, whole: Duration) -> Percent {
  require 0s <= part <= whole, whole > 0s
  claim result.thousandths == 100_000 * part.micros() / whole.micros()
  claim (result.thousandths == 100_000) == (part == whole)

  thousandths = 100_000.mul_div(part.micros(), whole.micros(), :floor)
  Percent { thousandths: thousandths else panic("a share is at most the whole") }
}

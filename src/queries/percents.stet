// Percentages from 0 to 100, with three decimals.
pub module

type Thousandths = Int where 0 <= it <= 100_000

pub data Percent { thousandths: Thousandths }

pub Percent is Shown {
  fn text(self) -> Text { "{@thousandths / 1000}.{(@thousandths % 1000).zero_pad(3)}" }
}

// This rounds down, so only the whole is 100%.
pub fn Percent.share(part: Duration, whole: Duration) -> Percent {
  require 0s <= part <= whole, whole > 0s

  thousandths = 100_000.mul_div(part.micros(), whole.micros(), :floor)
  Percent { thousandths: thousandths else panic("a share is at most the whole") }
}

expect "{Percent.share(287m, 288m)}" == "99.652"
expect "{Percent.share(0s, 1us)}" == "0.000"
expect "{Percent.share(80_000_000h - 1us, 80_000_000h)}" == "99.999"

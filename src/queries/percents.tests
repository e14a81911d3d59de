expect "{Percent.share(287m, 288m)}" == "99.652"
expect "{Percent.share(0s, 1us)}" == "0.000"
expect "{Percent.share(80_000_000h - 1us, 80_000_000h)}" == "99.999"

expect Percent.read("0") == Percent { thousandths: 0 }
expect Percent.read("99.9") == Percent { thousandths: 99_900 }
expect Percent.read("5.05") == Percent { thousandths: 5050 }
expect Percent.read("100") == Percent { thousandths: 100_000 }

test "a percentage reads back as it's shown" (percent: Percent) {
  expect Percent.read("{percent}") == percent
}

test "a percentage is from 0 to 100, in plain digits with at most three decimals" {
  expect Percent.read(each("100.001", "101", "99999999999999999999", "99.9999", "99.9000")) is none
  expect Percent.read(each("", ".", ".5", "5.", "-0", "+5", "1e2", "99%", "1.2.3", "1.-2")) is none
}

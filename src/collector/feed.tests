test "a report has a time in any zone, a port and a kind" {
  expect parse_report(" 1970-01-01T01:00:02.5+01:00\track1/ttyS0  break\r")
    == Event { at: Moment.from_ms(2500), port: "rack1/ttyS0", kind: :line_break }
}

// From the year 0 to the year 9999.
type Micros = Int where -62_167_219_200_000_000 <= it < 253_402_300_800_000_000

test "any time is kept to the microsecond" (micros: Micros) {
  at = Moment.epoch() + micros * 1us
  expect parse_report("{at} ttyS0 parity").at == at
}

test "each mistake is named" {
  expect parse_report("1970-01-01T00:00:00Z a") fails :bad_shape
  expect parse_report("1970-01-01T00:00:00Z a parity 3") fails :bad_shape
  expect parse_report("1970-02-30T00:00:00Z a parity") fails :bad_time
  expect parse_report("1970-01-01T00:00:00Z a\u{1b}[2J parity") fails :bad_port
  expect parse_report(concat(["1970-01-01T00:00:00Z ", [0xff], " parity"])) fails :bad_port
  expect parse_report("1970-01-01T00:00:00Z a noise") fails :bad_kind
  expect parse_report("1970-01-01T00:00:00Z a restart") fails :bad_kind
}

test "a line that was cut short is refused" {
  for kind in Kind.all {
    line = "2027-01-07T14:05:00Z ttyS0 {kind.word}"
    for size in 0..line.size { expect parse_report(line[..size]) fails _ }
  }
}

// Unicode's Default_Ignorable_Code_Point, as first and last code points.
const ignorable_ranges: List<(u32, u32)> = [
  (0xad, 0xad),
  (0x34f, 0x34f),
  (0x61c, 0x61c),
  (0x115f, 0x1160),
  (0x17b4, 0x17b5),
  (0x180b, 0x180f),
  (0x200b, 0x200f),
  (0x202a, 0x202e),
  (0x2060, 0x206f),
  (0x3164, 0x3164),
  (0xfe00, 0xfe0f),
  (0xfeff, 0xfeff),
  (0xffa0, 0xffa0),
  (0xfff0, 0xfff8),
  (0x1bca0, 0x1bca3),
  (0x1d173, 0x1d17a),
  (0xe0000, 0xe0fff),
]

test "a name can't have a default-ignorable character, but can have one that shows" {
  for (first, last) in ignorable_ranges {
    for code in first..=last {
      invisible = Char.of(code) else panic("it's a character")
      expect parse_report("2024-03-05T09:00:00Z tty{invisible}S0 parity") fails :bad_port
    }
  }

  name: Str = each("baie-e\u{301}", "ttyЅ0", "端子台", "🔌")
  expect parse_report("2024-03-05T09:00:00Z {name} parity").port == name
}

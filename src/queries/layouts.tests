const samples: List<Text> = ["", "a", "wide cell", "é", "e\u{301}", "端子台", "❤\u{fe0f}", "1µs"]

type Sample = Int where 0 <= it <= 7

test "a table that's lined up by rows looks like one that's formatted whole" (
  choices: List<(Sample, Sample)>,
  first_align: unicode.Align,
) {
  rows: List<List<Text>> = choices.map(((one, other)) => [samples[one], samples[other], "7"])
  alignments = [first_align, :left, :right]
  var layout = Layout.new(alignments)
  for row in rows { layout.fit(row) }
  expect rows.map(row => layout.line(row)).join("") == unicode.format_table(rows, alignments)
}

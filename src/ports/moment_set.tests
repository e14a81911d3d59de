type Second = Int where 0 <= it <= 7

test "a set has just the times that were added, in whatever order" (added: List<Second>) {
  var set = MomentSet.new()
  for second in added { set.add(Moment.from_seconds(second)) }
  for second in 0..=7 {
    expect set.has(Moment.from_seconds(second)) == added.has(second)
  }
}

// A set of times that mostly come in order. Those are just appended to a list, since hashing every
// recovery's time would make a replay take half as long again.
pub module

pub type MomentSet { rising: List<Moment> = [], out_of_order: Set<Moment> = Set() }
  claim @rising.is_sorted()

pub fn MomentSet.new() -> MomentSet { MomentSet {} }

pub spec fn MomentSet.holds(self, at: Moment) -> Bool { @rising.has(at) or @out_of_order.has(at) }

pub fn MomentSet.has(self, at: Moment) -> Bool {
  claim result == @holds(at)

  @rising.get(@rising.partition_point(known => known < at)) == at or @out_of_order.has(at)
}

pub fn MomentSet.add(edit self, at: Moment) {
  claim every other: Moment { @holds(other) == (other == at or (old self).holds(other)) }

  if @rising.last() is some(latest) and at < latest {
    @out_of_order.add(at)
  } else {
    @rising.push(at)
  }
}

// Some times, kept in order, so that each of a street's cuts can find its nearest reports without
// reading them all.
pub type Times { pub readonly all: List<Moment> }
  claim @all.is_sorted()

pub fn Times.of(times: [Moment]) -> Times {
  claim every at: Moment { result.all.has(at) == times.has(at) }

  Times { all: times.sorted() }
}

pub fn Times.latest_before(self, limit: Moment) -> Moment? {
  claim if result is some(found) { @all.has(found) and found < limit }
  claim every at in @all {
    if at < limit { result is some(found) and at <= found }
  }

  @all.get(@all.partition_point(at => at < limit) - 1)
}

pub fn Times.latest_through(self, limit: Moment) -> Moment? {
  claim if result is some(found) { @all.has(found) and found <= limit }
  claim every at in @all {
    if at <= limit { result is some(found) and at <= found }
  }

  @all.get(@all.partition_point(at => at <= limit) - 1)
}

pub fn Times.earliest_from(self, limit: Moment) -> Moment? {
  claim if result is some(found) { @all.has(found) and found >= limit }
  claim every at in @all {
    if at >= limit { result is some(found) and found <= at }
  }

  @all.get(@all.partition_point(at => at < limit))
}

pub fn Times.earliest_after(self, limit: Moment) -> Moment? {
  claim if result is some(found) { @all.has(found) and found > limit }
  claim every at in @all {
    if at > limit { result is some(found) and found <= at }
  }

  @all.get(@all.partition_point(at => at <= limit))
}

// Some times, kept in order, so that each of a street's cuts can find its nearest reports without
// reading them all.
pub type Times { pub readonly all: List<Moment> }
  claim @all.is_sorted()

pub fn Times.of(times: [Moment]) -> Times { Times { all: times.sorted() } }

// `through` and `from` include the limit itself, and `before` and `after` don't.
pub fn Times.latest_before(self, limit: Moment) -> Moment? { @all.get(@count_before(limit) - 1) }
pub fn Times.latest_through(self, limit: Moment) -> Moment? { @all.get(@count_through(limit) - 1) }
pub fn Times.earliest_from(self, limit: Moment) -> Moment? { @all.get(@count_before(limit)) }
pub fn Times.earliest_after(self, limit: Moment) -> Moment? { @all.get(@count_through(limit)) }

fn Times.count_before(self, limit: Moment) -> Int { @all.partition_point(at => at < limit) }
fn Times.count_through(self, limit: Moment) -> Int { @all.partition_point(at => at <= limit) }

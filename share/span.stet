// Times are shown to the minute, so hidden seconds would make lengths seem not to add up.
pub type Minute = Moment where it.micros() % 60_000_000 == 0, "Give the time to the minute."

// A stretch of time, which includes both of its ends. It has no end while it's still going on.
pub data Span { start: Moment, end: Moment? }

pub fn Span.has(self, at: Moment) -> Bool {
  // The code and the other claims both call this, so only this one would notice a mistake in it.
  claim result != (at < @start or (@end is some(last) and last < at))

  @start <= at and at <= (@end else at)
}

pub fn Span.length(self) -> Duration? { (try @end) - @start }

pub fn Span.overlaps(self, other: Span) -> Bool {
  claim result == (any at: Moment { @has(at) and other.has(at) })

  later_start = max(@start, other.start)
  @has(later_start) and other.has(later_start)
}

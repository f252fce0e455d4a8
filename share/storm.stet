// A storm, as a coordinator describes it. Every report during its span belongs to it.
import ./outage { Measure }
import ./span { Minute, Span }

pub type StormName = Text
  where not it.is_blank() and it.char_count() <= 60, "Enter a name of up to 60 characters."

pub type Hours = Int where 0 <= it <= 999, "Enter whole hours, from 0 to 999."
pub type Minutes = Int where 0 <= it <= 59, "Enter minutes from 0 to 59."

// `hours` and `minutes` are the duration that's worth complaining about.
pub data Storm {
  name: StormName,
  start: Minute,
  end: Minute?,
  hours: Hours,
  minutes: Minutes = 0,
  measure: Measure = :longest_cut,
}

pub fn Storm.span(self) -> Span {
  claim result.start == @start and result.end == @end

  Span { start: @start, end: @end }
}

pub fn Storm.limit(self) -> Duration {
  claim result.micros() == (@hours * 60 + @minutes) * 60_000_000

  1h * @hours + 1m * @minutes
}

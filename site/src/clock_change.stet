// On the night that the clocks go back, they show some times twice.
import locale

// Returns both moments, earliest first, if the reader's clock showed the time `at` twice.
pub fn both_moments(at: Moment) -> (Moment, Moment)? {
  (before, after) = (try locale.utc_offset(at - 24h), try locale.utc_offset(at + 24h))
  on_the_clock = at + (try locale.utc_offset(at))
  (first, second) = (on_the_clock - before, on_the_clock - after)
  are_both_real = locale.utc_offset(first) == before and locale.utc_offset(second) == after
  if first < second and are_both_real { (first, second) } else { none }
}

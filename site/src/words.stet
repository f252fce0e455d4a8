// How times are written. They're all in the reader's time zone.
import locale
import ../../share/span { Span }

// Writes a day as "Mon, Mar 1".
pub fn day(at: Moment) -> Text {
  "{locale.moment_date(at, :short_weekday)}, {locale.moment_date(at, :month_and_day)}"
}

// Writes a time as "Mon, Mar 1, 9:00 AM".
pub fn when(at: Moment) -> Text { "{day(at)}, {locale.moment_time(at)}" }

pub fn days_of(during: Span) -> Text {
  first = locale.moment_date(during.start)
  last = locale.moment_date(during.end else return "Since {first}")
  if first == last { first } else { "{first} to {last}" }
}

// How times are written. They're all in the reader's time zone.
import locale

// Writes a day as "Mon, Mar 1".
pub fn day(at: Moment) -> Text {
  "{locale.moment_date(at, :short_weekday)}, {locale.moment_date(at, :month_and_day)}"
}

// Writes a time as "Mon, Mar 1, 9:00 AM".
pub fn when(at: Moment) -> Text { "{day(at)}, {locale.moment_time(at)}" }

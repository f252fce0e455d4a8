// How times, lengths and reports are written. Times are in the reader's time zone.
import locale
import ../../share/outage { Length, Measure, Outage }
import ../../share/span { Span }
import ../../src/reports { Report }

// Writes a day as "Mon, Mar 1".
pub fn day(at: Moment) -> Text {
  "{locale.moment_date(at, :short_weekday)}, {locale.moment_date(at, :month_and_day)}"
}

// Writes a time as "Mon, Mar 1, 9:00 AM".
pub fn when(at: Moment) -> Text { "{day(at)}, {locale.moment_time(at)}" }

// Tells one row's buttons from another's, as in "Ann's report for Mon, Mar 1, 9:00 AM".
pub fn report_name(report: Report) -> Text { "{report.author}'s report for {when(report.at)}" }

pub fn days_of(during: Span) -> Text {
  first = locale.moment_date(during.start)
  last = locale.moment_date(during.end else return "Since {first}")
  if first == last { first } else { "{first} to {last}" }
}

pub fn hours_of(during: Span) -> Text {
  end = during.end else return "Since {when(during.start)}"
  "{when(during.start)} to {when(end)}"
}

// Long lengths stay in hours, as the duration that they're compared with is.
pub fn length(duration: Duration) -> Text {
  match (duration / 1h, (duration / 1m) % 60) {
    (0, minutes) => "{minutes} min"
    (hours, 0) => "{hours} h"
    (hours, minutes) => "{hours} h {minutes} min"
  }
}

pub fn measure(chosen: Measure) -> Text { chosen.label.lower_ascii() }

pub fn shortest(figures: Length?) -> Text { length(figures?.shortest else return "–") }

pub fn longest(figures: Length?) -> Text {
  known = figures else return "–"
  length(known.longest else return "Unknown")
}

pub fn summary(found: Outage, chosen: Measure) -> Text {
  figures = found.length(chosen)
  match found {
    :unreported => "No reports yet"
    :conflicting(_) => "The reports conflict"
    :unseen(_) if figures?.longest is not none =>
      "No cut was seen, and none could have been longer than {longest(figures)}"
    :unseen(_) => "No cut has been seen, but a long one can't be ruled out"
    :seen([_]) => dark_for(figures)
    :seen(cuts) if figures?.shortest == 0s and figures?.longest is none =>
      "Seen dark in {cuts.size} cuts, but nobody knows for how long"
    :seen(cuts) => match chosen {
      :longest_cut => "{dark_for(figures)}, in the longest of {cuts.size} cuts"
      :all_cuts => "{dark_for(figures)}, in {cuts.size} cuts together"
    }
  }
}

pub fn dark_for(figures: Length?) -> Text {
  match (figures?.shortest == 0s, figures?.longest) {
    (true, some(_)) => "Dark for at most {longest(figures)}"
    (true, none) => "Seen dark, but nobody knows for how long"
    (false, some(_)) => "Dark for at least {shortest(figures)}, and at most {longest(figures)}"
    (false, none) => "Dark for at least {shortest(figures)}"
  }
}

// The scales that bars are drawn against. A place on one is a Duration, which is either a length or
// the time since the storm's start.
import locale
import time
import ../../share/storm { Storm }
import ../../src/findings { Finding }
import ./words

pub data Tick { at: Duration, label: Text, day: Text = "" }
pub data Axis { low: Duration, high: Duration, ticks: List<Tick> }

// Any more labels would run together on a phone.
const max_steps = 5

// Returns how far along the axis a place is, from 0 to 100.
pub fn Axis.percent(self, at: Duration) -> F64 {
  100.0 * (at - @low).float_seconds() / (@high - @low).float_seconds()
}

// Covers the storm, with a margin on each side for open ends to fade out in.
pub fn for_times(storm: Storm, findings: [Finding]) -> Axis {
  last_report = findings.filter_map(it => it.sightings.last()?.at).max() else storm.start
  extent = max((storm.end else last_report) - storm.start, 1h)
  Axis { low: -extent / 18, high: extent + extent / 18, ticks: clock_ticks(storm.start, extent) }
}

// Runs from nothing to beyond both the storm's duration and every length that's known.
pub fn for_lengths(storm: Storm, findings: [Finding]) -> Axis {
  lengths = findings
    .filter_map(it => it.outage.length(storm.measure))
    .map(it => it.longest else it.shortest)
  extent = max(lengths.max() else 0s, storm.limit())
  step = step_for(extent)
  ticks = List.filled_by(extent / step + 1, i => Tick { at: step * i, label: "{step * i / 1h} h" })
  Axis { low: 0s, high: extent + extent / 9, ticks }
}

fn step_for(extent: Duration) -> Duration {
  least = extent / max_steps
  [1h, 2h, 3h, 6h, 12h].first_where(step => step >= least) else least.round_up(24h)
}

// These follow the reader's calendar, so that they stay on round hours when the clocks change.
fn clock_ticks(start: Moment, extent: Duration) -> List<Tick> {
  first_day = locale.local_date(start) else return []
  step = step_for(extent)
  var ticks = List<Tick>(), last_day = ""
  for i in 0..=(extent + 25h) / step {
    on_the_clock = first_day.start_of_day() + step * i
    at = locale.moment_at(time.date(on_the_clock), time.time_of_day(on_the_clock)) else continue
    if at < start or at > start + extent { continue }

    // When every tick has a day, there's no room for weekdays.
    day = if step < 24h { words.day(at) } else { locale.moment_date(at, :month_and_day) }
    ticks.push(Tick {
      at: at - start,
      label: locale.moment_time(at),
      day: if day == last_day { "" } else { day },
    })

    last_day = day
  }

  ticks
}

// What one street's reports say about its power cut, assuming that it had one cut in the storm.
// outage_proofs.stet says what's proved about the answers.
import ./span { Span }

pub type Power = on | off

// All that matters here about a report.
pub data Sighting { at: Moment, power: Power }

// When a street was first and last seen dark, and the nearest reports of power on either side.
pub data Darkness { power_before: Moment?, first: Moment, last: Moment, power_after: Moment? }

pub type Outage =
  | unreported
  | unseen(Span)  // Nobody saw darkness, and this is the longest that a cut could have hidden.
  | seen(Darkness)
  | conflicting(Darkness)  // Someone saw power during this darkness.

// `longest` is none if nothing limits it.
pub data Length { shortest: Duration, longest: Duration? }

pub type Verdict = definitely | possibly | definitely_not

// The sightings are those during the storm, in any order.
pub fn Outage.from_sightings(sightings: [Sighting], storm: Span) -> Outage {
  if sightings.is_empty() { return :unreported }
  (dark, lit) = (times_of(sightings, :off), times_of(sightings, :on))
  (some(first), some(last)) = (dark.min(), dark.max()) else return :unseen(widest_gap(lit, storm))
  darkness = Darkness {
    power_before: lit.filter(at => at < first).max(),
    first,
    last,
    power_after: lit.filter(at => at > last).min(),
  }

  if lit.any(at => first <= at <= last) { :conflicting(darkness) } else { :seen(darkness) }
}

fn times_of(sightings: [Sighting], power: Power) -> List<Moment> {
  sightings.filter(it => it.power == power).map(it => it.at)
}

// Returns the longest stretch of the storm that has none of the `lit` times inside it.
fn widest_gap(lit: [Moment], storm: Span) -> Span {
  claim (result.end is none) == (storm.end is none)
  claim if result.length() is some(widest) {
    every began: Moment {
      every ended: Moment {
        if storm.has(began) and storm.has(ended) and is_gap(began, ended, lit) {
          ended - began <= widest
        }
      }
    }
  }

  end = storm.end else return Span { start: lit.max() else storm.start, end: none }
  var from = storm.start, to = storm.start, previous = storm.start
  for at in lit.sorted() {
    // No gap that begins before `previous` is wider than the widest so far.
    invariant every began: Moment {
      every ended: Moment {
        if storm.start <= began < previous and is_gap(began, ended, lit) {
          ended - began <= to - from
        }
      }
    }

    if at - previous > to - from { (from, to) = (previous, at) }
    previous = at
  }

  if end - previous > to - from {
    Span { start: previous, end }
  } else {
    Span { start: from, end: to }
  }
}

spec fn is_gap(began: Moment, ended: Moment, lit: [Moment]) -> Bool {
  every at in lit { at <= began or ended <= at }
}

// Returns none for a conflict, since no single cut explains it.
pub fn Outage.length(self) -> Length? {
  match self {
    :unreported => Length { shortest: 0s, longest: none }
    :unseen(gap) => Length { shortest: 0s, longest: gap.length() }
    :seen(darkness) => Length {
      shortest: darkness.last - darkness.first,
      longest: darkness.longest(),
    }
    :conflicting(_) => none
  }
}

fn Darkness.longest(self) -> Duration? { (try @power_after) - (try @power_before) }

// Says whether the cut was longer than `limit`. A conflict's verdict is withheld.
pub fn Outage.verdict(self, limit: Duration) -> Verdict? {
  length = try @length()
  if length.shortest > limit { return :definitely }
  if length.longest is some(longest) and longest <= limit { :definitely_not } else { :possibly }
}

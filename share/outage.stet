// What one street's reports say about its power cut, assuming that it had one cut in the storm.
// outage_proofs.stet says what's proved about the answers.
import ./span { Span }

pub type Power = on | off

// All that matters here about a report.
pub data Sighting { at: Moment, power: Power }

// The hours in which a report of power limits a cut in this storm. Darkness only counts in the
// storm's own.
pub fn hours_around(storm: Span) -> Span {
  Span { start: storm.start - 24h, end: storm.end.map(end => end + 24h) }
}

// When a street was first and last seen dark, and the nearest reports of power on either side.
// Power in the first dark minute means that the cut began then, and in the last that it ended then.
pub data Darkness {
  power_before: Moment?,
  first: Moment,
  last: Moment,
  power_after: Moment?,

  // Whether the only dark minute has power too. The cut then lies on just one side of it, and since
  // nobody knows which, that report is neither `power_before` nor `power_after`.
  is_one_sided: Bool,
}

pub fn Darkness.conflicts_with(self, power_at: Moment) -> Bool { @first < power_at < @last }

// Where a cut could have hidden on a street that was only seen with power. `widest` is of the gaps
// that take some of the storm's time.
pub data Gaps { first: Edge, widest: Gap, last: Edge }

// The nearest report at or beyond one end of the storm. The storm's own start and end don't limit a
// cut, so if there's none, that end is open, and this is the report beyond which a cut could hide.
pub data Edge { at: Moment, is_open: Bool }

// The time from one report to the next.
pub data Gap { from: Moment, to: Moment }

pub type Outage =
  | unreported
  | unseen(Gaps)  // Nobody saw darkness.
  | seen(Darkness)
  | conflicting(Darkness)  // Someone saw power during this darkness.

// `longest` is none if nothing limits it.
pub data Length { shortest: Duration, longest: Duration? }

pub type Verdict = definitely | possibly | definitely_not

// The sightings are those during the storm, and those of power in the hours around it, in any
// order.
pub fn Outage.from_sightings(sightings: [Sighting], storm: Span) -> Outage {
  (dark, lit) = (times_of(sightings, :off), times_of(sightings, :on))
  (some(first), some(last)) = (dark.min(), dark.max()) else return without_darkness(lit, storm)
  darkness = Darkness {
    power_before: lit.filter(at => at <= first and at < last).max(),
    first,
    last,
    power_after: lit.filter(at => at >= last and at > first).min(),
    is_one_sided: first == last and lit.has(first),
  }

  if lit.any(at => darkness.conflicts_with(at)) { :conflicting(darkness) } else { :seen(darkness) }
}

fn times_of(sightings: [Sighting], power: Power) -> List<Moment> {
  claim every seen in sightings {
    if seen.power == power { result.has(seen.at) }
  }

  claim every at in result { sightings.has(Sighting { at, power }) }

  sightings.filter(it => it.power == power).map(it => it.at)
}

fn without_darkness(lit: [Moment], storm: Span) -> Outage {
  claim every began: Moment {
    every ended: Moment {
      if result is :unseen(gaps)
          and gaps.first.at <= began < gaps.last.at
          and is_gap(began, ended, lit) {
        ended - began <= gaps.widest.to - gaps.widest.from
      }
    }
  }

  before = lit.filter(at => at <= storm.start).max()
  first = before else (lit.min() else return :unreported)
  after = lit.filter(at => at >= first and storm.end is some(end) and at >= end).min()
  last = after else (lit.max() else panic("there's a first report"))
  between = lit.filter(at => first <= at <= last)
  prove between.has(last)
  :unseen(Gaps {
    first: Edge { at: first, is_open: before is none },
    widest: widest_gap(between, first),
    last: Edge { at: last, is_open: after is none },
  })
}

// `first` is the earliest of the `lit` times. If they're all the same, the gap has no length.
fn widest_gap(lit: [Moment], first: Moment) -> Gap {
  proved require lit.has(first)
  claim lit.has(result.from) and lit.has(result.to)
  claim result.from <= result.to and is_gap(result.from, result.to, lit)
  claim every began: Moment {
    every ended: Moment {
      if first <= began and (any at in lit { began < at }) and is_gap(began, ended, lit) {
        ended - began <= result.to - result.from
      }
    }
  }

  var from = first, to = first, previous = first
  in_order = lit.sorted()
  for done, at in in_order {
    invariant previous == if done == 0 { first } else { in_order[done - 1] }

    // No gap that begins before `previous` is wider than the widest so far.
    invariant every began: Moment {
      every ended: Moment {
        if first <= began < previous and is_gap(began, ended, lit) { ended - began <= to - from }
      }
    }

    if at - previous > to - from { (from, to) = (previous, at) }
    previous = at
  }

  Gap { from, to }
}

spec fn is_gap(began: Moment, ended: Moment, lit: [Moment]) -> Bool {
  every at in lit { at <= began or ended <= at }
}

// Returns none for a conflict, since there may have been more than one cut.
pub fn Outage.length(self) -> Length? {
  match self {
    :unreported => Length { shortest: 0s, longest: none }
    :unseen(gaps) => Length { shortest: 0s, longest: gaps.longest() }
    :seen(darkness) => Length {
      shortest: darkness.last - darkness.first,
      longest: darkness.longest(),
    }
    :conflicting(_) => none
  }
}

fn Darkness.longest(self) -> Duration? {
  (before, after) = (try @power_before, try @power_after)
  if @is_one_sided { max(@first - before, after - @last) } else { after - before }
}

fn Gaps.longest(self) -> Duration? {
  if @first.is_open or @last.is_open { none } else { @widest.to - @widest.from }
}

// Says whether the cut was longer than `limit`. A conflict's verdict is withheld.
pub fn Outage.verdict(self, limit: Duration) -> Verdict? {
  length = try @length()
  if length.shortest > limit { return :definitely }
  if length.longest is some(longest) and longest <= limit { :definitely_not } else { :possibly }
}

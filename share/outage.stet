// What one street's reports say about its power cuts in a storm. It's taken to have had one, unless
// a coordinator has confirmed that the power came back. outage_proofs.stet says what's proved about
// the answers.
import ./cut_rules {
  are_apart, are_the_cuts, divides, figure, is_a_cut, is_conflict, is_undivided, was_seen,
}
import ./span { Span }
import ./times { Times }

pub type Power = on | off

// All that matters here about a report. Only a report of power is ever confirmed.
pub data Sighting { at: Moment, power: Power, is_confirmed: Bool = false }

// The hours in which a report of power limits a cut in this storm. Darkness only counts in the
// storm's own.
pub fn hours_around(storm: Span) -> Span {
  Span { start: storm.start - 24h, end: storm.end.map(end => end + 24h) }
}

// When one cut's darkness was first and last seen, and the nearest reports of power on either side.
// Power in the first dark minute means that the cut began then, and in the last that it ended then.
pub data Darkness {
  power_before: Moment?,
  first: Moment,
  last: Moment,
  power_after: Moment?,

  // Whether the only dark minute has power too, which doesn't divide two cuts. The cut then lies on
  // just one side of it, and since nobody knows which, that report is neither `power_before` nor
  // `power_after`.
  is_one_sided: Bool,
}

pub fn Darkness.conflicts_with(self, power_at: Moment) -> Bool { @first < power_at < @last }

// Where a cut could have hidden on a street that was only seen with power. `widest` is of the gaps
// that take some of the storm's time.
pub data Gaps { first: Edge, widest: Gap, last: Edge }

// The nearest report at or beyond one end of the storm. The storm's own start and end don't limit a
// cut, so if there's none, that end is open, and this is the report beyond which a cut could hide.
pub data Edge { at: Moment, is_open: Bool }

// The time from one report to the next.
pub data Gap { from: Moment, to: Moment }

pub type Outage =
  | unreported
  | unseen(Gaps)                 // Nobody saw darkness.
  | seen(List<Darkness>)         // One for each cut, earliest first.
  | conflicting(List<Darkness>)  // Someone saw power during each of these.

// `longest` is none if nothing limits it.
pub data Length { shortest: Duration, longest: Duration? }

// What a storm's duration applies to, on a street that had several cuts.
pub table Measure | label: Str {
  longest_cut     | "The longest cut"
  all_cuts        | "All cuts together"
}

pub type Verdict = definitely | possibly | definitely_not

// The sightings are those during the storm, and those of power in the hours around it, in any
// order.
pub fn Outage.from_sightings(sightings: [Sighting], storm: Span) -> Outage {
  claim if result is :seen(cuts) { are_the_cuts(cuts, sightings) }
  claim (result is :seen(_) | :conflicting(_)) == (any seen in sightings { seen.power == :off })
  claim (result is :conflicting(_)) == (any at: Moment { is_conflict(at, sightings) })
  claim every at: Moment {
    if was_seen(:on, at, sightings) { result.conflicts_with(at) == is_conflict(at, sightings) }
  }

  lit = times_where(sightings, it => it.power is :on)
  cuts = divide(sightings, lit)
  if cuts.is_empty() { return without_darkness(lit.all, storm) }
  in_conflict =
    cuts.filter(cut => lit.earliest_after(cut.first) is some(at) and cut.conflicts_with(at))
  proof cut_rules.conflicts_are_inside_cuts(cuts, sightings)
  prove every at: Moment {
    is_conflict(at, sightings)
      == (lit.all.has(at) and any cut in in_conflict { cut.conflicts_with(at) })
  }

  prove is_a_cut(cuts[0], sightings)
  prove if in_conflict.first() is some(cut) {
    lit.earliest_after(cut.first) is some(at) and is_conflict(at, sightings)
  }

  if in_conflict.is_empty() { :seen(cuts) } else { :conflicting(in_conflict) }
}

fn times_where(sightings: [Sighting], is_wanted: fn(Sighting) -> Bool) -> Times {
  claim every seen in sightings {
    if is_wanted(seen) { result.all.has(seen.at) }
  }

  claim every at in result.all {
    any seen in sightings { is_wanted(seen) and seen.at == at }
  }

  Times.of(sightings.filter(is_wanted).map(it => it.at))
}

// Darkness at the very time of a divider goes with the earlier cut.
fn divide(sightings: [Sighting], lit: Times) -> List<Darkness> {
  proved require every at: Moment { lit.all.has(at) == was_seen(:on, at, sightings) }
  claim are_the_cuts(result, sightings)

  dark = times_where(sightings, it => it.power is :off)
  prove every at: Moment { dark.all.has(at) == was_seen(:off, at, sightings) }
  (some(earliest), some(latest)) = (dark.all.first(), dark.all.last()) else return []
  prove every at in dark.all { earliest <= at <= latest }
  dividers =
    times_where(sightings, it => it.power is :on and it.is_confirmed and earliest < it.at < latest)
  prove every at: Moment { dividers.all.has(at) == divides(at, sightings) }

  var cuts = List<Darkness>(), next = some(earliest)
  while next is some(first) {
    invariant are_apart(cuts, sightings) and every cut in cuts { is_a_cut(cut, sightings) }
    invariant every at in dark.all {
      (next is some(from) and from <= at) or any cut in cuts { cut.first <= at <= cut.last }
    }

    invariant if next is some(from) {
      dark.all.has(from) and every cut in cuts { not is_undivided(cut.last, from, sightings) }
    }

    divider = dividers.earliest_from(first)
    last = dark.latest_through(divider else latest) else panic("`first` is one")
    cut = Darkness.between(first, last, lit, divider == last)
    prove is_a_cut(cut, sightings)
    cuts.push(cut)
    next = dark.earliest_after(last)
  }

  cuts
}

// `ended_then` says that the power is confirmed to have come back at `last`.
fn Darkness.between(first: Moment, last: Moment, lit: Times, ended_then: Bool) -> Darkness {
  is_one_sided = first == last and lit.earliest_from(last) == last and not ended_then
  Darkness {
    power_before: if first == last { lit.latest_before(first) } else { lit.latest_through(first) },
    first,
    last,
    power_after: if is_one_sided { lit.earliest_after(last) } else { lit.earliest_from(last) },
    is_one_sided,
  }
}

fn without_darkness(lit: [Moment], storm: Span) -> Outage {
  claim every began: Moment {
    every ended: Moment {
      if result is :unseen(gaps)
          and gaps.first.at <= began < gaps.last.at
          and is_gap(began, ended, lit) {
        ended - began <= gaps.widest.to - gaps.widest.from
      }
    }
  }

  before = lit.filter(at => at <= storm.start).max()
  first = before else (lit.min() else return :unreported)
  after = lit.filter(at => at >= first and storm.end is some(end) and at >= end).min()
  last = after else (lit.max() else panic("there's a first report"))
  between = lit.filter(at => first <= at <= last)
  prove between.has(last)
  :unseen(Gaps {
    first: Edge { at: first, is_open: before is none },
    widest: widest_gap(between, first),
    last: Edge { at: last, is_open: after is none },
  })
}

// `first` is the earliest of the `lit` times. If they're all the same, the gap has no length.
fn widest_gap(lit: [Moment], first: Moment) -> Gap {
  proved require lit.has(first)
  claim lit.has(result.from) and lit.has(result.to)
  claim result.from <= result.to and is_gap(result.from, result.to, lit)
  claim every began: Moment {
    every ended: Moment {
      if first <= began and (any at in lit { began < at }) and is_gap(began, ended, lit) {
        ended - began <= result.to - result.from
      }
    }
  }

  var from = first, to = first, previous = first
  in_order = lit.sorted()
  for done, at in in_order {
    invariant previous == if done == 0 { first } else { in_order[done - 1] }

    // No gap that begins before `previous` is wider than the widest so far.
    invariant every began: Moment {
      every ended: Moment {
        if first <= began < previous and is_gap(began, ended, lit) { ended - began <= to - from }
      }
    }

    if at - previous > to - from { (from, to) = (previous, at) }
    previous = at
  }

  Gap { from, to }
}

spec fn is_gap(began: Moment, ended: Moment, lit: [Moment]) -> Bool {
  every at in lit { at <= began or ended <= at }
}

// Whether a report of power that counts, and has this time, is pointed out as a conflict.
pub fn Outage.conflicts_with(self, power_at: Moment) -> Bool {
  self is :conflicting(cuts) and cuts.any(dark => dark.conflicts_with(power_at))
}

// Returns them earliest first. A conflict has none, since nobody knows how many there were.
pub fn Outage.cuts(self) -> [Darkness] {
  if self is :seen(cuts) { cuts } else { [] }
}

// Returns the street's figures, or none for a conflict.
pub fn Outage.length(self, measure: Measure) -> Length? {
  match self {
    :unreported => Length { shortest: 0s, longest: none }
    :unseen(gaps) => Length { shortest: 0s, longest: gaps.longest() }
    :seen(cuts) => combined_length(cuts, measure)
    :conflicting(_) => none
  }
}

fn combined_length(cuts: [Darkness], measure: Measure) -> Length {
  spec all_shortest = cuts.map(cut => cut.last - cut.first)
  spec all_longest = cuts.map(cut => cut.length().longest else 0s)
  claim result.shortest == figure(all_shortest, measure)
  claim if result.longest is some(known) { known == figure(all_longest, measure) }
  claim (result.longest is none) == (any cut in cuts { cut.length().longest is none })

  var shortest = 0s, longest: Duration? = 0s
  for done, cut in cuts {
    invariant shortest == figure(all_shortest[..done], measure)
    invariant if longest is some(known) { known == figure(all_longest[..done], measure) }
    invariant (longest is none)
      == (any earlier in cuts[..done] { earlier.length().longest is none })

    length = cut.length()
    shortest = measure.combine(shortest, length.shortest)
    longest = match (longest, length.longest) {
      (some(so_far), some(next)) => measure.combine(so_far, next)
      else => none
    }
  }

  Length { shortest, longest }
}

fn Measure.combine(self, so_far: Duration, next: Duration) -> Duration {
  match self {
    :longest_cut => max(so_far, next)
    :all_cuts => so_far + next
  }
}

pub fn Darkness.length(self) -> Length { Length { shortest: @last - @first, longest: @longest() } }

fn Darkness.longest(self) -> Duration? {
  (before, after) = (try @power_before, try @power_after)
  if @is_one_sided { max(@first - before, after - @last) } else { after - before }
}

fn Gaps.longest(self) -> Duration? {
  if @first.is_open or @last.is_open { none } else { @widest.to - @widest.from }
}

// Says whether the street's figure was past `limit`. A conflict's verdict is withheld.
pub fn Outage.verdict(self, measure: Measure, limit: Duration) -> Verdict? {
  length = try @length(measure)
  if length.shortest > limit { return :definitely }
  if length.longest is some(longest) and longest <= limit { :definitely_not } else { :possibly }
}

fn hour(n: Int) -> Moment { Moment.epoch() + 1h * n }
fn lit(n: Int) -> Sighting { Sighting { at: hour(n), power: :on } }
fn dark(n: Int) -> Sighting { Sighting { at: hour(n), power: :off } }
fn confirmed(n: Int) -> Sighting { Sighting { ..lit(n), is_confirmed: true } }

// The storm lasts from hour 0 to hour 24.
fn outage_of(sightings: [Sighting]) -> Outage {
  Outage.from_sightings(sightings, Span { start: hour(0), end: hour(24) })
}

test "the nearest reports set the lengths, whatever order they came in" {
  measure = each(Measure.longest_cut, :all_cuts)
  found = outage_of([lit(20), dark(9), lit(1), dark(5), lit(12), dark(7), lit(3)])
  expect found.length(measure) == Length { shortest: 4h, longest: 9h }
}

test "a cut has to be longer than the duration to be past it" {
  measure = each(Measure.longest_cut, :all_cuts)
  found = outage_of([lit(3), dark(5), dark(9), lit(12)])
  expect found.verdict(measure, 4h - 1m) == :definitely
  expect found.verdict(measure, each(4h, 9h - 1m)) == :possibly
  expect found.verdict(measure, 9h) == :definitely_not
}

test "an end where nobody saw power stays open, even after the storm" {
  measure = each(Measure.longest_cut, :all_cuts)
  found = outage_of([dark(5), lit(each(4, 6))])
  expect found.length(measure) == Length { shortest: 0s, longest: none }
  expect found.verdict(measure, 100h) == :possibly
}

test "power is only a conflict strictly between two dark minutes" {
  measure = each(Measure.longest_cut, :all_cuts)
  expect outage_of([dark(5), lit(7), dark(9)]).verdict(measure, 1h) is none
  expect outage_of([dark(5), lit(each(5, 9)), dark(9)]).verdict(measure, 1h) == :definitely
  expect outage_of([dark(5), lit(5)]).verdict(measure, 1h) == :possibly
}

test "a cut at the storm's very edge may have been long, though none inside it was" {
  measure = each(Measure.longest_cut, :all_cuts)
  watched = [lit(0), lit(8), lit(16), lit(24)]
  expect outage_of(watched).verdict(measure, 12h) == :definitely_not
  expect outage_of(watched + [dark(each(0, 24))]).verdict(measure, 12h) == :possibly
}

test "with power at both of the storm's ends, an unseen cut is limited by the widest gap" {
  measure = each(Measure.longest_cut, :all_cuts)
  found = outage_of([lit(18), lit(24), lit(4), lit(0), lit(8)])
  expect found.length(measure) == Length { shortest: 0s, longest: 10h }
  expect found.verdict(measure, 10h) == :definitely_not
    and found.verdict(measure, 10h - 1m) == :possibly
  expect outage_of([lit(0), lit(each(5, 19)), lit(24)]).length(measure)
    == Length { shortest: 0s, longest: 19h }
}

// The power could have gone at hour 25, and stayed off for a day.
test "an unseen cut may have outlasted the storm" {
  measure = each(Measure.longest_cut, :all_cuts)
  found = Outage.from_sightings([lit(8), lit(16), lit(24)], Span { start: hour(0), end: hour(30) })
  expect found.length(measure) == Length { shortest: 0s, longest: none }
  expect found.verdict(measure, 12h) == :possibly
}

test "one unwatched minute at either end of the storm could be part of a long cut" {
  measure = each(Measure.longest_cut, :all_cuts)
  storm =
    each(Span { start: hour(0) - 1m, end: hour(2) }, Span { start: hour(0), end: hour(2) + 1m })
  expect Outage.from_sightings([lit(0), lit(1), lit(2)], storm).verdict(measure, 100h) == :possibly
}

test "no cut is ruled out with no reports, or with only power before the storm has ended" {
  measure = each(Measure.longest_cut, :all_cuts)
  expect outage_of([]).verdict(measure, 100h) == :possibly
  going_on = Span { start: hour(0), end: none }
  expect Outage.from_sightings([lit(1)], going_on).verdict(measure, 100h) == :possibly
}

fn hours(shortest: Int, longest: Int?) -> Length {
  Length { shortest: 1h * shortest, longest: longest.map(n => 1h * n) }
}

fn cut_lengths(sightings: [Sighting]) -> List<Length> {
  outage_of(sightings).cuts().map(cut => cut.length())
}

test "a confirmation divides the darkness, and each cut ends at its own nearest power" {
  sightings = [dark(14), lit(1), dark(2), dark(6), confirmed(8), lit(7), lit(10), dark(12), lit(19)]
  expect cut_lengths(sightings) == [hours(4, 6), hours(2, 9)]
  expect outage_of(sightings).length(:longest_cut) == hours(4, 9)
  expect outage_of(sightings).length(:all_cuts) == hours(6, 15)
}

test "a confirmation does nothing without darkness strictly on both sides" {
  (others, n) = ([lit(1), dark(5), dark(9), lit(12)], each(3, 5, 9, 10))
  expect outage_of(others + [confirmed(n)]) == outage_of(others + [lit(n)])
}

test "there's no cut between two confirmations unless someone saw it" {
  measure = each(Measure.longest_cut, :all_cuts)
  sightings = [lit(1), dark(2), confirmed(4), confirmed(each(4, 6)), lit(6), dark(8)]
  expect cut_lengths(sightings) == [hours(0, 3), hours(0, none)]
  expect outage_of(sightings).length(measure) == hours(0, none)
}

test "a cut whose only dark minute divides it from the next one ended then" {
  sightings = [lit(0), dark(1), confirmed(2), dark(3), confirmed(3), dark(9), lit(20)]
  expect cut_lengths(sightings) == [hours(0, 2), hours(0, 1), hours(0, 17)]
}

test "power within one cut withholds every length, and only that power is pointed out" {
  measure = each(Measure.longest_cut, :all_cuts)
  found = outage_of([dark(1), confirmed(2), lit(3), dark(4), lit(5), dark(6)])
  expect found.length(measure) is none and found.cuts().is_empty()
  expect [2, 3, 5].filter(n => found.conflicts_with(hour(n))) == [5]
}

type Hour = Int where 0 <= it <= 24

test "the lengths are those found by trying every cut" (
  began: Hour,
  ended: Hour,
  first_look: Hour,
  more_looks: List<Hour>,
  are_ends_watched: Bool,
) {
  measure = each(Measure.longest_cut, :all_cuts)
  var looks = more_looks
  looks.truncate(6)
  looks.push(first_look)
  if are_ends_watched { looks.extend([0, 24]) }
  sightings = looks.map(n => if began <= n <= ended { dark(n) } else { lit(n) })
  expect outage_of(sightings).length(measure) is some(found)
    and found == by_trying_every_cut(sightings)
}

test "any mix of reports has the lengths of the cuts that fit, and conflicts if none does" {
  measure = each(Measure.longest_cut, :all_cuts)
  inside = [0, 3, 10, 24].flat_map(n => [lit(n), dark(n)])
  for sightings in subsets(inside + [lit(-20), lit(-1), lit(26), lit(48)]) {
    expect outage_of(sightings).length(measure) == by_trying_every_cut(sightings)
  }
}

fn subsets(sightings: [Sighting]) -> List<List<Sighting>> {
  var all: List<List<Sighting>> = [[]]
  for seen in sightings { all.append(all.map(it => it + [seen])) }
  all
}

fn by_trying_every_cut(sightings: [Sighting]) -> Length? {
  // A cut may reach far outside the storm, which stands for having no limit.
  var edges: List<Moment> = List.filled_by(25, n => hour(n))
  edges.extend([-1000, -20, -1, 26, 48, 1000].map(hour))
  was_seen = sightings.any(it => it.power == :off)

  var lengths = List<Duration>()
  for from in edges {
    for to in edges.filter(it => it >= from) {
      does_fit = sightings.all(it => if it.power == :off {
        from <= it.at <= to
      } else {
        not (from < it.at < to)
      })

      is_in_storm = was_seen or (from < hour(24) and to > hour(0))
      if does_fit and is_in_storm { lengths.push(to - from) }
    }
  }

  longest = try lengths.max()
  Length { shortest: try lengths.min(), longest: if longest > 900h { none } else { longest } }
}

test "any mix of reports and confirmations has the lengths of the cuts that fit" {
  var mixes = subsets([lit(-20), lit(26)])
  for n in [0, 3, 10, 24] {
    at_that_hour = subsets([dark(n), lit(n)]) + [[confirmed(n)], [confirmed(n), dark(n)]]
    mixes = mixes.flat_map(mix => at_that_hour.map(more => more + mix))
  }

  for sightings in mixes {
    (found, expected) = (outage_of(sightings), by_trying_each_cut_in_turn(sightings))
    if expected is some(lengths) {
      expect cut_lengths(sightings) == lengths
      if lengths.is_empty() { continue }
      (shortest, longest) = (lengths.map(it => it.shortest), lengths.filter_map(it => it.longest))
      is_limited = longest.size == lengths.size
      expect found.length(:longest_cut)?.shortest == shortest.max()
      expect found.length(:longest_cut)?.longest == if is_limited { longest.max() } else { none }
      expect found.length(:all_cuts)?.shortest == shortest.sum()
      expect found.length(:all_cuts)?.longest == if is_limited { some(longest.sum()) } else { none }
    } else {
      expect Measure.all.all(measure => found.length(measure) is none)
    }
  }
}

// Gives each cut's lengths, or none if some darkness has no cut that fits it.
fn by_trying_each_cut_in_turn(sightings: [Sighting]) -> List<Length>? {
  (offs, ons) = (sightings.filter(it => it.power == :off), sightings.filter(it => it.power == :on))
  dividers = ons.filter(on => {
    on.is_confirmed and offs.any(off => off.at < on.at) and offs.any(off => on.at < off.at)
  })

  edges = [-1000, -20, 0, 3, 10, 24, 26, 1000].map(hour)
  var cuts = List<Length>()
  for passed in 0..=dividers.size {
    own = offs.filter(off => dividers.count(on => on.at < off.at) == passed).map(off => off.at)
    if own.is_empty() { continue }
    lengths = edges.flat_map(from => edges.filter_map(to => {
      does_fit = own.all(at => from <= at <= to)
        and not ons.any(on => from < on.at < to)
        and dividers.all(on => on.at == to or not own.has(on.at))
      if does_fit { some(to - from) } else { none }
    }))

    longest = try lengths.max()
    cuts.push(Length {
      shortest: try lengths.min(),
      longest: if longest > 900h { none } else { longest },
    })
  }

  cuts
}

// What's proved about a street where darkness was seen, however many cuts it had. Like
// outage_proofs.stet, these start from the cuts that really happened.
import ./cut_rules { are_the_cuts, divides, figure, is_a_cut, is_conflict, is_undivided, was_seen }
import ./outage { Darkness, Length, Measure, Outage, Sighting }
import ./span { Span }

pub data RealCut { began: Moment, ended: Moment }

pub spec fn real_figure(real: [RealCut], measure: Measure) -> Duration {
  figure(real.map(cut => cut.ended - cut.began), measure)
}

// Whether this could be the cut that was seen at `dark_at`. It has no report of power inside it,
// and has all the darkness that's not divided from that. If some is at a divider, it ended then.
pub spec fn could_be(real: RealCut, dark_at: Moment, sightings: [Sighting]) -> Bool {
  (every at: Moment {
    if was_seen(:on, at, sightings) { at <= real.began or real.ended <= at }
  })
    and (every at: Moment {
      if was_seen(:off, at, sightings)
          and is_undivided(at, dark_at, sightings)
          and is_undivided(dark_at, at, sightings) {
        real.began <= at <= real.ended and (if divides(at, sightings) { real.ended == at })
      }
    })
}

// Whether the reports and confirmations are true of these cuts, which are just those that are
// shown.
pub spec fn all_fit(real: [RealCut], shown: [Darkness], sightings: [Sighting]) -> Bool {
  real.size == shown.size and every i, cut in shown { could_be(real[i], cut.first, sightings) }
}

pub proof fn real_figure_is_within_the_lengths(
  real: [RealCut],
  sightings: [Sighting],
  storm: Span,
  measure: Measure,
  limit: Duration,
) {
  spec found = Outage.from_sightings(sightings, storm)

  require found is :seen(cuts) and all_fit(real, cuts, sightings)

  spec truth = real_figure(real, measure)
  claim if found is :seen(cuts) {
    every i, cut in cuts { is_within_the_lengths(real[i], cut) }
  }

  claim found.length(measure) is some(length)
    and length.shortest <= truth <= (length.longest else truth)

  // Nobody is told to complain about cuts that were short, or not to about ones that were long.
  claim if found.verdict(measure, limit) == some(:definitely) { truth > limit }
  claim if found.verdict(measure, limit) == some(:definitely_not) { truth <= limit }

  if found is :seen(cuts) {
    prove every i, cut in cuts { is_within_the_lengths(real[i], cut) } by {
      one_cut_is_within_its_lengths(real[i], cut, sightings)
    }

    spec lengths = real.map(cut => cut.ended - cut.began)
    figures_keep_their_order(cuts.map(cut => cut.last - cut.first), lengths, measure)
    if found.length(measure)?.longest is not none {
      figures_keep_their_order(lengths, cuts.map(cut => cut.length().longest else 0s), measure)
    }
  }
}

pub spec fn is_within_the_lengths(real: RealCut, cut: Darkness) -> Bool {
  lasted = real.ended - real.began
  cut.length().shortest <= lasted <= (cut.length().longest else lasted)
}

// Moments don't go on for ever, so `long_ago` and `far_off` stand for the ends that nothing limits.
pub proof fn possibly_means_that_either_figure_could_be_true(
  sightings: [Sighting],
  storm: Span,
  measure: Measure,
  limit: Duration,
  long_ago: Moment,
  far_off: Moment,
) {
  require limit > 0s
  require every seen in sightings { seen.at - long_ago > limit and far_off - seen.at > limit }

  spec found = Outage.from_sightings(sightings, storm)
  claim if found is :seen(cuts) and found.verdict(measure, limit) == some(:possibly) {
    short = cuts.map(shortest_reading)
    long = cuts.map(cut => longest_reading(cut, long_ago, far_off))
    all_fit(short, cuts, sightings)
      and all_fit(long, cuts, sightings)
      and real_figure(short, measure) <= limit < real_figure(long, measure)
  }

  no_certain_darkness_runs_across_power(sightings, storm)
  if found is :seen(cuts) {
    prove every cut in cuts {
      could_be(shortest_reading(cut), cut.first, sightings)
        and could_be(longest_reading(cut, long_ago, far_off), cut.first, sightings)
        and is_longest(longest_reading(cut, long_ago, far_off), cut, limit)
    } by {
      both_readings_fit(cut, cuts, sightings, limit, long_ago, far_off)
    }

    spec short = cuts.map(shortest_reading).map(cut => cut.ended - cut.began)
    spec long =
      cuts.map(cut => longest_reading(cut, long_ago, far_off)).map(cut => cut.ended - cut.began)
    figures_keep_their_order(short, cuts.map(cut => cut.last - cut.first), measure)
    if cuts.find_where(cut => cut.length().longest is none) is some(open) {
      no_length_is_over_the_figure(long, open, measure)
    } else {
      figures_keep_their_order(cuts.map(cut => cut.length().longest else 0s), long, measure)
    }
  }
}

pub spec fn shortest_reading(cut: Darkness) -> RealCut {
  RealCut { began: cut.first, ended: cut.last }
}

pub spec fn longest_reading(cut: Darkness, long_ago: Moment, far_off: Moment) -> RealCut {
  (began, ended) = (cut.power_before else long_ago, cut.power_after else far_off)
  if not cut.is_one_sided { return RealCut { began, ended } }
  if cut.first - began > ended - cut.last {
    RealCut { began, ended: cut.last }
  } else {
    RealCut { began: cut.first, ended }
  }
}

pub proof fn no_certain_darkness_runs_across_power(sightings: [Sighting], storm: Span) {
  claim if Outage.from_sightings(sightings, storm) is :seen(cuts) {
    every cut in cuts { has_no_power(cut, sightings) }
  }

  if Outage.from_sightings(sightings, storm) is :seen(cuts) {
    cut_rules.conflicts_are_inside_cuts(cuts, sightings)
    prove every seen in sightings { not is_conflict(seen.at, sightings) }
  }
}

pub spec fn has_no_power(cut: Darkness, sightings: [Sighting]) -> Bool {
  every seen in sightings {
    seen.power == :off or seen.at <= cut.first or cut.last <= seen.at
  }
}

// Each cut's lengths come from its own bar, and the bars don't overlap, even at their pale ends.
pub proof fn no_time_is_counted_twice(sightings: [Sighting], storm: Span) {
  spec found = Outage.from_sightings(sightings, storm)
  claim if found is :seen(cuts) {
    every i, earlier in cuts {
      every j, later in cuts {
        if i < j {
          earlier.power_after is some(ended)
            and later.power_before is some(began)
            and earlier.last <= ended <= began <= later.first
        }
      }
    }
  }

  claim if found is :seen(cuts) {
    every cut in cuts {
      if cut.length().longest is some(longest) {
        cut.power_before is some(began)
          and cut.power_after is some(ended)
          and cut.length().shortest <= longest <= ended - began
      }
    }
  }
}

pub proof fn shortest_is_never_over_longest(sightings: [Sighting], storm: Span, measure: Measure) {
  spec found = Outage.from_sightings(sightings, storm)
  claim if found is :seen(_) and found.length(measure) is some(length) {
    length.shortest <= (length.longest else length.shortest)
  }

  if found is :seen(cuts) and found.length(measure)?.longest is not none {
    no_time_is_counted_twice(sightings, storm)
    figures_keep_their_order(
      cuts.map(cut => cut.last - cut.first),
      cuts.map(cut => cut.length().longest else 0s),
      measure,
    )
  }
}

// Unless they add a cut, more reports can only narrow a street's figures.
pub proof fn more_reports_narrow_the_figures(
  earlier: [Sighting],
  later: [Sighting],
  storm: Span,
  measure: Measure,
) {
  spec before = Outage.from_sightings(earlier, storm)
  spec after = Outage.from_sightings(later, storm)

  require every seen in earlier { later.has(seen) }
  require before is :seen(was) and after is :seen(now) and now.size <= was.size

  claim before.length(measure) is some(wide)
    and after.length(measure) is some(narrow)
    and is_narrower(narrow, wide)

  if before is :seen(was) and after is :seen(now) {
    no_certain_darkness_runs_across_power(later, storm)
    prove keeps_all(earlier, later)
    prove every i in 0..was.size { i < now.size and now[i].first <= was[i].first } by {
      cuts_begin_no_later(was, now, earlier, later, i)
    }

    prove was.size == now.size
    prove every i in 0..was.size { was[i].last <= now[i].last } by {
      cuts_end_no_sooner(was, now, earlier, later, i)
    }

    prove every i in 0..was.size { is_narrower(now[i].length(), was[i].length()) } by {
      one_cut_narrows(was[i], now[i], earlier, later)
    }

    figures_keep_their_order(
      was.map(cut => cut.last - cut.first),
      now.map(cut => cut.last - cut.first),
      measure,
    )
    if before.length(measure)?.longest is not none {
      figures_keep_their_order(
        now.map(cut => cut.length().longest else 0s),
        was.map(cut => cut.length().longest else 0s),
        measure,
      )
    }
  }
}

pub spec fn is_narrower(narrow: Length, wide: Length) -> Bool {
  wide.shortest <= narrow.shortest
    and if wide.longest is some(was) { narrow.longest is some(now) and now <= was }
}

// The rest are steps toward those.

proof fn one_cut_is_within_its_lengths(real: RealCut, cut: Darkness, sightings: [Sighting]) {
  require is_a_cut(cut, sightings) and could_be(real, cut.first, sightings)
  claim is_within_the_lengths(real, cut)

  prove real.began <= cut.first and cut.last <= real.ended
}

spec fn is_longest(real: RealCut, cut: Darkness, limit: Duration) -> Bool {
  lasted = real.ended - real.began
  lasted >= 0s
    and if cut.length().longest is some(longest) { lasted == longest } else { lasted > limit }
}

proof fn both_readings_fit(
  cut: Darkness,
  cuts: [Darkness],
  sightings: [Sighting],
  limit: Duration,
  long_ago: Moment,
  far_off: Moment,
) {
  require are_the_cuts(cuts, sightings) and cuts.has(cut) and has_no_power(cut, sightings)
  require limit > 0s and cut.first - long_ago > limit and far_off - cut.last > limit
  claim could_be(shortest_reading(cut), cut.first, sightings)
  claim could_be(longest_reading(cut, long_ago, far_off), cut.first, sightings)
  claim is_longest(longest_reading(cut, long_ago, far_off), cut, limit)

  prove is_a_cut(cut, sightings)
  prove every at: Moment {
    if was_seen(:off, at, sightings)
        and is_undivided(at, cut.first, sightings)
        and is_undivided(cut.first, at, sightings) {
      cut.first <= at <= cut.last
    }
  }
}

proof fn figures_keep_their_order(less: [Duration], more: [Duration], measure: Measure) {
  require less.size == more.size and every i in 0..less.size { less[i] <= more[i] }
  claim figure(less, measure) <= figure(more, measure)

  if less.size > 0 {
    figures_keep_their_order(less[..less.size - 1], more[..more.size - 1], measure)
  }
}

proof fn no_length_is_over_the_figure(lengths: [Duration], i: Int, measure: Measure) {
  require every length in lengths { length >= 0s }
  claim 0s <= (lengths.get(i) else 0s) <= figure(lengths, measure)

  if lengths.size > 0 {
    no_length_is_over_the_figure(lengths[..lengths.size - 1], i, measure)
  }
}

spec fn keeps_all(earlier: [Sighting], later: [Sighting]) -> Bool {
  (every at: Moment {
    if was_seen(:on, at, earlier) { was_seen(:on, at, later) }
  })
    and (every at: Moment {
      if was_seen(:off, at, earlier) { was_seen(:off, at, later) }
    })
    and (every at: Moment {
      if divides(at, earlier) { divides(at, later) }
    })
}

proof fn cuts_begin_no_later(
  was: [Darkness],
  now: [Darkness],
  earlier: [Sighting],
  later: [Sighting],
  i: Int,
) {
  require are_the_cuts(was, earlier) and are_the_cuts(now, later) and keeps_all(earlier, later)
  require 0 <= i < was.size
  claim i < now.size and now[i].first <= was[i].first

  prove was_seen(:off, was[i].first, later)

  if i > 0 {
    cuts_begin_no_later(was, now, earlier, later, i - 1)
    prove now[i - 1].last < was[i].first
  }
}

proof fn cuts_end_no_sooner(
  was: [Darkness],
  now: [Darkness],
  earlier: [Sighting],
  later: [Sighting],
  i: Int,
) {
  require are_the_cuts(was, earlier) and are_the_cuts(now, later) and keeps_all(earlier, later)
  require 0 <= i < was.size and was.size == now.size
  decreases was.size - i
  claim was[i].last <= now[i].last

  prove was_seen(:off, was[i].last, later)

  if i + 1 < was.size {
    cuts_end_no_sooner(was, now, earlier, later, i + 1)
    prove was[i].last < now[i + 1].first
  }
}

proof fn one_cut_narrows(was: Darkness, now: Darkness, earlier: [Sighting], later: [Sighting]) {
  require is_a_cut(was, earlier) and is_a_cut(now, later) and keeps_all(earlier, later)
  require has_no_power(now, later) and now.first <= was.first and was.last <= now.last
  claim is_narrower(now.length(), was.length())
}

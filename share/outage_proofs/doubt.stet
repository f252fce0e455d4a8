// The app shows no more doubt than the reports leave.
part of outage_proofs

// No street with one cut at most is left in doubt if its reports settle the matter. Moments don't
// go on for ever, so `long_ago` and `far_off` stand for the ends of a cut that nothing limits.
pub proof fn possibly_means_that_either_could_be_true(
  sightings: [Sighting],
  storm: Span,
  measure: Measure,
  limit: Duration,
  long_ago: Moment,
  far_off: Moment,
) {
  require limit > 0s and (if storm.end is some(end) { storm.start < end })
  require storm.start - long_ago > limit and far_off - storm.start > limit
  require every seen in sightings { seen.at - long_ago > limit and far_off - seen.at > limit }
  require Outage.from_sightings(sightings, storm).cuts().size <= 1

  spec found = Outage.from_sightings(sightings, storm)
  claim if found.verdict(measure, limit) == some(:possibly) {
    any began: Moment {
      any ended: Moment {
        fits(began, ended, sightings, storm) and ended - began > limit
      }
    }
  }

  claim if found.verdict(measure, limit) == some(:possibly) {
    any began: Moment {
      any ended: Moment {
        fits(began, ended, sightings, storm) and ended - began <= limit
      }
    }
  }

  undivided_darkness_gives_the_streets_lengths(sightings, storm, measure)
  times_are_reported(sightings, storm)
  match found {
    :seen([dark]) => {
      spec began = dark.power_before else long_ago
      spec ended = dark.power_after else far_off
      every_cut_in_the_bar_fits(dark.first, dark.last, sightings, storm)
      every_cut_in_the_bar_fits(began, dark.last, sightings, storm)
      every_cut_in_the_bar_fits(dark.first, ended, sightings, storm)
      every_cut_in_the_bar_fits(began, ended, sightings, storm)
    }
    :unseen(gaps) => {
      prove fits(storm.start, storm.start + 1us, sightings, storm)
      every_cut_in_the_gaps_fits(long_ago, gaps.first.at, sightings, storm)
      every_cut_in_the_gaps_fits(gaps.widest.from, gaps.widest.to, sightings, storm)
      every_cut_in_the_gaps_fits(gaps.last.at, far_off, sightings, storm)
    }
    :unreported => {
      prove fits(storm.start, storm.start + limit, sightings, storm)
      prove fits(storm.start, far_off, sightings, storm)
    }
    else => {}
  }
}

// This says the same of any number of cuts that were seen.
pub proof fn possibly_means_that_either_figure_could_be_true(
  sightings: [Sighting],
  storm: Span,
  measure: Measure,
  limit: Duration,
  long_ago: Moment,
  far_off: Moment,
) {
  require limit > 0s
  require every seen in sightings { seen.at - long_ago > limit and far_off - seen.at > limit }

  spec found = Outage.from_sightings(sightings, storm)
  claim if found is :seen(cuts) and found.verdict(measure, limit) == some(:possibly) {
    short = cuts.map(shortest_reading)
    long = cuts.map(cut => longest_reading(cut, long_ago, far_off))
    all_fit(short, cuts, sightings)
      and all_fit(long, cuts, sightings)
      and real_figure(short, measure) <= limit < real_figure(long, measure)
  }

  no_certain_darkness_runs_across_power(sightings, storm)
  if found is :seen(cuts) {
    prove every cut in cuts {
      could_be(shortest_reading(cut), cut.first, sightings)
        and could_be(longest_reading(cut, long_ago, far_off), cut.first, sightings)
        and is_longest(longest_reading(cut, long_ago, far_off), cut, limit)
    } by {
      both_readings_fit(cut, cuts, sightings, limit, long_ago, far_off)
    }

    spec short = cuts.map(shortest_reading).map(cut => cut.ended - cut.began)
    spec long =
      cuts.map(cut => longest_reading(cut, long_ago, far_off)).map(cut => cut.ended - cut.began)
    figures_keep_their_order(short, cuts.map(cut => cut.last - cut.first), measure)
    if cuts.find_where(cut => cut.length().longest is none) is some(open) {
      no_length_is_over_the_figure(long, open, measure)
    } else {
      figures_keep_their_order(cuts.map(cut => cut.length().longest else 0s), long, measure)
    }
  }
}

pub spec fn shortest_reading(cut: Darkness) -> RealCut {
  RealCut { began: cut.first, ended: cut.last }
}

pub spec fn longest_reading(cut: Darkness, long_ago: Moment, far_off: Moment) -> RealCut {
  (began, ended) = (cut.power_before else long_ago, cut.power_after else far_off)
  if not cut.is_one_sided { return RealCut { began, ended } }
  if cut.first - began > ended - cut.last {
    RealCut { began, ended: cut.last }
  } else {
    RealCut { began: cut.first, ended }
  }
}

// Where one cut was seen, the lengths are as close together as they can be. The solid bar alone is
// a cut that fits, and so is the bar with any part of its pale ends, or of just one if it's
// one-sided.
pub proof fn every_cut_in_the_bar_fits(
  began: Moment,
  ended: Moment,
  sightings: [Sighting],
  storm: Span,
) {
  claim if Outage.from_sightings(sightings, storm) is :seen([dark])
      and (dark.power_before else began) <= began <= dark.first
      and dark.last <= ended <= (dark.power_after else ended)
      and (if dark.is_one_sided { began == dark.first or ended == dark.last }) {
    fits(began, ended, sightings, storm)
  }

  times_are_reported(sightings, storm)
  no_certain_darkness_runs_across_power(sightings, storm)
}

// The lengths and the verdict are those of the shortest and longest cuts in the bar.
pub proof fn lengths_and_doubt_are_the_bars(
  sightings: [Sighting],
  storm: Span,
  measure: Measure,
  limit: Duration,
) {
  spec found = Outage.from_sightings(sightings, storm)

  // If a bar's parts were out of order, no cut would be in it, and the proof above would say
  // nothing.
  claim if found is :seen([dark]) {
    (dark.power_before else dark.first)
      <= dark.first
      <= dark.last
      <= (dark.power_after else dark.last)
  }

  claim if found is :seen([dark]) {
    found.length(measure)?.shortest == some(dark.last - dark.first)
      and (found.verdict(measure, limit) == some(:definitely)) == (dark.last - dark.first > limit)
  }

  claim if found is :seen([dark])
      and dark.power_before is some(began)
      and dark.power_after is some(ended) {
    longest = if dark.is_one_sided {
      max(dark.last - began, ended - dark.first)
    } else {
      ended - began
    }

    found.length(measure)?.longest == some(longest)
      and (found.verdict(measure, limit) == some(:definitely_not)) == (longest <= limit)
  }

  claim (found is :unreported) == sightings.is_empty()

  undivided_darkness_gives_the_streets_lengths(sightings, storm, measure)
  times_are_reported(sightings, storm)
}

// The same goes for a street that was only seen with power. Its widest gap is a cut that fits, and
// so is a cut of any length in an open end.
pub proof fn every_cut_in_the_gaps_fits(
  began: Moment,
  ended: Moment,
  sightings: [Sighting],
  storm: Span,
) {
  spec found = Outage.from_sightings(sightings, storm)
  claim if found is :unseen(gaps)
      and began <= ended
      and takes_time_of(storm, began, ended)
      and ((gaps.first.is_open and ended <= gaps.first.at)
        or (gaps.widest.from <= began and ended <= gaps.widest.to)
        or (gaps.last.is_open and gaps.last.at <= began)) {
    fits(began, ended, sightings, storm)
  }

  // If a gap were wholly outside the storm, that claim would say nothing of it.
  claim if found is :unseen(gaps) {
    (gaps.widest.from == gaps.widest.to or takes_time_of(storm, gaps.widest.from, gaps.widest.to))
      and gaps.first.is_open == (storm.start < gaps.first.at)
      and gaps.last.is_open == (if storm.end is some(end) { gaps.last.at < end })
  }

  times_are_reported(sightings, storm)
  if found is :unseen(gaps) {
    prove every seen in sightings { seen.at <= gaps.widest.from or gaps.widest.to <= seen.at }
  }
}

pub proof fn lengths_and_doubt_are_the_gaps(
  sightings: [Sighting],
  storm: Span,
  measure: Measure,
  limit: Duration,
) {
  require limit >= 0s

  spec found = Outage.from_sightings(sightings, storm)
  claim if found is :unseen(_) { found.length(measure)?.shortest == some(0s) }
  claim if found is :unseen(gaps) and not gaps.first.is_open and not gaps.last.is_open {
    found.length(measure)?.longest == some(gaps.widest.to - gaps.widest.from)
      and (found.verdict(measure, limit) == some(:definitely_not))
        == (gaps.widest.to - gaps.widest.from <= limit)
  }
}

// The rest are steps toward those.

spec fn is_longest(real: RealCut, cut: Darkness, limit: Duration) -> Bool {
  lasted = real.ended - real.began
  lasted >= 0s
    and if cut.length().longest is some(longest) { lasted == longest } else { lasted > limit }
}

proof fn both_readings_fit(
  cut: Darkness,
  cuts: [Darkness],
  sightings: [Sighting],
  limit: Duration,
  long_ago: Moment,
  far_off: Moment,
) {
  require are_the_cuts(cuts, sightings) and cuts.has(cut) and has_no_power(cut, sightings)
  require limit > 0s and cut.first - long_ago > limit and far_off - cut.last > limit
  claim could_be(shortest_reading(cut), cut.first, sightings)
  claim could_be(longest_reading(cut, long_ago, far_off), cut.first, sightings)
  claim is_longest(longest_reading(cut, long_ago, far_off), cut, limit)

  prove is_a_cut(cut, sightings)
  prove every at: Moment {
    if was_seen(:off, at, sightings)
        and is_undivided(at, cut.first, sightings)
        and is_undivided(cut.first, at, sightings) {
      cut.first <= at <= cut.last
    }
  }
}

proof fn no_length_is_over_the_figure(lengths: [Duration], i: Int, measure: Measure) {
  require every length in lengths { length >= 0s }
  claim 0s <= (lengths.get(i) else 0s) <= figure(lengths, measure)

  if lengths.size > 0 {
    no_length_is_over_the_figure(lengths[..lengths.size - 1], i, measure)
  }
}

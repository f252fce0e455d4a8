// If the reports are true, the real lengths are within those that are shown, and so a definite
// verdict is never wrong.
part of outage_proofs

// This is for a street that had one cut, seen or not.
pub proof fn real_cut_is_within_the_lengths(
  began: Moment,
  ended: Moment,
  sightings: [Sighting],
  storm: Span,
  measure: Measure,
) {
  require fits(began, ended, sightings, storm)

  // So reports that one cut can explain are never taken for a conflict.
  claim Outage.from_sightings(sightings, storm).length(measure) is some(length)
    and length.shortest <= ended - began <= (length.longest else (ended - began))

  undivided_darkness_gives_the_streets_lengths(sightings, storm, measure)
  times_are_reported(sightings, storm)
  if Outage.from_sightings(sightings, storm) is :unseen(gaps)
      and not gaps.first.is_open
      and not gaps.last.is_open {
    prove gaps.first.at <= began < gaps.last.at
    prove ended - began <= gaps.widest.to - gaps.widest.from
  }
}

// Nobody is told to complain about a cut that was short, or not to about one that was long.
pub proof fn definite_verdicts_are_true(
  began: Moment,
  ended: Moment,
  sightings: [Sighting],
  storm: Span,
  measure: Measure,
  limit: Duration,
) {
  require fits(began, ended, sightings, storm)

  spec verdict = Outage.from_sightings(sightings, storm).verdict(measure, limit)
  claim if verdict == some(:definitely) { ended - began > limit }
  claim if verdict == some(:definitely_not) { ended - began <= limit }

  real_cut_is_within_the_lengths(began, ended, sightings, storm, measure)
}

// This says the same of any number of cuts that were seen.
pub proof fn real_figure_is_within_the_lengths(
  real: [RealCut],
  sightings: [Sighting],
  storm: Span,
  measure: Measure,
  limit: Duration,
) {
  spec found = Outage.from_sightings(sightings, storm)

  require found is :seen(cuts) and all_fit(real, cuts, sightings)

  spec truth = real_figure(real, measure)
  claim if found is :seen(cuts) {
    every i, cut in cuts { is_within_the_lengths(real[i], cut) }
  }

  claim found.length(measure) is some(length)
    and length.shortest <= truth <= (length.longest else truth)

  // Nobody is told to complain about cuts that were short, or not to about ones that were long.
  claim if found.verdict(measure, limit) == some(:definitely) { truth > limit }
  claim if found.verdict(measure, limit) == some(:definitely_not) { truth <= limit }

  if found is :seen(cuts) {
    prove every i, cut in cuts { is_within_the_lengths(real[i], cut) } by {
      one_cut_is_within_its_lengths(real[i], cut, sightings)
    }

    spec lengths = real.map(cut => cut.ended - cut.began)
    figures_keep_their_order(cuts.map(cut => cut.last - cut.first), lengths, measure)
    if found.length(measure)?.longest is not none {
      figures_keep_their_order(lengths, cuts.map(cut => cut.length().longest else 0s), measure)
    }
  }
}

pub spec fn is_within_the_lengths(real: RealCut, cut: Darkness) -> Bool {
  lasted = real.ended - real.began
  cut.length().shortest <= lasted <= (cut.length().longest else lasted)
}

// The rest are steps toward those.

proof fn one_cut_is_within_its_lengths(real: RealCut, cut: Darkness, sightings: [Sighting]) {
  require is_a_cut(cut, sightings) and could_be(real, cut.first, sightings)
  claim is_within_the_lengths(real, cut)

  prove real.began <= cut.first and cut.last <= real.ended
}

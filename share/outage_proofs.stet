// What's proved about outage.stet. These start from the cut that really happened, which nobody
// knows, and not from how the answers are worked out. cut_proofs.stet does the same for a street
// with several cuts.
import ./cut_proofs
import ./cut_rules { is_conflict, is_undivided, was_seen }
import ./outage { Measure, Outage, Sighting }
import ./span { Span }

// Whether a cut from `began` to `ended` fits what everyone saw. At the very instant that the power
// changes, either may be seen. A cut that nobody saw counts if it took any of the storm's time,
// however far outside the storm it reaches.
pub spec fn fits(began: Moment, ended: Moment, sightings: [Sighting], storm: Span) -> Bool {
  began <= ended
    and (every seen in sightings {
      if seen.power == :off {
        began <= seen.at <= ended
      } else {
        seen.at <= began or ended <= seen.at
      }
    })
    and ((any seen in sightings { seen.power == :off }) or takes_time_of(storm, began, ended))
}

pub spec fn takes_time_of(storm: Span, began: Moment, ended: Moment) -> Bool {
  storm.start < ended and (if storm.end is some(end) { began < end })
}

pub proof fn real_cut_is_within_the_lengths(
  began: Moment,
  ended: Moment,
  sightings: [Sighting],
  storm: Span,
  measure: Measure,
) {
  require fits(began, ended, sightings, storm)

  // So reports that one cut can explain are never taken for a conflict.
  claim Outage.from_sightings(sightings, storm).length(measure) is some(length)
    and length.shortest <= ended - began <= (length.longest else (ended - began))

  one_cut_alone(sightings, storm, measure)
  times_are_reported(sightings, storm)
  if Outage.from_sightings(sightings, storm) is :unseen(gaps)
      and not gaps.first.is_open
      and not gaps.last.is_open {
    prove gaps.first.at <= began < gaps.last.at
    prove ended - began <= gaps.widest.to - gaps.widest.from
  }
}

// Nobody is told to complain about a cut that was short, or not to about one that was long.
pub proof fn definite_verdicts_are_true(
  began: Moment,
  ended: Moment,
  sightings: [Sighting],
  storm: Span,
  measure: Measure,
  limit: Duration,
) {
  require fits(began, ended, sightings, storm)

  spec verdict = Outage.from_sightings(sightings, storm).verdict(measure, limit)
  claim if verdict == some(:definitely) { ended - began > limit }
  claim if verdict == some(:definitely_not) { ended - began <= limit }

  real_cut_is_within_the_lengths(began, ended, sightings, storm, measure)
}

// Where darkness was seen, the lengths are as close together as they can be. The solid bar alone is
// a cut that fits, and so is the bar with any part of its pale ends, or of just one if it's
// one-sided.
pub proof fn every_cut_in_the_bar_fits(
  began: Moment,
  ended: Moment,
  sightings: [Sighting],
  storm: Span,
) {
  claim if Outage.from_sightings(sightings, storm) is :seen([dark])
      and (dark.power_before else began) <= began <= dark.first
      and dark.last <= ended <= (dark.power_after else ended)
      and (if dark.is_one_sided { began == dark.first or ended == dark.last }) {
    fits(began, ended, sightings, storm)
  }

  times_are_reported(sightings, storm)
  cut_proofs.no_certain_darkness_runs_across_power(sightings, storm)
}

// The lengths and the verdict are those of the shortest and longest cuts in the bar.
pub proof fn lengths_and_doubt_are_the_bars(
  sightings: [Sighting],
  storm: Span,
  measure: Measure,
  limit: Duration,
) {
  spec found = Outage.from_sightings(sightings, storm)

  // If a bar's parts were out of order, no cut would be in it, and the proof above would say
  // nothing.
  claim if found is :seen([dark]) {
    (dark.power_before else dark.first)
      <= dark.first
      <= dark.last
      <= (dark.power_after else dark.last)
  }

  claim if found is :seen([dark]) {
    found.length(measure)?.shortest == some(dark.last - dark.first)
      and (found.verdict(measure, limit) == some(:definitely)) == (dark.last - dark.first > limit)
  }

  claim if found is :seen([dark])
      and dark.power_before is some(began)
      and dark.power_after is some(ended) {
    longest = if dark.is_one_sided {
      max(dark.last - began, ended - dark.first)
    } else {
      ended - began
    }

    found.length(measure)?.longest == some(longest)
      and (found.verdict(measure, limit) == some(:definitely_not)) == (longest <= limit)
  }

  claim (found is :seen(_) | :conflicting(_)) == (any seen in sightings { seen.power == :off })
  claim (found is :unreported) == sightings.is_empty()

  one_cut_alone(sightings, storm, measure)
  times_are_reported(sightings, storm)
}

// The same goes for a street that was only seen with power. Its widest gap is a cut that fits, and
// so is a cut of any length in an open end.
pub proof fn every_cut_in_the_gaps_fits(
  began: Moment,
  ended: Moment,
  sightings: [Sighting],
  storm: Span,
) {
  spec found = Outage.from_sightings(sightings, storm)
  claim if found is :unseen(gaps)
      and began <= ended
      and takes_time_of(storm, began, ended)
      and ((gaps.first.is_open and ended <= gaps.first.at)
        or (gaps.widest.from <= began and ended <= gaps.widest.to)
        or (gaps.last.is_open and gaps.last.at <= began)) {
    fits(began, ended, sightings, storm)
  }

  // If a gap were wholly outside the storm, that claim would say nothing of it.
  claim if found is :unseen(gaps) {
    (gaps.widest.from == gaps.widest.to or takes_time_of(storm, gaps.widest.from, gaps.widest.to))
      and gaps.first.is_open == (storm.start < gaps.first.at)
      and gaps.last.is_open == (if storm.end is some(end) { gaps.last.at < end })
  }

  times_are_reported(sightings, storm)
  if found is :unseen(gaps) {
    prove every seen in sightings { seen.at <= gaps.widest.from or gaps.widest.to <= seen.at }
  }
}

pub proof fn lengths_and_doubt_are_the_gaps(
  sightings: [Sighting],
  storm: Span,
  measure: Measure,
  limit: Duration,
) {
  require limit >= 0s

  spec found = Outage.from_sightings(sightings, storm)
  claim if found is :unseen(_) { found.length(measure)?.shortest == some(0s) }
  claim if found is :unseen(gaps) and not gaps.first.is_open and not gaps.last.is_open {
    found.length(measure)?.longest == some(gaps.widest.to - gaps.widest.from)
      and (found.verdict(measure, limit) == some(:definitely_not))
        == (gaps.widest.to - gaps.widest.from <= limit)
  }
}

// No street is left in doubt if its reports settle the matter. Moments don't go on for ever, so
// `long_ago` and `far_off` stand for the ends of a cut that nothing limits.
pub proof fn possibly_means_that_either_could_be_true(
  sightings: [Sighting],
  storm: Span,
  measure: Measure,
  limit: Duration,
  long_ago: Moment,
  far_off: Moment,
) {
  require limit > 0s and (if storm.end is some(end) { storm.start < end })
  require storm.start - long_ago > limit and far_off - storm.start > limit
  require every seen in sightings { seen.at - long_ago > limit and far_off - seen.at > limit }
  require Outage.from_sightings(sightings, storm).cuts().size <= 1

  spec found = Outage.from_sightings(sightings, storm)
  claim if found.verdict(measure, limit) == some(:possibly) {
    any began: Moment {
      any ended: Moment {
        fits(began, ended, sightings, storm) and ended - began > limit
      }
    }
  }

  claim if found.verdict(measure, limit) == some(:possibly) {
    any began: Moment {
      any ended: Moment {
        fits(began, ended, sightings, storm) and ended - began <= limit
      }
    }
  }

  one_cut_alone(sightings, storm, measure)
  times_are_reported(sightings, storm)
  match found {
    :seen([dark]) => {
      spec began = dark.power_before else long_ago
      spec ended = dark.power_after else far_off
      every_cut_in_the_bar_fits(dark.first, dark.last, sightings, storm)
      every_cut_in_the_bar_fits(began, dark.last, sightings, storm)
      every_cut_in_the_bar_fits(dark.first, ended, sightings, storm)
      every_cut_in_the_bar_fits(began, ended, sightings, storm)
    }
    :unseen(gaps) => {
      prove fits(storm.start, storm.start + 1us, sightings, storm)
      every_cut_in_the_gaps_fits(long_ago, gaps.first.at, sightings, storm)
      every_cut_in_the_gaps_fits(gaps.widest.from, gaps.widest.to, sightings, storm)
      every_cut_in_the_gaps_fits(gaps.last.at, far_off, sightings, storm)
    }
    :unreported => {
      prove fits(storm.start, storm.start + limit, sightings, storm)
      prove fits(storm.start, far_off, sightings, storm)
    }
    else => {}
  }
}

// Whether the `later` reports are the first to show darkness, and put it only in the storm's first
// or last minute, along with power. That cut may have lain wholly outside the storm, where it
// didn't count until someone saw it.
pub spec fn reveal_a_cut_at_the_edge(earlier: [Sighting], later: [Sighting], storm: Span) -> Bool {
  (every seen in earlier { seen.power == :on })
    and (any lit in later {
      lit.power == :on
        and (lit.at == storm.start or storm.end == lit.at)
        and (every seen in later { seen.power == :on or seen.at == lit.at })
    })
}

// People act on a definite verdict, so only that, a conflict or a further cut lets later reports
// take it back. These claims don't use `fits`, so they would notice if that left out a cut that
// could happen.
pub proof fn more_reports_never_overturn_a_definite_verdict(
  earlier: [Sighting],
  later: [Sighting],
  storm: Span,
  measure: Measure,
  limit: Duration,
) {
  require limit >= 0s
  require every seen in earlier { later.has(seen) }
  require every seen in later { seen.power == :on or storm.has(seen.at) }
  require Outage.from_sightings(later, storm).cuts().size
    <= max(Outage.from_sightings(earlier, storm).cuts().size, 1)

  spec was = Outage.from_sightings(earlier, storm).verdict(measure, limit)
  spec now = Outage.from_sightings(later, storm).verdict(measure, limit)
  claim if was == some(:definitely) { now is none or now == was }
  claim if was == some(:definitely_not) {
    now is none
      or now == was
      or (now == some(:possibly) and reveal_a_cut_at_the_edge(earlier, later, storm))
  }

  if Outage.from_sightings(earlier, storm) is :unseen(_) {
    an_unseen_cut_stays_short(earlier, later, storm, measure, limit)
  } else if Outage.from_sightings(earlier, storm) is :seen(_)
      and Outage.from_sightings(later, storm) is :seen(_) {
    cut_proofs.more_reports_narrow_the_figures(earlier, later, storm, measure)
    cut_proofs.shortest_is_never_over_longest(later, storm, measure)
  }
}

proof fn an_unseen_cut_stays_short(
  earlier: [Sighting],
  later: [Sighting],
  storm: Span,
  measure: Measure,
  limit: Duration,
) {
  require limit >= 0s
  require every seen in earlier { later.has(seen) }
  require every seen in later { seen.power == :on or storm.has(seen.at) }
  require Outage.from_sightings(earlier, storm) is :unseen(_)
    and Outage.from_sightings(later, storm).cuts().size <= 1

  spec was = Outage.from_sightings(earlier, storm).verdict(measure, limit)
  spec now = Outage.from_sightings(later, storm).verdict(measure, limit)
  claim if was == some(:definitely_not) {
    now is none
      or now == was
      or (now == some(:possibly) and reveal_a_cut_at_the_edge(earlier, later, storm))
  }

  one_cut_alone(later, storm, measure)

  // The longest cut that fits the later reports fits the earlier ones too.
  if was == some(:definitely_not) {
    match Outage.from_sightings(later, storm) {
      :seen([dark]) => {
        spec began = dark.power_before else dark.first
        spec ended = dark.power_after else dark.last
        times_are_reported(later, storm)
        if not reveal_a_cut_at_the_edge(earlier, later, storm) {
          closed_ends_stay_closed(earlier, later, storm, measure)
          if dark.is_one_sided {
            prove fits(began, dark.last, earlier, storm) by {
              every_cut_in_the_bar_fits(began, dark.last, later, storm)
            }

            prove fits(dark.first, ended, earlier, storm) by {
              every_cut_in_the_bar_fits(dark.first, ended, later, storm)
            }

            definite_verdicts_are_true(began, dark.last, earlier, storm, measure, limit)
            definite_verdicts_are_true(dark.first, ended, earlier, storm, measure, limit)
          } else {
            prove fits(began, ended, earlier, storm) by {
              every_cut_in_the_bar_fits(began, ended, later, storm)
            }

            definite_verdicts_are_true(began, ended, earlier, storm, measure, limit)
          }
        }
      }
      :unseen(gaps) => {
        times_are_reported(earlier, storm)
        times_are_reported(later, storm)
        prove not gaps.first.is_open and not gaps.last.is_open
        if gaps.widest.from < gaps.widest.to {
          every_cut_in_the_gaps_fits(gaps.widest.from, gaps.widest.to, later, storm)
          definite_verdicts_are_true(
            gaps.widest.from, gaps.widest.to, earlier, storm, measure, limit,
          )
        }
      }
      else => {}
    }
  }
}

proof fn closed_ends_stay_closed(
  earlier: [Sighting],
  later: [Sighting],
  storm: Span,
  measure: Measure,
) {
  require every seen in earlier { later.has(seen) }
  require every seen in later { seen.power == :on or storm.has(seen.at) }
  require Outage.from_sightings(earlier, storm) is :unseen(_)
  require Outage.from_sightings(earlier, storm).length(measure)?.longest is not none
  require not reveal_a_cut_at_the_edge(earlier, later, storm)
  claim if Outage.from_sightings(later, storm) is :seen([dark]) {
    dark.power_before is not none and dark.power_after is not none
  }

  times_are_reported(earlier, storm)
  times_are_reported(later, storm)
  if Outage.from_sightings(earlier, storm) is :unseen(gaps) {
    power_closes_the_ends(later, storm, gaps.first.at, gaps.last.at)
  }
}

proof fn power_closes_the_ends(sightings: [Sighting], storm: Span, before: Moment, after: Moment) {
  require was_seen(:on, before, sightings)
  require was_seen(:on, after, sightings)

  spec found = Outage.from_sightings(sightings, storm)
  claim if found is :seen([dark]) and before <= dark.first and before < dark.last {
    dark.power_before is not none
  }

  claim if found is :seen([dark]) and after >= dark.last and after > dark.first {
    dark.power_after is not none
  }
}

// Ties each time in an outage to the reports that it comes from.
proof fn times_are_reported(sightings: [Sighting], storm: Span) {
  spec found = Outage.from_sightings(sightings, storm)
  claim if found is :seen([dark]) {
    was_seen(:off, dark.first, sightings)
      and was_seen(:off, dark.last, sightings)
      and (every seen in sightings { seen.power == :on or dark.first <= seen.at <= dark.last })
  }

  claim if found is :seen([dark]) and dark.power_before is some(at) {
    was_seen(:on, at, sightings) and at <= dark.first and at < dark.last
  }

  claim if found is :seen([dark]) and dark.power_after is some(at) {
    was_seen(:on, at, sightings) and at >= dark.last and at > dark.first
  }

  claim if found is :unseen(gaps) {
    was_seen(:on, gaps.first.at, sightings)
      and was_seen(:on, gaps.last.at, sightings)
      and (every seen in sightings { seen.power == :on })
  }
}

pub proof fn only_a_conflict_withholds_the_verdict(
  sightings: [Sighting],
  storm: Span,
  measure: Measure,
  limit: Duration,
) {
  spec outage = Outage.from_sightings(sightings, storm)
  spec has_a_conflict = any at: Moment { is_conflict(at, sightings) }

  claim (outage is :conflicting(_)) == has_a_conflict
  claim (outage.verdict(measure, limit) is none) == has_a_conflict
  claim (outage.length(measure) is none) == has_a_conflict
}

// So the claims above about a single cut settle such a street's lengths and verdict.
pub proof fn with_no_confirmation_there_is_one_cut_at_most(
  sightings: [Sighting],
  storm: Span,
  limit: Duration,
) {
  require every seen in sightings { not seen.is_confirmed }

  spec outage = Outage.from_sightings(sightings, storm)
  spec has_power_between_darkness = any lit in sightings {
    lit.power == :on
      and (any earlier in sightings { earlier.power == :off and earlier.at < lit.at })
      and (any later in sightings { later.power == :off and lit.at < later.at })
  }

  claim Outage.from_sightings(sightings, storm).cuts().size <= 1
  claim (outage is :conflicting(_)) == has_power_between_darkness
  claim outage.length(:longest_cut) == outage.length(:all_cuts)
  claim outage.verdict(:longest_cut, limit) == outage.verdict(:all_cuts, limit)

  one_cut_alone(sightings, storm, :longest_cut)
  one_cut_alone(sightings, storm, :all_cuts)
  prove every lit in sightings {
    every earlier in sightings {
      every later in sightings {
        if lit.power == :on
            and earlier.power == :off
            and later.power == :off
            and earlier.at < lit.at < later.at {
          is_undivided(earlier.at, later.at, sightings) and is_conflict(lit.at, sightings)
        }
      }
    }
  }
}

proof fn one_cut_alone(sightings: [Sighting], storm: Span, measure: Measure) {
  spec found = Outage.from_sightings(sightings, storm)
  claim if found is :seen(cuts) {
    cuts.size == 1 or not is_undivided(cuts[0].last, cuts[1].first, sightings)
  }

  claim if found is :seen([dark]) { found.length(measure) == dark.length() }
}

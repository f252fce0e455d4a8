// What later reports can do to a street's verdict and figures, however many cuts it had.
part of outage_proofs

// People act on a definite verdict, so only a conflict, a further cut or one at the storm's edge
// lets later reports take it back. These claims don't use `fits`, so they would notice if that left
// out a cut that could happen.
pub proof fn more_reports_never_overturn_a_definite_verdict(
  earlier: [Sighting],
  later: [Sighting],
  storm: Span,
  measure: Measure,
  limit: Duration,
) {
  require limit >= 0s
  require every seen in earlier { later.has(seen) }
  require every seen in later { seen.power == :on or storm.has(seen.at) }
  require Outage.from_sightings(later, storm).cuts().size
    <= max(Outage.from_sightings(earlier, storm).cuts().size, 1)

  spec was = Outage.from_sightings(earlier, storm).verdict(measure, limit)
  spec now = Outage.from_sightings(later, storm).verdict(measure, limit)
  claim if was == some(:definitely) { now is none or now == was }
  claim if was == some(:definitely_not) {
    now is none
      or now == was
      or (now == some(:possibly) and reveal_a_cut_at_the_edge(earlier, later, storm))
  }

  if Outage.from_sightings(earlier, storm) is :unseen(_) {
    an_unseen_cut_stays_short(earlier, later, storm, measure, limit)
  } else if Outage.from_sightings(earlier, storm) is :seen(_)
      and Outage.from_sightings(later, storm) is :seen(_) {
    more_reports_narrow_the_figures(earlier, later, storm, measure)
    shortest_is_never_over_longest(later, storm, measure)
  }
}

// Whether the `later` reports are the first to show darkness, and put it only in the storm's first
// or last minute, along with power. That cut may have lain wholly outside the storm, where it
// didn't count until someone saw it.
pub spec fn reveal_a_cut_at_the_edge(earlier: [Sighting], later: [Sighting], storm: Span) -> Bool {
  (every seen in earlier { seen.power == :on })
    and (any lit in later {
      lit.power == :on
        and (lit.at == storm.start or storm.end == lit.at)
        and (every seen in later { seen.power == :on or seen.at == lit.at })
    })
}

// Unless they add a cut, more reports can only narrow a street's figures.
pub proof fn more_reports_narrow_the_figures(
  earlier: [Sighting],
  later: [Sighting],
  storm: Span,
  measure: Measure,
) {
  spec before = Outage.from_sightings(earlier, storm)
  spec after = Outage.from_sightings(later, storm)

  require every seen in earlier { later.has(seen) }
  require before is :seen(was) and after is :seen(now) and now.size <= was.size

  claim before.length(measure) is some(wide)
    and after.length(measure) is some(narrow)
    and is_narrower(narrow, wide)

  if before is :seen(was) and after is :seen(now) {
    no_certain_darkness_runs_across_power(later, storm)
    prove keeps_all(earlier, later)
    prove every i in 0..was.size { i < now.size and now[i].first <= was[i].first } by {
      cuts_begin_no_later(was, now, earlier, later, i)
    }

    prove was.size == now.size
    prove every i in 0..was.size { was[i].last <= now[i].last } by {
      cuts_end_no_sooner(was, now, earlier, later, i)
    }

    prove every i in 0..was.size { is_narrower(now[i].length(), was[i].length()) } by {
      one_cut_narrows(was[i], now[i], earlier, later)
    }

    figures_keep_their_order(
      was.map(cut => cut.last - cut.first),
      now.map(cut => cut.last - cut.first),
      measure,
    )
    if before.length(measure)?.longest is not none {
      figures_keep_their_order(
        now.map(cut => cut.length().longest else 0s),
        was.map(cut => cut.length().longest else 0s),
        measure,
      )
    }
  }
}

pub spec fn is_narrower(narrow: Length, wide: Length) -> Bool {
  wide.shortest <= narrow.shortest
    and if wide.longest is some(was) { narrow.longest is some(now) and now <= was }
}

// The rest are steps toward those. These three are for a street that had only been seen with power.

proof fn an_unseen_cut_stays_short(
  earlier: [Sighting],
  later: [Sighting],
  storm: Span,
  measure: Measure,
  limit: Duration,
) {
  require limit >= 0s
  require every seen in earlier { later.has(seen) }
  require every seen in later { seen.power == :on or storm.has(seen.at) }
  require Outage.from_sightings(earlier, storm) is :unseen(_)
    and Outage.from_sightings(later, storm).cuts().size <= 1

  spec was = Outage.from_sightings(earlier, storm).verdict(measure, limit)
  spec now = Outage.from_sightings(later, storm).verdict(measure, limit)
  claim if was == some(:definitely_not) {
    now is none
      or now == was
      or (now == some(:possibly) and reveal_a_cut_at_the_edge(earlier, later, storm))
  }

  undivided_darkness_gives_the_streets_lengths(later, storm, measure)

  // The longest cut that fits the later reports fits the earlier ones too.
  if was == some(:definitely_not) {
    match Outage.from_sightings(later, storm) {
      :seen([dark]) => {
        spec began = dark.power_before else dark.first
        spec ended = dark.power_after else dark.last
        times_are_reported(later, storm)
        if not reveal_a_cut_at_the_edge(earlier, later, storm) {
          a_newly_seen_cut_has_power_on_both_sides(earlier, later, storm, measure)
          if dark.is_one_sided {
            prove fits(began, dark.last, earlier, storm) by {
              every_cut_in_the_bar_fits(began, dark.last, later, storm)
            }

            prove fits(dark.first, ended, earlier, storm) by {
              every_cut_in_the_bar_fits(dark.first, ended, later, storm)
            }

            definite_verdicts_are_true(began, dark.last, earlier, storm, measure, limit)
            definite_verdicts_are_true(dark.first, ended, earlier, storm, measure, limit)
          } else {
            prove fits(began, ended, earlier, storm) by {
              every_cut_in_the_bar_fits(began, ended, later, storm)
            }

            definite_verdicts_are_true(began, ended, earlier, storm, measure, limit)
          }
        }
      }
      :unseen(gaps) => {
        times_are_reported(earlier, storm)
        times_are_reported(later, storm)
        prove not gaps.first.is_open and not gaps.last.is_open
        if gaps.widest.from < gaps.widest.to {
          every_cut_in_the_gaps_fits(gaps.widest.from, gaps.widest.to, later, storm)
          definite_verdicts_are_true(
            gaps.widest.from, gaps.widest.to, earlier, storm, measure, limit,
          )
        }
      }
      else => {}
    }
  }
}

// The power that limited the unseen cut also limits the one that's then seen, so it has a longest.
proof fn a_newly_seen_cut_has_power_on_both_sides(
  earlier: [Sighting],
  later: [Sighting],
  storm: Span,
  measure: Measure,
) {
  require every seen in earlier { later.has(seen) }
  require every seen in later { seen.power == :on or storm.has(seen.at) }
  require Outage.from_sightings(earlier, storm) is :unseen(_)
  require Outage.from_sightings(earlier, storm).length(measure)?.longest is not none
  require not reveal_a_cut_at_the_edge(earlier, later, storm)
  claim if Outage.from_sightings(later, storm) is :seen([dark]) {
    dark.power_before is not none and dark.power_after is not none
  }

  times_are_reported(earlier, storm)
  times_are_reported(later, storm)
  if Outage.from_sightings(earlier, storm) is :unseen(gaps) {
    a_cut_is_limited_by_any_power_beyond_it(later, storm, gaps.first.at, gaps.last.at)
  }
}

proof fn a_cut_is_limited_by_any_power_beyond_it(
  sightings: [Sighting],
  storm: Span,
  before: Moment,
  after: Moment,
) {
  require was_seen(:on, before, sightings)
  require was_seen(:on, after, sightings)

  spec found = Outage.from_sightings(sightings, storm)
  claim if found is :seen([dark]) and before <= dark.first and before < dark.last {
    dark.power_before is not none
  }

  claim if found is :seen([dark]) and after >= dark.last and after > dark.first {
    dark.power_after is not none
  }
}

// These match each of the earlier cuts with a later one that contains it.

spec fn keeps_all(earlier: [Sighting], later: [Sighting]) -> Bool {
  (every at: Moment {
    if was_seen(:on, at, earlier) { was_seen(:on, at, later) }
  })
    and (every at: Moment {
      if was_seen(:off, at, earlier) { was_seen(:off, at, later) }
    })
    and (every at: Moment {
      if divides(at, earlier) { divides(at, later) }
    })
}

proof fn cuts_begin_no_later(
  was: [Darkness],
  now: [Darkness],
  earlier: [Sighting],
  later: [Sighting],
  i: Int,
) {
  require are_the_cuts(was, earlier) and are_the_cuts(now, later) and keeps_all(earlier, later)
  require 0 <= i < was.size
  claim i < now.size and now[i].first <= was[i].first

  prove was_seen(:off, was[i].first, later)

  if i > 0 {
    cuts_begin_no_later(was, now, earlier, later, i - 1)
    prove now[i - 1].last < was[i].first
  }
}

proof fn cuts_end_no_sooner(
  was: [Darkness],
  now: [Darkness],
  earlier: [Sighting],
  later: [Sighting],
  i: Int,
) {
  require are_the_cuts(was, earlier) and are_the_cuts(now, later) and keeps_all(earlier, later)
  require 0 <= i < was.size and was.size == now.size
  decreases was.size - i
  claim was[i].last <= now[i].last

  prove was_seen(:off, was[i].last, later)

  if i + 1 < was.size {
    cuts_end_no_sooner(was, now, earlier, later, i + 1)
    prove was[i].last < now[i + 1].first
  }
}

proof fn one_cut_narrows(was: Darkness, now: Darkness, earlier: [Sighting], later: [Sighting]) {
  require is_a_cut(was, earlier) and is_a_cut(now, later) and keeps_all(earlier, later)
  require has_no_power(now, later) and now.first <= was.first and was.last <= now.last
  claim is_narrower(now.length(), was.length())
}

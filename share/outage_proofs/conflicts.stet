// What holds of a street's conflicts and cuts, whatever its reports and confirmations.
part of outage_proofs

pub proof fn only_a_conflict_withholds_the_verdict(
  sightings: [Sighting],
  storm: Span,
  measure: Measure,
  limit: Duration,
) {
  spec outage = Outage.from_sightings(sightings, storm)
  spec has_a_conflict = any at: Moment { is_conflict(at, sightings) }

  claim (outage is :conflicting(_)) == has_a_conflict
  claim (outage.verdict(measure, limit) is none) == has_a_conflict
  claim (outage.length(measure) is none) == has_a_conflict
}

// So the claims about a street's only cut settle such a street's lengths and verdict.
pub proof fn with_no_confirmation_there_is_one_cut_at_most(
  sightings: [Sighting],
  storm: Span,
  limit: Duration,
) {
  require every seen in sightings { not seen.is_confirmed }

  spec outage = Outage.from_sightings(sightings, storm)
  spec has_power_between_darkness = any lit in sightings {
    lit.power == :on
      and (any earlier in sightings { earlier.power == :off and earlier.at < lit.at })
      and (any later in sightings { later.power == :off and lit.at < later.at })
  }

  claim Outage.from_sightings(sightings, storm).cuts().size <= 1
  claim (outage is :conflicting(_)) == has_power_between_darkness
  claim outage.length(:longest_cut) == outage.length(:all_cuts)
  claim outage.verdict(:longest_cut, limit) == outage.verdict(:all_cuts, limit)

  undivided_darkness_gives_the_streets_lengths(sightings, storm, :longest_cut)
  undivided_darkness_gives_the_streets_lengths(sightings, storm, :all_cuts)
  prove every lit in sightings {
    every earlier in sightings {
      every later in sightings {
        if lit.power == :on
            and earlier.power == :off
            and later.power == :off
            and earlier.at < lit.at < later.at {
          is_undivided(earlier.at, later.at, sightings) and is_conflict(lit.at, sightings)
        }
      }
    }
  }
}

pub proof fn no_certain_darkness_runs_across_power(sightings: [Sighting], storm: Span) {
  claim if Outage.from_sightings(sightings, storm) is :seen(cuts) {
    every cut in cuts { has_no_power(cut, sightings) }
  }

  if Outage.from_sightings(sightings, storm) is :seen(cuts) {
    cut_rules.conflicts_are_inside_cuts(cuts, sightings)
    prove every seen in sightings { not is_conflict(seen.at, sightings) }
  }
}

pub spec fn has_no_power(cut: Darkness, sightings: [Sighting]) -> Bool {
  every seen in sightings {
    seen.power == :off or seen.at <= cut.first or cut.last <= seen.at
  }
}

// Each cut's lengths come from its own bar, and the bars don't overlap, even at their pale ends.
pub proof fn no_time_is_counted_twice(sightings: [Sighting], storm: Span) {
  spec found = Outage.from_sightings(sightings, storm)
  claim if found is :seen(cuts) {
    every i, earlier in cuts {
      every j, later in cuts {
        if i < j {
          earlier.power_after is some(ended)
            and later.power_before is some(began)
            and earlier.last <= ended <= began <= later.first
        }
      }
    }
  }

  claim if found is :seen(cuts) {
    every cut in cuts {
      if cut.length().longest is some(longest) {
        cut.power_before is some(began)
          and cut.power_after is some(ended)
          and cut.length().shortest <= longest <= ended - began
      }
    }
  }
}

pub proof fn shortest_is_never_over_longest(sightings: [Sighting], storm: Span, measure: Measure) {
  spec found = Outage.from_sightings(sightings, storm)
  claim if found is :seen(_) and found.length(measure) is some(length) {
    length.shortest <= (length.longest else length.shortest)
  }

  if found is :seen(cuts) and found.length(measure)?.longest is not none {
    no_time_is_counted_twice(sightings, storm)
    figures_keep_their_order(
      cuts.map(cut => cut.last - cut.first),
      cuts.map(cut => cut.length().longest else 0s),
      measure,
    )
  }
}

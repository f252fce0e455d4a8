// Steps that several of the other parts use.
part of outage_proofs

// A second cut takes a divider, and with only one, the street's lengths are that cut's. This lets a
// proof about one cut ignore the measure.
proof fn undivided_darkness_gives_the_streets_lengths(
  sightings: [Sighting],
  storm: Span,
  measure: Measure,
) {
  spec found = Outage.from_sightings(sightings, storm)
  claim if found is :seen(cuts) {
    cuts.size == 1 or not is_undivided(cuts[0].last, cuts[1].first, sightings)
  }

  claim if found is :seen([dark]) { found.length(measure) == dark.length() }
}

// Ties each time in an outage to the reports that it comes from.
proof fn times_are_reported(sightings: [Sighting], storm: Span) {
  spec found = Outage.from_sightings(sightings, storm)
  claim if found is :seen([dark]) {
    was_seen(:off, dark.first, sightings)
      and was_seen(:off, dark.last, sightings)
      and (every seen in sightings { seen.power == :on or dark.first <= seen.at <= dark.last })
  }

  claim if found is :seen([dark]) and dark.power_before is some(at) {
    was_seen(:on, at, sightings) and at <= dark.first and at < dark.last
  }

  claim if found is :seen([dark]) and dark.power_after is some(at) {
    was_seen(:on, at, sightings) and at >= dark.last and at > dark.first
  }

  claim if found is :unseen(gaps) {
    was_seen(:on, gaps.first.at, sightings)
      and was_seen(:on, gaps.last.at, sightings)
      and (every seen in sightings { seen.power == :on })
  }
}

proof fn figures_keep_their_order(less: [Duration], more: [Duration], measure: Measure) {
  require less.size == more.size and every i in 0..less.size { less[i] <= more[i] }
  claim figure(less, measure) <= figure(more, measure)

  if less.size > 0 {
    figures_keep_their_order(less[..less.size - 1], more[..more.size - 1], measure)
  }
}

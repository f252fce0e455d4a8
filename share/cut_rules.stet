// The rules for dividing darkness into cuts, in the words that the claims use. None of this runs.
import ./outage { Darkness, Measure, Power, Sighting }

pub spec fn was_seen(power: Power, at: Moment, sightings: [Sighting]) -> Bool {
  any seen in sightings { seen.power == power and seen.at == at }
}

// Whether a report for this time is confirmed, and is strictly between two reports of darkness.
pub spec fn divides(at: Moment, sightings: [Sighting]) -> Bool {
  (any seen in sightings { seen.power == :on and seen.is_confirmed and seen.at == at })
    and (any earlier in sightings { earlier.power == :off and earlier.at < at })
    and (any later in sightings { later.power == :off and at < later.at })
}

// Whether darkness at these two times is one cut's. At a divider, it goes with the earlier cut.
pub spec fn is_undivided(earlier: Moment, later: Moment, sightings: [Sighting]) -> Bool {
  every at: Moment {
    if divides(at, sightings) { not (earlier <= at < later) }
  }
}

// Whether power was reported for this time, strictly between two reports of one cut's darkness.
pub spec fn is_conflict(at: Moment, sightings: [Sighting]) -> Bool {
  was_seen(:on, at, sightings) and any earlier: Moment {
    any later: Moment {
      was_seen(:off, earlier, sightings)
        and was_seen(:off, later, sightings)
        and earlier < at < later
        and is_undivided(earlier, later, sightings)
    }
  }
}

// Whether these have all the darkness.
pub spec fn are_the_cuts(cuts: [Darkness], sightings: [Sighting]) -> Bool {
  are_apart(cuts, sightings)
    and (every cut in cuts { is_a_cut(cut, sightings) })
    and (every at: Moment {
      if was_seen(:off, at, sightings) {
        any cut in cuts { cut.first <= at <= cut.last }
      }
    })
}

// Whether they're in order, with a divider between any two.
pub spec fn are_apart(cuts: [Darkness], sightings: [Sighting]) -> Bool {
  every i, earlier in cuts {
    every j, later in cuts {
      if i < j { not is_undivided(earlier.last, later.first, sightings) }
    }
  }
}

// Whether this runs undivided from one report of darkness to another, and has the nearest power on
// each side.
pub spec fn is_a_cut(cut: Darkness, sightings: [Sighting]) -> Bool {
  was_seen(:off, cut.first, sightings)
    and was_seen(:off, cut.last, sightings)
    and cut.first <= cut.last
    and is_undivided(cut.first, cut.last, sightings)
    and cut.is_one_sided
      == (cut.first == cut.last
        and was_seen(:on, cut.last, sightings)
        and not divides(cut.last, sightings))
    and (if cut.power_before is some(at) { was_seen(:on, at, sightings) and is_before(at, cut) })
    and (if cut.power_after is some(at) { was_seen(:on, at, sightings) and is_after(at, cut) })
    and (every at: Moment {
      if was_seen(:on, at, sightings) {
        (if is_before(at, cut) { cut.power_before is some(nearest) and at <= nearest })
          and (if is_after(at, cut) { cut.power_after is some(nearest) and nearest <= at })
      }
    })
}

pub spec fn is_before(power_at: Moment, cut: Darkness) -> Bool {
  power_at <= cut.first and power_at < cut.last
}

pub spec fn is_after(power_at: Moment, cut: Darkness) -> Bool {
  power_at > cut.last or (power_at == cut.last and not cut.is_one_sided)
}

// The greatest of these lengths, or their sum.
pub spec fn figure(lengths: [Duration], measure: Measure) -> Duration {
  last = lengths.last() else return 0s
  rest = figure(lengths[..lengths.size - 1], measure)
  if measure == :all_cuts { rest + last } else { max(rest, last) }
}

pub proof fn conflicts_are_inside_cuts(cuts: [Darkness], sightings: [Sighting]) {
  require are_the_cuts(cuts, sightings)
  claim every at: Moment {
    is_conflict(at, sightings)
      == (was_seen(:on, at, sightings) and any cut in cuts { cut.first < at < cut.last })
  }
}

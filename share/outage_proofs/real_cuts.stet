// What it means for the cuts that really happened, which nobody knows, to fit a street's reports.
// The proofs start from these, and not from how the answers are worked out.
part of outage_proofs

// Whether a street's only cut, from `began` to `ended`, fits what everyone saw. At the very instant
// that the power changes, either may be seen. A cut that nobody saw counts if it took any of the
// storm's time, however far outside the storm it reaches.
pub spec fn fits(began: Moment, ended: Moment, sightings: [Sighting], storm: Span) -> Bool {
  began <= ended
    and (every seen in sightings {
      if seen.power == :off {
        began <= seen.at <= ended
      } else {
        seen.at <= began or ended <= seen.at
      }
    })
    and ((any seen in sightings { seen.power == :off }) or takes_time_of(storm, began, ended))
}

pub spec fn takes_time_of(storm: Span, began: Moment, ended: Moment) -> Bool {
  storm.start < ended and (if storm.end is some(end) { began < end })
}

// The rest is for a street where darkness was seen, however many cuts it had.

pub data RealCut { began: Moment, ended: Moment }

pub spec fn real_figure(real: [RealCut], measure: Measure) -> Duration {
  figure(real.map(cut => cut.ended - cut.began), measure)
}

// Whether this could be the cut that was seen at `dark_at`. It has no report of power inside it,
// and has all the darkness that's not divided from that. If some is at a divider, it ended then.
pub spec fn could_be(real: RealCut, dark_at: Moment, sightings: [Sighting]) -> Bool {
  (every at: Moment {
    if was_seen(:on, at, sightings) { at <= real.began or real.ended <= at }
  })
    and (every at: Moment {
      if was_seen(:off, at, sightings)
          and is_undivided(at, dark_at, sightings)
          and is_undivided(dark_at, at, sightings) {
        real.began <= at <= real.ended and (if divides(at, sightings) { real.ended == at })
      }
    })
}

// Whether the reports and confirmations are true of these cuts, which are just those that are
// shown.
pub spec fn all_fit(real: [RealCut], shown: [Darkness], sightings: [Sighting]) -> Bool {
  real.size == shown.size and every i, cut in shown { could_be(real[i], cut.first, sightings) }
}

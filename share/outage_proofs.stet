// What's proved about outage.stet's answers. Each part has its results first, and then any steps
// toward them. How the darkness is divided into cuts is claimed on `Outage.from_sightings` itself,
// in the words of cut_rules.stet.

// The results, in the order of README.md's list.
part outage_proofs/conflicts
part outage_proofs/more_reports
part outage_proofs/truth
part outage_proofs/doubt

// What those share.
part outage_proofs/real_cuts
part outage_proofs/steps

import ./cut_rules { are_the_cuts, divides, figure, is_a_cut, is_conflict, is_undivided, was_seen }
import ./outage { Darkness, Length, Measure, Outage, Sighting }
import ./span { Span }

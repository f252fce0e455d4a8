// Puts the reasoning behind a bar into sentences. They name the doubtful hours, but not what report
// would change the verdict, since that might sway someone's memory. Other streets mustn't learn
// that a report was set aside, so they always speak of the reports that count.
import ../../share/outage { Darkness, Gaps, Sighting }
import ../../share/span { Span }
import ../../share/times { Times }
import ../../src/findings { Finding }
import ./words { when }

// Each of several cuts has one of these, with a heading.
pub data Passage { heading: Text? = none, sentences: List<Text> }

pub fn reasons(finding: Finding, storm: Span) -> List<Passage> {
  sentences: List<Text> = match finding.outage {
    :unreported => ["With no reports that count, a long cut can't be shown or ruled out."]
    :unseen(gaps) => unseen_cut(gaps, storm)
    :seen([dark]) => seen_cut(dark, storm)
    :seen(cuts) => return several_cuts(cuts, finding.sightings, storm)
    :conflicting(cuts) => cuts.map(conflict) + [
      "One cut can't explain that, so the verdict is withheld. There may have been two cuts, or a generator, or a mistake in a time.",
      "If a report is wrong, its author or a coordinator can set it aside. If the power really came back, a coordinator can confirm that.",
    ]
  }

  [Passage { sentences }]
}

fn several_cuts(cuts: [Darkness], sightings: [Sighting], storm: Span) -> List<Passage> {
  confirmed = Times.of(sightings.filter(it => it.is_confirmed).map(it => it.at))
  List.filled_by(cuts.size, i => {
    dark = cuts[i]
    var sentences: List<Text> = ["{words.dark_for(dark.length())}."]
    sentences.append(seen_cut(dark, storm))
    if i + 1 < cuts.size and confirmed.earliest_from(dark.last) is some(at) {
      sentences.push("A coordinator confirmed that the power was back on {when(at)}.")
    }

    Passage { heading: "Cut {i + 1} of {cuts.size}", sentences }
  })
}

fn conflict(dark: Darkness) -> Text {
  "The power was seen off on {when(dark.first)} and again on {when(dark.last)}, but it was also reported on during that time."
}

fn seen_cut(dark: Darkness, storm: Span) -> List<Text> {
  if dark.is_one_sided { return both_readings(dark, storm) }
  [beginning(dark, storm), certainty(dark), ending(dark, storm)]
}

fn beginning(dark: Darkness, storm: Span) -> Text {
  lit = dark.power_before
    else return "No report that counts shows power before the cut, in this storm's hours or the 24 hours before the storm, so we can't say how early it began."
  if lit == dark.first {
    return "The power went off on {when(lit)}, when it was reported both on and off."
  }

  "The power went off between {placed(lit, storm)} and {when(dark.first)}."
}

fn certainty(dark: Darkness) -> Text {
  if dark.first == dark.last { return "It was only seen off on {when(dark.first)}." }
  "It was first seen off on {when(dark.first)} and last on {when(dark.last)}, and no report that counts shows power in between."
}

fn ending(dark: Darkness, storm: Span) -> Text {
  lit = dark.power_after
    else return "No report that counts shows power after the cut, in this storm's hours or the 24 hours after the storm, so we can't say how late it ended."
  if lit == dark.last {
    return "It came back on {when(lit)}, when it was reported both off and on."
  }

  "It came back between {when(dark.last)} and {placed(lit, storm)}."
}

fn both_readings(dark: Darkness, storm: Span) -> List<Text> {
  [
    "The power was only seen off on {when(dark.first)}, and it was reported on in that minute too. So the cut either ended or began then, and the longer of the two readings counts.",
    "Suppose that it ended then. {beginning(dark, storm)}",
    "Or suppose that it began then. {ending(dark, storm)}",
  ]
}

fn unseen_cut(gaps: Gaps, storm: Span) -> List<Text> {
  (first, last) = (placed(gaps.first.at, storm), placed(gaps.last.at, storm))
  var sentences: List<Text> = ["Every report that counts says that the power was on."]
  if gaps.first.is_open {
    sentences.push(
      "The first was on {first}, so we can't rule out a long cut that ended before then."
    )
  } else if not storm.has(gaps.first.at) {
    sentences.push("One was on {first}, so a cut in this storm can't have begun before then.")
  }

  if gaps.widest.from < gaps.widest.to {
    sentences.push(
      "A cut could have gone unnoticed between two reports. Going by those that count, the longest stretch with no report was from {when(gaps.widest.from)} to {when(gaps.widest.to)}."
    )
  }

  if gaps.last.is_open {
    sentences.push("The last was on {last}, so we can't rule out a long cut that began after that.")
  } else if not storm.has(gaps.last.at) {
    sentences.push("One was on {last}, so a cut in this storm can't have ended after that.")
  }

  sentences
}

// A report from outside the storm isn't listed beside these sentences, so they say where it's from.
fn placed(at: Moment, storm: Span) -> Text {
  if storm.has(at) { return when(at) }
  "{when(at)} ({if at < storm.start { "before" } else { "after" }} the storm)"
}

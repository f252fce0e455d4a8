// Puts the reasoning behind a bar into sentences. They name the doubtful hours, but not what report
// would change the verdict, since that might sway someone's memory.
import ../../share/outage { Darkness, Gaps }
import ../../src/findings { Finding }
import ./words { when }

pub fn reasons(finding: Finding) -> List<Text> {
  match finding.outage {
    :unreported => ["With no reports to go on, a long cut can't be shown or ruled out."]
    :unseen(gaps) => unseen_cut(gaps)
    :seen(dark) if dark.is_one_sided => both_readings(dark)
    :seen(dark) => [beginning(dark), certainty(dark), ending(dark)]
    :conflicting(dark) => [
      "The power was seen off on {when(dark.first)} and again on {when(dark.last)}, but it was also reported on during that time.",
      "One cut can't explain that, so the verdict is withheld. There may have been two cuts, or a generator, or a mistake in a time.",
      "If a report is wrong, its author or a coordinator can set it aside.",
    ]
  }
}

fn beginning(dark: Darkness) -> Text {
  lit = dark.power_before
    else return "No report in this storm's hours shows power before the cut, so we can't say how early it began."
  if lit == dark.first { return "The power went off on {when(lit)}, when it was reported both on and off." }
  "The power went off between {when(lit)} and {when(dark.first)}."
}

fn certainty(dark: Darkness) -> Text {
  if dark.first == dark.last { return "It was only seen off on {when(dark.first)}." }
  "It was first seen off on {when(dark.first)} and last on {when(dark.last)}, and nobody reported power in between."
}

fn ending(dark: Darkness) -> Text {
  lit = dark.power_after
    else return "Nobody has reported it back on during this storm, so we can't say how late it ended."
  if lit == dark.last { return "It came back on {when(lit)}, when it was reported both off and on." }
  "It came back between {when(dark.last)} and {when(lit)}."
}

fn both_readings(dark: Darkness) -> List<Text> {
  [
    "The power was only seen off on {when(dark.first)}, and it was reported on in that minute too. So the cut either ended or began then, and the longer of the two readings counts.",
    "Suppose that it ended then. {beginning(dark)}",
    "Or suppose that it began then. {ending(dark)}",
  ]
}

fn unseen_cut(gaps: Gaps) -> List<Text> {
  var sentences: List<Text> = ["Every report says that the power was on."]
  if gaps.open_until is some(first) {
    sentences.push(
      "The first was on {when(first)}, so we can't rule out a long cut that ended before then."
    )
  }

  if gaps.widest.from < gaps.widest.to {
    sentences.push(
      "A cut could have gone unnoticed between two reports. The longest such stretch with no report was from {when(gaps.widest.from)} to {when(gaps.widest.to)}."
    )
  }

  if gaps.open_since is some(last) {
    sentences.push(
      "The last was on {when(last)}, so we can't rule out a long cut that began after that."
    )
  }

  sentences
}

// A letter to the power company, which claims no more than the reports show.
import locale
import widgets/dialog
import widgets/toasts
import ../../share/letter_names { on_one_line }
import ../../share/outage { Darkness, Measure, Verdict }
import ../../src/findings { Finding, Overview }
import ../../src/witnesses { Witnessed, Witnesses }
import ./words

pub view ComplaintDialog(witnessed: Witnessed, names_everyone: Bool, on.close) {
  live text = letter(witnessed)

  action copy_letter() {
    skip if running

    if await Clipboard.write(@text) {
      toasts.show("Copied. Paste it into an email or a form.", kind: :success)
    } else {
      toasts.show(
        "Your browser wouldn't copy it. Select the text and copy it yourself.",
        kind: :error,
      )
    }
  }

  <dialog.Dialog class="complaint" aria-label="A complaint" on.close={on.close()}>
    <form on.submit={copy_letter()}>
      <h2>"A complaint to send"</h2>
      <textarea aria-label="Letter" readonly rows="16" value={@text}></textarea>
      if not names_everyone {
        <small class="muted">
          "You can't see who reported for other streets, so only a coordinator's draft names every witness."
        </small>
      }
      <footer>
        <button type="button" on.click={on.close()}>"Close"</button>
        <button class="primary" autofocus>"Copy letter"</button>
      </footer>
    </form>
  </dialog.Dialog>
}

fn letter(witnessed: Witnessed) -> Text {
  storm = witnessed.overview.storm
  limit = words.length(storm.limit())
  paragraphs: List<Text> = [
    "Subject: Power cuts during {on_one_line(storm.name)} ({words.days_of(storm.span())})",
    street_list("These streets were without power for more than {limit}:", witnessed, :definitely),
    street_list(
      "These streets lost power too, possibly for more than {limit}:",
      witnessed,
      :possibly,
    ),
    "{basis(witnessed.overview)} Times are {locale.zone_name() else "local"} time.",
    "Please check them against your records, and tell us what caused the cuts and what compensation is due.",
  ]
  paragraphs.filter(it => not it.is_empty()).join("\n\n")
}

fn basis(overview: Overview) -> Text {
  assumed = if overview.findings.any(it => it.outage.cuts().size > 1) {
    "that the streets above had just the cuts that are listed"
  } else {
    "one cut on each street"
  }

  measure = overview.storm.measure
  adding = if measure is :all_cuts { ", so its cuts are added up" } else { "" }
  "The figures come from residents' reports, and assume {assumed}. Each street is measured by {words.measure(measure)}{adding}."
}

fn street_list(heading: Str, witnessed: Witnessed, verdict: Verdict) -> Text {
  overview = witnessed.overview
  var lines = List<Text>()
  for i, finding in overview.findings {
    if finding.verdict != verdict { continue }
    line = street_line(finding, witnessed.witnesses[i], overview.storm.measure) else continue
    lines.push(line)
  }

  if lines.is_empty() { "" } else { "{heading}\n{lines.join("\n")}" }
}

// A street where nobody saw a cut has nothing to complain of.
fn street_line(finding: Finding, seen_by: Witnesses, measure: Measure) -> Text? {
  :seen(cuts) = finding.outage else return none
  figures = "- {on_one_line(finding.street)}: {words.summary(finding.outage, measure)}."
  if cuts is [dark] { return "{figures} {when_and_who(dark, seen_by.by_cut[0])}" }
  cut_lines = List.filled_by(cuts.size, i => {
    "  Cut {i + 1}: {words.dark_for(cuts[i].length())}. {when_and_who(cuts[i], seen_by.by_cut[i])}"
  })

  "{figures}\n{cut_lines.join("\n")}"
}

// There are no names if the user may not see who reported this cut.
fn when_and_who(dark: Darkness, names: [Text]) -> Text {
  last = names.last() else return when_seen(dark)
  if names.size == 1 { return "{when_seen(dark)} Witness: {last}." }
  "{when_seen(dark)} Witnesses: {names[..names.size - 1].join(", ")} and {last}."
}

fn when_seen(dark: Darkness) -> Text {
  if dark.first == dark.last { return "Seen off on {words.when(dark.first)}." }
  "Seen off from {words.when(dark.first)} to {words.when(dark.last)}."
}

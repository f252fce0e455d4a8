// A list of one street's reports.
import icons { Icon }
import ../../share/outage { Outage, Power, Sighting }
import ../../src/reports { Report }
import ./author { Author, email_for }
import ./confirming { ConfirmedNote }
import ./set_aside { SetAsideButton, SetAsideNote }
import ./what_was_seen { WhatWasSeen }
import ./words

// Reports of power that conflict with the darkness in `found` are pointed out, and only those can
// be confirmed.
pub view ReportList(
  listed: [Report],
  emails: Map<Text, Text> = Map(),
  found: Outage? = none,
  empty: Str = "Nobody has reported anything yet.",
  on.set_aside: Report,
  on.confirm: Report,
) {
  if listed.is_empty() { <p class="empty">{empty}</p> }
  <ul class="list reports">
    for report in listed {
      <ReportRow
        report={report}
        email={email_for(report, emails)}
        found={found}
        on.set_aside={on.set_aside(report)}
        on.confirm={on.confirm(report)}
      />
    }
  </ul>
}

view ReportRow(report: Report, email: Text?, found: Outage?, on.set_aside, on.confirm) {
  live conflicts =
    report.power is :on and report.set_aside is none and found?.conflicts_with(report.at) == true

  <li tabindex="-1" class.set-aside={report.set_aside is not none}>
    <Lamp power={report.power}/>
    <div>
      <p class="what"><WhatWasSeen power={report.power} at={report.at}/></p>
      <small class="who">
        <Author name={report.author} email={email}/>
        if report.is_from_memory { ", from memory" }
        if not report.note.is_blank() { ": “{report.note}”" }
      </small>
      if @conflicts {
        <small class="conflict">"This conflicts with the reports of darkness."</small>
      }
      if @conflicts and report.may_confirm_or_withdraw {
        <small>
          <button
            class="link"
            aria-label="Confirm that it came back: {words.report_name(report)}"
            on.click={on.confirm()}
          >
            "Confirm that it came back"
          </button>
        </small>
      }
      if report.confirmation is some(confirmation) {
        <ConfirmedNote report={report} confirmation={confirmation}/>
      }
      if report.set_aside is some(decision) { <SetAsideNote set_aside={decision}/> }
    </div>
    <SetAsideButton report={report} on.set_aside={on.set_aside()}/>
  </li>
}

// What people on other streets may see of the reports that count.
pub view SightingList(sightings: [Sighting]) {
  <ul class="list">
    for i, seen in sightings key i {
      <li>
        <Lamp power={seen.power}/>
        <div>
          <p class="what"><WhatWasSeen power={seen.power} at={seen.at}/></p>
          if seen.is_confirmed {
            <small class="confirmed">"Confirmed by a coordinator"</small>
          }
        </div>
      </li>
    }
  </ul>
}

view Lamp(power: Power) {
  <span class="lamp power-{power.name}">
    <Icon name={if power is :on { icons.lightbulb } else { icons.lightbulb_off }}/>
  </span>
}

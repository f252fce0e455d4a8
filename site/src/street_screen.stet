// One street in one storm, with the reports that its verdict rests on.
import ../../src/account
import ../../src/findings
import ../../src/reports { Report }
import ./axis
import ./bar { Legend, Ruler, TimeBar }
import ./decision_dialog { DecisionDialog }
import ./explaining
import ./layout { Shell }
import ./marks { VerdictBadge }
import ./report_list { ReportList, SightingList }
import ./words

view StreetScreen(
  storm_id: Text,
  street_id: Text,
) at "/storms/{storm_id}/streets/{street_id}" in Shell {
  live evidence = await Server.findings.evidence(storm_id, street_id)
  live emails = await Server.account.emails()
  live storm = @evidence.storm
  live finding = @evidence.finding
  live scale = axis.for_times(@storm, [@finding])
  var setting_aside: Report? = none
  var to_confirm: Report? = none

  <title>"{@finding.street}, {@storm.name}"</title>
  <header>
    <hgroup>
      <h1>{@finding.street}</h1>
      <p><a href="/storms/{storm_id}">{@storm.name}</a> " · {words.days_of(@storm.span())}"</p>
    </hgroup>
    if @finding.is_home { <a class="button" href="/">"Add a report"</a> }
  </header>
  <div class="card stack">
    <div class="row">
      <h2>{words.summary(@finding.outage, @storm.measure)}</h2>
      <span class="end muted">
        "Past {words.length(@storm.limit())}? " <VerdictBadge verdict={@finding.verdict}/>
      </span>
    </div>
    <div>
      <Ruler scale={@scale}/>
      <TimeBar finding={@finding} storm={@storm} scale={@scale}/>
    </div>
    <Legend/>
  </div>
  <div class="beside">
    <section class="stack reasoning">
      <h2>"How we know"</h2>
      for i, passage in explaining.reasons(@finding, @storm.span()) key i {
        if passage.heading is some(heading) { <h3>{heading}</h3> }
        for sentence in passage.sentences { <p>{sentence}</p> }
      }
    </section>
    <section class="stack">
      <h2>"Reports"</h2>
      if not @evidence.has_every_report {
        <p class="muted">
          "Only this street's residents and the coordinators can see who reported what."
        </p>
        <SightingList sightings={@finding.sightings}/>
        if not @evidence.reports.is_empty() { <h3>"Yours, from when you lived here"</h3> }
      }
      if @evidence.has_every_report or not @evidence.reports.is_empty() {
        <ReportList
          listed={@evidence.reports}
          emails={@emails}
          found={@finding.outage}
          empty="Nobody has reported anything for this storm's hours."
          on.set_aside={@setting_aside = value}
          on.confirm={@to_confirm = value}
        />
      }
    </section>
  </div>
  if @setting_aside is some(report) {
    <DecisionDialog kind={:set_aside} report={report} on.close={@setting_aside = none}/>
  }
  if @to_confirm is some(report) {
    <DecisionDialog kind={:confirm} report={report} on.close={@to_confirm = none}/>
  }
}

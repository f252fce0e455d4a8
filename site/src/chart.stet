// A storm's chart, which has a row for each street.
import widgets/tabs
import ../../share/outage { Measure }
import ../../src/findings { Finding, Overview }
import ./axis
import ./bar { Legend, LengthBar, Ruler, TimeBar }
import ./marks { VerdictBadge, mark_for }
import ./words

table Showing | label: Str {
  times       | "When"
  lengths     | "How long"
}

pub view Chart(overview: Overview) {
  var showing = Showing.times
  live storm = overview.storm
  live worst_first = overview.findings.sorted_by(it => rank(it, @storm.measure))
  live scale = match @showing {
    :times => axis.for_times(@storm, overview.findings)
    :lengths => axis.for_lengths(@storm, overview.findings)
  }

  <div class="card chart">
    <tabs.Tabs
      id="chart"
      aria-label="What the bars show"
      items={Showing.all}
      selected={@showing}
      on.select={@showing = value}
    >
      view label(choice) { {choice.label} }
    </tabs.Tabs>
    <tabs.Panel id="chart">
      <p class="measure muted">"Each street is measured by {words.measure(@storm.measure)}."</p>
      <div class="line heading">
        <span class="name">"Street"</span>
        <div class="bar"><Ruler scale={@scale}/></div>
        <span class="shortest">"Shortest"</span>
        <span class="longest">"Longest"</span>
        <span class="mark">"Past {words.length(@storm.limit())}?"</span>
      </div>
      if @worst_first.is_empty() { <p class="empty">"No streets are listed yet."</p> }
      <ul>
        for finding in @worst_first {
          <StreetLine storm_id={overview.storm_id} finding={finding} measure={@storm.measure}>
            match @showing {
              :times => <TimeBar finding={finding} storm={@storm} scale={@scale}/>
              :lengths => <LengthBar finding={finding} storm={@storm} scale={@scale}/>
            }
          </StreetLine>
        }
      </ul>
      <div class="foot">
        <Legend limit={if @showing is :lengths { @storm.limit() } else { none }}/>
      </div>
    </tabs.Panel>
  </div>
}

fn rank(finding: Finding, measure: Measure) -> (Int, Duration, Bool) {
  shortest = finding.outage.length(measure)?.shortest else 0s
  (Int(mark_for(finding.verdict)), -shortest, finding.sightings.is_empty())
}

view StreetLine(storm_id: Str, finding: Finding, measure: Measure, children: view()) {
  live length = finding.outage.length(measure)
  live cut_count = finding.outage.cuts().size

  <li class="line" class.home={finding.is_home}>
    <div class="name">
      <strong><a href="/storms/{storm_id}/streets/{finding.street_id}">{finding.street}</a></strong>
      <small class="muted">
        if @cut_count > 1 { <span>"{@cut_count} cuts"</span> " · " }
        <span>{finding.sightings.size.with_noun("report", "reports")}</span>
        if finding.is_home { " · " <span>"your street"</span> }
      </small>
    </div>
    <div class="bar">children()</div>
    <span class="shortest" data-label="Shortest">{words.shortest(@length)}</span>
    <span class="longest" data-label="Longest">{words.longest(@length)}</span>
    <span class="mark"><VerdictBadge verdict={finding.verdict}/></span>
  </li>
}

// A storm's chart, which has a row for each street.
import ../../src/findings { Finding, Overview }
import ./marks { VerdictBadge, mark_for }
import ./words

pub view Chart(overview: Overview) {
  live worst_first = overview.findings.sorted_by(rank)

  <div class="card chart">
    <div class="line heading">
      <span class="name">"Street"</span>
      <span class="shortest">"Shortest"</span>
      <span class="longest">"Longest"</span>
      <span class="mark">"Past {words.length(overview.storm.limit())}?"</span>
    </div>
    if @worst_first.is_empty() { <p class="empty">"No streets are listed yet."</p> }
    <ul>
      for finding in @worst_first { <StreetLine finding={finding}/> }
    </ul>
  </div>
}

fn rank(finding: Finding) -> (Int, Duration, Bool) {
  shortest = finding.outage.length()?.shortest else 0s
  (Int(mark_for(finding.verdict)), -shortest, finding.sightings.is_empty())
}

view StreetLine(finding: Finding) {
  <li class="line" class.home={finding.is_home}>
    <div class="name">
      <strong>{finding.street}</strong>
      <small class="muted">
        {finding.sightings.size.with_noun("report", "reports")}
        if finding.is_home { " · your street" }
      </small>
    </div>
    <span class="shortest" data-label="Shortest">{words.shortest(finding.outage)}</span>
    <span class="longest" data-label="Longest">{words.longest(finding.outage)}</span>
    <span class="mark"><VerdictBadge verdict={finding.verdict}/></span>
  </li>
}

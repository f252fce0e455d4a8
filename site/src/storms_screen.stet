// The list of storms.
import icons { Icon }
import ../../src/account
import ../../src/findings
import ../../src/storms { ListedStorm }
import ./layout { Shell }
import ./marks { Mark, mark_for }
import ./words

view StormsScreen() at "/storms" in Shell {
  live all_storms = await Server.storms.list()
  live is_coordinator = await Server.account.is_coordinator()

  <title>"Storms"</title>
  <header>
    <hgroup>
      <h1>"Storms"</h1>
      <p>
        "Each storm gathers the reports for its hours, and shows how long every street was dark."
      </p>
    </hgroup>
    if @is_coordinator {
      <a class="button primary" href="/storms/new"><Icon name={icons.plus}/>"New storm"</a>
    }
  </header>
  if @all_storms.is_empty() {
    <p class="empty">
      "There are no storms yet. Reports are kept until a coordinator groups them under one."
    </p>
  }
  <ul class="stack">
    for listed in @all_storms { <StormCard listed={listed}/> }
  </ul>
}

view StormCard(listed: ListedStorm) {
  live overview = Server.findings.overview(listed.id)
  live marks = (@overview?.findings else []).map(it => mark_for(it.verdict))

  <li class="card stack">
    <hgroup>
      <h2><a href="/storms/{listed.id}">{listed.storm.name}</a></h2>
      <p>
        <span>{words.days_of(listed.storm.span())}</span>
        " · "
        <span>{listed.report_count.with_noun("report", "reports")}</span>
      </p>
    </hgroup>
    <div class="row">
      "Streets past {words.length(listed.storm.limit())}"
      for mark in Mark.all.filter(it => @marks.has(it)) key mark {
        <span class="badge {mark.tone}">"{mark.label}: {@marks.count(it => it == mark)}"</span>
      }
    </div>
  </li>
}

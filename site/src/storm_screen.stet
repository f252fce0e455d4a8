// One storm, with every street's outage and verdict.
import icons { Icon }
import locale
import ../../src/account
import ../../src/findings { Overview }
import ../../src/witnesses
import ./chart { Chart }
import ./complaint { ComplaintDialog }
import ./layout { Shell }
import ./marks { Mark, mark_for }
import ./words

view StormScreen(id: Text) at "/storms/{id}" in Shell {
  live witnessed = await Server.witnesses.in_storm(id)
  live is_coordinator = await Server.account.is_coordinator()
  live overview = @witnessed.overview
  live storm = @overview.storm
  var is_complaining = false

  <title>{@storm.name}</title>
  <header>
    <hgroup>
      <h1>{@storm.name}</h1>
      <p>"{words.hours_of(@storm.span())} ({locale.zone_name() else "local"} time)"</p>
    </hgroup>
    <button class="ghost" on.click={Window.print()}><Icon name={icons.printer}/>"Print"</button>
    if @is_coordinator { <a class="button" href="/storms/{id}/edit">"Edit storm"</a> }
    if @overview.findings.any(it => it.verdict is some(:definitely)) {
      <button class="primary" on.click={@is_complaining = true}>"Draft a complaint"</button>
    }
  </header>
  if @is_complaining {
    <ComplaintDialog
      witnessed={@witnessed}
      names_everyone={@is_coordinator}
      on.close={@is_complaining = false}
    />
  }
  <Tally overview={@overview}/>
  <Chart overview={@overview}/>
}

view Tally(overview: Overview) {
  <dl class="stats">
    for mark in [Mark.definitely, Mark.possibly, Mark.definitely_not, Mark.conflicting] key mark {
      count = overview.findings.count(it => mark_for(it.verdict) == mark)
      <div>
        <dt><span class="status {mark.tone}">{mark.label}</span></dt>
        <dd class="count">{count.with_noun("street", "streets")}</dd>
        <dd class="muted">
          if mark is :conflicting {
            "verdict withheld"
          } else {
            "past {words.length(overview.storm.limit())}"
          }
        </dd>
      </div>
    }
  </dl>
}

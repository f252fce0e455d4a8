// The list of storms.
import icons { Icon }
import ../../src/account
import ../../src/storms { ListedStorm }
import ./layout { Shell }
import ./words

view StormsScreen() at "/storms" in Shell {
  live all_storms = await Server.storms.list()
  live is_coordinator = await Server.account.is_coordinator()

  <title>"Storms"</title>
  <header>
    <hgroup>
      <h1>"Storms"</h1>
      <p>
        "Each storm gathers the reports for its hours, and shows how long every street was dark."
      </p>
    </hgroup>
    if @is_coordinator {
      <a class="button primary" href="/storms/new"><Icon name={icons.plus}/>"New storm"</a>
    }
  </header>
  if @all_storms.is_empty() {
    <p class="empty">
      "There are no storms yet. Reports are kept until a coordinator groups them under one."
    </p>
  }
  <ul class="list">
    for listed in @all_storms { <StormRow listed={listed}/> }
  </ul>
}

view StormRow(listed: ListedStorm) {
  <li>
    <div>
      <h2><a href="/storms/{listed.id}">{listed.storm.name}</a></h2>
      <small>{words.days_of(listed.storm.span())}</small>
    </div>
    <span class="badge">{listed.report_count.with_noun("report", "reports")}</span>
  </li>
}

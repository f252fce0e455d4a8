// The first screen, which is about the user's own street.
import ../../src/account
import ../../src/findings
import ../../src/homes
import ../../src/reports { Report }
import ../../src/streets { Street }
import ./chart { Chart }
import ./decision_dialog { DecisionDialog }
import ./layout { Shell }
import ./report_form { ReportForm }
import ./report_list { ReportList }

view HomeScreen() at "/" in Shell {
  live home = await Server.homes.mine()
  live listed = await Server.streets.list()
  live latest = await Server.reports.latest()
  live featured = await Server.findings.latest()
  var setting_aside: Report? = none

  if @home is some(street) {
    <title>{street.name}</title>
    <header>
      <hgroup>
        <h1>{street.name}</h1>
        <p>"You needn't know when the power went or came back. Any moment you're sure of helps."</p>
      </hgroup>
    </header>
    <div class="beside">
      <ReportForm street={street} key={street.id}/>
      <section class="stack">
        <h2>"Latest from your street"</h2>
        <ReportList listed={@latest} on.set_aside={@setting_aside = value}/>
      </section>
    </div>
    if @featured is some(featured) {
      overview = featured.overview
      <section>
        <h2>
          if featured.has_started { "Latest storm: " } else { "Next storm: " }
          <a href="/storms/{overview.storm_id}">{overview.storm.name}</a>
        </h2>
        <Chart overview={overview}/>
      </section>
    }
  } else {
    <ChooseStreet choices={@listed}/>
  }
  if @setting_aside is some(report) {
    <DecisionDialog kind={:set_aside} report={report} on.close={@setting_aside = none}/>
  }
}

view ChooseStreet(choices: [Street]) {
  live is_coordinator = Server.account.is_coordinator()

  <div class="card stack lone-form">
    <h1>"Where do you live?"</h1>
    if choices.is_empty() {
      <p>
        "No streets are listed yet. Once a coordinator has added yours, you can choose it here."
      </p>
    } else {
      <form on.submit={await Server.homes.choose(form)}>
        <p class="muted">
          "You'll report for this street alone, and only a coordinator can change it later. If it isn't listed, ask them to add it."
        </p>
        <label>
          "Your street"
          <select name="street_id" required>
            <option value="">"Choose a street"</option>
            for street in choices { <option value={street.id}>{street.name}</option> }
          </select>
        </label>
        <button class="primary">"This is my street"</button>
      </form>
    }
    if @is_coordinator == true { <a href="/streets">"Add streets to the list"</a> }
  </div>
}

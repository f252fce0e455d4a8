// A table of reports, from which a coordinator can start a storm.
import fields
import locale
import router
import extra/data_table { DataTable }
import ../../src/account
import ../../src/logbook
import ../../src/reports { Report }
import ./author { Author, email_for }
import ./confirming { ConfirmedNote }
import ./decision_dialog { DecisionDialog }
import ./layout { Shell }
import ./set_aside { SetAsideButton, SetAsideNote }

// The address is a field, so that the table's search finds it.
data Row { report: Report, storm: Text, email: Text? }

Row is fields.Fields

view LogbookScreen() at "/reports" in Shell {
  live entries = await Server.logbook.list()
  live emails = await Server.account.emails()
  live is_coordinator = await Server.account.is_coordinator()
  live rows = @entries.map(it => Row {
    report: it.report,
    storm: it.storm,
    email: email_for(it.report, @emails),
  })

  live columns = [
    data_table.column("report.at", "Seen"),
    data_table.column("report.street", "Street", filter: true),
    data_table.column("report.power", "Power"),
    data_table.column("report.author", "By", cell_class: "wrap", also_shows: [
      "email", "report.note",
    ]),
    data_table.column("storm", "Storm", filter: true),
    data_table.actions_column("Actions", width: 104),
  ]
  live table = data_table.table(
    @rows,
    entry => entry.report.id,
    @columns,
    default_sort: "-report.at",
    selectable: @is_coordinator,
  )
  var setting_aside: Report? = none

  fn start_storm() {
    times = @table.rows_when_selected().map(entry => entry.report.at.seconds())
    (some(from), some(until)) = (times.min(), times.max()) else return
    router.push("/storms/new?from={from}&until={until}")
  }

  <title>"Reports"</title>
  <header>
    <hgroup>
      <h1>"Reports"</h1>
      <p>
        if @is_coordinator {
          "To group reports under a storm, tick the first and the last. It takes all those in between."
        } else {
          "Everything that you and your street have reported."
        }
      </p>
    </hgroup>
    if @is_coordinator {
      <button class="primary" disabled={@table.selected.is_empty()} on.click={start_storm()}>
        "Group under a new storm"
      </button>
    }
  </header>
  <DataTable table={@table} label="All reports" empty="Nobody has reported anything yet.">
    view cell(entry, field) {
      match field {
        "report.at" => <span class="seen">{locale.date_time(entry.report.at)}</span>
        "report.power" => <PowerCell report={entry.report}/>
        "report.author" => <AuthorCell report={entry.report} email={entry.email}/>
        "actions" => <SetAsideButton
          report={entry.report}
          on.set_aside={@setting_aside = entry.report}
        />
        else => "{@table.cell_text(entry, field)}"
      }
    }
  </DataTable>
  if @setting_aside is some(report) {
    <DecisionDialog kind={:set_aside} report={report} on.close={@setting_aside = none}/>
  }
}

view PowerCell(report: Report) {
  if report.set_aside is none {
    <span class="badge power-{report.power.name}">{report.power.name}</span>
  } else {
    <del class="badge">{report.power.name}</del>
  }
}

view AuthorCell(report: Report, email: Text?) {
  <div class="author">
    <Author name={report.author} email={email}/>
    if not report.note.is_blank() { <small class="muted">"“{report.note}”"</small> }
    if report.confirmation is some(confirmation) {
      <ConfirmedNote report={report} confirmation={confirmation}/>
    }
    if report.set_aside is some(decision) { <SetAsideNote set_aside={decision}/> }
  </div>
}

// The screens where a coordinator adds, changes or removes a storm.
import calls
import editing { Draft }
import router
import widgets/dialog
import ../../share/outage { Measure }
import ../../share/span { Minute }
import ../../share/storm { Storm }
import ../../src/account
import ../../src/storms
import ./layout { Field, Shell }

// `from` and `until` suggest its times, in seconds since 1970.
view NewStormScreen(from: Int? = none, until: Int? = none) at "/storms/new" in Shell {
  live is_coordinator = await Server.account.is_coordinator()

  <title>"New storm"</title>
  if @is_coordinator {
    <NewStormForm start={to_minute(from)} end={to_minute(until)}/>
  } else {
    <h1>"Only a coordinator can add a storm."</h1>
  }
}

fn to_minute(seconds: Int?) -> Minute? { Minute.of(try Moment.checked_from_seconds(try seconds)) }

view NewStormForm(start: Minute?, end: Minute?) {
  var draft = Draft<Storm>.blank().preset((edit new) => {
    if start is some(at) { new.start.set(at) }
    if end != start { new.end.set(end) }
  })

  <form
    class="card lone-form"
    edits={edit @draft}
    key={1}
    on.submit={
      id = await Server.storms.add(form)
      router.push("/storms/{id}")
    }
  >
    <h1>"New storm"</h1>
    <StormFields details={edit @draft}/>
    <footer>
      <button type="button" on.click={router.push("/storms")}>"Cancel"</button>
      <button class="primary">"Add storm"</button>
    </footer>
  </form>
}

view EditStormScreen(id: Text) at "/storms/{id}/edit" in Shell {
  live saved = await Server.storms.to_edit(id)
  live decision = calls.deciding_on(@saved)
  var draft = Draft.of(@saved)

  action remove() {
    skip if running

    detail = "Its reports are kept, and can be grouped under another storm."
    if await dialog.confirm(
      "Remove {@saved.name}?",
      detail: detail,
      accept: "Remove",
      is_destructive: true,
    ) {
      await Server.storms.remove(id, @decision.seen)
      router.push("/storms")
    }
  }

  <title>"Edit {@saved.name}"</title>
  <form
    class="card lone-form"
    edits={edit @draft}
    key={id}
    on.submit={
      await Server.storms.update(id, form)
      router.push("/storms/{id}")
    }
  >
    <h1>"Edit storm"</h1>
    <StormFields details={edit @draft}/>
    <footer>
      <button type="button" class="ghost danger" on.click={remove()}>"Remove storm"</button>
      <button type="button" class="end" on.click={router.push("/storms/{id}")}>"Cancel"</button>
      <button class="primary">"Save"</button>
    </footer>
  </form>
}

view StormFields(edit details: Draft<Storm>) {
  live preview = Server.storms.preview(@details.start.value(), @details.end.value())

  <Field label="Name" value={edit @details.name} placeholder="The February ice storm" required/>
  <fieldset>
    <legend>"Which reports belong to it?"</legend>
    <div class="columns">
      <Field label="From" type="datetime-local" value={edit @details.start} required/>
      <Field label="Until" type="datetime-local" value={edit @details.end}/>
    </div>
    <small class="muted">
      "Start before the first cut and end after the last repair, so that the reports of power on both sides count. Leave the end blank while it's still going on."
    </small>
    <p role="status">
      if @preview is some(some(count)) {
        <span class="badge primary">"This groups {count.with_noun("report", "reports")}"</span>
      }
    </p>
  </fieldset>
  <fieldset>
    <legend>"A cut is worth complaining about if it's longer than"</legend>
    <div class="columns">
      <Field label="Hours" inputmode="numeric" value={edit @details.hours} required/>
      <Field label="Minutes" inputmode="numeric" value={edit @details.minutes} required/>
    </div>
    <label>
      "If a street had several cuts, this applies to"
      <select value={edit @details.measure}>
        for measure in Measure.all { <option value={measure.name}>{measure.label}</option> }
      </select>
    </label>
  </fieldset>
}

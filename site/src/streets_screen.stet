// Where a coordinator keeps the list of streets.
import calls
import editing { Draft }
import ../../src/streets { Street, Usage }
import ./layout { Shell }

view StreetsScreen() at "/streets" in Shell {
  live listed = await Server.streets.usage()

  <title>"Streets"</title>
  <header>
    <hgroup>
      <h1>"Streets"</h1>
      <p>
        "Residents choose theirs from this list. If two ends of a street lose power separately, list each end."
      </p>
    </hgroup>
  </header>
  <form
    class="row"
    on.submit={
      _ = await Server.streets.add(form)
      form.reset()
    }
  >
    <div><input name="name" aria-label="New street" placeholder="Elm Street" required/></div>
    <button class="primary">"Add street"</button>
  </form>
  if @listed.is_empty() {
    <p class="empty">"Nobody can report until their street is listed."</p>
  }
  <ul class="list">
    for usage in @listed key usage.street.id { <StreetRow usage={usage}/> }
  </ul>
}

view StreetRow(usage: Usage) {
  live name = usage.street.name
  live decision = calls.deciding_on(usage.street)
  var is_renaming = false

  <li tabindex="-1">
    if @is_renaming {
      <RenameForm street={usage.street} on.close={@is_renaming = false}/>
    } else {
      <div>
        <strong>{@name}</strong><small>{usage.residents.with_noun("resident", "residents")}</small>
      </div>
      if usage.may_remove {
        <button
          class="ghost"
          aria-label="Remove {@name}"
          on.click={await Server.streets.remove(@decision.seen)}
        >
          "Remove"
        </button>
      }
      <button class="ghost" aria-label="Rename {@name}" on.click={@is_renaming = true}>
        "Rename"
      </button>
    }
  </li>
}

view RenameForm(street: Street, on.close) {
  var draft = Draft.of(street.name)

  <form
    class="row"
    edits={edit @draft}
    key={street.id}
    on.submit={
      await Server.streets.rename(street.id, form)
      on.close()
    }
  >
    <div><input aria-label="Name" value={edit @draft} required autofocus/></div>
    <button class="primary">"Save"</button>
    <button type="button" on.click={on.close()}>"Cancel"</button>
  </form>
}

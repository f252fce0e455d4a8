// The coordinators' list of accounts. Anyone else is refused, and gets the error page.
import editing { Draft }
import icons { Icon }
import extra/data_table { DataTable }
import widgets/dialog
import widgets/menus { Menu, MenuItem }
import ../../src/account
import ../../src/homes
import ../../src/people { Person }
import ../../src/roles { Role }
import ../../src/streets { Street }
import ./layout { Field, Shell }

view PeopleScreen() at "/people" in Shell {
  live everyone = await Server.people.list()
  live is_admin = await Server.account.is_admin()
  live listed = await Server.streets.list()
  live columns = [
    data_table.column("name", "Name"),
    data_table.column("email", "Email"),
    data_table.column("street", "Street", filter: true),
    data_table.column("role", "Role"),
    data_table.actions_column("Actions"),
  ]
  live table = data_table.table(@everyone, person => person.id, @columns, default_sort: "name")
  var moving_id: Text? = none

  <title>"People"</title>
  <h1>"People"</h1>
  <DataTable table={@table} label="Everyone">
    view cell(person, field) {
      match field {
        "role" => <Standing person={person}/>
        "actions" => <PersonMenu
          person={person}
          is_admin={@is_admin}
          on.move={@moving_id = person.id}
        />
        else => "{@table.cell_text(person, field)}"
      }
    }
  </DataTable>
  <InviteForm is_admin={@is_admin}/>
  if @everyone.first_where(it => it.id == @moving_id) is some(person) {
    <MoveDialog person={person} choices={@listed} on.close={@moving_id = none}/>
  }
}

view Standing(person: Person) {
  {person.role.name}
  if person.is_invited { ", invited" }
  if person.is_disabled { ", disabled" }
}

view PersonMenu(person: Person, is_admin: Bool, on.move) {
  <Menu class="ghost icon" aria-label="Change {person.email}">
    view label() { <Icon name={icons.ellipsis}/> }
    <MenuItem on.click={on.move()}>"Move to another street"</MenuItem>
    if person.may_change {
      for role in Role.all.filter(it => is_admin and it != person.role) key role {
        <MenuItem on.click={await Server.people.set_role(person.id, role)}>
          "Make {role.name}"
        </MenuItem>
      }
      <MenuItem on.click={await Server.people.set_disabled(person.id, not person.is_disabled)}>
        if person.is_disabled { "Enable" } else { "Disable" }
      </MenuItem>
      if person.is_invited {
        <MenuItem on.click={await Server.people.withdraw(person.id)}>
          "Withdraw invitation"
        </MenuItem>
      }
    }
  </Menu>
}

view MoveDialog(person: Person, choices: [Street], on.close) {
  var draft = Draft.of(person.street_id)

  <dialog.Dialog aria-label="Move {person.name}" on.close={on.close()}>
    <form
      edits={edit @draft}
      key={person.id}
      on.submit={
        await Server.homes.move(person.id, form)
        on.close()
      }
    >
      <h2>"Move {person.name}"</h2>
      <p class="muted">"Their earlier reports stay with the street that they were about."</p>
      <label>
        "Their street"
        <select value={edit @draft}>
          <option value="">"Let them choose"</option>
          for street in choices { <option value={street.id}>{street.name}</option> }
        </select>
      </label>
      <footer>
        <button type="button" on.click={on.close()}>"Cancel"</button>
        <button class="primary">"Move"</button>
      </footer>
    </form>
  </dialog.Dialog>
}

view InviteForm(is_admin: Bool) {
  <form
    class="card"
    on.submit={
      await Server.people.invite(form)
      form.reset()
    }
  >
    <h2>"Invite someone"</h2>
    <div class="columns">
      <Field label="Their name" name="name" required autocomplete="off"/>
      <Field label="Their email" name="email" type="email" required autocomplete="off"/>
      <label>
        "Their role"
        <select name="role">
          for role in Role.all.filter(it => is_admin or it is :resident) key role {
            <option value={role}>{role.name}</option>
          }
        </select>
      </label>
    </div>
    if is_admin {
      <p class="muted">"An admin can demote or disable any other admin, including you."</p>
    }
    <footer><button class="primary">"Invite"</button></footer>
  </form>
}

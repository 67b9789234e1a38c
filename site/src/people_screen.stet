// The moderators' list of accounts. For anyone else the query is refused, and they get the error
// page.
import fields
import icons { Icon }
import extra/data_table { column, DataTable }
import widgets/dialog
import widgets/menus
import ../../src/account
import ../../src/people { Person }
import ../../src/roles { Role }
import ./layout { Layout }
import ./parts { Field }

view PeopleScreen() at "/people" in Layout {
  live everyone = await Server.people.list()
  live me = await Server.account.me()
  live is_admin = @me?.role == :admin

  <title>"People"</title>
  <h1>"People"</h1>
  <PeopleTable rows={@everyone.map(person => Row(person))} is_admin={@is_admin}/>
  <p class="muted">
    "“Called off” counts the deals that a member called off. “Called off on them” counts their deals that the other person did."
  </p>
  <h2>"Invite someone"</h2>
  <form
    class="card short-form"
    on.submit={
      await Server.people.invite(form)
      form.reset()
    }
  >
    <Field label="Their name" name="name" required autocomplete="off"/>
    <Field label="Their email" name="email" type="email" required autocomplete="off"/>
    <label>
      "Their role"
      <select name="role">
        for role in Role.all.filter(it => @is_admin or it is :member) key role {
          <option value={role}>{role.name}</option>
        }
      </select>
    </label>
    if @is_admin {
      <p class="muted">"An admin can demote or disable any other admin, including you."</p>
    }
    <button class="primary">"Invite"</button>
  </form>
}

// The search reads only these fields, so the badges have their text here.
data Row { person: Person, invited_text: Text?, disabled_text: Text? }

Row is fields.Fields

fn Row.new(person: Person) -> Row {
  Row {
    person,
    invited_text: if person.is_invited { "Invited" } else { none },
    disabled_text: if person.is_disabled { "Disabled" } else { none },
  }
}

view PeopleTable(rows: List<Row>, is_admin: Bool) {
  live columns = [
    column("person.name", "Name", also_shows: ["invited_text", "disabled_text"]),
    column("person.email", "Email"),
    column("person.role", "Role", filter: true),
    column("person.called_off_count", "Called off"),
    column("person.had_called_off_count", "Called off on them"),
    data_table.actions_column("Actions"),
  ]
  live table = data_table.table(rows, row => row.person.id, @columns, default_sort: "person.name")

  <DataTable table={@table} label="Accounts">
    view cell(row, field) {
      person = row.person
      match field {
        "person.name" => <span class="row">
          {person.name}
          if row.invited_text is some(text) { <span class="badge">{text}</span> }
          if row.disabled_text is some(text) { <span class="badge danger">{text}</span> }
        </span>
        "actions" => if person.may_change { <PersonMenu person={person} is_admin={is_admin}/> }
        else => "{@table.cell_text(row, field)}"
      }
    }
  </DataTable>
}

view PersonMenu(person: Person, is_admin: Bool) {
  action disable() {
    skip if running

    detail = "They'll be signed out, and all that they have for sale will be taken down."
    if await dialog.confirm(
      "Disable {person.name}?",
      detail: detail,
      accept: "Disable them",
      is_destructive: true,
    ) {
      await Server.people.set_disabled(person.id, true)
    }
  }

  <menus.Menu aria-label="Manage {person.email}" class="ghost icon">
    view label() { <Icon name={icons.ellipsis}/> }
    for role in Role.all.filter(it => is_admin and it != person.role) key role {
      <menus.MenuItem on.click={Server.people.set_role(person.id, role)}>
        "Make {role.name}"
      </menus.MenuItem>
    }
    if person.is_disabled {
      <menus.MenuItem on.click={Server.people.set_disabled(person.id, false)}>
        "Enable"
      </menus.MenuItem>
    } else {
      <menus.MenuItem on.click={disable()}>"Disable"</menus.MenuItem>
    }
    if person.is_invited {
      <menus.MenuItem on.click={Server.people.withdraw(person.id)}>
        "Withdraw the invitation"
      </menus.MenuItem>
    }
  </menus.Menu>
}

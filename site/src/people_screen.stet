// The office's list of accounts.
import editing { Draft }
import fields
import icons { Icon }
import extra/data_table { DataTable, column }
import widgets/menus
import widgets/toasts
import ../../src/account
import ../../src/people { Account }
import ../../src/roles { Role }
import ./layout { Shell }
import ./parts { Field, FormButtons, Modal }

data PersonRow { name: Text, email: Text, role: Text, standing: Text, id: Text }

PersonRow is fields.Fields

fn PersonRow.new(person: Account) -> PersonRow {
  standing = if person.is_disabled {
    "Disabled"
  } else if person.is_invited {
    "Invited"
  } else {
    "Active"
  }

  PersonRow {
    id: person.id,
    name: person.name,
    email: person.email,
    role: person.role.title,
    standing,
  }
}

view PeopleScreen() at "/people" in Shell {
  live everyone = await Server.people.list()
  live me = await Server.account.me()
  live columns = [
    column("name", "Name", also_shows: ["email"]),
    column("role", "Role", filter: true),
    column("standing", "Account", filter: true),
    data_table.actions_column("Actions"),
  ]
  live rows = @everyone.map(person => PersonRow(person))
  live table = data_table.table(@rows, row => row.id, @columns, default_sort: "name")
  var is_inviting = false
  var renaming_id: Text? = none

  <title>"People"</title>
  <header>
    <hgroup>
      <h1>"People"</h1>
      <p>
        "Guardians and staff. Everyone chooses their own password, by a link that we email them."
      </p>
    </hgroup>
    <button class="primary" on.click={@is_inviting = true}>
      <Icon name={icons.user_plus}/>"Invite someone"
    </button>
  </header>
  <DataTable table={@table} label="People">
    view cell(row, field) {
      match field {
        "name" => <div class="person">{row.name}<small class="muted">{row.email}</small></div>
        "standing" => <span class="status" class.success={row.standing == "Active"}>
          {row.standing}
        </span>
        "actions" => if @everyone.first_where(it => it.id == row.id) is some(person) {
          <PersonMenu person={person} is_admin={@me.is_admin} on.rename={@renaming_id = row.id}/>
        }
        else => "{@table.cell_text(row, field)}"
      }
    }
  </DataTable>
  if @everyone.first_where(it => @renaming_id == it.id) is some(person) {
    <NameEditor person={person} on.close={@renaming_id = none}/>
  }
  if @is_inviting {
    <Invitation is_admin={@me.is_admin} on.close={@is_inviting = false}/>
  }
}

view PersonMenu(person: Account, is_admin: Bool, on.rename) {
  <menus.Menu class="ghost icon small" aria-label="Change {person.email}">
    view label() { <Icon name={icons.ellipsis}/> }
    <menus.MenuItem on.click={on.rename()}>"Edit name"</menus.MenuItem>
    if person.may_change { <AccountItems person={person} is_admin={is_admin}/> }
  </menus.Menu>
}

view AccountItems(person: Account, is_admin: Bool) {
  for role in Role.all.filter(it => is_admin and it != person.role) key role {
    <menus.MenuItem on.click={await Server.people.set_role(person.id, role)}>
      "Change role to {role.name}"
    </menus.MenuItem>
  }
  if person.is_invited {
    // They keep any higher role that they were given.
    <menus.MenuItem on.click={await invite(person.name, person.email, :guardian)}>
      "Send a new link"
    </menus.MenuItem>
    <menus.MenuItem on.click={await Server.people.withdraw(person.id)}>
      "Withdraw the invitation"
    </menus.MenuItem>
  }
  <menus.MenuItem on.click={await Server.people.set_disabled(person.id, not person.is_disabled)}>
    if person.is_disabled { "Enable" } else { "Disable" }
  </menus.MenuItem>
}

view NameEditor(person: Account, on.close) {
  var draft = Draft.of(person.name)

  <Modal title="Name for {person.email}" on.close={on.close()}>
    <form
      edits={edit @draft}
      key={person.id}
      on.submit={
        await Server.people.rename(person.id, form)
        on.close()
      }
    >
      <Field label="Their name" value={edit @draft} required/>
      <FormButtons submit="Save" on.cancel={on.close()}/>
    </form>
  </Modal>
}

fn invite(name: account.UserName, email: Text, role: Role) {
  _ = await Server.people.invite(name, email, role)
  toasts.show("An invitation is on its way to {email}.", kind: :success)
}

view Invitation(is_admin: Bool, on.close) {
  <Modal title="New invitation" on.close={on.close()}>
    <form
      on.submit={
        await invite(form)
        on.close()
      }
    >
      <Field label="Their name" name="name" required autocomplete="off"/>
      <Field label="Their email" name="email" type="email" required autocomplete="off"/>
      <label>
        "Their role"
        <select name="role">
          for role in Role.all.filter(it => is_admin or it is :guardian) key role {
            <option value={role}>{role.title}</option>
          }
        </select>
      </label>
      if is_admin {
        <small class="muted">
          "An admin can demote or disable any other admin, including you."
        </small>
      }
      <FormButtons submit="Invite" on.cancel={on.close()}/>
    </form>
  </Modal>
}

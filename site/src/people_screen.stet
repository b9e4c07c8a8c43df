// The staff's list of accounts. For anyone else the query is refused, and they get the error page.
import avatar { Avatar }
import fields
import icons { Icon }
import extra/data_table { column }
import widgets/menus { Menu, MenuItem }
import widgets/toasts
import ../../src/account
import ../../src/people { Person }
import ../../src/roles { Role }
import ./layout { Field, Shell }

data Line { person: Person }

Line is fields.Fields

view PeopleScreen() at "/people" in Shell {
  live everyone = await Server.people.list()
  live is_admin = await Server.account.is_admin()
  live columns = [
    column("person.name", "Name", cell_class: "name-cell"),
    column("person.email", "Email"),
    column("person.role", "Role"),
    data_table.actions_column("Change"),
  ]
  live table = data_table.table(
    @everyone.map(person => Line { person }),
    line => line.person.id,
    @columns,
    default_sort: "person.name",
  )

  <title>"People"</title>
  <hgroup>
    <h1>"People"</h1>
    <p>"Everyone here can see every instrument's figures, so joining is by invitation."</p>
  </hgroup>
  <div class="with-aside">
    <div class="stack">
      <data_table.Table table={@table} label="People">
        view cell(line, field) {
          <PersonCell person={line.person} field={field} is_admin={@is_admin}/>
        }
      </data_table.Table>
      <data_table.Footer table={@table}/>
    </div>
    <InviteForm is_admin={@is_admin}/>
  </div>
}

view PersonCell(person: Person, field: Str, is_admin: Bool) {
  match field {
    "person.name" => <span class="row person"><Avatar name={person.name}/>{person.name}</span>
    "person.email" => "{person.email}"
    "person.role" => {
      "{person.role.name} "
      if person.is_invited { <span class="badge">"Invited"</span> }
      if person.is_disabled { <span class="badge danger">"Disabled"</span> }
    }
    else => if person.may_change { <PersonMenu person={person} is_admin={is_admin}/> }
  }
}

view PersonMenu(person: Person, is_admin: Bool) {
  <Menu class="ghost icon small" aria-label="Change {person.email}">
    view label() { <Icon name={icons.ellipsis}/> }
    for role in Role.all.filter(it => is_admin and it != person.role) key role {
      <MenuItem on.click={await Server.people.set_role(person.id, role)}>
        "Make {role.name}"
      </MenuItem>
    }
    <MenuItem on.click={await Server.people.set_disabled(person.id, not person.is_disabled)}>
      if person.is_disabled { "Enable" } else { "Disable" }
    </MenuItem>
    if person.is_invited {
      <MenuItem on.click={await Server.people.withdraw(person.id)}>
        "Withdraw the invitation"
      </MenuItem>
    }
  </Menu>
}

view InviteForm(is_admin: Bool) {
  <form
    class="card"
    on.submit={
      await Server.people.invite(form)
      form.reset()
      toasts.show("The invitation is on its way.", kind: :success)
    }
  >
    <h2>"Invite someone"</h2>
    <Field label="Their name, or their team's" name="name" required autocomplete="off"/>
    <Field label="Their email" name="email" type="email" required autocomplete="off"/>
    <label>
      "Their role"
      <select name="role">
        for role in Role.all.filter(it => is_admin or it is :customer) key role {
          <option value={role}>{role.name}</option>
        }
      </select>
    </label>
    if is_admin {
      <p class="muted">"An admin can demote or disable any other admin, including you."</p>
    }
    <button class="primary">"Invite"</button>
  </form>
}

// The list of accounts. For anyone but a shift lead the query is refused, and they get the error
// page.
import icons { Icon }
import extra/data_table
import widgets/menus
import ../../src/account
import ../../src/hospitals
import ../../src/people { Person }
import ../../src/roles { Role }
import ./layout { Field, Shell }

table title(role: Role) -> Str {
  :distributor => "Distributor"
  :lead        => "Shift lead"
  :admin       => "Admin"
}

view PeopleScreen() at "/people" in Shell {
  live everyone = await Server.people.list()
  live me = await Server.account.me()
  live all_hospitals = await Server.hospitals.list()
  live is_admin = @me.role is :admin
  live columns = [
    data_table.column("name", "Name"),
    data_table.column("email", "Email"),
    data_table.column("role", "Role"),
    data_table.actions_column("Actions"),
  ]
  live table =
    data_table.table(@everyone, it => it.id, @columns, default_sort: "name", is_paged: false)

  <title>"People"</title>
  <header>
    <hgroup>
      <h1>"People"</h1>
      <p>"A distributor sees nothing until they're given a hospital."</p>
    </hgroup>
  </header>
  <data_table.Table table={@table} label="People">
    view cell(person, field) {
      match field {
        "role" => <Standing
          person={person}
          has_hospital={@all_hospitals.any(it => it.details.distributor_id == person.id)}
        />
        "actions" => if person.may_change { <PersonMenu person={person} is_admin={@is_admin}/> }
        else => "{@table.cell_text(person, field)}"
      }
    }
  </data_table.Table>
  <InviteForm is_admin={@is_admin}/>
}

view Standing(person: Person, has_hospital: Bool) {
  "{title(person.role)} "
  if person.is_invited { <span class="badge">"Invited"</span> }
  if person.is_disabled { <span class="badge warning">"Disabled"</span> }
  if person.role is :distributor and not has_hospital and not person.is_disabled {
    <a class="badge warning" href="/hospitals">"Needs a hospital"</a>
  }
}

view PersonMenu(person: Person, is_admin: Bool) {
  <menus.Menu class="ghost icon" aria-label="Change {person.email}">
    view label() { <Icon name={icons.ellipsis}/> }
    for role in Role.all if is_admin and role != person.role {
      <menus.MenuItem on.click={Server.people.set_role(person.id, role)}>
        "Make {title(role).lower_ascii()}"
      </menus.MenuItem>
    }
    <menus.MenuItem on.click={Server.people.set_disabled(person.id, not person.is_disabled)}>
      if person.is_disabled { "Enable" } else { "Disable" }
    </menus.MenuItem>
    if person.is_invited {
      <menus.MenuItem on.click={Server.people.withdraw(person.id)}>
        "Withdraw the invitation"
      </menus.MenuItem>
    }
  </menus.Menu>
}

view InviteForm(is_admin: Bool) {
  <form
    class="card short-form"
    on.submit={
      await Server.people.invite(form)
      form.reset()
    }
  >
    <h2>"Invite someone"</h2>
    <Field label="Their name" name="name" required autocomplete="off"/>
    <Field label="Their email" name="email" type="email" required autocomplete="off"/>
    <label>
      "Their role"
      <select name="role">
        for role in Role.all if is_admin or role is :distributor {
          <option value={role}>{title(role)}</option>
        }
      </select>
    </label>
    if is_admin {
      <p class="muted">"An admin can demote or disable any other admin, including you."</p>
    }
    <button class="primary">"Invite"</button>
  </form>
}

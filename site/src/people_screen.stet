// A coordinator's list of accounts. For anyone else the query is refused.
import avatar { Avatar }
import extra/data_table { DataTable }
import widgets/toasts
import ../../src/people { Person }
import ../../src/roles { Role }
import ./layout { Field, Shell }

view PeopleScreen() at "/people" in Shell {
  live everyone = await Server.people.list()
  live columns = [
    data_table.column("name", "Name"),
    data_table.column("email", "Email"),
    data_table.column("role", "Role"),
    data_table.actions_column("Actions", width: 330),
  ]
  live table = data_table.table(@everyone, person => person.id, @columns, default_sort: "name")

  <title>"People"</title>
  <hgroup><h1>"People"</h1><p>"Only those you invite can see the calendar."</p></hgroup>
  <DataTable table={@table} label="People">
    view cell(person, field) {
      match field {
        "name" => <span class="row"><Avatar name={person.name}/>{person.name}</span>
        "role" => <RoleCell person={person}/>
        "actions" => if person.may_change { <PersonButtons person={person}/> }
        else => "{person.email}"
      }
    }
  </DataTable>
  <InvitationForm/>
}

view RoleCell(person: Person) {
  <span class="row">
    {person.role.label}
    if person.is_invited { <span class="badge">"Invited"</span> }
    if person.is_disabled { <span class="badge danger">"Disabled"</span> }
  </span>
}

view PersonButtons(person: Person) {
  live other_role = if person.role is :teacher { Role.coordinator } else { Role.teacher }
  live verb = if person.is_disabled { "Enable" } else { "Disable" }

  <button
    class="ghost small"
    aria-label="Make {person.email} a {@other_role.name}"
    on.click={await Server.people.set_role(person.id, @other_role)}
  >
    "Make {@other_role.name}"
  </button>
  <button
    class="ghost small"
    aria-label="{@verb} {person.email}"
    on.click={await Server.people.set_disabled(person.id, not person.is_disabled)}
  >
    {@verb}
  </button>
  if person.is_invited {
    <button
      class="ghost small"
      aria-label="Delete {person.email}"
      on.click={await Server.people.withdraw(person.id)}
    >
      "Delete"
    </button>
  }
}

view InvitationForm() {
  <form
    class="card"
    on.submit={
      await Server.people.invite(form)
      form.reset()
      toasts.show("The invitation is on its way.", kind: :success)
    }
  >
    <h2>"Invite someone"</h2>
    <div class="fields">
      <Field label="Their name" name="name" required autocomplete="off"/>
      <Field label="Their email" name="email" type="email" required autocomplete="off"/>
      <label>
        "Their role"
        <select name="role">
          for role in Role.all { <option value={role}>{role.label}</option> }
        </select>
      </label>
    </div>
    <p class="muted">"A coordinator can demote or disable any other coordinator, including you."</p>
    <footer><button class="primary">"Invite"</button></footer>
  </form>
}

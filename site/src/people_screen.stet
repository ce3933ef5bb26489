// Where organizers let newcomers in, invite people, give out roles and remove people.
import icons { Icon }
import extra/data_table
import widgets/dialog
import widgets/menus
import widgets/toasts
import ../../src/people { Person }
import ../../src/roles { Role }
import ./layout { Field }
import ./organizer_layout { OrganizerLayout }

view PeopleScreen() at "/organize/people" in OrganizerLayout {
  live everyone = await Server.people.list()
  live newcomers = @everyone.filter(is_newcomer)

  <title>"People"</title>
  if not @newcomers.is_empty() { <Newcomers people={@newcomers}/> }
  <InviteForm/>
  <MemberTable people={@everyone.filter(person => not is_newcomer(person))}/>
}

fn is_newcomer(person: Person) -> Bool { person.role is :waiting and not person.is_disabled }

view Newcomers(people: List<Person>) {
  <div class="card stack">
    <hgroup>
      <h2>"Waiting to be let in"</h2>
      <p>
        "Check that each is a real colleague. Someone with several accounts could work out another member's pay."
      </p>
    </hgroup>
    <ul class="list">
      for person in people {
        <li>
          <div>{person.name}<small>{person.email}</small></div>
          <button
            aria-label="Let in {person.email}"
            on.click={await Server.people.let_in(person.id)}
          >
            "Let in"
          </button>
          <button
            class="ghost"
            aria-label="Turn away {person.email}"
            on.click={await Server.people.turn_away(person.id)}
          >
            "Turn away"
          </button>
        </li>
      }
    </ul>
  </div>
}

view MemberTable(people: List<Person>) {
  live columns = [
    data_table.column("name", "Name"),
    data_table.column("email", "Email"),
    data_table.column("role", "Role"),
    data_table.actions_column("Actions"),
  ]
  live table = data_table.table(people, person => person.id, @columns, default_sort: "name")

  <div class="stack">
    <div class="row spread"><h2>"Members"</h2><data_table.Search table={@table}/></div>
    <data_table.Table table={@table} label="Members">
      view cell(person, field) {
        match field {
          "role" => <RoleAndBadges person={person}/>
          "actions" => if person.may_change { <PersonMenu person={person}/> }
          else => "{@table.cell_text(person, field)}"
        }
      }
    </data_table.Table>
    <data_table.Footer table={@table}/>
  </div>
}

view RoleAndBadges(person: Person) {
  match person.role {
    :waiting => "Turned away "
    :member => "Member "
    :organizer => "Organizer "
  }
  if person.is_invited { <span class="badge">"Invited"</span> }
  if person.is_disabled { <span class="badge warning">"Disabled"</span> }
}

view PersonMenu(person: Person) {
  <menus.Menu class="ghost icon small" aria-label="Change {person.email}">
    view label() { <Icon name={icons.ellipsis}/> }
    for role in [Role.member, Role.organizer] if role != person.role key role {
      <menus.MenuItem on.click={await Server.people.set_role(person.id, role)}>
        "Make {role.name}"
      </menus.MenuItem>
    }
    <menus.MenuItem on.click={await Server.people.set_disabled(person.id, not person.is_disabled)}>
      if person.is_disabled { "Enable" } else { "Disable" }
    </menus.MenuItem>
    if person.is_invited {
      <menus.MenuItem on.click={await Server.people.withdraw(person.id)}>
        "Withdraw invitation"
      </menus.MenuItem>
    }
    if person.is_disabled {
      <menus.MenuItem on.click={remove(person)}>"Remove for good"</menus.MenuItem>
    }
  </menus.Menu>
}

// This is outside the person's row, so that the question stays, and its answer is explained, if
// someone else enables or removes them meanwhile.
action remove(person: Person) {
  overlap if running

  if await dialog.confirm(
    "Remove {person.name} for good?",
    detail: "This deletes the account for {person.email}, and can't be undone. Any entries that they made stay without their name, and still count.",
    accept: "Remove them",
    is_destructive: true,
  ) {
    await Server.people.remove(person.id)
    toasts.show("Removed.", kind: :success)
  }
}

view InviteForm() {
  <form
    class="card"
    on.submit={
      await Server.people.invite(form)
      form.reset()
      toasts.show("The invitation is on its way.", kind: :success)
    }
  >
    <h2>"Invite someone"</h2>
    <div class="fields">
      <Field label="Their name" name="name" required autocomplete="off"/>
      <Field label="Their email" name="email" type="email" required autocomplete="off"/>
      <label>
        "Their role"
        <select name="role">
          <option value="member">"Member"</option>
          <option value="organizer">"Organizer"</option>
        </select>
      </label>
    </div>
    <p class="muted">
      "An organizer can demote, disable or remove any other organizer, including you."
    </p>
    <footer><button class="primary">"Invite"</button></footer>
  </form>
}

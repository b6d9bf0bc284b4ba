// Everyone who has an account, with what a coordinator can do to each.
import fields
import icons { Icon }
import locale
import extra/data_table
import widgets/dialog
import widgets/menus
import ../../src/households { Household }
import ../../src/people { Person }
import ./move_dialog { MoveDialog }

data Row { name: Text, email: Text, household: Text?, person: Person }

Row is fields.Fields

pub view PeopleTable(everyone: List<Person>, homes: List<Household>) {
  // Those who are waiting for a household come first.
  live rows = everyone
    .sorted_by(person => (person.is_disabled, person.home?.household_id else ""))
    .map(person => Row {
      name: person.name,
      email: person.email,
      household: homes.first_where(home => person.home?.household_id == home.id)?.name,
      person,
    })

  live columns = [
    data_table.column("name", "Name"),
    data_table.column("email", "Email"),
    data_table.column("household", "Household"),
    data_table.actions_column("Actions"),
  ]
  live table = data_table.table(@rows, row => row.person.id, @columns, is_paged: false)
  var moving_id: Text? = none

  <data_table.Table table={@table} label="People">
    view cell(row, field) {
      match field {
        "name" => <NameAndRole person={row.person}/>
        "household" => <span class="row">
          <button class="small" aria-label="Move {row.email}" on.click={@moving_id = row.person.id}>
            <Icon name={icons.house}/>{row.household else "Choose…"}
          </button>
          if row.person.home is some(home) {
            <small class="muted">
              match home.first_night {
                :from_the_start => "from the start"
                :dated(date) => "from {locale.date(date)}"
              }
            </small>
          }
        </span>
        "actions" => if row.person.may_change { <AccountActions person={row.person}/> }
        else => "{row.email}"
      }
    }
  </data_table.Table>
  if everyone.first_where(person => @moving_id == person.id) is some(person) {
    <MoveDialog person={person} on.close={@moving_id = none}/>
  }
}

view NameAndRole(person: Person) {
  <span class="row">
    <strong>{person.name}</strong>
    if person.role is :coordinator { <span class="badge primary">"Coordinator"</span> }
    if person.is_disabled {
      <span class="badge">"Disabled"</span>
    } else if person.is_invited {
      <span class="badge">"Invited"</span>
    } else if person.is_waiting {
      <span class="badge warning">"Waiting"</span>
    }
  </span>
}

view AccountActions(person: Person) {
  action promote() {
    skip if running

    detail = "They'll be able to read every household's notes, and to demote or disable you."
    if await dialog.confirm(
      "Make {person.name} a coordinator?",
      detail: detail,
      accept: "Promote",
    ) {
      await Server.people.set_role(person.id, :coordinator)
    }
  }

  <menus.Menu aria-label="Manage {person.email}" class="ghost icon">
    view label() { <Icon name={icons.ellipsis}/> }
    if person.role is :neighbor {
      <menus.MenuItem on.click={promote()}>"Make coordinator"</menus.MenuItem>
    } else {
      <menus.MenuItem on.click={Server.people.set_role(person.id, :neighbor)}>
        "Make neighbor"
      </menus.MenuItem>
    }
    <menus.MenuItem on.click={Server.people.set_disabled(person.id, not person.is_disabled)}>
      if person.is_disabled { "Enable account" } else { "Disable account" }
    </menus.MenuItem>
    if person.is_invited {
      <menus.MenuItem on.click={Server.people.withdraw(person.id)}>
        "Withdraw invitation"
      </menus.MenuItem>
    }
  </menus.Menu>
}

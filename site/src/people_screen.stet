// The manager's list of accounts. Anyone else's query is refused, and they get the error page.
import fields
import icons { Icon }
import extra/data_table
import widgets/menus
import /src/firms { Firm }
import /src/people { Person }
import ./layout { Shell, role_label }
import ./people_forms { InviteForm, NameEditor, PositionEditor }

data Row { name: Text, email: Text, role: Text, firm: Text, id: Text }
Row is fields.Fields

view PeopleScreen() at "/people" in Shell {
  live everyone = await Server.people.list()
  live all_firms = await Server.firms.list()
  live rows = @everyone.map(person => row_for(person))
  live columns = [
    data_table.column("name", "Name"),
    data_table.column("role", "Role"),
    data_table.column("firm", "Firm"),
    data_table.column("email", "Email"),
    data_table.actions_column("Actions"),
  ]
  live table = data_table.table(@rows, row => row.id, @columns, default_sort: "name")
  var is_inviting = false

  <title>"People"</title>
  <header>
    <hgroup>
      <h1>"People"</h1><p>"A foreman sees the requests and charges of their own firm only."</p>
    </hgroup>
    <button class="primary" on.click={@is_inviting = true}>"Invite someone"</button>
  </header>
  <data_table.DataTable table={@table} label="People">
    view cell(row, field) {
      person = @everyone.first_where(it => it.id == row.id) else return
      match field {
        "name" => <PersonName person={person}/>
        "actions" => <PersonMenu person={person} all_firms={@all_firms}/>
        else => "{@table.cell_text(row, field)}"
      }
    }
  </data_table.DataTable>
  if @is_inviting {
    <InviteForm all_firms={@all_firms} on.close={@is_inviting = false}/>
  }
}

fn row_for(person: Person) -> Row {
  Person { id, name, email, firm, position, .. } = person
  Row { id, name, email, firm, role: role_label(position.role) }
}

view PersonName(person: Person) {
  <span class="row">
    {person.name}
    if person.is_invited { <span class="badge">"Invited"</span> }
    if person.is_disabled { <span class="badge danger">"Disabled"</span> }
  </span>
}

view PersonMenu(person: Person, all_firms: List<Firm>) {
  var is_renaming = false
  var is_editing = false

  <menus.Menu class="ghost icon small" aria-label="Actions for {person.email}">
    view label() { <Icon name={icons.ellipsis}/> }
    <menus.MenuItem on.click={@is_renaming = true}>"Change name"</menus.MenuItem>
    if person.may_change {
      <menus.MenuItem on.click={@is_editing = true}>"Change role or firm"</menus.MenuItem>
      <menus.MenuItem
        on.click={await Server.people.set_disabled(person.id, not person.is_disabled)}
      >
        if person.is_disabled { "Enable" } else { "Disable" }
      </menus.MenuItem>
    }
    if person.is_invited {
      <menus.MenuItem on.click={await Server.people.withdraw(person.id)}>
        "Withdraw the invitation"
      </menus.MenuItem>
    }
  </menus.Menu>
  if @is_renaming {
    <NameEditor person={person} on.close={@is_renaming = false}/>
  }
  if @is_editing {
    <PositionEditor person={person} all_firms={all_firms} on.close={@is_editing = false}/>
  }
}

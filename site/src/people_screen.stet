// The editors' list of accounts. For a client the query is refused, and they get the error page.
import icons { Icon }
import extra/data_table { DataTable, actions_column, column }
import widgets/menus { Menu, MenuItem, RadioItem, Submenu }
import ../../src/account
import ../../src/papers { PaperProfile }
import ../../src/people { Person }
import ../../src/roles { Role }
import ./invite_dialog { InviteDialog }
import ./layout { Shell }

view PeopleScreen() at "/people" in Shell {
  live everyone = await Server.people.list()
  live all_papers = await Server.papers.list()
  live profile = await Server.account.profile()
  live columns = [
    column("name", "Name"),
    column("email", "Email"),
    column("role", "Role", filter: true),
    column("paper", "Paper"),
    actions_column("Actions"),
  ]
  live table = data_table.table(@everyone, person => person.id, @columns, default_sort: "name")
  var is_inviting = false

  <title>"People"</title>
  <header>
    <hgroup>
      <h1>"People"</h1><p>"A client sees the runs of their own paper, and no other's."</p>
    </hgroup>
    <button class="primary" on.click={@is_inviting = true}>
      <Icon name={icons.plus}/>"Invite someone"
    </button>
  </header>
  <DataTable table={@table} label="Accounts">
    view cell(person, field) {
      match field {
        "name" => <PersonName person={person}/>
        "actions" => if person.may_change {
          <PersonMenu person={person} all_papers={@all_papers} is_admin={@profile.is_admin}/>
        }
        else => "{@table.cell_text(person, field)}"
      }
    }
  </DataTable>
  if @is_inviting {
    <InviteDialog
      all_papers={@all_papers}
      is_admin={@profile.is_admin}
      on.close={@is_inviting = false}
    />
  }
}

view PersonName(person: Person) {
  "{person.name} "
  if person.is_invited { <span class="badge">"Invited"</span> }
  if person.is_disabled { <span class="badge warning">"Disabled"</span> }
}

view PersonMenu(person: Person, all_papers: List<PaperProfile>, is_admin: Bool) {
  <Menu class="ghost icon small" aria-label="Change {person.email}">
    view label() { <Icon name={icons.ellipsis}/> }
    if person.role is :client {
      <Submenu>
        view label() { "Works for" }
        for paper in all_papers {
          <RadioItem
            checked={person.paper == paper.details.name}
            on.click={await Server.people.set_paper(person.id, paper.id)}
          >
            {paper.details.name}
          </RadioItem>
        }
        <RadioItem
          checked={person.paper.is_empty()}
          on.click={await Server.people.set_paper(person.id, none)}
        >
          "No paper"
        </RadioItem>
      </Submenu>
    }
    for role in Role.all.filter(it => is_admin and it != person.role) key role {
      <MenuItem on.click={await Server.people.set_role(person.id, role)}>
        "Make {role.name}"
      </MenuItem>
    }
    <MenuItem on.click={await Server.people.set_disabled(person.id, not person.is_disabled)}>
      if person.is_disabled { "Enable" } else { "Disable" }
    </MenuItem>
    if person.is_invited {
      <MenuItem on.click={await Server.people.withdraw(person.id)}>
        "Withdraw the invitation"
      </MenuItem>
    }
  </Menu>
}

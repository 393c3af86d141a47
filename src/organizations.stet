// The directory of local organizations, which both ties and applications point to.
import calls
import unicode
import server/backend { Tx, User }
import ../share/names
import ./state { State }

pub type OrganizationName = state.OrganizationName

pub data Organization { key id: Text, name: OrganizationName }

export query list(_user: User, db: State) -> List<Organization> {
  db.organizations.all()
    .map(row => Organization { id: row.key(), name: row.value().name })
    .sorted_by(organization => unicode.name_key(organization.name))
}

// Anyone may add one, so that nobody has to wait before they can declare a tie.
export mutation add(_user: User, edit db: State, edit tx: Tx, name: OrganizationName) -> Text {
  id = tx.new_id()
  check_unique(db, id, name)
  db.organizations.insert(id, state.Organization { name })
  id
}

fn check_unique(db: State, id: Str, name: Str) {
  for row in db.organizations.all() {
    other = row.value()
    if row.key() != id and names.are_same(other.name, name) {
      fail calls.invalid("That's already listed, as {other.name}.", field: "name")
    }
  }
}

pub fn check_listed(db: State, id: Str) {
  if not db.organizations.has(id) { fail calls.invalid("Choose an organization from the list.") }
}

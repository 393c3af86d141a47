// The directory of local organizations, which both ties and applications point to.
import calls { Edit, Seen }
import unicode
import server/backend { Tx, User }
import ../share/names
import ./access
import ./conflicts
import ./state { State }

pub type OrganizationName = state.OrganizationName

pub data Organization { key id: Text, name: OrganizationName, same_as: Text? }

fn shown(id: Str, saved: state.Organization) -> Organization {
  Organization { id, name: saved.name, same_as: saved.same_as }
}

export query list(_user: User, db: State) -> List<Organization> {
  db.organizations.all()
    .map(row => shown(row.key(), row.value()))
    .sorted_by(organization => unicode.name_key(organization.name))
}

// Anyone may add one, so that nobody has to wait before they can declare a tie.
export mutation add(_user: User, edit db: State, edit tx: Tx, name: OrganizationName) -> Text {
  id = tx.new_id()
  check_unique(db, id, name)
  db.organizations.insert(id, state.Organization { name })
  id
}

export mutation rename(
  user: User,
  edit db: State,
  edit tx: Tx,
  id: Text,
  change: Edit<OrganizationName>,
) -> OrganizationName {
  saved = access.organization_to_change(db, user, id, tx.now)
  name = change.over(saved.name)
  check_unique(db, id, name)
  db.organizations.put(id, state.Organization { ..saved, name })
  name
}

// Says that two entries are one organization, so that a tie to either counts for both.
export mutation link(
  user: User,
  edit db: State,
  edit tx: Tx,
  seen: Seen<Organization>,
  other_id: Text,
) {
  // All of the first one's names become names of the other, and no other name moves.
  claim if succeeds and (old db).has_direct_links() {
    every key: Text {
      if (old db).main_id(key) == (old db).main_id(seen.value.id) {
        db.main_id(key) == (old db).main_id(other_id)
      } else {
        db.main_id(key) == (old db).main_id(key)
      }
    }
  }

  id = seen.value.id
  seen.check_unchanged(shown(id, access.organization_to_change(db, user, id, tx.now)))
  _ = access.organization_to_change(db, user, other_id, tx.now)
  (old_main, new_main) = (db.main_id(id), db.main_id(other_id))
  if old_main == new_main {
    fail calls.invalid("Those are already the same organization.")
  }

  name_ids = db.organizations.all().keys().filter(key => db.main_id(key) == old_main)
  spec before = db
  for done, name_id in name_ids {
    // The names so far lead to the new main one, and nothing else has changed.
    invariant every key: Text {
      if name_ids[..done].has(key) and before.organizations.row(key) is some(was) {
        db.organizations.row(key) == state.Organization { ..was, same_as: new_main }
      } else {
        db.organizations.row(key) == before.organizations.row(key)
      }
    }

    // The officer has no tie under any name that's changed, since one would count for them all.
    invariant every key: Text {
      db.organizations.row(key) == before.organizations.row(key)
        or not conflicts.has_tie(before, user.id, key, tx.now)
    }

    _ = db.organizations.update(name_id, saved => { saved.same_as = new_main })
  }
}

export mutation separate(user: User, edit db: State, edit tx: Tx, seen: Seen<Organization>) {
  claim if succeeds {
    every key: Text {
      if key == seen.value.id {
        db.main_id(key) == key
      } else {
        db.main_id(key) == (old db).main_id(key)
      }
    }
  }

  id = seen.value.id
  saved = access.organization_to_change(db, user, id, tx.now)
  seen.check_unchanged(shown(id, saved))
  db.organizations.put(id, state.Organization { ..saved, same_as: none })
}

// Proves that linking a main name and at once separating it leaves everyone shut out of just what
// they were before. Nothing calls this.
pub fn separating_undoes_a_link(
  user: User,
  edit db: State,
  edit tx: Tx,
  unlinked: Seen<Organization>,
  linked: Seen<Organization>,
  other_id: Text,
) {
  spec id = unlinked.value.id
  claim every person_id: Text, application: state.Application, now: Moment {
    if succeeds
        and (old db).has_direct_links()
        and (old db).main_id(id) == id
        and linked.value.id == id {
      conflicts.is_shut_out(db, person_id, application, now)
        == conflicts.is_shut_out(old db, person_id, application, now)
    }
  }

  link(user, edit db, edit tx, unlinked, other_id)
  separate(user, edit db, edit tx, linked)
}

fn check_unique(db: State, id: Str, name: Str) {
  for row in db.organizations.all() {
    other = row.value()
    if row.key() != id and names.are_same(other.name, name) {
      fail calls.invalid("That's already listed, as {other.name}.")
    }
  }
}

pub fn check_listed(db: State, id: Str) {
  if not db.organizations.has(id) {
    fail calls.invalid("That organization isn't listed yet. If you've just added it, try again.")
  }
}

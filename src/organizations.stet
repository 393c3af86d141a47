// The directory of local organizations, which both ties and applications point to.
import calls { Edit, Seen }
import unicode
import server/backend { Tx, User }
import ../share/names
import ../share/refusals
import ./access
import ./conflicts
import ./state { State }

pub type OrganizationName = state.OrganizationName

pub data Organization { key id: Text, name: OrganizationName, same_as: Text? }

fn shown(id: Str, saved: state.Organization) -> Organization {
  Organization { id, name: saved.name, same_as: saved.same_as }
}

export query list(_user: User, db: State) -> List<Organization> {
  db.organizations.all()
    .map(row => shown(row.key(), row.value()))
    .sorted_by(organization => unicode.name_key(organization.name))
}

// Anyone may add one, so that nobody has to wait before they can declare a tie.
export mutation add(_user: User, edit db: State, edit tx: Tx, name: OrganizationName) -> Text {
  id = tx.new_id()
  check_unique(db, id, name)
  db.organizations.insert(id, state.Organization { name })
  id
}

export mutation rename(
  user: User,
  edit db: State,
  edit tx: Tx,
  id: Text,
  change: Edit<OrganizationName>,
) -> OrganizationName {
  saved = access.organization_to_change(db, user, id, tx.now)
  name = change.over(saved.name)
  check_unique(db, id, name)
  db.organizations.put(id, state.Organization { ..saved, name })
  name
}

// Says that two entries are one organization, so that a tie to either counts for both.
export mutation link(
  user: User,
  edit db: State,
  edit tx: Tx,
  seen: Seen<Organization>,
  other_id: Text,
) {
  // All of the first one's names become names of the other, and no other name moves.
  claim if succeeds and (old db).has_direct_links() {
    every key: Text {
      if (old db).main_id(key) == (old db).main_id(seen.value.id) {
        db.main_id(key) == (old db).main_id(other_id)
      } else {
        db.main_id(key) == (old db).main_id(key)
      }
    }
  }

  // The link is made from the first one's main name, which keeps a list of those that it brought.
  spec joining_id = (old db).main_id(seen.value.id)
  claim if succeeds and (old db).has_direct_links() {
    every key: Text {
      if key != joining_id {
        has_brought(db, joining_id, key) == ((old db).main_id(key) == joining_id)
          and db.organizations.row(key)?.brought_ids == (old db).organizations.row(key)?.brought_ids
      }
    }
  }

  id = seen.value.id
  seen.check_unchanged(shown(id, access.organization_to_change(db, user, id, tx.now)))
  _ = access.organization_to_change(db, user, other_id, tx.now)
  (old_main, new_main) = (db.main_id(id), db.main_id(other_id))
  if old_main == new_main {
    fail calls.invalid("Those are already the same organization.")
  }

  name_ids = db.organizations.all().keys().filter(key => db.main_id(key) == old_main)
  brought_ids = name_ids.filter(key => key != old_main)
  spec before = db
  for done, name_id in name_ids {
    // The names so far lead to the new main one, and nothing else has changed.
    invariant every key: Text {
      if name_ids[..done].has(key) and before.organizations.row(key) is some(was) {
        db.organizations.row(key) == state.Organization {
          ..was,
          same_as: new_main,
          brought_ids: if key == old_main { brought_ids } else { was.brought_ids },
        }
      } else {
        db.organizations.row(key) == before.organizations.row(key)
      }
    }

    // The officer has no tie under any name that's changed, since one would count for them all.
    invariant every key: Text {
      db.organizations.row(key) == before.organizations.row(key)
        or not conflicts.has_tie(before, user.id, key, tx.now)
    }

    _ = db.organizations.update(name_id, saved => {
      saved.same_as = new_main
      if name_id == old_main { saved.brought_ids = brought_ids }
    })
  }
}

export mutation separate(user: User, edit db: State, edit tx: Tx, seen: Seen<Organization>) {
  // It takes back the names that it brought, and no other name moves.
  claim if succeeds and (old db).has_direct_links() {
    every key: Text {
      if key == seen.value.id or has_brought(old db, seen.value.id, key) {
        db.main_id(key) == seen.value.id
      } else {
        db.main_id(key) == (old db).main_id(key)
      }
    }
  }

  id = seen.value.id
  saved = access.organization_to_change(db, user, id, tx.now)
  seen.check_unchanged(shown(id, saved))
  main_id = saved.same_as else return

  name_ids =
    db.organizations.all().keys().filter(key => db.organizations.get(key)?.same_as == main_id)
  spec before = db
  for done, name_id in name_ids {
    // These two do the same jobs as those in `link`.
    invariant every key: Text {
      if name_ids[..done].has(key) and before.organizations.row(key) is some(was) {
        db.organizations.row(key) == after_separation(key, was, id, saved.brought_ids)
      } else {
        db.organizations.row(key) == before.organizations.row(key)
      }
    }

    invariant every key: Text {
      db.organizations.row(key) == before.organizations.row(key)
        or not conflicts.has_tie(before, user.id, key, tx.now)
    }

    _ = db.organizations.update(name_id, it => {
      it = after_separation(name_id, it, id, saved.brought_ids)
    })
  }
}

// What becomes of each linked name when one of them leaves. Those that stay no longer count the
// leavers as theirs, so a later separation can't take them back.
fn after_separation(
  id: Str,
  take was: state.Organization,
  leaving_id: Str,
  along_ids: [Text],
) -> state.Organization {
  if id == leaving_id {
    return state.Organization { ..was, same_as: none, brought_ids: [] }
  }

  if along_ids.has(id) { return state.Organization { ..was, same_as: leaving_id } }
  state.Organization {
    ..was,
    brought_ids: was.brought_ids.filter(it => it != leaving_id and not along_ids.has(it)),
  }
}

spec fn has_brought(db: State, id: Str, other_id: Str) -> Bool {
  db.organizations.row(id) is some(linked)
    and linked.same_as is not none
    and linked.brought_ids.has(other_id)
    and db.organizations.row(other_id)?.same_as == linked.same_as
}

// Proves that linking a main name and at once separating it leaves everyone shut out of just what
// they were before. Nothing calls this.
pub fn separating_undoes_a_link(
  user: User,
  edit db: State,
  edit tx: Tx,
  unlinked: Seen<Organization>,
  linked: Seen<Organization>,
  other_id: Text,
) {
  spec id = unlinked.value.id
  spec is_undoing = linked.value.id == id and (old db).main_id(id) == id
  claim every person_id: Text, application: state.Application, now: Moment {
    if succeeds and is_undoing and (old db).has_direct_links() {
      conflicts.is_shut_out(db, person_id, application, now)
        == conflicts.is_shut_out(old db, person_id, application, now)
    }
  }

  spec before = db
  link(user, edit db, edit tx, unlinked, other_id)
  prove if before.has_direct_links() { db.has_direct_links() }
  separate(user, edit db, edit tx, linked)

  // Every name is back where it was.
  prove every key: Text {
    if is_undoing and before.has_direct_links() { db.main_id(key) == before.main_id(key) }
  }
}

fn check_unique(db: State, id: Str, name: Str) {
  for row in db.organizations.all() {
    other = row.value()
    if row.key() != id and names.are_same(other.name, name) {
      fail calls.invalid("That's already listed, as {other.name}.")
    }
  }
}

pub fn check_listed(db: State, id: Str) {
  if not db.organizations.has(id) { fail calls.invalid(refusals.not_listed) }
}

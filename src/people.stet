// What the secretary does to other people's accounts. Nobody can change their own role or standing,
// so a secretary is always left.
//
// Nothing here sets a password or an address, since whoever can do that can sign in as anyone, and
// read a thread that they're shut out of. People choose their own passwords, by a mailed link.
import calls
import fields
import server/backend { After, Staff, Tx }
import server/members
import server/password_reset
import ./account_mail
import ./person_names
import ./roles { Role }
import ./state { database, State }

pub type UserName = state.UserName
pub type Standing = state.Standing

// If no secretary can sign in, a new ADMIN_EMAIL adds another, who can then remove the old ones.
pub fn add_first_secretary() {
  members.add_admin_from_env_with(
    "ADMIN_EMAIL",
    "ADMIN_PASSWORD",
    database,
    Role.secretary.rank(),
    (draft, account) => {
      name = free_secretary_name(draft.state, account.id)
      secretary = state.Person { name, role: :secretary, standing: :serving }
      draft.state.people.insert(account.id, secretary)
    },
  )
}

// Nobody is there to choose another name, so this tries "Secretary", "Secretary 2" and so on.
fn free_secretary_name(db: State, id: Str) -> UserName {
  var name: UserName = "Secretary", number = 1
  while is_name_taken(db, id, name) {
    number += 1
    name = "Secretary {number}"
  }

  name
}

pub data Person {
  key id: Text,
  name: UserName,
  email: Text,
  role: Role,
  standing: Standing,
  is_me: Bool,
}

pub Person is fields.Fields

export query list(staff: Staff) -> List<Person> {
  database.members().list().items.filter_map(account => {
    state.Person { name, role, standing } = try database.state().people.get(account.id)
    some(Person {
      id: account.id,
      name,
      email: account.name,
      role,
      standing,
      is_me: account.id == staff.id,
    })
  })
}

// Adds someone, and mails them a link. Until they've used it, inviting them again sends a new one.
// Checking the mail settings needs a port, which a transaction can't use. So this returns `After`,
// and Invitation's `save` is the transaction.
export mutation invite(_: Staff, name: UserName, email: Text, role: Role) -> After<Invitation, ()> {
  account_mail.check_can_send()
  After(Invitation { name, email, role })
}

data Invitation { name: UserName, email: Text, role: Role }

Invitation is backend.Change {
  fn save(self, staff: Staff, edit db: State, edit tx: Tx) {
    account = password_reset.invite(edit tx, @email, members.as_staff(staff), database)
    check_name(db, account.id, @name)
    members.set_role(edit tx, account.id, @role.rank(), members.as_staff(staff), database)
    db.people.put(account.id, state.Person { name: @name, role: @role, standing: :invited })
    copy_account(edit db, tx, account.id)
  }
}

// Removes someone who hasn't accepted, which ends their link and frees their address.
export mutation withdraw(staff: Staff, edit db: State, edit tx: Tx, id: Text) {
  members.withdraw_invitation(edit tx, id, members.as_staff(staff), database)
  db.people.remove(id)
}

export mutation rename(_: Staff, edit db: State, id: Text, name: calls.Edit<UserName>) -> UserName {
  var person = db.people.get(id) else fail calls.not_found("That invitation was withdrawn.")
  person.name = name.over(person.name)
  check_name(db, id, person.name)
  db.people.put(id, person)
  person.name
}

// Anyone may keep the name that they have, even if the first release gave it to two people.
fn check_name(db: State, id: Str, name: Str) {
  if db.people.get(id)?.name != name and is_name_taken(db, id, name) {
    fail calls.invalid("Someone else has that name. Add an initial or a surname.")
  }
}

fn is_name_taken(db: State, id: Str, name: Str) -> Bool {
  key = person_names.name_key(name)
  db.people.all()
    .to_list()
    .any(((other_id, other)) => other_id != id and person_names.name_key(other.name) == key)
}

export mutation set_role(staff: Staff, edit db: State, edit tx: Tx, id: Text, role: Role) {
  members.set_role(edit tx, id, role.rank(), members.as_staff(staff), database)
  copy_account(edit db, tx, id)
}

// Someone who has left is signed out and can't sign in. Their posts and their ties stay.
export mutation set_left(staff: Staff, edit db: State, edit tx: Tx, id: Text, has_left: Bool) {
  if has_left {
    members.disable(edit tx, id, members.as_staff(staff), database)
  } else {
    members.enable(edit tx, id, members.as_staff(staff), database)
  }

  copy_account(edit db, tx, id)
}

// Brings someone's row up to date with their account. A rule refuses any change that forgets to.
pub fn copy_account(edit db: State, tx: Tx, id: Str) {
  account = tx.members.get(id) else panic("the caller has just changed this account")
  person = db.people.get(id) else panic("every account has a row")
  db.people.put(id, state.Person(person.name, account))
}

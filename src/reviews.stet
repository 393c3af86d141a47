// The yearly review of each person's ties. Someone who has declared nothing can read everything, so
// this is what tells "I have no ties" from "I haven't looked".
import server/backend { Now, Tx, User }
import ./access
import ./state { State }

const year = 24h * 365

fn is_overdue(db: State, person_id: Str, now: Moment) -> Bool {
  db.reviews.get(person_id) is not some(reviewed_at) or now - reviewed_at > year
}

export query is_due(user: User, db: State, now: Now) -> Bool { is_overdue(db, user.id, now) }

export mutation confirm(user: User, edit db: State, edit tx: Tx) { db.reviews.put(user.id, tx.now) }

export query overdue_names(user: User, db: State, now: Now) -> List<Text> {
  access.permit(db, user, :oversee)
  var names = List<Text>()
  for (id, person) in db.people.all().to_list() {
    if person.standing is :serving and is_overdue(db, id, now) { names.push(person.name) }
  }

  names.sorted()
}

// Who is left to talk about an application, and whether they're enough.
import calls { Edit }
import server/backend { Now, User }
import ./access
import ./conflicts
import ./state { Application, Person, State }

pub type Minimum = state.Minimum

pub data Seat { key id: Text, name: Text, is_chair: Bool, is_eligible: Bool }

// There's a seat for each serving member, including the chair.
pub data Headcount { seats: List<Seat>, eligible: Int, minimum: Int, is_short: Bool }

pub fn headcount(db: State, application: Application, now: Moment) -> Headcount {
  claim result.eligible == db.people.entries().count(((id, person)) => {
    person.standing == :serving
      and person.role != :secretary
      and not conflicts.is_shut_out(db, id, application, now)
  })

  claim result.is_short == (result.eligible < db.minimum)

  var seats = List<Seat>(), eligible = 0
  for (id, person) in db.people.all().to_list() {
    if not has_seat(person) { continue }
    is_eligible = not conflicts.is_shut_out(db, id, application, now)
    seats.push(Seat { id, name: person.name, is_chair: person.role is :chair, is_eligible })
    if is_eligible { eligible += 1 }
  }

  seats.sort_by(seat => (not seat.is_eligible, seat.name[..]))
  Headcount { seats, eligible, minimum: db.minimum, is_short: eligible < db.minimum }
}

fn has_seat(person: Person) -> Bool {
  person.standing is :serving and person.role is :member | :chair
}

// Shows an officer who would be left, before they save an application.
export query preview(
  user: User,
  db: State,
  now: Now,
  applicant_id: Text,
  partner_ids: List<Text>,
) -> Headcount {
  access.permit(db, user, :oversee)
  headcount(db, Application { title: "Unsaved", applicant_id, partner_ids }, now)
}

export query minimum(_user: User, db: State) -> Minimum { db.minimum }

export mutation set_minimum(user: User, edit db: State, change: Edit<Minimum>) -> Minimum {
  access.permit(db, user, :oversee)
  db.minimum = change.over(db.minimum)
  db.minimum
}

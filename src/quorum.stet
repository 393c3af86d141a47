// Who is left to talk about an application, and whether they're enough.
import calls { Edit }
import server/backend { Now, Tx, User }
import ./access
import ./conflicts
import ./state { Application, Person, State }

pub type Minimum = state.Minimum

pub data Seat { key id: Text, name: Text, is_chair: Bool, is_eligible: Bool }

// There's a seat for each serving member, including the chair.
pub data Headcount { seats: List<Seat>, eligible: Int, minimum: Int, is_short: Bool }

pub fn headcount(db: State, application: Application, now: Moment) -> Headcount {
  claim result.eligible == db.people.entries().count(((id, person)) => {
    person.standing == :serving
      and person.role != :secretary
      and not conflicts.is_shut_out(db, id, application, now)
  })

  claim result.minimum == db.minimum and result.is_short == (result.eligible < db.minimum)

  // The names beside the count agree with it.
  claim is_permutation(result.seats, roll(db, application, now))
  claim result.eligible == result.seats.count(seat => seat.is_eligible)

  var seats = List<Seat>(), eligible = 0
  people = db.people.all().to_list()
  for done, (id, person) in people {
    invariant identical(seats[..], seats_for(people[..done], db, application, now))

    if not has_seat(person) { continue }
    is_in = not conflicts.is_shut_out(db, id, application, now)
    seats.push(Seat { id, name: person.name, is_chair: person.role is :chair, is_eligible: is_in })
    if is_in { eligible += 1 }
  }

  seats.sort_by(seat => (not seat.is_eligible, seat.name[..]))
  Headcount { seats, eligible, minimum: db.minimum, is_short: eligible < db.minimum }
}

// The seats that there have to be, in no particular order.
pub spec fn roll(db: State, application: Application, now: Moment) -> [Seat] {
  seats_for(db.people.entries(), db, application, now)
}

spec fn seats_for(
  people: [(Text, Person)],
  db: State,
  application: Application,
  now: Moment,
) -> [Seat] {
  people
    .filter(((_, person)) => person.standing == :serving and person.role != :secretary)
    .map(((id, person)) => Seat {
      id,
      name: person.name,
      is_chair: person.role == :chair,
      is_eligible: not conflicts.is_shut_out(db, id, application, now),
    })
}

// Returns whether someone counts toward the minimum, and so whether their ballot counts.
pub fn is_eligible(db: State, id: Str, application: Application, now: Moment) -> Bool {
  claim result
    == (db.people.row(id) is some(person)
      and person.standing == :serving
      and person.role != :secretary
      and not conflicts.is_shut_out(db, id, application, now))

  db.people.get(id) is some(person)
    and has_seat(person)
    and not conflicts.is_shut_out(db, id, application, now)
}

fn has_seat(person: Person) -> Bool {
  person.standing is :serving and person.role is :member | :chair
}

// Shows an officer who would be left, before they save an application.
export query preview(
  user: User,
  db: State,
  now: Now,
  applicant_id: Text,
  partner_ids: List<Text>,
) -> Headcount {
  access.permit(db, user, :oversee)
  headcount(db, Application { title: "Unsaved", applicant_id, partner_ids }, now)
}

export query minimum(_user: User, db: State) -> Minimum { db.minimum }

export mutation set_minimum(
  user: User,
  edit db: State,
  edit tx: Tx,
  change: Edit<Minimum>,
) -> Minimum {
  access.permit(db, user, :oversee)
  wanted = change.over(db.minimum)
  if wanted == db.minimum { return wanted }
  db.minimum_change = state.MinimumChange { by_id: tx.user_id, at: tx.now, was: db.minimum }
  db.minimum = wanted
  wanted
}

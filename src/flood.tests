// Posts and ties are never removed, so whatever one member piles up is there for good.
import calls { Edit, Seen }
import tasks
import server/backend { Tx }
import server/saved_state
import ./applications { Details }
import ./board
import ./outcomes
import ./state { Organization, Person, State }
import ./terms { Term }
import ./threads
import ./ties { Declaration }
import ./support/dates { day, moment }
import ./support/stored { thread_in }

const many = 3_000

// Reading takes a small part of this, unless it goes through the ties again for each post.
const budget = tasks.Limits { cpu: :total(2s), memory: 64 << 20 }

fn now() -> Moment { moment("2027-03-01T15:00:00Z") }

// Opens the Clinic's application, fills its thread with Sam's posts, and returns its id.
fn open_long_thread(edit db: State, edit tx: Tx) -> Text {
  sam = backend.fake_user("sam")
  db.people.insert("sam", Person { name: "Sam", role: :secretary, standing: :serving })
  db.organizations.insert("clinic", Organization { name: "Clinic" })
  id = applications.open(sam, edit db, edit tx, Details { title: "Meals", applicant_id: "clinic" })
  for _ in 0..many { threads.post(sam, edit db, edit tx, id, "Yes.") }
  id
}

fn declare(edit db: State, edit tx: Tx, organization_id: Str) {
  declaration = Declaration { organization_id, nature: :board }
  _ = ties.declare(backend.fake_user("sam"), edit db, edit tx, declaration)
}

fn count_marked(db: State, id: Str) -> Int {
  thread_in(db, id, now()).entries.count(entry => not entry.warnings.is_empty())
}

test "declaring one tie over and over doesn't keep the others from reading" {
  set_time_limit(2m)
  var db = State {}, tx = saved_state.fake_tx("sam", now())
  id = open_long_thread(edit db, edit tx)
  for _ in 0..many { declare(edit db, edit tx, "clinic") }
  expect tasks.isolated(limits: budget, () => count_marked(db, id)) == many
}

type Pile = end_dates | longer_ties | other_organizations | corrections

fn add_to_pile(edit db: State, edit tx: Tx, pile: Pile, number: Int) {
  sam = backend.fake_user("sam")
  match pile {
    :end_dates | :longer_ties => {
      end = day("2027-03-01").plus_days(if pile is :end_dates { -number } else { number - many })
        else never
      declaration = Declaration { organization_id: "clinic", nature: :donor, ended: end }
      _ = ties.declare(sam, edit db, edit tx, declaration)
    }
    :other_organizations => {
      db.organizations.insert("club {number}", Organization { name: "Club {number}" })
      declare(edit db, edit tx, "club {number}")
    }
    :corrections => {
      both = [Term.current, Term.ended(day("2027-03-01"))]
      change = Edit.of(both[number % 2], both[(number + 1) % 2])
      _ = ties.correct(sam, edit db, edit tx, db.ties.all().keys()[0], change, "Oops. ".repeat(80))
    }
  }
}

test "whatever a member piles up, the board and the thread stay cheap to read" {
  set_time_limit(2m)
  var db = State {}, tx = saved_state.fake_tx("sam", now())
  (id, pile) = (open_long_thread(edit db, edit tx), Pile.all[each(0..Pile.all.size)])

  // Each of the longer ties outlasts all that came before it, so none can be left out.
  if pile is not :longer_ties { declare(edit db, edit tx, "clinic") }
  for number in 0..many { add_to_pile(edit db, edit tx, pile, number) }

  listed = tasks.isolated(limits: budget, () => board.list(backend.fake_user("bo"), db, now()))
  expect listed.cards[0].status is :open(_, activity) and activity.marked == many
  expect tasks.isolated(limits: budget, () => count_marked(db, id)) == many

  // They still do once it's closed.
  dee = backend.fake_user("dee")
  db.people.insert("dee", Person { name: "Dee", role: :chair, standing: :serving })
  seen = Seen.of(thread_in(db, id, now()).stage)
  var closing = saved_state.fake_tx("dee", now() + 1s)
  outcomes.close(dee, edit db, edit closing, seen, :withdrawn)
  closed = tasks.isolated(limits: budget, () => board.list(dee, db, now()))
  expect closed.cards[0].status is :closed(_, _)
  expect tasks.isolated(limits: budget, () => count_marked(db, id)) == many
}

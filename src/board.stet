// The list of every application.
import server/backend { Now, User }
import ./access { Admission }
import ./conflicts
import ./quorum { Headcount }
import ./state { Outcome, State }

// `marked` counts the posts that have a warning, and `unread` the new entries by other people.
pub data Activity { posts: Int = 0, marked: Int = 0, unread: Int = 0 }

// Only open threads are counted, so that the board needn't read years of ties and posts.
pub type Status = open(headcount: Headcount, activity: Activity) | closed(Outcome)

pub data Card {
  key id: Text,
  title: Text,
  applicant: Text,
  partners: List<Text>,
  amount: Int?,
  status: Status,
}

pub data TitleOnly { key id: Text, title: Text }

// Each list has the newest application first. An order by the latest post would tell people about
// the threads that they're shut out of.
pub data Board { cards: List<Card> = [], stepped_out: List<TitleOnly> = [] }

export query list(user: User, db: State, now: Now) -> Board {
  // Nobody gets the card of an application that they're shut out of.
  claim succeeds and every shown in result.cards {
    db.applications.row(shown.id) is some(application)
      and not conflicts.is_shut_out(db, user.id, application, now)
  }

  var board = Board {}
  for id in db.applications.all().reversed().keys() {
    if access.admit(db, user, id, now) is some(admission) {
      board.cards.push(card(db, user, admission, now))
    } else {
      board.stepped_out.push(TitleOnly { id, title: access.title(db, id) })
    }
  }

  board
}

fn card(db: State, user: User, admission: Admission, now: Moment) -> Card {
  (application, dossier) = (admission.application, admission.dossier(db))
  Card {
    id: admission.id,
    title: application.title,
    applicant: db.organization_name(application.applicant_id),
    partners: application.partner_ids.map(id => db.organization_name(id)),
    amount: dossier.amount,
    status: if dossier.outcome is some(outcome) {
      :closed(outcome)
    } else {
      :open(quorum.headcount(db, application, now), activity(db, user, admission, now))
    },
  }
}

fn activity(db: State, user: User, admission: Admission, now: Moment) -> Activity {
  read_count = db.bookmarks.get((user.id, admission.id)) else 0
  var counts = Activity {}
  for position, (_, entry) in admission.entries(db) {
    if position >= read_count and entry.author_id != user.id { counts.unread += 1 }
    if entry.content is not :post(_) { continue }
    counts.posts += 1
    if not conflicts.ties_behind(db, entry, admission.application, now).is_empty() {
      counts.marked += 1
    }
  }

  counts
}

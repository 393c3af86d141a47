// The list of every application.
import server/backend { Now, User }
import ./access { Admission }
import ./quorum { Headcount }
import ./state { Outcome, State }

pub data Card {
  key id: Text,
  title: Text,
  applicant: Text,
  partners: List<Text>,
  amount: Int?,
  outcome: Outcome?,
  headcount: Headcount,
}

pub data TitleOnly { key id: Text, title: Text }

// Each list has the newest application first. An order by the latest post would tell people about
// the threads that they're shut out of.
pub data Board { cards: List<Card> = [], stepped_out: List<TitleOnly> = [] }

export query list(user: User, db: State, now: Now) -> Board {
  var board = Board {}
  for id in db.applications.all().reversed().keys() {
    if access.admit(db, user, id, now) is some(admission) {
      board.cards.push(card(db, admission, now))
    } else {
      board.stepped_out.push(TitleOnly { id, title: access.title(db, id) })
    }
  }

  board
}

fn card(db: State, admission: Admission, now: Moment) -> Card {
  (application, dossier) = (admission.application, admission.dossier(db))
  Card {
    id: admission.id,
    title: application.title,
    applicant: db.organization_name(application.applicant_id),
    partners: application.partner_ids.map(id => db.organization_name(id)),
    amount: dossier.amount,
    outcome: dossier.outcome,
    headcount: quorum.headcount(db, application, now),
  }
}

// The list of every application.
import server/backend { Now, User }
import ./access { Admission }
import ./conflicts
import ./hindsight { Hindsight }
import ./marks { Ladder }
import ./quorum { Headcount }
import ./state { Application, Outcome, State }

// `marked` counts the posts that have a warning, and `unread` the new entries by other people.
pub data Activity { posts: Int = 0, marked: Int = 0, unread: Int = 0 }

// Only open threads are counted, so that the board needn't read years of posts.
pub type Status =
  | open(headcount: Headcount, activity: Activity)
  | closed(outcome: Outcome, hindsight: Hindsight)

// A vote that's under way. It awaits the reader if they're eligible, and have yet to vote.
pub data CardVote { amount: Int, awaits_me: Bool }

pub data Card {
  key id: Text,
  title: Text,
  applicant: Text,
  partners: List<Text>,
  amount: Int?,
  status: Status,
  vote: CardVote?,
  award: Int?,
}

pub data TitleOnly { key id: Text, title: Text }

// Each list has the newest application first. An order by the latest post would tell people about
// the threads that they're shut out of.
pub data Board { cards: List<Card> = [], stepped_out: List<TitleOnly> = [] }

export query list(user: User, db: State, now: Now) -> Board {
  // Nobody gets the card of an application that they're shut out of.
  claim succeeds and every shown in result.cards {
    db.applications.row(shown.id) is some(application)
      and not conflicts.is_shut_out(db, user.id, application, now)
  }

  // Every application is there once, as a card or as a title.
  claim succeeds
    and result.cards.map(it => it.id)
      == newest_first(db).filter(id => not is_out(db, user, id, now))
  claim succeeds
    and result.stepped_out.map(it => it.id)
      == newest_first(db).filter(id => is_out(db, user, id, now))

  // Each of those is about its own application.
  claim succeeds and every shown in result.cards { is_true_card(shown, db, user, now) }
  claim succeeds
    and every shown in result.stepped_out { db.applications.row(shown.id)?.title == shown.title }

  var board = Board {}
  all_ladders = marks.all_ladders(db)
  ids = db.applications.keys_in(:all).reversed()
  for done, id in ids {
    invariant board.cards.map(it => it.id)
      == ids[..done].filter(it => not is_out(db, user, it, now))
    invariant board.stepped_out.map(it => it.id)
      == ids[..done].filter(it => is_out(db, user, it, now))
    invariant every shown in board.cards { is_true_card(shown, db, user, now) }

    if access.admit(db, user, id, now) is some(admission) {
      board.cards.push(card(db, user, admission, all_ladders, now))
    } else {
      board.stepped_out.push(TitleOnly { id, title: access.title(db, id) })
    }
  }

  board
}

fn card(db: State, user: User, admission: Admission, all_ladders: [Ladder], now: Moment) -> Card {
  proved require marks.are_all_ladders(all_ladders, db)
  claim result.id == admission.id
  claim if admission.is_from(db) { is_true_card(result, db, user, now) }

  (application, dossier) = (admission.application, admission.dossier(db))
  ladders = marks.ladders_for(db, all_ladders, application)
  Card {
    id: admission.id,
    title: application.title,
    applicant: db.organization_name(application.applicant_id),
    partners: application.partner_ids.map(id => db.organization_name(id)),
    amount: dossier.amount,
    status: if dossier.outcome is some(outcome) {
      :closed(outcome, hindsight.on_closing(db, admission, ladders, now))
    } else {
      :open(quorum.headcount(db, application, now), activity(db, user, admission, ladders, now))
    },
    vote: admission.vote(db).map(vote => CardVote {
      amount: vote.amount,
      awaits_me: access.may_vote(db, user, admission, now) and not vote.ballots.has(user.id),
    }),
    award: dossier.award,
  }
}

fn activity(
  db: State,
  user: User,
  admission: Admission,
  ladders: [Ladder],
  now: Moment,
) -> Activity {
  proved require marks.are_ladders_for(ladders, db, admission.application)
  claim if admission.is_from(db) {
    counts_posts(result, db, admission.id, admission.application, now)
  }

  read_count = db.bookmarks.get((user.id, admission.id)) else 0
  var counts = Activity {}
  entries = admission.entries(db)
  for position, (_, entry) in entries {
    invariant counts.posts == entries[..position].count(((_, it)) => it.content is :post(_))
    invariant counts.marked == entries[..position].count(((_, it)) => {
      it.content is :post(_)
        and marks.is_marked(db, it.author_id, it.at, admission.application, now)
    })

    if position >= read_count and entry.author_id != user.id { counts.unread += 1 }
    if entry.content is not :post(_) { continue }
    counts.posts += 1
    proof marks.ladders_are_enough(
      ladders, db, entry.author_id, entry.at, admission.application, now,
    )
    if marks.any_marks(ladders, entry.author_id, entry.at, now) { counts.marked += 1 }
  }

  counts
}

// ## What the claims mean

spec fn newest_first(db: State) -> [Text] { db.applications.keys_in(:all).reversed() }

spec fn is_out(db: State, user: User, id: Str, now: Moment) -> Bool {
  db.applications.row(id) is some(application)
    and conflicts.is_shut_out(db, user.id, application, now)
}

spec fn is_true_card(shown: Card, db: State, user: User, now: Moment) -> Bool {
  application = db.applications.row(shown.id) else return false
  dossier = db.saved_dossier(shown.id) else return false
  shown.title == application.title
    and shown.applicant == db.organization_name(application.applicant_id)
    and shown.partners == application.partner_ids.map(id => db.organization_name(id))
    and (shown.amount, shown.award) == (dossier.amount, dossier.award)
    and shown.vote?.amount == db.saved_vote(shown.id)?.amount
    and (shown.vote?.awaits_me == true)
      == (db.saved_vote(shown.id) is some(vote)
        and quorum.is_eligible(db, user.id, application, now)
        and not vote.ballots.has(user.id))
    and match shown.status {
      :closed(outcome, given) =>
        dossier.outcome == outcome and hindsight.is_true(given, db, shown.id, application, now)
      :open(headcount, counts) => dossier.outcome is none
        and headcount == quorum.headcount(db, application, now)
        and counts_posts(counts, db, shown.id, application, now)
    }
}

spec fn counts_posts(
  counts: Activity,
  db: State,
  id: Str,
  application: Application,
  now: Moment,
) -> Bool {
  entry_ids = db.entry_ids(id)
  counts.posts == entry_ids.count(it => db.saved_entry(id, it)?.content is some(:post(_)))
    and counts.marked == entry_ids.count(it => {
      db.saved_entry(id, it) is some(entry)
        and entry.content is :post(_)
        and marks.is_marked(db, entry.author_id, entry.at, application, now)
    })
}

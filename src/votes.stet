// Calling a vote on an award, voting in it, and canceling it.
import calls { Seen }
import server/backend { Now, Tx, User }
import server/private_rows { Private }
import ./access { Admission }
import ./ballots { Motion }
import ./conflicts
import ./quorum
import ./state { Dollars, State, Vote }
import ./threads

pub type Bar = state.Bar
pub type Choice = state.Choice
pub type Poll = state.Poll
pub type Tally = state.Tally
pub type WaitDays = Int where 0 <= it <= 30, "Enter a number of days from 0 to 30."

export mutation call(
  user: User,
  edit db: State,
  edit tx: Tx,
  id: Text,
  amount: Dollars,
  wait_days: WaitDays,
) {
  claim succeeds == may_call(old db, user.id, id, amount, tx.now)
  claim if succeeds {
    db.saved_vote(id) is some(vote)
      and (vote.amount, vote.minimum) == (amount, (old db).minimum)
      and vote.wait_ends == tx.now + 24h * wait_days
  }

  access.permit(db, user, :oversee)
  admission = access.enter(db, user, id, tx.now)
  dossier = admission.dossier(db)
  if dossier.outcome is not none {
    fail calls.invalid("This thread is closed. It has to be reopened before there's a vote.")
  }

  if admission.vote(db) is not none { fail calls.invalid("A vote is already under way.") }
  headcount = quorum.headcount(db, admission.application, tx.now)
  if headcount.is_short {
    fail calls.invalid(
      "A vote needs {db.minimum} eligible, and this thread has only {headcount.eligible}."
    )
  }

  if dossier.amount is some(requested) and amount > requested {
    fail calls.invalid("The award can't be more than was requested.", field: "amount")
  }

  wait_ends = tx.now + 24h * wait_days
  db.votes.put(id, Private(id, Vote { id: tx.new_id(), amount, minimum: db.minimum, wait_ends }))
  threads.add_entry(edit db, edit tx, admission, :vote_called(amount, wait_ends))
}

export mutation cast(user: User, edit db: State, edit tx: Tx, seen: Seen<Motion>, choice: Choice) {
  // Anyone eligible can vote for as long as that vote is under way, and it's saved as they chose.
  spec id = seen.value.application_id
  claim succeeds
    == ((old db).applications.row(id) is some(application)
      and quorum.is_eligible(old db, user.id, application, tx.now)
      and (old db).saved_vote(id)?.id == seen.value.vote_id)
  claim if succeeds {
    (old db).saved_vote(id) is some(was)
      and db.saved_vote(id) is some(vote)
      and vote.ballots.get(user.id) == choice
      and every other: Text {
        other == user.id or vote.ballots.get(other) == was.ballots.get(other)
      }
      and db.votes.differs_only_at((old db).votes, id)
  }

  admission = access.enter_to_vote(db, user, seen.value.application_id, tx.now)
  var vote = vote_meant(db, admission, seen)
  vote.ballots[user.id] = choice
  db.votes.put(admission.id, Private(admission.id, vote))
}

export mutation cancel(user: User, edit db: State, edit tx: Tx, seen: Seen<Motion>) {
  spec id = seen.value.application_id
  claim succeeds
    == ((old db).role_of(user.id) is :chair | :secretary
      and (old db).applications.row(id) is some(application)
      and not conflicts.is_shut_out(old db, user.id, application, tx.now)
      and (old db).saved_vote(id)?.id == seen.value.vote_id)
  claim if succeeds { has_canceled(db, old db, id, tx.user_id, tx.now, false) }

  access.permit(db, user, :oversee)
  admission = access.enter(db, user, seen.value.application_id, tx.now)
  poll = ballots.take_poll(db, admission.application, vote_meant(db, admission, seen), tx.now)
  db.votes.remove(admission.id)
  threads.add_entry(edit db, edit tx, admission, :vote_canceled(poll, false))
}

// The form for an edit asks this, so that it can warn of what saving will do.
export query is_under_way(user: User, db: State, now: Now, id: Text) -> Bool {
  access.permit(db, user, :oversee)
  access.enter(db, user, id, now).vote(db) is not none
}

fn vote_meant(db: State, admission: Admission, seen: Seen<Motion>) -> Vote {
  vote = admission.vote(db) else fail calls.invalid("That vote is over.")
  seen.check_unchanged(
    Motion { application_id: admission.id, vote_id: vote.id },
    message: "That vote is over, and another has been called. Please look again.",
  )

  vote
}

// ## What the claims mean

spec fn may_call(db: State, user_id: Str, id: Str, amount: Int, now: Moment) -> Bool {
  db.role_of(user_id) is :chair | :secretary
    and db.applications.row(id) is some(application)
    and not conflicts.is_shut_out(db, user_id, application, now)
    and db.saved_dossier(id) is some(dossier)
    and dossier.outcome is none
    and amount <= (dossier.amount else amount)
    and db.saved_vote(id) is none
    and quorum.headcount(db, application, now).eligible >= db.minimum
}

// The vote is gone, and its thread has gained a note with its ballots as they stood before.
pub spec fn has_canceled(
  db: State,
  before: State,
  id: Str,
  author_id: Str,
  at: Moment,
  is_by_edit: Bool,
) -> Bool {
  db.saved_vote(id) is none
    and before.applications.row(id) is some(application)
    and before.saved_vote(id) is some(vote)
    and db.has_gained(before, id, state.Entry {
      author_id,
      at,
      content: :vote_canceled(ballots.take_poll(before, application, vote, at), is_by_edit),
    })
}

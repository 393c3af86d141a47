// Closing a thread with the committee's outcome, and reopening it.
import calls { Seen }
import server/backend { Tx, User }
import server/private_rows { Private }
import ./access { Admission }
import ./ballots { Voting }
import ./conflicts
import ./quorum { Seat }
import ./state { Application, Decider, Dossier, Entry, Minute, Poll, State, Tally }
import ./threads { Stage }

pub type Outcome = state.Outcome

// Closes a thread without a vote. Too few members don't stop that, but its minute says so for good.
export mutation close(
  user: User,
  edit db: State,
  edit tx: Tx,
  seen: Seen<Stage>,
  outcome: Outcome,
) {
  spec id = seen.value.id
  claim if succeeds { db.saved_dossier(id)?.outcome == outcome }
  claim if succeeds {
    (old db).applications.row(id) is some(application) and any recorded: Minute {
      (recorded.outcome, recorded.minimum) == (outcome, (old db).minimum)
        and recorded.poll is none
        and is_true_record(recorded, old db, application, tx.user_id, tx.now)
        and db.has_added(old db, id, Entry {
          author_id: tx.user_id,
          at: tx.now,
          content: :closed(recorded),
        })
    }
  }

  admission = enter_to_decide(db, user, seen, tx.now)
  dossier = open_dossier(db, admission)
  if outcome is :recommended | :declined {
    fail calls.invalid("Only a vote can close a thread as Recommended or Declined.")
  }

  if admission.vote(db) is not none {
    fail calls.invalid("A vote is under way. End it or cancel it first.")
  }

  minute = take_minute(db, admission.application, outcome, db.minimum, none, tx.user_id, tx.now)
  db.dossiers.put(admission.id, Private(admission.id, Dossier { ..dossier, outcome }))
  threads.add_entry(edit db, edit tx, admission, :closed(minute))
}

// Closes a thread with whatever its ballots give.
export mutation end_vote(user: User, edit db: State, edit tx: Tx, seen: Seen<Stage>) {
  // The record has the vote's own minimum and each of its ballots, and agrees with the heading.
  spec id = seen.value.id
  claim if succeeds {
    (old db).applications.row(id) is some(application)
      and (old db).saved_vote(id) is some(vote)
      and any recorded: Minute {
        db.saved_dossier(id)?.outcome == recorded.outcome
          and recorded.minimum == vote.minimum
          and recorded.poll == ballots.take_poll(old db, application, vote, tx.now)
          and is_true_record(recorded, old db, application, tx.user_id, tx.now)
          and db.has_added(old db, id, Entry {
            author_id: tx.user_id,
            at: tx.now,
            content: :closed(recorded),
          })
      }
  }

  // The award is the amount that was voted on, and takes more yes than no.
  claim if succeeds {
    (old db).applications.row(id) is some(application)
      and (old db).saved_vote(id) is some(vote)
      and db.saved_dossier(id) is some(dossier)
      and db.dossiers.differs_only_at((old db).dossiers, id)
      and ballots.take_poll(old db, application, vote, tx.now).tally is Tally { yes, no, abstain }
      and yes + no + abstain >= vote.minimum
      and if yes > no { dossier.award == vote.amount } else { dossier.outcome is some(:declined) }
  }

  // Nobody who could vote loses their say before the wait is over.
  claim every person_id: Text {
    if succeeds
        and (old db).applications.row(id) is some(application)
        and (old db).saved_vote(id) is some(vote)
        and tx.now < vote.wait_ends
        and quorum.is_eligible(old db, person_id, application, tx.now) {
      vote.ballots.has(person_id)
    }
  }

  admission = enter_to_decide(db, user, seen, tx.now)
  dossier = open_dossier(db, admission)
  vote = admission.vote(db) else fail calls.invalid("No vote is under way.")
  voting = ballots.voting(db, admission.id, admission.application, vote, tx.now)
  check_can_end(voting, tx.now)

  outcome = ballots.outcome(voting.poll.tally)
  award = if outcome is :recommended { some(vote.amount) } else { none }
  minute =
    take_minute(db, admission.application, outcome, vote.minimum, voting.poll, tx.user_id, tx.now)
  db.votes.remove(admission.id)
  db.dossiers.put(admission.id, Private(admission.id, Dossier { ..dossier, outcome, award }))
  threads.add_entry(edit db, edit tx, admission, :closed(minute))
}

fn check_can_end(voting: Voting, now: Moment) {
  spec tally = voting.poll.tally
  claim succeeds
    == (tally.yes + tally.no + tally.abstain >= voting.minimum
      and (now >= voting.wait_ends or voting.awaited.is_empty()))

  counted = ballots.size(voting.poll.tally)
  is_short = counted < voting.minimum
  is_early = now < voting.wait_ends and not voting.awaited.is_empty()
  if not is_short and not is_early { return }

  var refusal = "The vote can't be ended yet."
  if is_short {
    refusal.add(" It has too few counted ballots: {counted} of the {voting.minimum} that it needs.")
  }

  if is_early {
    refusal.add(" Its wait isn't over, and there's no ballot from {voting.awaited.join(", ")}.")
  }

  fail calls.invalid(refusal)
}

fn open_dossier(db: State, admission: Admission) -> Dossier {
  dossier = admission.dossier(db)
  if dossier.outcome is not none { fail calls.invalid("This thread is already closed.") }
  dossier
}

fn take_minute(
  db: State,
  application: Application,
  outcome: Outcome,
  minimum: Int,
  poll: Poll?,
  closer_id: Str,
  now: Moment,
) -> Minute {
  claim (result.outcome, result.minimum, result.poll) == (outcome, minimum, poll)
  claim is_true_record(result, db, application, closer_id, now)

  seats = quorum.headcount(db, application, now).seats
  counted = seats.filter(seat => seat.is_eligible)
  var deciders = counted.map(seat => Decider { id: seat.id, name: seat.name, is_counted: true })
  prove is_permutation(deciders, counted_deciders(quorum.roll(db, application, now)))
  if not counted.any(seat => seat.id == closer_id) {
    deciders.push(Decider { id: closer_id, name: db.name_of(closer_id), is_counted: false })
  }

  Minute {
    outcome,
    eligible: counted.map(seat => seat.name),
    stepped_out: seats.filter(seat => not seat.is_eligible).map(seat => seat.name),
    minimum,
    deciders,
    poll,
  }
}

// Each serving member is named once, on the side of the door that their ties put them.
spec fn is_true_record(
  minute: Minute,
  db: State,
  application: Application,
  closer_id: Str,
  now: Moment,
) -> Bool {
  roll = quorum.roll(db, application, now)
  minute.deciders is some(deciders)
    and are_deciders(deciders, roll, db, closer_id)
    and is_permutation(
      minute.eligible,
      roll.filter(seat => seat.is_eligible).map(seat => seat.name),
    )
    and is_permutation(
      minute.stepped_out,
      roll.filter(seat => not seat.is_eligible).map(seat => seat.name),
    )
}

// The eligible members are counted. Whoever closed the thread comes last, unless they're one.
spec fn are_deciders(deciders: [Decider], roll: [Seat], db: State, closer_id: Str) -> Bool {
  counted = counted_deciders(roll)
  closer = Decider { id: closer_id, name: db.name_of(closer_id), is_counted: false }
  if roll.any(seat => seat.is_eligible and seat.id == closer_id) {
    is_permutation(deciders, counted)
  } else {
    deciders.last() == closer and is_permutation(deciders[..deciders.size - 1], counted)
  }
}

spec fn counted_deciders(roll: [Seat]) -> [Decider] {
  roll
    .filter(seat => seat.is_eligible)
    .map(seat => Decider { id: seat.id, name: seat.name, is_counted: true })
}

export mutation reopen(user: User, edit db: State, edit tx: Tx, seen: Seen<Stage>) {
  admission = enter_to_decide(db, user, seen, tx.now)
  dossier = admission.dossier(db)
  if dossier.outcome is none { fail calls.invalid("This thread is already open.") }

  reopened = Dossier { ..dossier, outcome: none, award: none }
  db.dossiers.put(admission.id, Private(admission.id, reopened))
  threads.add_entry(edit db, edit tx, admission, :reopened)
}

fn enter_to_decide(db: State, user: User, seen: Seen<Stage>, now: Moment) -> Admission {
  claim if succeeds {
    result.id == seen.value.id
      and result.is_from(db)
      and db.role_of(user.id).is_officer()
      and not conflicts.is_shut_out(db, user.id, result.application, now)
  }

  access.permit(db, user, :oversee)
  admission = access.enter(db, user, seen.value.id, now)
  seen.check_unchanged(threads.thread(db, admission, now).stage)
  admission
}

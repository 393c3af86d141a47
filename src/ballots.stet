// How a vote stands. Whether a ballot counts is worked out on every call, and only saved once the
// vote is over.
import ./conflicts
import ./quorum { Headcount }
import ./state { Application, Ballot, Bar, Choice, Outcome, Poll, State, Tally, Vote }

// Names one vote, so that what's meant for it can't land on a later one.
pub data Motion { application_id: Text, vote_id: Text }

// What a thread's readers see of the vote that's under way. `awaited` has the names of those who
// are eligible, and have yet to vote.
pub data Voting { motion: Motion, poll: Poll, minimum: Int, wait_ends: Moment, awaited: List<Text> }

pub fn voting(db: State, id: Str, application: Application, vote: Vote, now: Moment) -> Voting {
  claim is_true(result, db, id, application, vote, now)
  claim every person_id: Text {
    if result.awaited.is_empty() and quorum.is_eligible(db, person_id, application, now) {
      vote.ballots.has(person_id)
    }
  }

  Voting {
    motion: Motion { application_id: id, vote_id: vote.id },
    poll: take_poll(db, application, vote, now),
    minimum: vote.minimum,
    wait_ends: vote.wait_ends,
    awaited: awaited(quorum.headcount(db, application, now), vote),
  }
}

pub fn take_poll(db: State, application: Application, vote: Vote, now: Moment) -> Poll {
  claim is_true_poll(result, db, application, vote, now)

  var ballots = List<Ballot>()
  cast = vote.ballots.entry_list()
  for done, entry in cast {
    invariant ballots.map(it => it.voter_id) == cast[..done].map(it => it.key)
    invariant every ballot in ballots { is_true_ballot(ballot, db, application, vote, now) }
    invariant ballots.count(it => it.bar is none and it.choice is :yes) == cast[..done].count(
      it => it.value == :yes and quorum.is_eligible(db, it.key, application, now)
    )
    invariant ballots.count(it => it.bar is none and it.choice is :no) == cast[..done].count(
      it => it.value == :no and quorum.is_eligible(db, it.key, application, now)
    )
    invariant ballots.count(it => it.bar is none and it.choice is :abstain) == cast[..done].count(
      it => it.value == :abstain and quorum.is_eligible(db, it.key, application, now)
    )

    (id, choice) = (entry.key, entry.value)
    ballots.push(Ballot {
      voter_id: id,
      name: db.name_of(id),
      choice,
      bar: bar(db, id, application, now),
    })
  }

  Poll { amount: vote.amount, ballots, tally: tally(ballots) }
}

fn bar(db: State, id: Str, application: Application, now: Moment) -> Bar? {
  claim (result is none) == quorum.is_eligible(db, id, application, now)
  claim (result is some(:tied)) == conflicts.is_shut_out(db, id, application, now)
  claim if result is some(:left) { db.people.row(id)?.standing is not some(:serving) }
  claim if result is some(:secretary) { db.role_of(id) is :secretary }

  if conflicts.is_shut_out(db, id, application, now) { return :tied }
  if db.people.get(id)?.standing is not some(:serving) { return :left }
  if db.role_of(id) is :secretary { :secretary } else { none }
}

pub fn tally(ballots: [Ballot]) -> Tally {
  Tally {
    yes: ballots.count(it => it.bar is none and it.choice is :yes),
    no: ballots.count(it => it.bar is none and it.choice is :no),
    abstain: ballots.count(it => it.bar is none and it.choice is :abstain),
  }
}

pub fn size(counts: Tally) -> Int { counts.yes + counts.no + counts.abstain }

pub fn outcome(counts: Tally) -> Outcome {
  if counts.yes > counts.no { :recommended } else { :declined }
}

fn awaited(headcount: Headcount, vote: Vote) -> List<Text> {
  headcount.seats.filter(it => it.is_eligible and not vote.ballots.has(it.id)).map(it => it.name)
}

// ## What the claims mean

pub spec fn is_true(
  given: Voting,
  db: State,
  id: Str,
  application: Application,
  vote: Vote,
  now: Moment,
) -> Bool {
  (given.motion.application_id, given.motion.vote_id) == (id, vote.id)
    and (given.minimum, given.wait_ends) == (vote.minimum, vote.wait_ends)
    and given.poll == take_poll(db, application, vote, now)
    and given.awaited
      == quorum.headcount(db, application, now).seats
        .filter(seat => seat.is_eligible and not vote.ballots.has(seat.id))
        .map(seat => seat.name)
}

// Each ballot is there once, as it was cast, and is counted just if its voter is eligible.
spec fn is_true_poll(
  poll: Poll,
  db: State,
  application: Application,
  vote: Vote,
  now: Moment,
) -> Bool {
  poll.amount == vote.amount
    and poll.ballots.map(it => it.voter_id) == vote.ballots.keys()
    and every ballot in poll.ballots { is_true_ballot(ballot, db, application, vote, now) }
    and poll.tally.yes == counted(db, application, vote, :yes, now)
    and poll.tally.no == counted(db, application, vote, :no, now)
    and poll.tally.abstain == counted(db, application, vote, :abstain, now)
}

spec fn is_true_ballot(
  ballot: Ballot,
  db: State,
  application: Application,
  vote: Vote,
  now: Moment,
) -> Bool {
  vote.ballots.get(ballot.voter_id) == ballot.choice
    and ballot.name == db.name_of(ballot.voter_id)
    and ballot.bar == bar(db, ballot.voter_id, application, now)
}

spec fn counted(
  db: State,
  application: Application,
  vote: Vote,
  choice: Choice,
  now: Moment,
) -> Int {
  vote.ballots.count((id, cast) => cast == choice and quorum.is_eligible(db, id, application, now))
}

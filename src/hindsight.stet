// How a closing looks in the light of today's ties. This is worked out on every call, so that the
// outcome and the closing's record can stay as they were written.
import ./access { Admission }
import ./ballots
import ./marks { Ladder }
import ./state { Application, Ballot, Decider, Entry, Minute, State, Tally }

// `tied` has the names of the deciders who are shut out now, or would have been at the closing.
// `is_short` says that it had fewer eligible members than its own minimum, without them.
// There's a `recount` if any of them had a counted ballot.
pub data Hindsight { tied: List<Text>, minimum: Int, is_short: Bool, recount: Recount? }

// The tally without their ballots.
pub data Recount { tally: Tally, doubt: Doubt? }
pub type Doubt = under_minimum | other_outcome

pub fn on_closing(db: State, admission: Admission, ladders: [Ladder], now: Moment) -> Hindsight {
  proved require marks.are_ladders_for(ladders, db, admission.application)
  claim if admission.is_from(db) {
    is_true(result, db, admission.id, admission.application, now)
  }

  closing = admission.latest_closing(db) else panic("a closed thread has a closing")
  :closed(minute) = closing.content else panic("that's a closing")
  var tied = List<Decider>()
  deciders = deciders_of(db, closing, minute)
  for done, decider in deciders {
    invariant identical(
      tied[..],
      tied_among(deciders[..done], db, closing.at, admission.application, now),
    )

    proof marks.ladders_are_enough(ladders, db, decider.id, closing.at, admission.application, now)
    if marks.any_marks(ladders, decider.id, closing.at, now) { tied.push(decider) }
  }

  Hindsight {
    tied: tied.map(decider => decider.name),
    minimum: minute.minimum,
    is_short: minute.eligible.size - tied.count(decider => decider.is_counted) < minute.minimum,
    recount: recount(minute, tied),
  }
}

fn recount(minute: Minute, tied: [Decider]) -> Recount? {
  claim is_true_recount(result, tied, minute)

  poll = try minute.poll
  if not poll.ballots.any(ballot => ballot.bar is none and is_from(ballot, tied)) { return none }
  tally = ballots.tally(poll.ballots.filter(ballot => not is_from(ballot, tied)))
  if ballots.size(tally) < minute.minimum { return Recount { tally, doubt: :under_minimum } }
  if ballots.outcome(tally) != minute.outcome { return Recount { tally, doubt: :other_outcome } }
  Recount { tally, doubt: none }
}

fn is_from(ballot: Ballot, voters: [Decider]) -> Bool { voters.any(it => it.id == ballot.voter_id) }

// The first release's closings have only names, so this takes whoever has those names now.
fn deciders_of(db: State, closing: Entry, minute: Minute) -> List<Decider> {
  if minute.deciders is some(recorded) { return recorded }
  db.people.all()
    .to_list()
    .filter(((id, person)) => minute.eligible.has(person.name) or id == closing.author_id)
    .map(((id, person)) => Decider {
      id,
      name: person.name,
      is_counted: minute.eligible.has(person.name),
    })
}

// ## What the claims mean

// It goes by the record of one of this thread's closings. If the first release saved that, this
// says nothing of who is named.
pub spec fn is_true(
  given: Hindsight,
  db: State,
  id: Str,
  application: Application,
  now: Moment,
) -> Bool {
  opaque

  any entry_id: Text {
    db.saved_entry(id, entry_id) is some(closing)
      and closing.content is :closed(minute)
      and given.minimum == minute.minimum
      and (minute.poll is not none or given.recount is none)
      and (minute.deciders is not some(recorded)
        or tells_of(given, tied_among(recorded, db, closing.at, application, now), minute))
  }
}

spec fn tells_of(given: Hindsight, tied: [Decider], minute: Minute) -> Bool {
  given.tied == tied.map(decider => decider.name)
    and given.is_short
      == (minute.eligible.size - tied.count(decider => decider.is_counted) < minute.minimum)
    and is_true_recount(given.recount, tied, minute)
}

spec fn is_true_recount(given: Recount?, tied: [Decider], minute: Minute) -> Bool {
  poll = minute.poll else return given is none
  if every ballot in poll.ballots { ballot.bar is not none or is_untied(ballot, tied) } {
    return given is none
  }

  told = given else return false
  Recount { tally, doubt } = told
  left = poll.ballots.filter(it => is_untied(it, tied))
  tally.yes == left.count(it => it.bar is none and it.choice is :yes)
    and tally.no == left.count(it => it.bar is none and it.choice is :no)
    and tally.abstain == left.count(it => it.bar is none and it.choice is :abstain)
    and (doubt is some(:under_minimum)) == (tally.yes + tally.no + tally.abstain < minute.minimum)
    and (doubt is none)
      == (tally.yes + tally.no + tally.abstain >= minute.minimum
        and minute.outcome == if tally.yes > tally.no { :recommended } else { :declined })
}

spec fn is_untied(ballot: Ballot, tied: [Decider]) -> Bool {
  every decider in tied { decider.id != ballot.voter_id }
}

spec fn tied_among(
  deciders: [Decider],
  db: State,
  closed_at: Moment,
  application: Application,
  now: Moment,
) -> [Decider] {
  deciders.filter(it => marks.is_marked(db, it.id, closed_at, application, now))
}

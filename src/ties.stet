// The ties that people declare to organizations.
import calls
import time { Date }
import server/backend { Now, Tx, User }
import ./organizations
import ./state { State }
import ./terms { Term }

pub type Nature = state.Nature
pub type Note = state.Note

// `ended` is none for a current tie.
pub data Declaration { organization_id: Text, nature: Nature, ended: Date? = none, note: Note = "" }

pub data Tie {
  key id: Text,
  organization: Text,
  nature: Nature,
  note: Text,
  term: Term,
  declared_at: Moment,
  is_blocking: Bool,
  last_day: Date?,
}

fn shown(db: State, id: Str, tie: state.Tie, now: Moment) -> Tie {
  Tie {
    id,
    organization: db.organization_name(tie.organization_id),
    nature: tie.nature,
    note: tie.note,
    term: tie.term,
    declared_at: tie.declared_at,
    is_blocking: tie.term.blocks_on(terms.day_at(now)),
    last_day: tie.term.last_day(),
  }
}

// Gives the newest first.
export query mine(user: User, db: State, now: Now) -> List<Tie> {
  db.ties
    .all_with_key(it => it.member, user.id)
    .reversed()
    .map(row => shown(db, row.key(), row.value(), now))
}

export mutation declare(user: User, edit db: State, edit tx: Tx, declaration: Declaration) {
  Declaration { organization_id, nature, ended, note } = declaration
  term: Term = if ended is some(end) { :ended(end) } else { :current }
  organizations.check_listed(db, organization_id)
  check_not_in_future(term, tx.now)
  tie = state.Tie { member_id: user.id, organization_id, nature, note, term, declared_at: tx.now }
  db.ties.insert(tx.new_id(), tie)
}

// A planned end may not happen, and the two years would then run out on a tie that's still current.
fn check_not_in_future(term: Term, now: Moment) {
  if term is :ended(end) and terms.is_in_future(end, now) {
    fail calls.invalid(
      "That date hasn't come yet. Until it does, the tie is current.",
      field: "ended",
    )
  }
}

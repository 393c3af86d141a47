// Closing a thread with the committee's outcome, and reopening it.
import calls { Seen }
import server/backend { Tx, User }
import server/private_rows { Private }
import ./access { Admission }
import ./quorum
import ./state { Dossier, Minute, State }
import ./threads { Stage }

pub type Outcome = state.Outcome

// Too few members don't stop a thread from being closed, but its minute says so for good.
export mutation close(
  user: User,
  edit db: State,
  edit tx: Tx,
  seen: Seen<Stage>,
  outcome: Outcome,
) {
  admission = enter_to_decide(db, user, seen, tx.now)
  dossier = admission.dossier(db)
  if dossier.outcome is not none { fail calls.invalid("This thread is already closed.") }

  seats = quorum.headcount(db, admission.application, tx.now).seats
  minute = Minute {
    outcome,
    eligible: seats.filter(seat => seat.is_eligible).map(seat => seat.name),
    stepped_out: seats.filter(seat => not seat.is_eligible).map(seat => seat.name),
    minimum: db.minimum,
  }

  db.dossiers.put(admission.id, Private(admission.id, Dossier { ..dossier, outcome }))
  threads.add_entry(edit db, edit tx, admission, :closed(minute))
}

export mutation reopen(user: User, edit db: State, edit tx: Tx, seen: Seen<Stage>) {
  admission = enter_to_decide(db, user, seen, tx.now)
  dossier = admission.dossier(db)
  if dossier.outcome is none { fail calls.invalid("This thread is already open.") }

  db.dossiers.put(admission.id, Private(admission.id, Dossier { ..dossier, outcome: none }))
  threads.add_entry(edit db, edit tx, admission, :reopened)
}

fn enter_to_decide(db: State, user: User, seen: Seen<Stage>, now: Moment) -> Admission {
  access.permit(db, user, :oversee)
  admission = access.enter(db, user, seen.value.id, now)
  seen.check_unchanged(threads.stage(db, admission, now))
  admission
}

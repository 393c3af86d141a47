// Proves that asking about an application tells someone who is shut out nothing but its title, even
// by the way that they're refused. Nothing calls this code.
import calls { CallError, Edit, Seen }
import error
import server/backend { Tx, User }
import ./access
import ./applications { Details }
import ./ballots { Motion }
import ./conflicts
import ./outcomes { Outcome }
import ./state { Dollars, State }
import ./threads { PostText, Stage, Visit }
import ./track_record { TrackRecord }
import ./votes { Choice, WaitDays }

// Every export that's given an application's id. Add a case for each new one.
pub type Call =
  | visit(Text)
  | post(Text, PostText)
  | mark_read(Text, Int)
  | for_editing(Text)
  | update(Text, Edit<Details>)
  | close(Seen<Stage>, Outcome)
  | end_vote(Seen<Stage>)
  | reopen(Seen<Stage>)
  | call(Text, Dollars, WaitDays)
  | cast(Seen<Motion>, Choice)
  | cancel(Seen<Motion>)
  | is_under_way(Text)
  | track_record(Text)

fn Call.application_id(self) -> Text {
  match self {
    :visit(id) | :post(id, _) | :mark_read(id, _) | :for_editing(id) | :update(id, _) => id
    :call(id, _, _) | :is_under_way(id) | :track_record(id) => id
    :close(seen, _) | :end_vote(seen) | :reopen(seen) => seen.value.id
    :cast(seen, _) | :cancel(seen) => seen.value.application_id
  }
}

type Reply =
  | done
  | visit(Visit)
  | details(Details)
  | answer(Bool)
  | track_record(TrackRecord?)
  | refused(CallError)
  | failed(error.Error)

fn make_call(edit db: State, user: User, edit tx: Tx, call: Call) -> Reply {
  match call {
    :visit(id) => return :visit(threads.visit(user, db, tx.now, id))
    :for_editing(id) => return :details(applications.for_editing(user, db, tx.now, id))
    :update(id, change) => return :details(applications.update(user, edit db, edit tx, id, change))
    :is_under_way(id) => return :answer(votes.is_under_way(user, db, tx.now, id))
    :track_record(id) => return :track_record(track_record.for_thread(user, db, tx.now, id))
    :post(id, text) => threads.post(user, edit db, edit tx, id, text)
    :mark_read(id, count) => threads.mark_read(user, edit db, edit tx, id, count)
    :close(seen, outcome) => outcomes.close(user, edit db, edit tx, seen, outcome)
    :end_vote(seen) => outcomes.end_vote(user, edit db, edit tx, seen)
    :reopen(seen) => outcomes.reopen(user, edit db, edit tx, seen)
    :call(id, amount, days) => votes.call(user, edit db, edit tx, id, amount, days)
    :cast(seen, choice) => votes.cast(user, edit db, edit tx, seen, choice)
    :cancel(seen) => votes.cancel(user, edit db, edit tx, seen)
  }

  :done
}

fn reply_to(edit db: State, user: User, edit tx: Tx, call: Call) -> Reply {
  make_call(edit db, user, edit tx, call) catch failure {
    match failure {
      CallError(refusal) => :refused(refusal)
      error.Error(fault) => :failed(fault)
    }
  }
}

// The two stores may differ in anything but the title and the user's own role.
pub fn tells_only_the_title(
  edit db: State,
  edit other: State,
  user: User,
  edit tx: Tx,
  call: Call,
) -> ProofOnly<Bool> fails nothing {
  claim result

  id = call.application_id()
  application = db.applications.get(id) else return proof_only(true)
  other_application = other.applications.get(id) else return proof_only(true)
  looks_the_same = application.title == other_application.title
    and db.role_of(user.id) == other.role_of(user.id)
    and conflicts.is_shut_out(db, user.id, application, tx.now)
    and conflicts.is_shut_out(other, user.id, other_application, tx.now)
  if not looks_the_same { return proof_only(true) }

  prove access.admit(db, user, id, tx.now) is none and access.admit(other, user, id, tx.now) is none
  reply = reply_to(edit db, user, edit tx, call)
  other_reply = reply_to(edit other, user, edit tx, call)
  prove identical(reply, other_reply) by { cases call }
  proof_only(identical(reply, other_reply))
}

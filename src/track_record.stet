// An applicant's track record, which is its other applications. This is worked out on every call,
// and is no part of a thread's Stage, so a change in it isn't a change to that thread.
import server/backend { Now, User }
import ./access { Admission }
import ./conflicts
import ./hindsight { Hindsight }
import ./marks { Ladder }
import ./state { Outcome, State }

pub data Line {
  key id: Text,
  title: Text,
  opened_at: Moment,
  amount: Int?,
  outcome: Outcome?,  // none while it's open
  award: Int?,
  is_in_doubt: Bool,
}

// An award can be as large as any Int, so the total needs a wider type.
pub data TrackRecord { lines: List<Line>, total: i128 }

// Returns none to someone who is shut out of this application. It leaves out any other that they're
// shut out of, since even its title would show whose application that is.
export query for_thread(user: User, db: State, now: Now, id: Text) -> TrackRecord? {
  claim succeeds and (result is not none) == is_let_in(db, user, id, now)

  // It has just the applicant's others that they may read, in the board's order.
  claim if succeeds and result is some(record) {
    record.lines.map(it => it.id)
      == db.applications.keys_in(:all).reversed().filter(it => belongs(db, user, id, it, now))
  }

  // Each line is true, and the total is the sum of their awards.
  claim if succeeds and result is some(record) {
    every line in record.lines { is_true_line(line, db, now) }
      and record.total == record.lines.sum(it => it.award else 0)
  }

  // No award is counted twice, and nobody is told of an application that they're shut out of.
  claim if succeeds and result is some(record) {
    record.lines.all_distinct(it => it.id)
      and every line in record.lines { line.id != id and is_let_in(db, user, line.id, now) }
  }

  here = try access.admit(db, user, id, now)
  all_ladders = marks.all_ladders(db)
  main_id = db.main_id(here.application.applicant_id)
  var lines = List<Line>(), total: i128 = 0
  ids = db.applications.keys_in(:all).reversed()
  for done, other_id in ids {
    invariant lines.map(it => it.id) == ids[..done].filter(it => belongs(db, user, id, it, now))

    other = db.applications.get(other_id) else panic("that key was just listed")
    if other_id == id or db.main_id(other.applicant_id) != main_id { continue }
    admission = access.admit(db, user, other_id, now) else continue
    line = line_for(db, admission, all_ladders, now)
    if line.award is some(award) { total += award }
    lines.push(line)
  }

  TrackRecord { lines, total }
}

fn line_for(db: State, admission: Admission, all_ladders: [Ladder], now: Moment) -> Line {
  proved require marks.are_all_ladders(all_ladders, db)
  claim result.id == admission.id
  claim if admission.is_from(db) { is_true_line(result, db, now) }

  (application, dossier) = (admission.application, admission.dossier(db))
  ladders = marks.ladders_for(db, all_ladders, application)
  Line {
    id: admission.id,
    title: application.title,
    opened_at: dossier.opened_at,
    amount: dossier.amount,
    outcome: dossier.outcome,
    award: dossier.award,
    is_in_doubt: dossier.outcome is not none
      and hindsight.on_closing(db, admission, ladders, now).recount?.doubt is not none,
  }
}

// ## What the claims mean

spec fn is_let_in(db: State, user: User, id: Str, now: Moment) -> Bool {
  db.applications.row(id) is some(application)
    and not conflicts.is_shut_out(db, user.id, application, now)
}

spec fn belongs(db: State, user: User, id: Str, other_id: Str, now: Moment) -> Bool {
  other_id != id
    and db.applications.row(id) is some(here)
    and db.applications.row(other_id) is some(other)
    and db.main_id(other.applicant_id) == db.main_id(here.applicant_id)
    and is_let_in(db, user, other_id, now)
}

spec fn is_true_line(line: Line, db: State, now: Moment) -> Bool {
  application = db.applications.row(line.id) else return false
  dossier = db.saved_dossier(line.id) else return false
  line.title == application.title
    and (line.opened_at, line.amount, line.outcome, line.award)
      == (dossier.opened_at, dossier.amount, dossier.outcome, dossier.award)
    and if line.outcome is none {
      not line.is_in_doubt
    } else {
      any told: Hindsight {
        hindsight.is_true(told, db, line.id, application, now)
          and line.is_in_doubt == (told.recount?.doubt is not none)
      }
    }
}

// An applicant's other applications. This is worked out on every call, and is no part of a thread's
// Stage, so a change in it isn't a change to that thread.
import server/backend { Now, User }
import ./access { Admission }
import ./conflicts { Ladder }
import ./hindsight
import ./state { Outcome, State }

pub data Line {
  key id: Text,
  title: Text,
  opened_at: Moment,
  amount: Int?,
  outcome: Outcome?,  // none while it's open
  award: Int?,
  is_in_doubt: Bool,
}

// An award can be as large as any Int, so the total needs a wider type.
pub data TrackRecord { lines: List<Line>, total: i128 }

// Returns none to someone who is shut out of this application. It leaves out any other that they're
// shut out of, since even its title would show whose application that is.
export query for_thread(user: User, db: State, now: Now, id: Text) -> TrackRecord? {
  here = try access.admit(db, user, id, now)
  ladders = conflicts.ladders(db)
  var lines = List<Line>(), total: i128 = 0
  for other_id in newest_from(db, here.application.applicant_id) {
    if other_id == id { continue }
    admission = access.admit(db, user, other_id, now) else continue
    line = line_for(db, admission, ladders, now)
    if line.award is some(award) { total += award }
    lines.push(line)
  }

  TrackRecord { lines, total }
}

// Returns the ids of an organization's applications, under any of its names.
fn newest_from(db: State, applicant_id: Str) -> List<Text> {
  main_id = db.main_id(applicant_id)
  db.applications.keys_in(:all)
    .reversed()
    .filter(id => db.applications.get(id) is some(it) and db.main_id(it.applicant_id) == main_id)
}

fn line_for(db: State, admission: Admission, ladders: [Ladder], now: Moment) -> Line {
  proved require conflicts.are_ladders(ladders, db)

  (application, dossier) = (admission.application, admission.dossier(db))
  grounds = conflicts.grounds_for(db, ladders, application)
  Line {
    id: admission.id,
    title: application.title,
    opened_at: dossier.opened_at,
    amount: dossier.amount,
    outcome: dossier.outcome,
    award: dossier.award,
    is_in_doubt: dossier.outcome is not none
      and hindsight.on_closing(db, admission, grounds, now).recount?.doubt is not none,
  }
}

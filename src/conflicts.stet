// Who is shut out of an application. This is never saved, but worked out from the ties on every
// call, so a tie applies from the moment that it's saved and runs out by itself.
import ./state { Application, Entry, State, Tie }
import ./terms

pub fn is_shut_out(db: State, person_id: Str, application: Application, now: Moment) -> Bool {
  claim result == any id: Text {
    db.ties.row(id) is some(tie)
      and tie.member_id == person_id
      and tie.term.blocks_on(terms.day_at(now))
      and (db.main_id(application.applicant_id) == db.main_id(tie.organization_id)
        or any partner_id in application.partner_ids {
          db.main_id(partner_id) == db.main_id(tie.organization_id)
        })
  }

  ties_of(db, person_id).any(tie => is_conflict(db, tie, application, now))
}

// Returns the ties that readers of a post are warned of. Going by when it was written keeps the
// warning there after the tie has run out.
pub fn ties_behind(db: State, entry: Entry, application: Application, now: Moment) -> List<Tie> {
  claim result.is_empty() != is_marked(db, entry, application, now)
  claim every tie in result {
    is_behind(db, tie, entry, application, now) and any id: Text { db.ties.row(id) == tie }
  }

  claim every id: Text {
    if db.ties.row(id) is some(tie) and is_behind(db, tie, entry, application, now) {
      result.has(tie)
    }
  }

  ties_of(db, entry.author_id).filter(
    tie => is_conflict(db, tie, application, now) or is_conflict(db, tie, application, entry.at)
  )
}

pub spec fn is_marked(db: State, entry: Entry, application: Application, now: Moment) -> Bool {
  is_shut_out(db, entry.author_id, application, now)
    or is_shut_out(db, entry.author_id, application, entry.at)
}

pub spec fn is_behind(
  db: State,
  tie: Tie,
  entry: Entry,
  application: Application,
  now: Moment,
) -> Bool {
  tie.member_id == entry.author_id
    and lists(db, application, tie.organization_id)
    and (tie.term.blocks_on(terms.day_at(now)) or tie.term.blocks_on(terms.day_at(entry.at)))
}

pub fn has_tie(db: State, person_id: Str, organization_id: Str, now: Moment) -> Bool {
  claim result == any id: Text {
    db.ties.row(id) is some(tie)
      and tie.member_id == person_id
      and tie.term.blocks_on(terms.day_at(now))
      and db.main_id(tie.organization_id) == db.main_id(organization_id)
  }

  main_id = db.main_id(organization_id)
  ties_of(db, person_id).any(
    tie => tie.term.blocks_on(terms.day_at(now)) and db.main_id(tie.organization_id) == main_id
  )
}

fn ties_of(db: State, person_id: Str) -> List<Tie> {
  claim every tie in result { tie.member_id == person_id }

  db.ties.all_with_key(it => it.member, person_id).values()
}

fn is_conflict(db: State, tie: Tie, application: Application, at: Moment) -> Bool {
  tie.term.blocks_on(terms.day_at(at)) and lists(db, application, tie.organization_id)
}

pub fn lists(db: State, application: Application, organization_id: Str) -> Bool {
  claim result == any id in [application.applicant_id] + application.partner_ids {
    db.main_id(id) == db.main_id(organization_id)
  }

  main_id = db.main_id(organization_id)
  db.main_id(application.applicant_id) == main_id
    or application.partner_ids.any(id => db.main_id(id) == main_id)
}

// Who is shut out of an application. This is never saved, but worked out from the ties on every
// call, so a tie applies from the moment that it's saved and runs out by itself.
// terms.stet says how long a tie blocks, and marks.stet what it does to earlier posts.
import ./state { Application, State, Tie }
import ./terms

pub fn is_shut_out(db: State, person_id: Str, application: Application, now: Moment) -> Bool {
  claim result == any id: Text {
    db.ties.row(id) is some(tie)
      and tie.member_id == person_id
      and tie.term.blocks_on(terms.day_at(now))
      and (db.main_id(application.applicant_id) == db.main_id(tie.organization_id)
        or any partner_id in application.partner_ids {
          db.main_id(partner_id) == db.main_id(tie.organization_id)
        })
  }

  ties_of(db, person_id).any(tie => is_conflict(db, tie, application, now))
}

fn ties_of(db: State, person_id: Str) -> List<Tie> {
  claim every tie in result { tie.member_id == person_id }

  db.ties.all_with_key(it => it.member, person_id).values()
}

fn is_conflict(db: State, tie: Tie, application: Application, at: Moment) -> Bool {
  tie.term.blocks_on(terms.day_at(at)) and lists(db, application, tie.organization_id)
}

// Returns whether an organization is the applicant or a partner, under any of its names.
pub fn lists(db: State, application: Application, organization_id: Str) -> Bool {
  claim result == any id in [application.applicant_id] + application.partner_ids {
    db.main_id(id) == db.main_id(organization_id)
  }

  main_id = db.main_id(organization_id)
  db.main_id(application.applicant_id) == main_id
    or application.partner_ids.any(id => db.main_id(id) == main_id)
}

// Like `is_shut_out`, but for one organization.
pub fn has_tie(db: State, person_id: Str, organization_id: Str, now: Moment) -> Bool {
  claim result == any id: Text {
    db.ties.row(id) is some(tie)
      and tie.member_id == person_id
      and tie.term.blocks_on(terms.day_at(now))
      and db.main_id(tie.organization_id) == db.main_id(organization_id)
  }

  main_id = db.main_id(organization_id)
  ties_of(db, person_id).any(
    tie => tie.term.blocks_on(terms.day_at(now)) and db.main_id(tie.organization_id) == main_id
  )
}

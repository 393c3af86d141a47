// Who is shut out of an application. This is never saved, but worked out from the ties on every
// call, so a tie applies from the moment that it's saved and runs out by itself.
import ./state { Application, Entry, State, Tie }
import ./terms { Term }

pub fn is_shut_out(db: State, person_id: Str, application: Application, now: Moment) -> Bool {
  claim result == any id: Text {
    db.ties.row(id) is some(tie)
      and tie.member_id == person_id
      and tie.term.blocks_on(terms.day_at(now))
      and (db.main_id(application.applicant_id) == db.main_id(tie.organization_id)
        or any partner_id in application.partner_ids {
          db.main_id(partner_id) == db.main_id(tie.organization_id)
        })
  }

  ties_of(db, person_id).any(tie => is_conflict(db, tie, application, now))
}

// The part of a tie that a warning needs.
pub data Ground { member_id: Text, organization_id: Text, term: Term, declared_at: Moment }

fn Ground.new(tie: Tie) -> Ground {
  Tie { member_id, organization_id, term, declared_at, .. } = tie
  Ground { member_id, organization_id, term, declared_at }
}

// Returns each person's longest tie to each organization on an application, since that marks any
// post that their others would. So a post costs no more to show if its writer has many ties.
pub fn grounds_for(db: State, application: Application) -> List<Ground> {
  claim are_grounds(result, db, application)

  var longest = Map<(Text, Text), Ground>()
  ties = db.ties.all().values()
  for done, tie in ties {
    invariant every pair, ground in longest {
      pair == (ground.member_id, ground.organization_id) and ground.is_from(db, application)
    }

    invariant every earlier in ties[..done] {
      if lists(db, application, earlier.organization_id) {
        longest.get((earlier.member_id, earlier.organization_id)) is some(ground)
          and ground.covers(earlier)
      }
    }

    if not lists(db, application, tie.organization_id) { continue }
    key = (tie.member_id, tie.organization_id)
    if longest.get(key) is not some(kept) or tie.term.outlasts(kept.term) {
      longest[key] = Ground(tie)
    }
  }

  longest.values()
}

// Going by when a post was written keeps the warning there after the tie has run out.
pub fn Ground.marks(self, entry: Entry, now: Moment) -> Bool {
  @member_id == entry.author_id
    and (@term.blocks_on(terms.day_at(now)) or @term.blocks_on(terms.day_at(entry.at)))
}

// Leaving out the shorter ties takes the warning off no post.
pub proof fn grounds_are_enough(
  grounds: [Ground],
  db: State,
  entry: Entry,
  application: Application,
  now: Moment,
) {
  require are_grounds(grounds, db, application)

  claim grounds.any(ground => ground.marks(entry, now)) == is_marked(db, entry, application, now)
}

// Each is a tie to a listed organization, and each such tie has one that lasts as long.
pub spec fn are_grounds(grounds: [Ground], db: State, application: Application) -> Bool {
  opaque

  every ground in grounds { ground.is_from(db, application) } and every id: Text {
    if db.ties.row(id) is some(tie) and lists(db, application, tie.organization_id) {
      any ground in grounds { ground.covers(tie) }
    }
  }
}

spec fn Ground.is_from(self, db: State, application: Application) -> Bool {
  lists(db, application, @organization_id)
    and any id: Text { db.ties.row(id) is some(tie) and self == Ground(tie) }
}

spec fn Ground.covers(self, tie: Tie) -> Bool {
  (@member_id, @organization_id) == (tie.member_id, tie.organization_id)
    and not tie.term.outlasts(@term)
}

pub spec fn is_marked(db: State, entry: Entry, application: Application, now: Moment) -> Bool {
  any id: Text {
    db.ties.row(id) is some(tie) and is_behind(db, tie, entry, application, now)
  }
}

// A post is marked just when its writer is shut out, or would have been when they wrote it.
pub proof fn marks_follow_the_door(db: State, entry: Entry, application: Application, now: Moment) {
  claim is_marked(db, entry, application, now)
    == (is_shut_out(db, entry.author_id, application, now)
      or is_shut_out(db, entry.author_id, application, entry.at))
}

pub spec fn is_behind(
  db: State,
  tie: Tie,
  entry: Entry,
  application: Application,
  now: Moment,
) -> Bool {
  tie.member_id == entry.author_id
    and lists(db, application, tie.organization_id)
    and (tie.term.blocks_on(terms.day_at(now)) or tie.term.blocks_on(terms.day_at(entry.at)))
}

// No tie that was declared earlier, under any of the organization's names, marks this entry.
pub spec fn is_first_behind(
  db: State,
  tie: Tie,
  entry: Entry,
  application: Application,
  now: Moment,
) -> Bool {
  is_behind(db, tie, entry, application, now) and every id: Text {
    if db.ties.row(id) is some(other)
        and db.main_id(other.organization_id) == db.main_id(tie.organization_id)
        and is_behind(db, other, entry, application, now) {
      tie.declared_at <= other.declared_at
    }
  }
}

pub fn has_tie(db: State, person_id: Str, organization_id: Str, now: Moment) -> Bool {
  claim result == any id: Text {
    db.ties.row(id) is some(tie)
      and tie.member_id == person_id
      and tie.term.blocks_on(terms.day_at(now))
      and db.main_id(tie.organization_id) == db.main_id(organization_id)
  }

  main_id = db.main_id(organization_id)
  ties_of(db, person_id).any(
    tie => tie.term.blocks_on(terms.day_at(now)) and db.main_id(tie.organization_id) == main_id
  )
}

fn ties_of(db: State, person_id: Str) -> List<Tie> {
  claim every tie in result { tie.member_id == person_id }

  db.ties.all_with_key(it => it.member, person_id).values()
}

fn is_conflict(db: State, tie: Tie, application: Application, at: Moment) -> Bool {
  tie.term.blocks_on(terms.day_at(at)) and lists(db, application, tie.organization_id)
}

pub fn lists(db: State, application: Application, organization_id: Str) -> Bool {
  claim result == any id in [application.applicant_id] + application.partner_ids {
    db.main_id(id) == db.main_id(organization_id)
  }

  main_id = db.main_id(organization_id)
  db.main_id(application.applicant_id) == main_id
    or application.partner_ids.any(id => db.main_id(id) == main_id)
}

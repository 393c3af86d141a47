// Who is shut out of an application. This is never saved, but worked out from the ties on every
// call, so a tie applies from the moment that it's saved and runs out by itself.
import ./state { Application, Entry, State, Tie }
import ./terms { Term }

pub fn is_shut_out(db: State, person_id: Str, application: Application, now: Moment) -> Bool {
  claim result == any id: Text {
    db.ties.row(id) is some(tie)
      and tie.member_id == person_id
      and tie.term.blocks_on(terms.day_at(now))
      and (db.main_id(application.applicant_id) == db.main_id(tie.organization_id)
        or any partner_id in application.partner_ids {
          db.main_id(partner_id) == db.main_id(tie.organization_id)
        })
  }

  ties_of(db, person_id).any(tie => is_conflict(db, tie, application, now))
}

// The part of a tie that a warning needs.
pub data Ground { organization_id: Text, term: Term, declared_at: Moment }

fn Ground.new(tie: Tie) -> Ground {
  Tie { organization_id, term, declared_at, .. } = tie
  Ground { organization_id, term, declared_at }
}

// Going by when a post was written keeps the warning there after the tie has run out.
fn Ground.blocks(self, at: Moment, now: Moment) -> Bool {
  @term.blocks_on(terms.day_at(now)) or @term.blocks_on(terms.day_at(at))
}

// One person's ties to one organization, under any of its names, in the order that they were
// declared. It leaves out any that an earlier one lasts as long as, since that marks the same posts
// first. So each rung outlasts the one before, and finding a post's takes just a binary search.
pub type Ladder { member_id: Text, main_id: Text, rungs: List<Ground> }

// Returns a ladder for each person and each organization that they have a tie to.
pub fn ladders(db: State) -> List<Ladder> {
  claim are_ladders(result, db)

  var by_pair = Map<(Text, Text), Ladder>()
  ties = db.ties.all().values().sorted_by(tie => tie.declared_at)
  for done, tie in ties {
    invariant every pair, ladder in by_pair {
      pair == (ladder.member_id, ladder.main_id)
        and ladder.is_rising()
        and every rung in ladder.rungs {
          ladder.has_source(db, rung)
            and every later in ties[done..] { rung.declared_at <= later.declared_at }
        }
    }

    invariant every earlier in ties[..done] {
      by_pair.get((earlier.member_id, db.main_id(earlier.organization_id))) is some(ladder)
        and ladder.covers(earlier)
    }

    (member_id, main_id) = (tie.member_id, db.main_id(tie.organization_id))
    edit ladder =
      by_pair.get_or_insert((member_id, main_id), Ladder { member_id, main_id, rungs: [] })
    if ladder.rungs.last() is not some(top) or tie.term.outlasts(top.term) {
      ladder.rungs.push(Ground(tie))
    }
  }

  by_pair.values()
}

// Picks out the ladders to the organizations on an application.
pub fn grounds_for(db: State, ladders: [Ladder], application: Application) -> List<Ladder> {
  claim if are_ladders(ladders, db) { are_grounds(result, db, application) }

  main_ids = application.organization_ids().map(id => db.main_id(id))
  ladders.filter(ladder => main_ids.has(ladder.main_id))
}

// Returns the first of these ties that shuts this person out now, or would have at the time.
pub fn Ladder.first_against(self, person_id: Str, at: Moment, now: Moment) -> Ground? {
  claim if result is some(first) {
    @member_id == person_id and @rungs.has(first) and first.blocks(at, now)
  }

  claim every rung in @rungs {
    if @is_rising() and @member_id == person_id and rung.blocks(at, now) {
      result is some(first) and first.declared_at <= rung.declared_at
    }
  }

  if @member_id != person_id { return none }
  @rungs.get(@rungs.partition_point(rung => not rung.blocks(at, now)))
}

// Returns the ties that an entry's warnings go by.
pub fn first_grounds(
  db: State,
  grounds: [Ladder],
  entry: Entry,
  application: Application,
  now: Moment,
) -> List<Ground> {
  proved require are_grounds(grounds, db, application)

  // There's one for each organization that's a reason, and it's the first tie to that.
  claim every ground in result { ground.is_first(db, entry, application, now) }
  claim every id: Text {
    if db.ties.row(id) is some(tie) and is_behind(db, tie, entry, application, now) {
      any ground in result {
        db.main_id(ground.organization_id) == db.main_id(tie.organization_id)
      }
    }
  }

  var firsts = List<Ground>()
  for done, ladder in grounds {
    invariant every ground in firsts { ground.is_first(db, entry, application, now) }
    invariant every earlier in grounds[..done] {
      if earlier.first_against(entry.author_id, entry.at, now) is not none {
        any ground in firsts { db.main_id(ground.organization_id) == earlier.main_id }
      }
    }

    proof finds_the_first(ladder, db, entry, application, now)
    if ladder.first_against(entry.author_id, entry.at, now) is some(first) { firsts.push(first) }
  }

  firsts
}

// What a ladder gives is the first of all the ties that mark the entry, and not just of its rungs.
proof fn finds_the_first(
  ladder: Ladder,
  db: State,
  entry: Entry,
  application: Application,
  now: Moment,
) {
  require ladder.is_ground(db, application)

  spec found = ladder.first_against(entry.author_id, entry.at, now)
  claim if found is some(ground) {
    any id: Text {
      db.ties.row(id) is some(tie)
        and ladder.is_for(db, tie)
        and ground == Ground(tie)
        and is_first_behind(db, tie, entry, application, now)
    }
  }

  claim every id: Text {
    if db.ties.row(id) is some(tie)
        and ladder.is_for(db, tie)
        and is_behind(db, tie, entry, application, now) {
      found is not none
    }
  }
}

// Returns whether someone is shut out now, or would have been at the time.
pub fn is_compromised(grounds: [Ladder], person_id: Str, at: Moment, now: Moment) -> Bool {
  grounds.any(ladder => ladder.first_against(person_id, at, now) is not none)
}

// Leaving out the shorter ties takes the warning off no post.
pub proof fn grounds_are_enough(
  grounds: [Ladder],
  db: State,
  entry: Entry,
  application: Application,
  now: Moment,
) {
  require are_grounds(grounds, db, application)

  claim is_compromised(grounds, entry.author_id, entry.at, now)
    == is_marked(db, entry, application, now)
}

pub spec fn are_ladders(all: [Ladder], db: State) -> Bool {
  opaque

  every ladder in all { ladder.is_true(db) } and every id: Text {
    if db.ties.row(id) is some(tie) {
      any ladder in all { ladder.is_for(db, tie) }
    }
  }
}

// Each is to a listed organization, and each tie to one of those has its ladder.
pub spec fn are_grounds(grounds: [Ladder], db: State, application: Application) -> Bool {
  opaque

  every ladder in grounds { ladder.is_ground(db, application) } and every id: Text {
    if db.ties.row(id) is some(tie) and lists(db, application, tie.organization_id) {
      any ladder in grounds { ladder.is_for(db, tie) }
    }
  }
}

spec fn Ground.is_first(
  self,
  db: State,
  entry: Entry,
  application: Application,
  now: Moment,
) -> Bool {
  any id: Text {
    db.ties.row(id) is some(tie)
      and self == Ground(tie)
      and is_first_behind(db, tie, entry, application, now)
  }
}

spec fn Ladder.is_ground(self, db: State, application: Application) -> Bool {
  @is_true(db) and any id in application.organization_ids() { db.main_id(id) == @main_id }
}

// Each rung is one of this person's ties to this organization, and each such tie is covered.
spec fn Ladder.is_true(self, db: State) -> Bool {
  @is_rising() and every rung in @rungs { @has_source(db, rung) } and every id: Text {
    if db.ties.row(id) is some(tie) and @is_for(db, tie) { @covers(tie) }
  }
}

spec fn Ladder.has_source(self, db: State, rung: Ground) -> Bool {
  any id: Text {
    db.ties.row(id) is some(tie) and @is_for(db, tie) and rung == Ground(tie)
  }
}

spec fn Ladder.is_for(self, db: State, tie: Tie) -> Bool {
  @member_id == tie.member_id and @main_id == db.main_id(tie.organization_id)
}

spec fn Ladder.is_rising(self) -> Bool {
  every high in 0..@rungs.size {
    every low in 0..high {
      @rungs[low].declared_at <= @rungs[high].declared_at
        and @rungs[high].term.outlasts(@rungs[low].term)
    }
  }
}

// Some rung was declared no later than this tie, and lasts as long.
spec fn Ladder.covers(self, tie: Tie) -> Bool {
  any rung in @rungs {
    rung.declared_at <= tie.declared_at and not tie.term.outlasts(rung.term)
  }
}

pub spec fn is_marked(db: State, entry: Entry, application: Application, now: Moment) -> Bool {
  any id: Text {
    db.ties.row(id) is some(tie) and is_behind(db, tie, entry, application, now)
  }
}

// A post is marked just when its writer is shut out, or would have been when they wrote it.
pub proof fn marks_follow_the_door(db: State, entry: Entry, application: Application, now: Moment) {
  claim is_marked(db, entry, application, now)
    == (is_shut_out(db, entry.author_id, application, now)
      or is_shut_out(db, entry.author_id, application, entry.at))
}

pub spec fn is_behind(
  db: State,
  tie: Tie,
  entry: Entry,
  application: Application,
  now: Moment,
) -> Bool {
  tie.member_id == entry.author_id
    and lists(db, application, tie.organization_id)
    and (tie.term.blocks_on(terms.day_at(now)) or tie.term.blocks_on(terms.day_at(entry.at)))
}

// No tie that was declared earlier, under any of the organization's names, marks this entry.
pub spec fn is_first_behind(
  db: State,
  tie: Tie,
  entry: Entry,
  application: Application,
  now: Moment,
) -> Bool {
  is_behind(db, tie, entry, application, now) and every id: Text {
    if db.ties.row(id) is some(other)
        and db.main_id(other.organization_id) == db.main_id(tie.organization_id)
        and is_behind(db, other, entry, application, now) {
      tie.declared_at <= other.declared_at
    }
  }
}

pub fn has_tie(db: State, person_id: Str, organization_id: Str, now: Moment) -> Bool {
  claim result == any id: Text {
    db.ties.row(id) is some(tie)
      and tie.member_id == person_id
      and tie.term.blocks_on(terms.day_at(now))
      and db.main_id(tie.organization_id) == db.main_id(organization_id)
  }

  main_id = db.main_id(organization_id)
  ties_of(db, person_id).any(
    tie => tie.term.blocks_on(terms.day_at(now)) and db.main_id(tie.organization_id) == main_id
  )
}

fn ties_of(db: State, person_id: Str) -> List<Tie> {
  claim every tie in result { tie.member_id == person_id }

  db.ties.all_with_key(it => it.member, person_id).values()
}

fn is_conflict(db: State, tie: Tie, application: Application, at: Moment) -> Bool {
  tie.term.blocks_on(terms.day_at(at)) and lists(db, application, tie.organization_id)
}

pub fn lists(db: State, application: Application, organization_id: Str) -> Bool {
  claim result == any id in [application.applicant_id] + application.partner_ids {
    db.main_id(id) == db.main_id(organization_id)
  }

  main_id = db.main_id(organization_id)
  db.main_id(application.applicant_id) == main_id
    or application.partner_ids.any(id => db.main_id(id) == main_id)
}

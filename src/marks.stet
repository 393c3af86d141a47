// Which ties put a warning on what someone has done, such as a post or their part in a closing.
//
// A tie *marks* its owner at some moment if it shuts them out of the application now, or would have
// then. Going by that moment too keeps a warning there after the tie has run out. The first section
// says this for the claims, and the second finds the same ties quickly.
import ./conflicts
import ./state { Application, State, Tie }
import ./terms { Term }

// ## What the claims mean

// Whether this tie marks what this person did at the moment `at`.
pub spec fn does_mark(
  db: State,
  tie: Tie,
  person_id: Str,
  at: Moment,
  application: Application,
  now: Moment,
) -> Bool {
  tie.member_id == person_id
    and conflicts.lists(db, application, tie.organization_id)
    and (tie.term.blocks_on(terms.day_at(now)) or tie.term.blocks_on(terms.day_at(at)))
}

// It does, and none that was declared earlier does, under any of the organization's names.
pub spec fn is_first_to_mark(
  db: State,
  tie: Tie,
  person_id: Str,
  at: Moment,
  application: Application,
  now: Moment,
) -> Bool {
  does_mark(db, tie, person_id, at, application, now) and every id: Text {
    if db.ties.row(id) is some(other)
        and db.main_id(other.organization_id) == db.main_id(tie.organization_id)
        and does_mark(db, other, person_id, at, application, now) {
      tie.declared_at <= other.declared_at
    }
  }
}

// Whether any tie does.
pub spec fn is_marked(
  db: State,
  person_id: Str,
  at: Moment,
  application: Application,
  now: Moment,
) -> Bool {
  any id: Text {
    db.ties.row(id) is some(tie) and does_mark(db, tie, person_id, at, application, now)
  }
}

// Someone is marked just when they're shut out, or would have been at that moment.
pub proof fn marks_follow_the_door(
  db: State,
  person_id: Str,
  at: Moment,
  application: Application,
  now: Moment,
) {
  claim is_marked(db, person_id, at, application, now)
    == (conflicts.is_shut_out(db, person_id, application, now)
      or conflicts.is_shut_out(db, person_id, application, at))
}

// ## Ladders
// Ties and posts pile up for good, so a thread can't go through every tie again for each post.

// The part of a tie that a warning needs.
pub data Rung { organization_id: Text, term: Term, declared_at: Moment }

fn Rung.new(tie: Tie) -> Rung {
  Tie { organization_id, term, declared_at, .. } = tie
  Rung { organization_id, term, declared_at }
}

fn Rung.marks(self, at: Moment, now: Moment) -> Bool {
  @term.blocks_on(terms.day_at(now)) or @term.blocks_on(terms.day_at(at))
}

// One person's ties to one organization, under any of its names, in the order that they were
// declared. It leaves out any that an earlier one lasts as long as, since that marks the same posts
// first. So each rung outlasts the one before, and finding a post's takes just a binary search.
pub type Ladder { member_id: Text, main_id: Text, rungs: List<Rung> }

// Returns a ladder for each person and each organization that they have a tie to.
pub fn all_ladders(db: State) -> List<Ladder> {
  claim are_all_ladders(result, db)

  var by_pair = Map<(Text, Text), Ladder>()
  ties = db.ties.all().values().sorted_by(tie => tie.declared_at)
  for done, tie in ties {
    invariant every pair, ladder in by_pair {
      pair == (ladder.member_id, ladder.main_id)
        and ladder.is_rising()
        and every rung in ladder.rungs {
          ladder.has_source(db, rung)
            and every later in ties[done..] { rung.declared_at <= later.declared_at }
        }
    }

    invariant every earlier in ties[..done] {
      by_pair.get((earlier.member_id, db.main_id(earlier.organization_id))) is some(ladder)
        and ladder.covers(earlier)
    }

    (member_id, main_id) = (tie.member_id, db.main_id(tie.organization_id))
    edit ladder =
      by_pair.get_or_insert((member_id, main_id), Ladder { member_id, main_id, rungs: [] })
    if ladder.rungs.last() is not some(top) or tie.term.outlasts(top.term) {
      ladder.rungs.push(Rung(tie))
    }
  }

  by_pair.values()
}

// Picks out the ladders to the organizations on an application.
pub fn ladders_for(db: State, all: [Ladder], application: Application) -> List<Ladder> {
  claim if are_all_ladders(all, db) { are_ladders_for(result, db, application) }

  main_ids = application.organization_ids().map(id => db.main_id(id))
  all.filter(ladder => main_ids.has(ladder.main_id))
}

fn Ladder.first_to_mark(self, person_id: Str, at: Moment, now: Moment) -> Rung? {
  claim if result is some(first) {
    @member_id == person_id and @rungs.has(first) and first.marks(at, now)
  }

  claim every rung in @rungs {
    if @is_rising() and @member_id == person_id and rung.marks(at, now) {
      result is some(first) and first.declared_at <= rung.declared_at
    }
  }

  if @member_id != person_id { return none }
  @rungs.get(@rungs.partition_point(rung => not rung.marks(at, now)))
}

// This is `is_marked`, worked out from an application's ladders.
pub fn any_marks(ladders: [Ladder], person_id: Str, at: Moment, now: Moment) -> Bool {
  ladders.any(ladder => ladder.first_to_mark(person_id, at, now) is not none)
}

// Returns the ties that the warnings go by.
pub fn firsts_to_mark(
  db: State,
  ladders: [Ladder],
  person_id: Str,
  at: Moment,
  application: Application,
  now: Moment,
) -> List<Rung> {
  proved require are_ladders_for(ladders, db, application)

  // There's one for each organization that's a reason, and it's the first tie to that.
  claim every rung in result { rung.is_first(db, person_id, at, application, now) }
  claim every id: Text {
    if db.ties.row(id) is some(tie) and does_mark(db, tie, person_id, at, application, now) {
      any rung in result {
        db.main_id(rung.organization_id) == db.main_id(tie.organization_id)
      }
    }
  }

  var firsts = List<Rung>()
  for done, ladder in ladders {
    invariant every rung in firsts { rung.is_first(db, person_id, at, application, now) }
    invariant every earlier in ladders[..done] {
      if earlier.first_to_mark(person_id, at, now) is not none {
        any rung in firsts { db.main_id(rung.organization_id) == earlier.main_id }
      }
    }

    proof finds_the_first(ladder, db, person_id, at, application, now)
    if ladder.first_to_mark(person_id, at, now) is some(first) { firsts.push(first) }
  }

  firsts
}

// ## Why the ladders give the same answers

// Leaving out the shorter ties takes the warning off no post.
pub proof fn ladders_are_enough(
  ladders: [Ladder],
  db: State,
  person_id: Str,
  at: Moment,
  application: Application,
  now: Moment,
) {
  require are_ladders_for(ladders, db, application)

  claim any_marks(ladders, person_id, at, now) == is_marked(db, person_id, at, application, now)
}

// What a ladder gives is the first of all the ties that mark someone, and not just of its rungs.
proof fn finds_the_first(
  ladder: Ladder,
  db: State,
  person_id: Str,
  at: Moment,
  application: Application,
  now: Moment,
) {
  require ladder.belongs_to(db, application)

  spec found = ladder.first_to_mark(person_id, at, now)
  claim if found is some(rung) {
    any id: Text {
      db.ties.row(id) is some(tie)
        and ladder.is_for(db, tie)
        and rung == Rung(tie)
        and is_first_to_mark(db, tie, person_id, at, application, now)
    }
  }

  claim every id: Text {
    if db.ties.row(id) is some(tie)
        and ladder.is_for(db, tie)
        and does_mark(db, tie, person_id, at, application, now) {
      found is not none
    }
  }
}

pub spec fn are_all_ladders(all: [Ladder], db: State) -> Bool {
  opaque

  every ladder in all { ladder.is_true(db) } and every id: Text {
    if db.ties.row(id) is some(tie) {
      any ladder in all { ladder.is_for(db, tie) }
    }
  }
}

// Each is to a listed organization, and each tie to one of those has its ladder.
pub spec fn are_ladders_for(ladders: [Ladder], db: State, application: Application) -> Bool {
  opaque

  every ladder in ladders { ladder.belongs_to(db, application) } and every id: Text {
    if db.ties.row(id) is some(tie) and conflicts.lists(db, application, tie.organization_id) {
      any ladder in ladders { ladder.is_for(db, tie) }
    }
  }
}

spec fn Rung.is_first(
  self,
  db: State,
  person_id: Str,
  at: Moment,
  application: Application,
  now: Moment,
) -> Bool {
  any id: Text {
    db.ties.row(id) is some(tie)
      and self == Rung(tie)
      and is_first_to_mark(db, tie, person_id, at, application, now)
  }
}

spec fn Ladder.belongs_to(self, db: State, application: Application) -> Bool {
  @is_true(db) and any id in application.organization_ids() { db.main_id(id) == @main_id }
}

// Each rung is one of this person's ties to this organization, and each such tie is covered.
spec fn Ladder.is_true(self, db: State) -> Bool {
  @is_rising() and every rung in @rungs { @has_source(db, rung) } and every id: Text {
    if db.ties.row(id) is some(tie) and @is_for(db, tie) { @covers(tie) }
  }
}

spec fn Ladder.has_source(self, db: State, rung: Rung) -> Bool {
  any id: Text {
    db.ties.row(id) is some(tie) and @is_for(db, tie) and rung == Rung(tie)
  }
}

spec fn Ladder.is_for(self, db: State, tie: Tie) -> Bool {
  @member_id == tie.member_id and @main_id == db.main_id(tie.organization_id)
}

spec fn Ladder.is_rising(self) -> Bool {
  every high in 0..@rungs.size {
    every low in 0..high {
      @rungs[low].declared_at <= @rungs[high].declared_at
        and @rungs[high].term.outlasts(@rungs[low].term)
    }
  }
}

// Some rung was declared no later than this tie, and lasts as long.
spec fn Ladder.covers(self, tie: Tie) -> Bool {
  any rung in @rungs {
    rung.declared_at <= tie.declared_at and not tie.term.outlasts(rung.term)
  }
}

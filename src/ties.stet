// The ties that people declare to organizations.
import calls { Edit }
import fields
import format { Flat }
import time { Date }
import server/backend { Now, Tx, User }
import ./access
import ./conflicts
import ./organizations
import ./state { State }
import ./terms { Term }

pub type Nature = state.Nature
pub type Note = state.Note

// `ended` is none for a current tie.
pub data Declaration { organization_id: Text, nature: Nature, ended: Date? = none, note: Note = "" }

pub data Correction { author: Text, at: Moment, was: Term, reason: Text }

pub data Tie {
  key id: Text,
  member: Text,
  organization: Text,
  nature: Nature,
  note: Text,
  term: Term,
  declared_at: Moment,
  is_blocking: Bool,
  last_day: Date?,
  corrections: List<Correction>,
}

// A tie, and its organization's names. `Flat` lets the table's columns name the tie's own fields.
pub data RegisterRow {
  tie: Flat<Tie>,
  main_name: Text?,       // none if the tie was declared under it
  all_names: List<Text>,  // which the search goes by
}

pub Tie is fields.Fields
pub RegisterRow is fields.Fields

fn shown(db: State, id: Str, tie: state.Tie, now: Moment) -> Tie {
  Tie {
    id,
    member: db.name_of(tie.member_id),
    organization: db.organization_name(tie.organization_id),
    nature: tie.nature,
    note: tie.note,
    term: tie.term,
    declared_at: tie.declared_at,
    is_blocking: tie.term.blocks_on(terms.day_at(now)),
    last_day: tie.term.last_day(),
    corrections: tie.corrections.map(it => Correction {
      author: db.name_of(it.by_id),
      at: it.at,
      was: it.was,
      reason: it.reason,
    }),
  }
}

export query mine(user: User, db: State, now: Now) -> List<Tie> {
  // You're sent all of your own ties, and nobody else's.
  claim succeeds and every listed in result {
    db.ties.row(listed.id) is some(tie)
      and tie.member_id == user.id
      and (listed.nature, listed.note) == (tie.nature, tie.note)
  }

  claim succeeds and every id: Text {
    if db.ties.row(id)?.member_id == user.id {
      any listed in result { listed.id == id }
    }
  }

  access.own_ties(db, user).map(((id, tie)) => shown(db, id, tie, now))
}

export query register(user: User, db: State, now: Now) -> List<RegisterRow> {
  claim succeeds == (db.role_of(user.id) is :chair | :secretary)

  // Each tie is listed under the name that it was declared to, and with each that it counts for.
  claim every id: Text {
    if succeeds and db.ties.row(id) is some(tie) {
      any listed in result {
        listed.tie.value.id == id
          and listed.tie.value.organization == db.organization_name(tie.organization_id)
          and has_all_names(listed.all_names, db, db.main_id(tie.organization_id))
      }
    }
  }

  saved = access.all_ties(db, user)
  names = names_by_main_id(db)
  saved.map(((id, tie)) => {
    main_id = db.main_id(tie.organization_id)
    RegisterRow {
      tie: Flat(shown(db, id, tie, now)),
      main_name: if main_id != tie.organization_id {
        some(db.organization_name(main_id))
      } else {
        none
      },
      all_names: names.get(main_id) else [],
    }
  })
}

fn names_by_main_id(db: State) -> Map<Text, List<Text>> {
  claim every main_id: Text { has_all_names(result.get(main_id) else [], db, main_id) }

  var names = Map<Text, List<Text>>()
  ids = db.organizations.all().keys()
  for done, id in ids {
    invariant every earlier in ids[..done] {
      names.get(db.main_id(earlier)) is some(found) and found.has(db.organization_name(earlier))
    }

    names.get_or_insert(db.main_id(id), []).push(db.organization_name(id))
  }

  names
}

spec fn has_all_names(names: [Text], db: State, main_id: Str) -> Bool {
  every id: Text {
    if db.organizations.row(id) is some(organization) and db.main_id(id) == main_id {
      names.has(organization.name)
    }
  }
}

// Returns whether the tie blocks, which it doesn't if it has already run out.
export mutation declare(user: User, edit db: State, edit tx: Tx, declaration: Declaration) -> Bool {
  spec declared = state.Tie {
    member_id: user.id,
    organization_id: declaration.organization_id,
    nature: declaration.nature,
    note: declaration.note,
    term: if declaration.ended is some(end) { :ended(end) } else { :current },
    declared_at: (old tx).now,
  }

  // Any declaration is accepted, unless its organization isn't listed or its end has yet to come.
  claim succeeds
    == ((old db).organizations.row(declaration.organization_id) is not none
      and not (declaration.ended is some(end) and terms.is_in_future(end, tx.now)))

  // It's saved as it was entered, and no other tie changes.
  claim if succeeds {
    any id: Text {
      (old db).ties.row(id) is none
        and db.ties.row(id) == declared
        and db.ties.differs_only_at((old db).ties, id)
    }
  }

  claim if succeeds { result == declared.term.blocks_on(terms.day_at(tx.now)) }

  // Its owner is then shut out of any application that lists the organization, by any of its names.
  claim every application: state.Application {
    if succeeds
        and declared.term.blocks_on(terms.day_at(tx.now))
        and conflicts.lists(db, application, declaration.organization_id) {
      conflicts.is_shut_out(db, user.id, application, tx.now)
    }
  }

  Declaration { organization_id, nature, ended, note } = declaration
  term: Term = if ended is some(end) { :ended(end) } else { :current }
  organizations.check_listed(db, organization_id)
  check_not_in_future(term, tx.now)
  tie = state.Tie { member_id: user.id, organization_id, nature, note, term, declared_at: tx.now }
  db.ties.insert(tx.new_id(), tie)
  term.blocks_on(terms.day_at(tx.now))
}

export mutation correct(
  user: User,
  edit db: State,
  edit tx: Tx,
  id: Text,
  change: Edit<Term>,
  reason: Note,
) -> Term {
  // The tie gets the term that was entered.
  claim if succeeds {
    (old db).ties.row(id) is some(was)
      and result == change.over(was.term)
      and db.ties.row(id)?.term == result
  }

  tie = access.tie_to_correct(db, user, id, tx.now)
  term = change.over(tie.term)
  if term == tie.term { return term }
  check_not_in_future(term, tx.now)
  access.permit_term(user, tie, term, tx.now)
  correction = state.Correction { by_id: user.id, at: tx.now, was: tie.term, reason }
  db.ties.put(id, state.Tie { ..tie, term, corrections: tie.corrections + [correction] })
  term
}

// A planned end may not happen, and the two years would then run out on a tie that's still current.
fn check_not_in_future(term: Term, now: Moment) {
  if term is :ended(end) and terms.is_in_future(end, now) {
    fail calls.invalid("That date hasn't come yet. Until it does, the tie is current.")
  }
}

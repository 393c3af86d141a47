// What the officers do to applications.
import calls { Edit }
import server/backend { Now, Tx, User }
import server/private_rows { Private }
import ./access { Admission }
import ./ballots
import ./conflicts
import ./organizations
import ./state { Application, Dossier, State }
import ./threads
import ./votes

pub data Details {
  title: state.Title,
  applicant_id: Text,
  partner_ids: List<Text> = [],
  amount: state.Dollars? = none,
  summary: state.Summary = "",
}

// A secretary may open an application that they have a tie to, and is then shut out of it.
export mutation open(user: User, edit db: State, edit tx: Tx, details: Details) -> Text {
  claim succeeds == ((old db).role_of(user.id) is :secretary and is_acceptable(old db, details))
  claim if succeeds {
    (old db).applications.row(result) is none and is_saved(db, result, details)
  }

  // Anyone with a tie to an organization that was entered is shut out from the start.
  claim every person_id: Text {
    every listed_id in [details.applicant_id] + details.partner_ids {
      if succeeds and conflicts.has_tie(db, person_id, listed_id, tx.now) {
        db.applications.row(result) is some(saved)
          and conflicts.is_shut_out(db, person_id, saved, tx.now)
      }
    }
  }

  access.permit(db, user, :open_applications)
  id = tx.new_id()
  db.applications.insert(id, checked_application(db, details))
  dossier = Dossier { summary: details.summary, amount: details.amount, opened_at: tx.now }
  db.dossiers.insert(id, Private(id, dossier))
  id
}

export query for_editing(user: User, db: State, now: Now, id: Text) -> Details {
  access.permit(db, user, :oversee)
  details_of(db, access.enter(db, user, id, now))
}

// Taking an organization off can let someone back in, so every edit is noted in the thread.
export mutation update(
  user: User,
  edit db: State,
  edit tx: Tx,
  id: Text,
  change: Edit<Details>,
) -> Details {
  // What was entered is what's saved.
  claim if succeeds {
    is_saved(db, id, result)
      and any was: Details { is_saved(old db, id, was) and result == change.over(was) }
  }

  // It closes no thread.
  claim if succeeds {
    db.saved_dossier(id)?.outcome is none and db.dossiers.differs_only_at((old db).dossiers, id)
  }

  // Any change cancels a vote that's under way, and a save that changes nothing leaves it alone.
  spec had_vote = (old db).saved_vote(id) is not none
  claim if succeeds and is_saved(old db, id, result) { identical(db, old db) }
  claim if succeeds and not is_saved(old db, id, result) and had_vote {
    votes.has_canceled(db, old db, id, tx.user_id, tx.now, true)
  }

  // If there's a new amount, the thread's note has both.
  spec old_amount = (old db).saved_dossier(id)?.amount
  claim if succeeds and result.amount != old_amount {
    any note: state.Entry {
      db.has_gained(old db, id, note)
        and (had_vote or db.has_added(old db, id, note))
        and note.content is :edited_amount(_, _, was, became)
        and (was, became) == (old_amount, result.amount)
    }
  }

  access.permit(db, user, :oversee)
  admission = access.enter(db, user, id, tx.now)
  if admission.dossier(db).outcome is not none {
    fail calls.invalid("This thread is closed. It has to be reopened before you can edit it.")
  }

  saved = details_of(db, admission)
  details = change.over(saved)
  if details == saved { return details }

  application = checked_application(db, details)
  dossier = Dossier { ..admission.dossier(db), summary: details.summary, amount: details.amount }
  added = names_only_in(db, application, admission.application)
  removed = names_only_in(db, admission.application, application)
  note = state.Content.of_edit(added, removed, saved.amount, details.amount)

  // The ballots are kept as they stood before the edit, which may shut a voter out.
  poll = admission.vote(db).map(vote => ballots.take_poll(db, admission.application, vote, tx.now))
  db.applications.put(id, application)
  db.dossiers.put(id, Private(id, dossier))
  threads.add_entry(edit db, edit tx, admission, note)
  if poll is some(stood) {
    db.votes.remove(id)
    threads.add_entry(edit db, edit tx, admission, :vote_canceled(stood, true))
  }

  details
}

fn details_of(db: State, admission: Admission) -> Details {
  Application { title, applicant_id, partner_ids } = admission.application
  Dossier { amount, summary, .. } = admission.dossier(db)
  Details { title, applicant_id, partner_ids, amount, summary }
}

fn names_only_in(db: State, application: Application, other: Application) -> List<Text> {
  other_ids = other.organization_ids()
  application.organization_ids()
    .filter(id => not other_ids.has(id))
    .map(id => db.organization_name(id))
}

fn checked_application(db: State, details: Details) -> Application {
  Details { title, applicant_id, partner_ids, .. } = details
  if applicant_id.is_empty() { fail calls.invalid("Choose the applicant.") }
  application = Application { title, applicant_id, partner_ids }
  listed = application.organization_ids()
  for id in listed { organizations.check_listed(db, id) }
  if Set.of(listed).size < listed.size {
    fail calls.invalid("List each organization once, as the applicant or as a partner.")
  }

  application
}

// ## What the claims mean

spec fn is_acceptable(db: State, details: Details) -> Bool {
  listed = [details.applicant_id] + details.partner_ids
  not details.applicant_id.is_empty()
    and listed.all(id => db.organizations.row(id) is not none)
    and listed.all_distinct(id => id)
}

spec fn is_saved(db: State, id: Str, details: Details) -> Bool {
  Details { title, applicant_id, partner_ids, amount, summary } = details
  db.applications.row(id) == Application { title, applicant_id, partner_ids }
    and db.saved_dossier(id) is some(dossier)
    and (dossier.amount, dossier.summary) == (amount, summary)
}

// What the officers do to applications.
import calls { Edit }
import server/backend { Now, Tx, User }
import server/private_rows { Private }
import ./access { Admission }
import ./organizations
import ./state { Application, Dossier, State }
import ./threads

pub data Details {
  title: state.Title,
  applicant_id: Text,
  partner_ids: List<Text> = [],
  amount: state.Dollars? = none,
  summary: state.Summary = "",
}

// A secretary may open an application that they have a tie to, and is then shut out of it.
export mutation open(user: User, edit db: State, edit tx: Tx, details: Details) -> Text {
  access.permit(db, user, :open_applications)
  id = tx.new_id()
  db.applications.insert(id, checked_application(db, details))
  dossier = Dossier { summary: details.summary, amount: details.amount, opened_at: tx.now }
  db.dossiers.insert(id, Private(id, dossier))
  id
}

export query for_editing(user: User, db: State, now: Now, id: Text) -> Details {
  access.permit(db, user, :oversee)
  details_of(db, access.enter(db, user, id, now))
}

// Taking an organization off can let someone back in, so every edit is noted in the thread.
export mutation update(
  user: User,
  edit db: State,
  edit tx: Tx,
  id: Text,
  change: Edit<Details>,
) -> Details {
  access.permit(db, user, :oversee)
  admission = access.enter(db, user, id, tx.now)
  saved = details_of(db, admission)
  details = change.over(saved)
  if details == saved { return details }

  application = checked_application(db, details)
  dossier = Dossier { ..admission.dossier(db), summary: details.summary, amount: details.amount }
  added = names_only_in(db, application, admission.application)
  removed = names_only_in(db, admission.application, application)
  db.applications.put(id, application)
  db.dossiers.put(id, Private(id, dossier))
  threads.add_entry(edit db, edit tx, admission, :edited(added, removed))
  details
}

fn details_of(db: State, admission: Admission) -> Details {
  Application { title, applicant_id, partner_ids } = admission.application
  Dossier { amount, summary, .. } = admission.dossier(db)
  Details { title, applicant_id, partner_ids, amount, summary }
}

fn names_only_in(db: State, application: Application, other: Application) -> List<Text> {
  other_ids = other.organization_ids()
  application.organization_ids()
    .filter(id => not other_ids.has(id))
    .map(id => db.organization_name(id))
}

fn checked_application(db: State, details: Details) -> Application {
  Details { title, applicant_id, partner_ids, .. } = details
  if applicant_id.is_empty() { fail calls.invalid("Choose the applicant.") }
  application = Application { title, applicant_id, partner_ids }
  listed = application.organization_ids()
  for id in listed { organizations.check_listed(db, id) }
  if Set.of(listed).size < listed.size {
    fail calls.invalid("List each organization once, as the applicant or as a partner.")
  }

  application
}

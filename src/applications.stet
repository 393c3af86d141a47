// What the officers do to applications.
import calls
import server/backend { Tx, User }
import server/private_rows { Private }
import ./access
import ./organizations
import ./state { Application, Dossier, State }

pub data Details {
  title: state.Title,
  applicant_id: Text,
  partner_ids: List<Text> = [],
  amount: state.Dollars? = none,
  summary: state.Summary = "",
}

// A secretary may open an application that they have a tie to, and is then shut out of it.
export mutation open(user: User, edit db: State, edit tx: Tx, details: Details) -> Text {
  access.permit(db, user, :open_applications)
  id = tx.new_id()
  db.applications.insert(id, checked_application(db, details))
  dossier = Dossier { summary: details.summary, amount: details.amount, opened_at: tx.now }
  db.dossiers.insert(id, Private(id, dossier))
  id
}

fn checked_application(db: State, details: Details) -> Application {
  Details { title, applicant_id, partner_ids, .. } = details
  if applicant_id.is_empty() { fail calls.invalid("Choose the applicant.") }
  application = Application { title, applicant_id, partner_ids }
  listed = application.organization_ids()
  for id in listed { organizations.check_listed(db, id) }
  if Set.of(listed).size < listed.size {
    fail calls.invalid("List each organization once, as the applicant or as a partner.")
  }

  application
}

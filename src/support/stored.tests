// For tests that work on a State of their own, with no server.
import server/backend
import server/private_rows { Private }
import ../state {
  Application, Content, Dollars, Dossier, Entry, Minute, Organization, Outcome, State,
}
import ../threads { Thread }

// What's sent to someone who has no ties.
pub fn thread_in(db: State, id: Str, now: Moment) -> Thread {
  visit = threads.visit(backend.fake_user("onlooker"), db, now, id)
  :admitted(thread) = visit else panic("the onlooker has no ties")
  thread
}

// Saves an application of the Clinic's for $20,000, row by row, so that it can hold what no export
// would save today. Sam wrote each entry, at the moment that it was opened.
pub fn put_thread(
  edit db: State,
  id: Str,
  title: Str,
  at: Moment,
  outcome: Outcome? = none,
  award: Dollars? = none,
  contents: [Content] = [],
) {
  db.organizations.put("clinic", Organization { name: "Clinic" })
  db.applications.insert(id, Application { title, applicant_id: "clinic", partner_ids: [] })
  dossier = Dossier { summary: "", amount: 20_000, opened_at: at, outcome, award }
  db.dossiers.insert(id, Private(id, dossier))
  for number, content in contents {
    db.entries.insert((id, "{number}"), Private(id, Entry { author_id: "sam", at, content }))
  }
}

// A Recommended as the first release saved it, with only names, and no vote.
pub fn first_release_closing(
  eligible: List<Text>,
  stepped_out: List<Text>,
  minimum: Int,
) -> Content {
  :closed(Minute { outcome: :recommended, eligible, stepped_out, minimum })
}

// Who may see and do what. Queries and mutations ask these functions, and don't test the user
// themselves.
import calls
import server/backend { User }
import server/private_rows { Reader }
import ./conflicts
import ./roles { Role }
import ./state { Application, Dossier, Entry, State }

// ## Roles

pub type Action = manage_people | open_applications | oversee

// The first row that matches wins.
table refusal(role: Role, action: Action) -> Str? {
  :secretary | _        => none
  :chair     | :oversee => none
  _          | :oversee => "Only the chair or the secretary can do that."
  _          | _        => "Only the secretary can do that."
}

pub fn permit(db: State, user: User, action: Action) {
  if refusal(db.role_of(user.id), action) is some(reason) { fail calls.forbidden(reason) }
}

// The page asks this, so that it offers only what the server would allow.
pub fn allowed(db: State, user: User) -> List<Action> {
  Action.all.filter(action => refusal(db.role_of(user.id), action) is none)
}

// ## Threads

// Shows that the user isn't shut out of one application. It can't be saved, so each call has to get
// its own, from the ties as they are then.
pub check Admission { pub readonly id: Text, pub readonly application: Application, reader: Reader }

// This is the only way to look inside a private row, as main.stet claims. It takes no notice of the
// user's role.
pub fn admit(db: State, user: User, id: Str, now: Moment) -> Admission? {
  claim (result is not none)
    == (db.applications.row(id) is some(listed)
      and not conflicts.is_shut_out(db, user.id, listed, now))
  claim if result is some(admission) { admission.id == id and admission.reader.owner == id }

  application = try db.applications.get(id)
  if conflicts.is_shut_out(db, user.id, application, now) { return none }
  Admission { id, application, reader: private_rows.read_as(id) }
}

// Like `admit`, but refuses someone who is shut out.
pub fn enter(db: State, user: User, id: Str, now: Moment) -> Admission {
  admit(db, user, id, now) else fail calls.forbidden(
    "You've stepped out of “{title(db, id)}” because of a tie, so this wasn't saved."
  )
}

pub fn Admission.dossier(self, db: State) -> Dossier {
  stored = db.dossiers.get(@id) else panic("every application has a dossier")
  stored.read(@reader) else panic("a dossier belongs to its application")
}

// Gives the oldest first, each with its id.
pub fn Admission.entries(self, db: State) -> List<(Text, Entry)> {
  db.entries.all().under(@id).map(row => {
    stored = row.value()
    (row.key().1, stored.read(@reader) else panic("an entry belongs to its application"))
  })
}

// This is all that someone who is shut out may see.
pub fn title(db: State, id: Str) -> Text {
  db.applications.get(id)?.title else fail calls.not_found("There's no such application.")
}

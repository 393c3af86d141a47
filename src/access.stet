// Who may see and do what. Queries and mutations ask these functions, and don't test the user
// themselves.
import calls
import server/backend { User }
import server/private_rows { Reader }
import ./conflicts
import ./corrections
import ./quorum
import ./roles { Role }
import ./state { Application, Dossier, Entry, Organization, State, Tie, Vote }
import ./terms { Term }

// ## Roles

pub type Action = manage_people | open_applications | oversee

// The first row that matches wins.
table refusal(role: Role, action: Action) -> Str? {
  :secretary | _        => none
  :chair     | :oversee => none
  _          | :oversee => "Only the chair or the secretary can do that."
  _          | _        => "Only the secretary can do that."
}

pub fn permit(db: State, user: User, action: Action) {
  if refusal(db.role_of(user.id), action) is some(reason) { fail calls.forbidden(reason) }
}

// The page asks this, so that it offers only what the server would allow.
pub fn allowed(db: State, user: User) -> List<Action> {
  Action.all.filter(action => refusal(db.role_of(user.id), action) is none)
}

// ## Organizations and ties

// Refuses anyone but an officer who has no tie to this organization.
fn permit_impartial(db: State, user: User, organization_id: Str, now: Moment) {
  permit(db, user, :oversee)
  if conflicts.has_tie(db, user.id, organization_id, now) {
    fail calls.forbidden("You have a tie to this organization, so another officer has to do that.")
  }
}

pub fn organization_to_change(db: State, user: User, id: Str, now: Moment) -> Organization {
  permit_impartial(db, user, id, now)
  db.organizations.get(id) else fail calls.not_found()
}

// These two give the newest first, each with its id.
pub fn own_ties(db: State, user: User) -> List<(Text, Tie)> {
  db.ties.all_with_key(it => it.member, user.id).reversed().to_list()
}

pub fn all_ties(db: State, user: User) -> List<(Text, Tie)> {
  permit(db, user, :oversee)
  db.ties.all().reversed().to_list()
}

pub fn tie_to_correct(db: State, user: User, id: Str, now: Moment) -> Tie {
  tie = db.ties.get(id) else fail calls.not_found()
  if tie.member_id == user.id { return tie }
  if not db.role_of(user.id).is_officer() { fail calls.not_found() }
  permit_impartial(db, user, tie.organization_id, now)
  tie
}

pub fn permit_term(user: User, tie: Tie, term: Term, now: Moment) {
  if tie.member_id != user.id { return }
  if not corrections.is_harmless(tie.term, term, terms.day_at(now)) {
    fail calls.forbidden(
      "You can't strike out your own tie, or move its end back past three months ago. Ask an officer to."
    )
  }

  if term is :ended(end) and corrections.officers_end(tie) is some(earliest) and end < earliest {
    fail calls.forbidden(
      "You can't move this tie's end back past the date that an officer gave it. Ask an officer to."
    )
  }
}

// ## Threads

// Shows that the user isn't shut out of one application. It can't be saved, so each call has to get
// its own, from the ties as they are then.
pub check Admission { pub readonly id: Text, pub readonly application: Application, reader: Reader }

// This is an export's only way to look inside a private row, as main.stet claims. It takes no
// notice of the user's role.
pub fn admit(db: State, user: User, id: Str, now: Moment) -> Admission? {
  claim (result is not none)
    == (db.applications.row(id) is some(listed)
      and not conflicts.is_shut_out(db, user.id, listed, now))
  claim if result is some(admission) { admission.id == id and admission.is_from(db) }

  application = try db.applications.get(id)
  if conflicts.is_shut_out(db, user.id, application, now) { return none }
  Admission { id, application, reader: private_rows.read_as(id) }
}

pub spec fn Admission.is_from(self, db: State) -> Bool {
  @reader.owner == @id and identical(db.applications.row(@id), some(@application))
}

// Like `admit`, but refuses someone who is shut out.
pub fn enter(db: State, user: User, id: Str, now: Moment) -> Admission {
  admit(db, user, id, now) else fail calls.forbidden(
    "You've stepped out of “{title(db, id)}” because of a tie, so you can't take part."
  )
}

pub fn may_vote(db: State, user: User, admission: Admission, now: Moment) -> Bool {
  quorum.is_eligible(db, user.id, admission.application, now)
}

// Like `enter`, but also refuses someone who doesn't count toward the minimum.
pub fn enter_to_vote(db: State, user: User, id: Str, now: Moment) -> Admission {
  admission = enter(db, user, id, now)
  if not may_vote(db, user, admission, now) {
    fail calls.forbidden("Only the members and the chair can vote.")
  }

  admission
}

pub fn Admission.dossier(self, db: State) -> Dossier {
  stored = db.dossiers.get(@id) else panic("every application has a dossier")
  stored.read(@reader) else panic("a dossier belongs to its application")
}

// Returns none if no vote is under way.
pub fn Admission.vote(self, db: State) -> Vote? {
  stored = try db.votes.get(@id)
  stored.read(@reader) else panic("a vote belongs to its application")
}

// Gives the oldest first, each with its id.
pub fn Admission.entries(self, db: State) -> List<(Text, Entry)> {
  claim result.map(((id, _)) => id) == db.entry_ids(@id)
  claim if @is_from(db) {
    every (id, entry) in result { db.saved_entry(@id, id) == entry }
  }

  db.entries.keys_in(:under(@id)).map(key => (key.1, @entry(db, key)))
}

// This starts from the end, so that the board needn't read a closed thread's posts.
pub fn Admission.latest_closing(self, db: State) -> Entry? {
  // The prover doesn't know a reversed walk's order, so only tests show that it's the latest.
  claim if @is_from(db) and result is some(closing) {
    any entry_id: Text { db.saved_entry(@id, entry_id) == closing }
  }

  for row in db.entries.all().under(@id).reversed() {
    entry = @entry(db, row.key())
    if entry.content is :closed(_) { return entry }
  }

  none
}

fn Admission.entry(self, db: State, key: (Text, Text)) -> Entry {
  stored = db.entries.get(key) else panic("that key was just listed")
  stored.read(@reader) else panic("an entry belongs to its application")
}

// This is all that someone who is shut out may see.
pub fn title(db: State, id: Str) -> Text {
  db.applications.get(id)?.title else fail calls.not_found("There's no such application.")
}

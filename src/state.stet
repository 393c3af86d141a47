// What the server saves. Rows are held in memory, and each change is synced to a log on disk before
// the reply is sent. The folder state/ has the rest of this module: the rows' types, by feature,
// and the list of rules that every change follows. A form shows the message after a type's `where`.
//
// Data that's already saved has to keep working. Wherever a comment says "the first release", it
// means a build whose layout is saved/0001. Votes came two layouts later, in saved/0003.
import server/members
import server/private_rows { Private }
import server/saved_state
import server/store
import ./roles { Role }
import ./rules
import ./terms { Term }

part state/people, state/ties, state/applications, state/votes
part state/checks, state/settings, state/specs

// A private row's owner is its application's id, and access.stet says who may look inside.
pub type State {
  pub people: store.Table<Text, Person> = store.Table(),  // by account id
  pub organizations: store.Table<Text, Organization> = store.Table(),  // by id
  pub ties: store.Table<Text, Tie, store.InMemory, TieIndexes> = store.Table(),  // by id
  pub applications: store.Table<Text, Application> = store.Table(),  // by id
  pub dossiers: store.Table<Text, Private<Dossier>> = store.Table(),  // by application
  pub entries: store.Table<(Text, Text), Private<Entry>> = store.Table(),  // by application and id
  pub votes: store.Table<Text, Private<Vote>> = store.Table(),  // by application, while under way
  pub minimum: Minimum = 3,  // the eligible members that a thread needs
  pub minimum_change: MinimumChange? = none,  // the latest

  // How many of a thread's entries someone has read, by person and application.
  pub bookmarks: store.Table<(Text, Text), Int> = store.Table(),

  // When each person last confirmed that their list of ties is complete.
  pub reviews: store.Table<Text, Moment> = store.Table(),
}

pub State is store.Tables

// The claims and the code both call the next four, so only their own would notice a mistake in
// them.
pub fn State.role_of(self, id: Str) -> Role {
  claim if @people.row(id) is some(person) { result == person.role } else { result is :member }

  @people.get(id)?.role else :member
}

pub fn State.name_of(self, id: Str) -> Text {
  claim if @people.row(id) is some(person) { result == person.name }

  @people.get(id)?.name else ""
}

pub fn State.organization_name(self, id: Str) -> Text {
  claim if @organizations.row(id) is some(organization) { result == organization.name }

  @organizations.get(id)?.name else ""
}

pub fn State.main_id(self, id: Str) -> Text {
  claim if @organizations.row(id)?.same_as is some(linked) {
    result == linked
  } else {
    result == id
  }

  if @organizations.read(id, it => copy it.same_as) is some(some(main_id)) { main_id } else { id }
}

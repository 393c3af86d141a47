// What the server saves, and the rules that it follows. Rows are held in memory, and each change is
// synced to a log on disk before the reply is sent.
import server/members
import server/private_rows { Private }
import server/saved_state
import server/store
import ./roles { Role }
import ./rules
import ./terms { Term }

// ## People

// A form shows the message that follows each `where`.
pub type UserName = Text
  where not it.is_blank() and it.char_count() <= 100, "Enter a name of up to 100 characters."

pub type Standing = invited | serving | left

// The role and the standing are copied from the person's account, so that rules and counts can be
// worked out from the State alone.
pub data Person { name: UserName, role: Role, standing: Standing }

pub fn Person.new(name: UserName, account: members.Member) -> Person {
  claim (result.standing is :serving) == (not account.invited and not account.disabled)
  claim every role: Role {
    if role.rank() == account.role { result.role == role }
  }

  standing: Standing = if account.disabled {
    :left
  } else if account.invited {
    :invited
  } else {
    :serving
  }

  Person { name, role: roles.with_rank(account.role), standing }
}

// ## Organizations and ties

pub type OrganizationName = Text
  where not it.is_blank() and it.char_count() <= 120, "Enter a name of up to 120 characters."

// If an organization has been listed under several names, the others have the main one's id in
// `same_as`. Ties and applications keep the name that they were given, so it can be separated.
pub data Organization {
  name: OrganizationName,
  same_as: Text? = none,

  // The other names that came with this one when it was linked, and haven't been separated from it.
  brought_ids: List<Text> = [],
}

pub type Nature = board | employee | volunteer | donor | business | family | other
pub type Note = Text where it.char_count() <= 500, "Keep the note to 500 characters."

pub data Correction { by_id: Text, at: Moment, was: Term, reason: Note }

pub data Tie {
  member_id: Text,
  organization_id: Text,
  nature: Nature,
  note: Note,
  term: Term,
  declared_at: Moment,
  corrections: List<Correction> = [],
}

pub data TieIndexes { member: store.Index<Text> }

pub TieIndexes is store.Indexes<Text, Tie> {
  fn add_keys(edit self, _id: Text, tie: Tie) { @member.add(tie.member_id) }
}

// ## Applications and their threads

pub type Title = Text
  where not it.is_blank() and it.char_count() <= 120, "Enter a title of up to 120 characters."

// The part of an application that decides who is shut out of it.
pub data Application { title: Title, applicant_id: Text, partner_ids: List<Text> }

pub fn Application.organization_ids(self) -> List<Text> { [@applicant_id] + @partner_ids }

pub type Summary = Text where it.char_count() <= 5_000, "Keep the summary to 5,000 characters."
pub type Dollars = Int where it > 0, "Enter a whole number of dollars, above zero."

// The first two come only from a vote. Referring leaves the decision to the foundation's trustees.
pub type Outcome = recommended | declined | withdrawn | referred

// The rest of an application. Its thread is open until it has an outcome.
pub data Dossier {
  summary: Summary,
  amount: Dollars?,  // what was requested
  opened_at: Moment,
  outcome: Outcome? = none,
  award: Dollars? = none,
} where award is none or outcome is some(:recommended)

pub type PostText = Text
  where not it.is_blank() and it.char_count() <= 5_000, "Write a post of up to 5,000 characters."

pub type Choice = yes | no | abstain

// A vote that's under way. It keeps the minimum that was in force when it was called.
pub data Vote {
  id: Text,
  amount: Dollars,
  minimum: Minimum,
  wait_ends: Moment,
  ballots: Map<Text, Choice> = Map(),  // by account id
}

// Why a ballot isn't counted.
pub type Bar = tied | left | secretary

pub data Ballot { voter_id: Text, name: Text, choice: Choice, bar: Bar? }
pub data Tally { yes: Int, no: Int, abstain: Int }

// A vote's ballots as they stood at one moment, and the tally of those that counted.
pub data Poll { amount: Dollars, ballots: List<Ballot>, tally: Tally }

// Someone whom a closing counted as eligible, or else who closed the thread.
pub data Decider { id: Text, name: Text, is_counted: Bool }

// The record of a closing, with the members' names as they were then.
pub data Minute {
  outcome: Outcome,
  eligible: List<Text>,
  stepped_out: List<Text>,
  minimum: Int,
  deciders: List<Decider>? = none,  // An older release didn't save these.
  poll: Poll? = none,               // if a vote closed the thread
}

// An edit has the names of the organizations that it put on the application, and took off. If it
// changed the amount too, it's an `edited_amount`.
pub type Content =
  | post(PostText)
  | edited(added: List<Text>, removed: List<Text>)
  | closed(Minute)
  | reopened
  | edited_amount(added: List<Text>, removed: List<Text>, was: Dollars?, became: Dollars?)
  | vote_called(amount: Dollars, wait_ends: Moment)
  | vote_canceled(poll: Poll, is_by_edit: Bool)

// One item in a thread.
pub data Entry { author_id: Text, at: Moment, content: Content }

pub type Minimum = Int where it >= 1, "Enter a number from 1 up."

pub data MinimumChange { by_id: Text, at: Moment, was: Minimum }

// ## The store

// A private row's owner is its application's id, and access.stet says who may look inside.
pub type State {
  pub people: store.Table<Text, Person> = store.Table(),  // by account id
  pub organizations: store.Table<Text, Organization> = store.Table(),  // by id
  pub ties: store.Table<Text, Tie, store.InMemory, TieIndexes> = store.Table(),  // by id
  pub applications: store.Table<Text, Application> = store.Table(),  // by id
  pub dossiers: store.Table<Text, Private<Dossier>> = store.Table(),  // by application
  pub entries: store.Table<(Text, Text), Private<Entry>> = store.Table(),  // by application and id
  pub votes: store.Table<Text, Private<Vote>> = store.Table(),  // by application, while under way
  pub minimum: Minimum = 3,  // the eligible members that a thread needs
  pub minimum_change: MinimumChange? = none,  // the latest

  // How many of a thread's entries someone has read, by person and application.
  pub bookmarks: store.Table<(Text, Text), Int> = store.Table(),

  // When each person last confirmed that their list of ties is complete.
  pub reviews: store.Table<Text, Moment> = store.Table(),
}

pub State is store.Tables

// The claims and the code both call the next four, so only their own would notice a mistake in
// them.
pub fn State.role_of(self, id: Str) -> Role {
  claim if @people.row(id) is some(person) { result == person.role } else { result is :member }

  @people.get(id)?.role else :member
}

pub fn State.name_of(self, id: Str) -> Text {
  claim if @people.row(id) is some(person) { result == person.name }

  @people.get(id)?.name else ""
}

pub fn State.organization_name(self, id: Str) -> Text {
  claim if @organizations.row(id) is some(organization) { result == organization.name }

  @organizations.get(id)?.name else ""
}

pub fn State.main_id(self, id: Str) -> Text {
  claim if @organizations.row(id)?.same_as is some(linked) {
    result == linked
  } else {
    result == id
  }

  if @organizations.read(id, it => copy it.same_as) is some(some(main_id)) { main_id } else { id }
}

// Only claims can call these three, so they need no Admission.
pub spec fn State.saved_dossier(self, id: Str) -> Dossier? {
  (try @dossiers.row(id)).read(private_rows.read_as(id))
}

pub spec fn State.saved_entry(self, id: Str, entry_id: Str) -> Entry? {
  (try @entries.row((id, entry_id))).read(private_rows.read_as(id))
}

pub spec fn State.saved_vote(self, id: Str) -> Vote? {
  (try @votes.row(id)).read(private_rows.read_as(id))
}

// The ids of everything in a thread, oldest first.
pub spec fn State.entry_ids(self, id: Str) -> [Text] {
  @entries.keys_in(:under(id)).map(key => key.1)
}

// Whether this entry, in this application's thread, is all that has changed in any thread.
pub spec fn State.has_added(self, before: State, id: Str, entry: Entry) -> Bool {
  any entry_id: Text {
    before.entries.row((id, entry_id)) is none
      and @saved_entry(id, entry_id) == entry
      and @entries.differs_only_at(before.entries, (id, entry_id))
  }
}

// Whether this thread has gained this entry, among any others.
pub spec fn State.has_gained(self, before: State, id: Str, entry: Entry) -> Bool {
  any entry_id: Text {
    before.entries.row((id, entry_id)) is none and @saved_entry(id, entry_id) == entry
  }
}

// `main_id` follows just one link. With a chain of two, a tie under the first name would miss an
// application under the last.
pub spec fn State.has_direct_links(self) -> Bool {
  every id: Text {
    if @organizations.row(id)?.same_as is some(main_id) {
      @organizations.row(main_id) is some(main) and main.same_as is none
    }
  }
}

pub proof fn starts_with_direct_links() { claim State {}.has_direct_links() }

// Names that are joined by links, in any number of steps, are therefore one organization.
pub proof fn linked_names_agree(db: State, id: Str) {
  require db.has_direct_links()

  claim if db.organizations.row(id)?.same_as is some(other_id) {
    db.main_id(id) == db.main_id(other_id)
  }
}

pub const database = saved_state.Database<State>.new()

// Users sign in with an email address that they've shown is theirs. Their session is in a cookie.
pub const store_options: saved_state.Options = saved_state.Options {
  members: members.Options {
    token_transport: :cookie,
    names: :confirmed_emails,
    // So that a secretary who leaves can be removed by the next one.
    top_role: Role.secretary.rank(),
  },
}

pub State is saved_state.Stored {
  keeps_members = true
  keeps_jobs = true
  staff_role = Role.secretary.rank()  // The lowest rank for an export that takes `Staff`.

  // These hold of all the rows, so a start also checks them on a backup, or another release's data.
  fn invariants(before: State, after: State, edit checks: saved_state.Checks) {
    dossiers = checks.keeps_rule(
      "every application has a dossier",
      rules.applications_have_dossiers(before, after),
    )
    proved require dossiers

    checks.guard_rule("a link leads to a main name", rules.links_lead_to_main_names(before, after))
    checks.guard_rule(
      "a name that's linked takes its other names along",
      rules.no_name_is_left_behind(before, after),
    )
    proved require if before.has_direct_links() and checks.have_passed() {
      after.has_direct_links()
    }
  }

  // This runs after every change, and nothing is saved if a rule is broken. Those that are followed
  // by `proved require` are also proved of every mutation. rules.stet spells them out.
  fn rules(before: State, after: State, edit tx: saved_state.Tx) {
    tx.guard_rule(
      "everyone has the role and the standing of their account",
      rules.accounts_match(after, tx),
    )
    tx.guard_rule(
      "nobody is added without an account",
      rules.people_have_accounts(before, after, tx),
    )

    // This isn't an invariant, since an older release may have saved two people with one name.
    own_names = tx.keeps_rule(
      "nobody is given a name that someone else has",
      rules.new_names_are_free(before, after),
    )
    proved require own_names

    organizations_stay =
      tx.keeps_rule("an organization is never removed", rules.organizations_stay(before, after))
    proved require organizations_stay

    linkers = tx.keeps_rule(
      "only an officer with no tie to an organization renames, links or separates it",
      rules.organizations_are_guarded(before, after, tx),
    )
    proved require linkers

    // This one's proof rests on the links being direct.
    new_links = rules.new_links_are_guarded(before, after, tx)
    tx.guard_rule("only an officer with no tie to an organization links a name to it", new_links)
    if not tx.skips_proof {
      proved require if before.has_direct_links() { new_links }
    }

    own_ties = tx.keeps_rule("only you declare your ties", rules.ties_are_own(before, after, tx))
    proved require own_ties

    record = tx.keeps_rule(
      "a tie is never removed, and each correction is recorded",
      rules.corrections_are_recorded(before, after, tx),
    )
    proved require record

    correctors = tx.keeps_rule(
      "only an officer with no tie to its organization strikes out or backdates a tie",
      rules.corrections_are_allowed(before, after, tx),
    )
    proved require correctors

    officers_dates = tx.keeps_rule(
      "nobody ends their own tie before the date that an officer gave it",
      rules.officers_dates_stand(before, after, tx),
    )
    proved require officers_dates

    no_way_back =
      tx.keeps_rule("nobody lets themselves back in", rules.stays_shut_out(before, after, tx))
    proved require no_way_back

    openers = tx.keeps_rule(
      "only the secretary opens an application, and only an officer with no tie changes one",
      rules.applications_are_guarded(before, after, tx),
    )
    proved require openers

    notes = tx.keeps_rule(
      "each change to an application adds to its thread",
      rules.edits_are_noted(before, after),
    )
    proved require notes

    writers = tx.keeps_rule(
      "a post is in its writer's name, and nobody who is shut out writes one",
      rules.writers_are_let_in(before, after, tx),
    )
    proved require writers

    posts_stay =
      tx.keeps_rule("a post is never changed or removed", rules.entries_stay(before, after))
    proved require posts_stay

    closing = tx.keeps_rule(
      "nobody posts in a closed thread",
      rules.closed_threads_are_quiet(before, after),
    )
    proved require closing

    closed_stay = tx.keeps_rule(
      "an application never changes while its thread is closed",
      rules.closed_applications_stay(before, after),
    )
    proved require closed_stay

    callers = tx.keeps_rule(
      "only an officer with no tie starts or stops a vote, and its thread notes that",
      rules.votes_are_guarded(before, after, tx),
    )
    proved require callers

    fixed_terms = tx.keeps_rule(
      "a vote starts in an open thread with the minimum in force, and its terms never change",
      rules.votes_keep_their_terms(before, after),
    )
    proved require fixed_terms

    votes_stop = tx.keeps_rule(
      "a vote never outlasts a change to its application",
      rules.changes_stop_votes(before, after),
    )
    proved require votes_stop

    by_ballot = tx.keeps_rule(
      "a new Recommended or Declined is what enough ballots of those who are eligible give",
      rules.outcomes_follow_ballots(before, after, tx),
    )
    proved require by_ballot

    own_ballots = tx.keeps_rule(
      "only you cast or change your ballot, and only while you're eligible",
      rules.ballots_are_own(before, after, tx),
    )
    proved require own_ballots

    minimum =
      tx.keeps_rule("only an officer sets the minimum", rules.minimum_is_guarded(before, after, tx))
    proved require minimum

    minimum_record = tx.keeps_rule(
      "the latest change of the minimum is on record",
      rules.minimum_change_is_recorded(before, after, tx),
    )
    proved require minimum_record

    // No mutation even tries to save a chain of links, which `invariants` would refuse.
    if not tx.skips_proof {
      proved require if before.has_direct_links() { after.has_direct_links() }
    }
  }
}

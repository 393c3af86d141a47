// These tests break each rule on purpose. The mutations never do, so nothing else would notice if
// one were weakened.
import server/members
import server/private_rows { Private }
import ./roles
import ./state { Application, Choice, Dossier, Entry, Organization, Vote }
import ./terms { Term }
import ./support/dates { ended, moment }

fn now() -> Moment { moment("2027-03-01T15:00:00Z") }

fn tie(member_id: Str, term: Term = :current) -> Tie {
  Tie { member_id, organization_id: "library", nature: :board, note: "", term, declared_at: now() }
}

fn application(partner_ids: List<Text>) -> Application {
  Application { title: "Meals", applicant_id: "pantry", partner_ids }
}

fn dossier(owner: Str, summary: Str) -> Private<Dossier> {
  Private(owner, Dossier { summary, amount: none, opened_at: now() })
}

fn post(author_id: Str, text: Str = "Yes", owner: Str = "meals") -> Private<Entry> {
  Private(owner, Entry { author_id, at: now(), content: :post(text) })
}

// There's one application, and someone of each role with and without a tie to its partner.
fn sample_state() -> State {
  var db = State {}
  for id in ["pantry", "library"] { db.organizations.insert(id, Organization { name: id }) }
  db.applications.insert("meals", application(["library"]))
  db.dossiers.insert("meals", dossier("meals", ""))
  db.entries.insert(("meals", "1"), post("member"))
  for role in roles.Role.all {
    for id in [Text(role.name), "tied {role.name}"] {
      db.people.insert(id, Person { name: id, role, standing: :serving })
    }

    db.ties.insert("{role.name}'s tie", tie("tied {role.name}"))
  }

  db
}

// Returns everyone whom the rules would let make this edit.
fn who_may(make_edit: fn(edit State, Str)) -> List<Text> { who_may_in(sample_state(), make_edit) }

fn who_may_in(before: State, make_edit: fn(edit State, Str)) -> List<Text> {
  var allowed = List<Text>()
  for user_id in before.people.all().keys() {
    var after = copy before, tx = saved_state.fake_tx(user_id, now())
    make_edit(edit after, user_id)
    saved_state.run_rules(before, after, edit tx)
    if tx.broken_rule is none { allowed.push(user_id) }
  }

  allowed
}

// ## People

test "everyone has the role and the standing of their account" {
  var db = State {}, tx = saved_state.fake_tx("secretary", now())
  id = members.add_account(edit tx, "ann@example.com", members.no_password(), state.database).id
  expect not accounts_match(db, tx)
  for (role, standing) in [(roles.Role.chair, state.Standing.invited), (:member, :serving)] {
    db.people.put(id, Person { name: "Ann", role, standing })
    expect not accounts_match(db, tx)
  }

  db.people.put(id, Person { name: "Ann", role: :member, standing: :invited })
  expect accounts_match(db, tx)
}

test "nobody is added without an account" {
  ghost = Person { name: "Ghost", role: :member, standing: :serving }
  expect who_may((db, _) => db.people.put("ghost", ghost)).is_empty()
}

test "nobody is given a name that someone else has, though two who share one may keep it" {
  var before = sample_state()
  twin = Person { name: "Bo Li", role: :member, standing: each(:invited, :serving, :left) }
  for id in ["bo", "twin"] { before.people.put(id, twin) }
  for (id, name, is_allowed) in [
    ("chair", " boli", false), ("new", "BO LI", false), ("chair", "CHAIR", true),
    ("twin", "Bo Li", true),
  ] {
    var after = copy before
    after.people.put(id, Person { name, role: :chair, standing: :serving })
    expect new_names_are_free(before, after) == is_allowed
  }
}

// ## Organizations

fn link(edit db: State, id: Str, main_id: Str) {
  db.organizations.put(id, Organization { name: id, same_as: main_id })
}

test "an organization is never removed" {
  expect who_may((db, _) => db.organizations.remove("pantry")).is_empty()
}

test "only an officer with no tie to an organization renames, links or separates it" {
  changed = each(Organization { name: "Zoo" }, Organization { name: "library", same_as: "pantry" })
  expect who_may((db, _) => db.organizations.put("library", changed)) == ["chair", "secretary"]
}

test "only an officer with no tie to an organization links a name to it" {
  id = each("pantry", "new")
  expect who_may((db, _) => link(edit db, id, "library")) == ["chair", "secretary"]
}

fn with_link(id: Str, main_id: Str) -> State {
  var db = sample_state()
  db.organizations.insert("zoo", Organization { name: "Zoo" })
  link(edit db, id, main_id)
  db
}

test "a link leads to a main name" {
  before = with_link("library", "zoo")
  expect who_may_in(before, (db, _) => link(edit db, "pantry", "zoo")).has("chair")
  for main_id in ["library", "pantry", "nowhere"] {
    expect who_may_in(before, (db, _) => link(edit db, "pantry", main_id)).is_empty()
  }
}

test "a name that's linked takes its other names along" {
  before = with_link("pantry", "library")
  expect who_may_in(before, (db, _) => link(edit db, "library", "zoo")).is_empty()
  expect who_may_in(before, (db, _) => {
    for id in ["library", "pantry"] { link(edit db, id, "zoo") }
  }) == ["chair", "secretary"]
}

// ## Ties

test "only you declare your ties" {
  expect who_may((db, _) => db.ties.put("new", tie("member"))) == ["member"]
}

fn correct(edit db: State, id: Str, by_id: Str, term: Term) {
  _ = db.ties.update(id, saved => {
    saved.corrections.push(Correction { by_id, at: now(), was: saved.term, reason: "" })
    saved.term = term
  })
}

test "a tie is never removed, and each correction is recorded" {
  id = "member's tie"
  expect who_may((db, _) => db.ties.remove(id)).is_empty()
  expect who_may((db, _) => db.ties.put(id, tie("tied member", :mistaken))).is_empty()
  expect who_may((db, _) => correct(edit db, id, "chair", :mistaken)) == ["chair"]
}

test "only an officer with no tie to its organization strikes out or backdates a tie" {
  term = each(Term.mistaken, ended("2025-03-02"))
  expect who_may((db, me) => correct(edit db, "chair's tie", me, term)) == ["chair", "secretary"]
  expect who_may((db, me) => correct(edit db, "member's tie", me, ended("2027-02-01")))
    == ["chair", "secretary", "tied member"]
}

test "nobody ends their own tie before the date that an officer gave it" {
  var before = sample_state()
  correct(edit before, "member's tie", "chair", ended("2027-02-19"))
  correct(edit before, "member's tie", each("tied member", "chair"), each(:current, :mistaken))
  expect who_may_in(before, (db, me) => correct(edit db, "member's tie", me, ended("2027-02-18")))
    == ["chair", "secretary"]
  expect who_may_in(before, (db, me) => correct(edit db, "member's tie", me, ended("2027-02-19")))
    == ["chair", "secretary", "tied member"]
}

test "nobody lets themselves back in" {
  var after = sample_state()
  after.ties.remove("chair's tie")
  expect not stays_shut_out(sample_state(), after, saved_state.fake_tx("tied chair", now()))
  expect stays_shut_out(sample_state(), after, saved_state.fake_tx("tied member", now()))
}

// ## Applications

test "only the secretary opens an application" {
  expect who_may((db, _) => {
    db.applications.put("new", application([]))
    db.dossiers.put("new", dossier("new", ""))
  }) == ["secretary", "tied secretary"]
}

test "every application has a dossier" {
  expect who_may((db, _) => db.applications.put("new", application([]))).is_empty()
}

// Like `who_may`, for an edit that's noted in the thread.
fn who_may_with_note(make_edit: fn(edit State), before: State = sample_state()) -> List<Text> {
  who_may_in(before, (db, me) => {
    make_edit(edit db)
    note = Entry { author_id: me, at: now(), content: :edited([], []) }
    db.entries.put(("meals", "2"), Private("meals", note))
  })
}

test "only an officer with no tie changes an application, and nobody removes one" {
  expect who_may_with_note(db => db.applications.put("meals", application([])))
    == ["chair", "secretary"]
  expect who_may_with_note(db => db.dossiers.put("meals", dossier("meals", "More")))
    == ["chair", "secretary"]
  expect who_may_with_note(db => db.dossiers.put("meals", dossier("another", ""))).is_empty()
  expect who_may_with_note(db => db.applications.remove("meals")).is_empty()
  expect who_may_with_note(db => db.dossiers.remove("meals")).is_empty()
}

test "a tied officer is refused for the change itself, and not just for its note" {
  before = sample_state()
  var after = copy before
  if each(true, false) {
    after.applications.put("meals", application([]))
  } else {
    after.dossiers.put("meals", dossier("meals", "More"))
  }

  expect applications_are_guarded(before, after, saved_state.fake_tx("chair", now()))
  expect not applications_are_guarded(before, after, saved_state.fake_tx("tied chair", now()))
}

test "each change to an application adds to its thread" {
  expect who_may((db, _) => db.applications.put("meals", application([]))).is_empty()
  expect who_may((db, _) => db.dossiers.put("meals", dossier("meals", "More"))).is_empty()
}

// ## Threads

test "a post is in its writer's name, and nobody who is shut out writes one" {
  expect who_may((db, me) => db.entries.put(("meals", "2"), post(me)))
    == ["chair", "member", "secretary"]
  expect who_may((db, _) => db.entries.put(("meals", "2"), post("chair"))) == ["chair"]
  expect who_may((db, me) => db.entries.put(("meals", "2"), post(me, owner: "another"))).is_empty()
}

test "a post is never changed or removed" {
  expect who_may((db, me) => db.entries.put(("meals", "1"), post(me, "No"))).is_empty()
  expect who_may((db, _) => db.entries.remove(("meals", "1"))).is_empty()
}

test "nobody posts in a closed thread" {
  var before = sample_state()
  closed = Dossier { summary: "", amount: none, opened_at: now(), outcome: :declined }
  before.dossiers.put("meals", Private("meals", closed))
  var after = copy before, tx = saved_state.fake_tx("chair", now())
  after.entries.put(("meals", "2"), post("chair"))
  saved_state.run_rules(before, after, edit tx)
  expect tx.broken_rule is not none
}

test "an application never changes while its thread is closed" {
  var before = sample_state()
  closed = Dossier { summary: "", amount: 1, opened_at: now(), outcome: :declined }
  before.dossiers.put("meals", Private("meals", closed))
  expect who_may_with_note(db => db.applications.put("meals", application([])), before: before)
    .is_empty()

  reopened = Dossier { ..closed, outcome: none }
  for changed in [
    reopened,
    Dossier { ..closed, amount: 2 },
    Dossier { ..reopened, amount: 2 },
    Dossier { ..closed, outcome: :recommended },
  ] {
    allowed =
      who_may_with_note(db => db.dossiers.put("meals", Private("meals", changed)), before: before)
    expect allowed.has("chair") == (changed == reopened)
  }
}

// ## Votes

fn sample_vote() -> Vote {
  Vote { id: "first", amount: 100, minimum: 3, wait_ends: now() }
}

fn put_vote(edit db: State, vote: Vote) { db.votes.put("meals", Private("meals", vote)) }

fn with_vote(vote: Vote) -> State {
  var db = sample_state()
  put_vote(edit db, vote)
  db
}

test "only an officer with no tie starts or stops a vote, and its thread notes that" {
  expect who_may_with_note(db => put_vote(edit db, sample_vote())) == ["chair", "secretary"]
  expect who_may((db, _) => put_vote(edit db, sample_vote())).is_empty()
  before = with_vote(sample_vote())
  expect who_may_with_note(db => db.votes.remove("meals"), before: before) == ["chair", "secretary"]
  expect who_may_in(before, (db, _) => db.votes.remove("meals")).is_empty()
}

test "a vote starts in an open thread with the minimum in force, and its terms never change" {
  vote = sample_vote()
  expect who_may_with_note(db => put_vote(edit db, Vote { ..vote, minimum: 2 })).is_empty()
  expect who_may_with_note(db => db.votes.put("meals", Private("another", vote))).is_empty()
  for changed in [
    Vote { ..vote, id: "second" },
    Vote { ..vote, amount: 101 },
    Vote { ..vote, minimum: 2 },
    Vote { ..vote, wait_ends: now() - 1s },
  ] {
    expect who_may_with_note(db => put_vote(edit db, changed), before: with_vote(vote)).is_empty()
  }

  var before = sample_state()
  closed = Dossier { summary: "", amount: none, opened_at: now(), outcome: :withdrawn }
  before.dossiers.put("meals", Private("meals", closed))
  expect who_may_with_note(db => put_vote(edit db, vote), before: before).is_empty()
}

test "a vote never outlasts a change to its application" {
  before = with_vote(sample_vote())
  closed = Dossier { summary: "", amount: none, opened_at: now(), outcome: :withdrawn }
  (change, stops_vote) = (each(0..3), each(true, false))
  allowed = who_may_with_note(db => {
    match change {
      0 => db.applications.put("meals", application([]))
      1 => db.dossiers.put("meals", dossier("meals", "More"))
      else => db.dossiers.put("meals", Private("meals", closed))
    }

    if stops_vote { db.votes.remove("meals") }
  }, before: before)

  expect allowed.has("chair") == stops_vote
}

fn with_ballots(ballots: List<(Text, Choice)>) -> Vote {
  Vote { ..sample_vote(), ballots: Map.of_pairs(ballots) }
}

test "only you cast or change your ballot, and only while you're eligible" {
  expect who_may_in(with_vote(sample_vote()), (db, me) => {
    put_vote(edit db, with_ballots([(me, :yes)]))
  }) == ["chair", "member"]

  before = with_vote(with_ballots([("member", :yes)]))
  expect who_may_in(before, (db, _) => put_vote(edit db, with_ballots([("member", :no)])))
    == ["member"]
  expect who_may_in(before, (db, _) => put_vote(edit db, with_ballots([("chair", :no)]))).is_empty()
  expect who_may_with_note(db => put_vote(edit db, with_ballots([("chair", :yes)]))).is_empty()
}

// Returns each way that the rules would let the chair close the thread, as an outcome and an award.
fn endings(before: State) -> List<(state.Outcome, Int?)> {
  tried: List<(state.Outcome, Int?)> = [
    (:recommended, 100), (:recommended, 101), (:recommended, none), (:declined, none),
  ]
  tried.filter(((outcome, award)) => {
    closed = Dossier { summary: "", amount: none, opened_at: now(), outcome, award }
    closers = who_may_with_note(db => {
      db.dossiers.put("meals", Private("meals", closed))
      db.votes.remove("meals")
    }, before: before)

    closers.has("chair")
  })
}

test "a new Recommended or Declined is what enough ballots of those who are eligible give" {
  expect endings(sample_state()).is_empty()
  cases: List<(Choice, Choice?, List<(state.Outcome, Int?)>)> = [
    (:yes, :abstain, [(:recommended, 100)]),
    (:yes, :no, [(:declined, none)]),
    (:abstain, :abstain, [(:declined, none)]),
    (:yes, none, []),
  ]

  for (members, chairs, allowed) in cases {
    var vote = Vote { ..with_ballots([("member", members)]), minimum: 2 }
    if chairs is some(choice) { vote.ballots["chair"] = choice }
    for id in ["tied member", "secretary", "stranger"] { vote.ballots[id] = :yes }
    expect endings(with_vote(vote)) == allowed
  }
}

// ## The minimum

fn set_minimum(edit db: State, by_id: Str, minimum: Int, was: Int = 3) {
  db.minimum = minimum
  db.minimum_change = MinimumChange { by_id, at: now(), was }
}

test "only an officer sets the minimum" {
  expect who_may((db, me) => set_minimum(edit db, me, 1))
    == ["chair", "secretary", "tied chair", "tied secretary"]
}

test "the latest change of the minimum is on record" {
  expect who_may((db, _) => { db.minimum = 1 }).is_empty()
  expect who_may((db, _) => set_minimum(edit db, "chair", 1)) == ["chair"]
  expect who_may((db, me) => set_minimum(edit db, me, 1, was: 2)).is_empty()
  expect who_may((db, me) => set_minimum(edit db, me, 3)).is_empty()
}

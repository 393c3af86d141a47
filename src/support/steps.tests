// What someone does or reads in a scene, without the page. Each step goes by what's saved now, as a
// fresh screen would.
import calls { Edit, Seen }
import server/scenarios { TestClient }
import ../applications { Details }
import ../ballots { Motion }
import ../board
import ../organizations { Organization }
import ../outcomes { Outcome }
import ../quorum { Minimum }
import ../state { Dollars }
import ../terms { Term }
import ../threads { Stage, Thread }
import ../ties { Declaration }
import ../votes { Choice }
import ./dates { day }

// ## Organizations

pub fn add_organizations(person: TestClient, names: [Str]) {
  for name in names { _ = person.send(Server.organizations.add(name)) }
}

pub fn as_seen(person: TestClient, name: Str) -> Seen<Organization> {
  directory = person.send(Server.organizations.list())
  Seen.of(directory.first_where(it => it.name == name) else panic("not listed"))
}

pub fn organization_id(person: TestClient, name: Str) -> Text {
  copy as_seen(person, name).value.id
}

pub fn link_names(officer: TestClient, name: Str, other: Str) {
  officer.send(Server.organizations.link(as_seen(officer, name), organization_id(officer, other)))
}

pub fn separate_name(officer: TestClient, name: Str) {
  officer.send(Server.organizations.separate(as_seen(officer, name)))
}

// ## Ties

pub fn declaration(person: TestClient, organization: Str, ended: Str? = none) -> Declaration {
  Declaration {
    organization_id: organization_id(person, organization),
    nature: :board,
    ended: ended.map(text => day(text)),
  }
}

pub fn declare(person: TestClient, organization: Str, ended: Str? = none) {
  _ = person.send(Server.ties.declare(declaration(person, organization, ended)))
}

// Corrects the owner's newest tie.
pub fn set_term(person: TestClient, owner: TestClient, term: Term) {
  tie = owner.send(Server.ties.mine())[0]
  _ = person.send(Server.ties.correct(tie.id, Edit.of(tie.term, term), ""))
}

pub fn shut_out_of(person: TestClient) -> List<Text> {
  person.send(Server.board.list()).stepped_out.map(it => it.title)
}

// ## Applications

pub fn open(
  secretary: TestClient,
  title: Str,
  applicant: Str,
  partners: [Str] = [],
  amount: Dollars? = 12_500,
) -> Text {
  secretary.send(Server.applications.open(Details {
    title,
    applicant_id: organization_id(secretary, applicant),
    partner_ids: partners.map(name => organization_id(secretary, name)),
    amount,
    summary: "A year of running costs.",
  }))
}

pub fn read(person: TestClient, id: Str) -> Thread {
  :admitted(found) = person.send(Server.threads.visit(id)) else panic("they're shut out")
  found
}

// What the form would send, for a test that sends it later or as someone else.
pub fn edit_of(officer: TestClient, id: Str, change: fn(edit Details)) -> Edit<Details> {
  seen = officer.send(Server.applications.for_editing(id))
  var changed = copy seen
  change(edit changed)
  Edit.of(seen, changed)
}

pub fn edit_application(officer: TestClient, id: Str, change: fn(edit Details)) {
  _ = officer.send(Server.applications.update(id, edit_of(officer, id, change)))
}

pub fn change_minimum(officer: TestClient, minimum: Minimum) {
  was = officer.send(Server.quorum.minimum())
  _ = officer.send(Server.quorum.set_minimum(Edit.of(was, minimum)))
}

// ## Closing and reopening

pub fn seen_stage(reader: TestClient, id: Str) -> Seen<Stage> { Seen.of(read(reader, id).stage) }

pub fn close_thread(officer: TestClient, id: Str, outcome: Outcome) {
  officer.send(Server.outcomes.close(seen_stage(officer, id), outcome))
}

pub fn reopen_thread(officer: TestClient, id: Str) {
  officer.send(Server.outcomes.reopen(seen_stage(officer, id)))
}

// ## Votes

// Names the vote that's under way, as someone's screen would.
pub fn motion(reader: TestClient, id: Str) -> Seen<Motion> {
  Seen.of(read(reader, id).stage.voting?.motion else panic("no vote is under way"))
}

pub fn all_vote(voters: [TestClient], id: Str, choice: Choice) {
  for voter in voters { voter.send(Server.votes.cast(motion(voter, id), choice)) }
}

pub fn end_vote(officer: TestClient, id: Str) {
  officer.send(Server.outcomes.end_vote(seen_stage(officer, id)))
}

// Closes a thread by a whole vote, which has no wait.
pub fn hold_vote(
  officer: TestClient,
  id: Str,
  award: Dollars,
  yes: [TestClient] = [],
  no: [TestClient] = [],
  abstain: [TestClient] = [],
) {
  officer.send(Server.votes.call(id, award, 0))
  all_vote(yes, id, :yes)
  all_vote(no, id, :no)
  all_vote(abstain, id, :abstain)
  end_vote(officer, id)
}

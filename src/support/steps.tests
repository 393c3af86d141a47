// What someone does or reads in a scene, without the page. Each step goes by what's saved now, as a
// fresh screen would.
import calls { Edit, Seen }
import server/scenarios { TestClient }
import ../applications { Details }
import ../ballots { Motion }
import ../board
import ../organizations { Organization }
import ../outcomes
import ../terms { Term }
import ../threads { Thread }
import ../ties { Declaration }
import ../votes { Choice }
import ./dates { day }

// ## Organizations

pub fn organization_id(person: TestClient, name: Str) -> Text {
  directory = person.send(Server.organizations.list())
  copy (directory.first_where(it => it.name == name) else panic("not listed")).id
}

pub fn as_seen(person: TestClient, name: Str) -> Seen<Organization> {
  directory = person.send(Server.organizations.list())
  Seen.of(directory.first_where(it => it.name == name) else panic("not listed"))
}

pub fn link_names(officer: TestClient, name: Str, other: Str) {
  officer.send(Server.organizations.link(as_seen(officer, name), organization_id(officer, other)))
}

// ## Ties

pub fn declaration(person: TestClient, organization: Str, ended: Str? = none) -> Declaration {
  Declaration {
    organization_id: organization_id(person, organization),
    nature: :board,
    ended: ended.map(text => day(text)),
  }
}

pub fn declare(person: TestClient, organization: Str, ended: Str? = none) {
  _ = person.send(Server.ties.declare(declaration(person, organization, ended)))
}

// Corrects the owner's newest tie.
pub fn set_term(person: TestClient, owner: TestClient, term: Term) {
  tie = owner.send(Server.ties.mine())[0]
  _ = person.send(Server.ties.correct(tie.id, Edit.of(tie.term, term), ""))
}

pub fn shut_out_of(person: TestClient) -> List<Text> {
  person.send(Server.board.list()).stepped_out.map(it => it.title)
}

// ## Applications

pub fn open(secretary: TestClient, title: Str, applicant: Str, partners: [Str] = []) -> Text {
  secretary.send(Server.applications.open(Details {
    title,
    applicant_id: organization_id(secretary, applicant),
    partner_ids: partners.map(name => organization_id(secretary, name)),
    amount: 12_500,
    summary: "A year of running costs.",
  }))
}

pub fn read(person: TestClient, id: Str) -> Thread {
  :admitted(found) = person.send(Server.threads.visit(id)) else panic("they're shut out")
  found
}

// ## Votes

// Names the vote that's under way, as someone's screen would.
pub fn motion(reader: TestClient, id: Str) -> Seen<Motion> {
  Seen.of(read(reader, id).stage.voting?.motion else panic("no vote is under way"))
}

pub fn all_vote(voters: [TestClient], id: Str, choice: Choice) {
  for voter in voters { voter.send(Server.votes.cast(motion(voter, id), choice)) }
}

pub fn end_vote(officer: TestClient, id: Str) {
  officer.send(Server.outcomes.end_vote(Seen.of(read(officer, id).stage)))
}

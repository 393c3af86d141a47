// The committee that most scenes begin with.
import server/scenarios { TestClient }
import ./account { signed_in }
import ./applications { Details }
import ./organizations
import ./people { joined }
import ./terms { day }
import ./ties { Declaration }

// Ann, Bo and Cy are members, and Dee is the chair. Nobody has a tie yet. `meals` is the id of an
// application by the Food Bank, whose partners are the Clinic and the Library.
pub data Committee {
  secretary: TestClient,
  ann: TestClient,
  bo: TestClient,
  cy: TestClient,
  dee: TestClient,
  meals: Text,
}

pub fn convene() -> Committee {
  secretary = signed_in("secretary")
  for name in ["Food Bank", "Clinic", "Library", "Choir"] {
    _ = secretary.send(Server.organizations.add(name))
  }

  seat(secretary, open(secretary, "Weekend meals", "Food Bank", ["Clinic", "Library"]))
}

// The same people, but some names in the directory are parts of others, and `meals` has no
// partners.
pub fn convene_with_similar_names() -> Committee {
  secretary = signed_in("secretary")
  for name in ["Food Bank", "Eastside Food Bank", "Library", "Friends of the Library", "Clinic"] {
    _ = secretary.send(Server.organizations.add(name))
  }

  seat(secretary, open(secretary, "Weekend meals", "Food Bank"))
}

fn seat(secretary: TestClient, meals: Str) -> Committee {
  Committee {
    secretary,
    ann: joined("Ann"),
    bo: joined("Bo"),
    cy: joined("Cy"),
    dee: joined("Dee", :chair),
    meals,
  }
}

pub fn organization_id(person: TestClient, name: Str) -> Text {
  directory = person.send(Server.organizations.list())
  copy (directory.first_where(it => it.name == name) else panic("not listed")).id
}

pub fn open(secretary: TestClient, title: Str, applicant: Str, partners: [Str] = []) -> Text {
  secretary.send(Server.applications.open(Details {
    title,
    applicant_id: organization_id(secretary, applicant),
    partner_ids: partners.map(name => organization_id(secretary, name)),
    amount: 12_500,
    summary: "A year of running costs.",
  }))
}

pub fn declaration(person: TestClient, organization: Str, ended: Str? = none) -> Declaration {
  Declaration {
    organization_id: organization_id(person, organization),
    nature: :board,
    ended: ended.map(text => day(text)),
  }
}

pub fn declare(person: TestClient, organization: Str, ended: Str? = none) {
  _ = person.send(Server.ties.declare(declaration(person, organization, ended)))
}

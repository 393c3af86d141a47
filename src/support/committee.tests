// The committee that most scenes begin with.
import server/scenarios { TestClient }
import ./accounts { joined, signed_in }
import ./steps { add_organizations, open }

// Ann, Bo and Cy are members, and Dee is the chair. Nobody has a tie yet. `meals` is the id of an
// application by the Food Bank, whose partners are the Clinic and the Library.
pub data Committee {
  secretary: TestClient,
  ann: TestClient,
  bo: TestClient,
  cy: TestClient,
  dee: TestClient,
  meals: Text,
}

pub fn convene() -> Committee {
  secretary = signed_in("secretary")
  add_organizations(secretary, ["Food Bank", "Clinic", "Library", "Choir"])
  seat(secretary, open(secretary, "Weekend meals", "Food Bank", ["Clinic", "Library"]))
}

// The same people, but some names in the directory are parts of others, and `meals` has no
// partners.
pub fn convene_with_similar_names() -> Committee {
  secretary = signed_in("secretary")
  add_organizations(secretary, [
    "Food Bank",
    "Eastside Food Bank",
    "Library",
    "Friends of the Library",
    "Clinic",
  ])
  seat(secretary, open(secretary, "Weekend meals", "Food Bank"))
}

fn seat(secretary: TestClient, meals: Str) -> Committee {
  Committee {
    secretary,
    ann: joined("Ann"),
    bo: joined("Bo"),
    cy: joined("Cy"),
    dee: joined("Dee", :chair),
    meals,
  }
}

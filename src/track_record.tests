import test_tabs { BrowserTab, css }
import server/scenarios { TestClient, wait }
import ./account { signed_in }
import ./applications { Details }
import ./committee { declare, organization_id }
import ./main { play }
import ./people { joined }
import ./state { Dollars }
import ./votes { all_vote, end_vote }
import ./organizations

// Ann, Bo, Cy and Ed are members, and Dee is the chair. The rest are the ids of applications.
data Past {
  secretary: TestClient,
  ann: TestClient,
  bo: TestClient,
  cy: TestClient,
  dee: TestClient,
  ed: TestClient,
  van: Text = "",
  freezer: Text = "",
  concert: Text = "",
  garden: Text = "",
  meals: Text = "",
}

// The five applications are opened on March 2 to 6, and only Meals is left open.
fn with_past() -> Past {
  var past = Past {
    secretary: signed_in("secretary"),
    ann: joined("Ann"),
    bo: joined("Bo"),
    cy: joined("Cy"),
    dee: joined("Dee", :chair),
    ed: joined("Ed"),
  }

  for name in ["Food Bank", "Food Pantry", "Choir"] {
    _ = past.secretary.send(Server.organizations.add(name))
  }

  past.van = past.open("Van", "Food Bank", 20_000)
  past.freezer = past.open("Freezer", "Food Bank", 4_000)
  past.concert = past.open("Concert", "Choir", 3_000, ["Food Bank"])
  past.garden = past.open("Garden", "Food Bank", none)
  past.meals = past.open("Meals", "Food Bank", 12_500)
  past.decide(past.van, 15_000, :yes)
  past.decide(past.freezer, 4_000, :no)
  past.decide(past.concert, 3_000, :yes)
  past.decide(past.garden, 2_500, :yes)
  past
}

// Opens an application on the next day.
fn Past.open(self, title: Str, applicant: Str, amount: Dollars?, partners: [Str] = []) -> Text {
  wait(24h)
  @secretary.send(Server.applications.open(Details {
    title,
    applicant_id: organization_id(@secretary, applicant),
    partner_ids: partners.map(name => organization_id(@secretary, name)),
    amount,
  }))
}

// Bo, Dee and Ed vote, apart from on Van, where Ann and Bo do and Cy abstains.
fn Past.decide(self, id: Str, award: Dollars, choice: state.Choice) {
  @dee.send(Server.votes.call(id, award, 0))
  if id == @van {
    all_vote([@ann, @bo], id, choice)
    all_vote([@cy], id, :abstain)
  } else {
    all_vote([@bo, @dee, @ed], id, choice)
  }

  end_vote(@dee, id)
}

// Returns the titles and the total that someone is sent.
fn summary(reader: TestClient, id: Str) -> (List<Text>, i128) {
  record = reader.send(Server.track_record.for_thread(id)) else panic("they're shut out")
  (record.lines.map(it => it.title), record.total)
}

test "a thread is sent its applicant's other applications, and their total" with scenarios {
  play(() => {
    Past { bo, van, concert, meals, .. } = with_past()
    expect summary(bo, meals) == (["Garden", "Freezer", "Van"], 17_500)
    expect summary(bo, van) == (["Meals", "Garden", "Freezer"], 2_500)
    expect summary(bo, concert) == ([], 0)
    expect bo.send(Server.track_record.for_thread("no such id")) is none
  })
}

test "one that you're shut out of is in neither the list nor the total" with scenarios {
  play(() => {
    past = with_past()
    Past { secretary, ann, bo, dee, meals, .. } = past
    supper = past.open("Supper", "Food Bank", 900, ["Choir"])
    past.decide(supper, 700, :yes)
    for person in [ann, dee, secretary] {
      declare(person, "Choir")
      expect summary(person, meals) == (["Garden", "Freezer", "Van"], 17_500)
      expect person.send(Server.track_record.for_thread(supper)) is none
    }

    expect summary(bo, meals) == (["Supper", "Garden", "Freezer", "Van"], 18_200)
  })
}

test "the largest awards add up exactly" with scenarios, test_tabs {
  play(() => {
    past = with_past()
    for title in ["Moon", "Stars"] {
      past.decide(past.open(title, "Food Bank", none), Int.max_value(), :yes)
    }

    expect summary(past.bo, past.meals).1 == 18_446_744_073_709_569_114
    tab = past.bo.open_tab("/applications/{past.meals}")
    expect tab.texts(css(".total strong")) == ["$18,446,744,073,709,569,114"]
  })
}

// ## Through the page

const van_line = "Van Recommended Award: $15,000 Opened Mar 2, 2027 · $20,000 requested"
const freezer_line = "Freezer Declined Opened Mar 3, 2027 · $4,000 requested"
const garden_line = "Garden Recommended Award: $2,500 Opened Mar 5, 2027"
const meals_line = "Meals Open Opened Mar 6, 2027 · $12,500 requested"

// This waits first, so that a tab which is already open has caught up.
fn expect_section(tab: BrowserTab, lines: [Str], total: Str) {
  wait(3s)
  expect tab.texts(css(".others li")) == lines.map(it => Text(it))
  expect tab.texts(css(".others p")) == ["Total of these awards: {total}"]
}

test "a thread lists the others, newest first, and each leads to its own"
    with scenarios, test_tabs {
  play(() => {
    Past { bo, van, meals, .. } = with_past()
    tab = bo.open_tab("/applications/{meals}")
    expect tab.is_visible("Other applications from this applicant")
    expect_section(tab, [garden_line, freezer_line, van_line], "$17,500")
    tab.click("Van")
    expect tab.address() == "/applications/{van}"
    expect_section(tab, [meals_line, garden_line, freezer_line], "$2,500")
  })
}

test "with nothing to list, it says so and gives no total" with scenarios, test_tabs {
  play(() => {
    Past { bo, concert, .. } = with_past()
    tab = bo.open_tab("/applications/{concert}")
    expect tab.texts(css(".others p")) == ["None to show."] and tab.count(css(".others li")) == 0
  })
}

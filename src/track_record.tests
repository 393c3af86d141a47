import calls
import test_tabs { BrowserTab, css }
import server/scenarios { TestClient, wait }
import ./board
import ./main { play }
import ./state { Dollars }
import ./votes
import ./support/accounts { joined, signed_in }
import ./support/dates { moment }
import ./support/steps {
  add_organizations, all_vote, declare, edit_application, end_vote, hold_vote, link_names, open,
  organization_id, read, reopen_thread, separate_name,
}
import ./support/stored { first_release_closing, put_thread }

// Ann, Bo, Cy and Ed are members, and Dee is the chair. The rest are the ids of applications.
data Past {
  secretary: TestClient,
  ann: TestClient,
  bo: TestClient,
  cy: TestClient,
  dee: TestClient,
  ed: TestClient,
  van: Text,
  freezer: Text,
  concert: Text,
  garden: Text,
  meals: Text,
}

// The five applications are opened on March 2 to 6, and only Meals is left open.
fn with_past() -> Past {
  secretary = signed_in("secretary")
  (ann, bo, cy) = (joined("Ann"), joined("Bo"), joined("Cy"))
  (dee, ed) = (joined("Dee", :chair), joined("Ed"))
  add_organizations(secretary, ["Food Bank", "Food Pantry", "Choir"])

  wait(24h)
  van = open(secretary, "Van", "Food Bank", amount: 20_000)
  wait(24h)
  freezer = open(secretary, "Freezer", "Food Bank", amount: 4_000)
  wait(24h)
  concert = open(secretary, "Concert", "Choir", ["Food Bank"], amount: 3_000)
  wait(24h)
  garden = open(secretary, "Garden", "Food Bank", amount: none)
  wait(24h)
  meals = open(secretary, "Meals", "Food Bank", amount: 12_500)

  hold_vote(dee, van, 15_000, yes: [ann, bo], abstain: [cy])
  hold_vote(dee, freezer, 4_000, no: [bo, dee, ed])
  hold_vote(dee, concert, 3_000, yes: [bo, dee, ed])
  hold_vote(dee, garden, 2_500, yes: [bo, dee, ed])
  Past { secretary, ann, bo, cy, dee, ed, van, freezer, concert, garden, meals }
}

// Returns the titles and the total that someone is sent.
fn summary(reader: TestClient, id: Str) -> (List<Text>, i128) {
  record = reader.send(Server.track_record.for_thread(id)) else panic("they're shut out")
  (record.lines.map(it => it.title), record.total)
}

test "a thread is sent its applicant's other applications, and their total" with scenarios {
  play(() => {
    Past { bo, van, concert, meals, .. } = with_past()
    expect summary(bo, meals) == (["Garden", "Freezer", "Van"], 17_500)
    expect summary(bo, van) == (["Meals", "Garden", "Freezer"], 2_500)
    expect summary(bo, concert) == ([], 0)
    expect bo.send(Server.track_record.for_thread("no such id")) is none
  })
}

test "one that you're shut out of is in neither the list nor the total" with scenarios {
  play(() => {
    Past { secretary, ann, bo, dee, ed, meals, .. } = with_past()
    supper = open(secretary, "Supper", "Food Bank", ["Choir"], amount: 900)
    hold_vote(dee, supper, 700, yes: [bo, dee, ed])
    for person in [ann, dee, secretary] {
      declare(person, "Choir")
      expect summary(person, meals) == (["Garden", "Freezer", "Van"], 17_500)
      expect person.send(Server.track_record.for_thread(supper)) is none
    }

    expect summary(bo, meals) == (["Supper", "Garden", "Freezer", "Van"], 18_200)
  })
}

test "the largest awards add up exactly" with scenarios, test_tabs {
  play(() => {
    Past { secretary, bo, dee, ed, meals, .. } = with_past()
    for title in ["Moon", "Stars"] {
      id = open(secretary, title, "Food Bank", amount: none)
      hold_vote(dee, id, Int.max_value(), yes: [bo, dee, ed])
    }

    expect summary(bo, meals).1 == 18_446_744_073_709_569_114
    tab = bo.open_tab("/applications/{meals}")
    expect tab.texts(css(".total strong")) == ["$18,446,744,073,709,569,114"]
  })
}

// ## Through the page

const van_line = "Van Recommended Award: $15,000 Opened Mar 2, 2027 · $20,000 requested"
const freezer_line = "Freezer Declined Opened Mar 3, 2027 · $4,000 requested"
const garden_line = "Garden Recommended Award: $2,500 Opened Mar 5, 2027"
const meals_line = "Meals Open Opened Mar 6, 2027 · $12,500 requested"

// This waits first, so that a tab which is already open has caught up.
fn expect_section(tab: BrowserTab, lines: [Str], total: Str) {
  wait(3s)
  expect tab.texts(css(".others li")) == lines.map(it => Text(it))
  expect tab.texts(css(".others p")) == ["Total of these awards: {total}"]
}

test "a thread lists the others, newest first, and each leads to its own"
    with scenarios, test_tabs {
  play(() => {
    Past { bo, van, meals, .. } = with_past()
    tab = bo.open_tab("/applications/{meals}")
    expect tab.is_visible("Other applications from this applicant")
    expect_section(tab, [garden_line, freezer_line, van_line], "$17,500")
    tab.click("Van")
    expect tab.address() == "/applications/{van}"
    expect_section(tab, [meals_line, garden_line, freezer_line], "$2,500")
  })
}

test "with nothing to list, it says so and gives no total" with scenarios, test_tabs {
  play(() => {
    Past { bo, concert, .. } = with_past()
    tab = bo.open_tab("/applications/{concert}")
    expect tab.texts(css(".others p")) == ["None to show."] and tab.count(css(".others li")) == 0
  })
}

test "a vote adds nothing until it passes, and then only in other threads"
    with scenarios, test_tabs {
  play(() => {
    Past { ann, bo, cy, dee, van, meals, .. } = with_past()
    tab = bo.open_tab("/applications/{van}")
    dee.send(Server.votes.call(meals, 10_000, 0))
    all_vote([ann, bo, cy], meals, :yes)
    expect_section(tab, [meals_line, garden_line, freezer_line], "$2,500")

    end_vote(dee, meals)
    awarded = "Meals Recommended Award: $10,000 Opened Mar 6, 2027 · $12,500 requested"
    expect_section(tab, [awarded, garden_line, freezer_line], "$12,500")
    tab.click("Meals")
    expect_section(tab, [garden_line, freezer_line, van_line], "$17,500")
  })
}

test "it keeps up with reopenings and edits" with scenarios, test_tabs {
  play(() => {
    Past { secretary, bo, dee, van, concert, garden, meals, .. } = with_past()
    tab = bo.open_tab("/applications/{meals}")
    reopen_thread(dee, van)
    open_van = "Van Open Opened Mar 2, 2027 · $20,000 requested"
    expect_section(tab, [garden_line, freezer_line, open_van], "$2,500")
    reopen_thread(dee, garden)
    open_garden = "Garden Open Opened Mar 5, 2027"
    expect_section(tab, [open_garden, freezer_line, open_van], "$0")

    edit_application(secretary, van, it => it.applicant_id = organization_id(secretary, "Choir"))
    expect_section(tab, [open_garden, freezer_line], "$0")
    tab.visit("/applications/{concert}")
    expect_section(tab, [open_van], "$0")

    edit_application(secretary, van, it => (it.title, it.amount) = ("Bus", 30_000))
    expect_section(tab, ["Bus Open Opened Mar 2, 2027 · $30,000 requested"], "$0")
  })
}

test "it takes in another name's applications while the two are linked" with scenarios, test_tabs {
  play(() => {
    Past { secretary, ann, bo, dee, ed, meals, .. } = with_past()
    wait(24h)
    shelves = open(secretary, "Shelves", "Food Pantry", amount: none)
    hold_vote(dee, shelves, 1_000, yes: [bo, dee, ed])
    in_meals = bo.open_tab("/applications/{meals}")
    in_shelves = ann.open_tab("/applications/{shelves}")
    earlier = [garden_line, freezer_line, van_line]
    expect_section(in_meals, earlier, "$17,500")

    link_names(dee, "Food Pantry", "Food Bank")
    shelves_line = "Shelves Recommended Award: $1,000 Opened Mar 7, 2027"
    expect_section(in_meals, [shelves_line, garden_line, freezer_line, van_line], "$18,500")
    expect_section(in_shelves, [meals_line, garden_line, freezer_line, van_line], "$17,500")

    separate_name(dee, "Food Pantry")
    expect_section(in_meals, earlier, "$17,500")
    expect in_shelves.texts(css(".others p")) == ["None to show."]
  })
}

test "an award that's in doubt says so, and still counts" with scenarios, test_tabs {
  play(() => {
    Past { ann, bo, meals, .. } = with_past()
    tab = bo.open_tab("/applications/{meals}")
    declare(ann, "Food Bank")
    doubted = "Van Recommended Award: $15,000 in doubt Opened Mar 2, 2027 · $20,000 requested"
    expect_section(tab, [garden_line, freezer_line, doubted], "$17,500")
  })
}

test "a change in it isn't new, and doesn't make an officer look again" with scenarios, test_tabs {
  play(() => {
    Past { secretary, ann, bo, cy, dee, ed, freezer, meals, .. } = with_past()
    dee.send(Server.votes.call(meals, 10_000, 7))
    all_vote([ann, bo, cy, dee, ed], meals, :yes)
    tab = dee.open_tab("/applications/{meals}")
    card = ann.send(Server.board.list()).cards[0]
    reopen_thread(secretary, freezer)
    expect card.id == meals and ann.send(Server.board.list()).cards[0] == card

    open_freezer = "Freezer Open Opened Mar 3, 2027 · $4,000 requested"
    expect_section(tab, [garden_line, open_freezer, van_line], "$17,500")
    for label in ["End the vote", "End it"] { tab.click(label) }
    expect read(dee, meals).award == 10_000
  })
}

// ## Older data

test "a Recommended from before there were votes is listed with no award" {
  var db = State {}
  (at, outcome) = (moment("2027-03-01T15:00:00Z"), Outcome.recommended)
  contents = [first_release_closing([], [], 3)]
  closed: List<(Text, Dollars?)> = [("Older", none), ("Van", 15_000), ("Garden", 2_500)]
  for number, (title, award) in closed {
    put_thread(edit db, "{number}", title, at, outcome: outcome, award: award, contents: contents)
  }

  put_thread(edit db, "3", "Meals", at)
  record = for_thread(backend.fake_user("bo"), db, at, "3") else panic("Bo has no ties")
  expect record.total == 17_500
  expect record.lines.last() == Line {
    id: "0",
    title: "Older",
    opened_at: at,
    amount: 20_000,
    outcome,
    award: none,
    is_in_doubt: false,
  }
}

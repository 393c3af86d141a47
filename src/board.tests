import calls
import test_tabs { css }
import server/scenarios { TestClient, kill, start, wait }
import ./main { play }
import ./threads
import ./ties
import ./votes
import ./support/accounts { joined }
import ./support/committee { Committee, convene }
import ./support/steps { all_vote, declare, edit_application, end_vote, open, shut_out_of }

test "a tie to the applicant or any partner shuts out anyone, from that application alone"
    with scenarios {
  play(() => {
    Committee { secretary, ann, bo, dee, .. } = convene()
    _ = open(secretary, "Spring concert", "Choir")
    organization = each("Food Bank", "Clinic", "Library")
    for person in [ann, dee, secretary] {
      declare(person, organization)
      expect shut_out_of(person) == ["Weekend meals"]
      expect person.send(Server.board.list()).cards.map(it => it.title) == ["Spring concert"]
    }

    expect shut_out_of(bo).is_empty()
  })
}

test "a past tie runs out by itself, and one that has doesn't hide a current one" with scenarios {
  play(() => {
    Committee { ann, bo, .. } = convene()

    // The scene starts at 09:00 UTC on March 1, 2027, when it's still February 28 in Hawaii.
    declare(ann, "Clinic", ended: "2025-02-28")
    declare(bo, "Clinic", ended: "2025-02-27")
    expect shut_out_of(ann) == ["Weekend meals"] and shut_out_of(bo).is_empty()
    declare(bo, "Clinic")
    declare(bo, "Clinic", ended: "2020-01-01")
    expect ann.send(Server.ties.mine())[0].is_blocking
    wait(3h)
    expect not ann.send(Server.ties.mine())[0].is_blocking
    expect shut_out_of(ann).is_empty() and shut_out_of(bo) == ["Weekend meals"]
  })
}

test "someone is still shut out after a restart" with scenarios {
  play(() => {
    ann = convene().ann
    declare(ann, "Library")
    kill()
    start([])
    expect shut_out_of(ann) == ["Weekend meals"]
  })
}

test "the search finds a title, an applicant or a partner" with scenarios, test_tabs {
  play(() => {
    Committee { secretary, ann, .. } = convene()
    _ = open(secretary, "Spring concert", "Choir")
    tab = ann.open_tab("/")
    for search in ["MEALS", "food", "libr"] {
      tab.type("Search", search)
      expect tab.texts(css(".cards h2")) == ["Weekend meals"]
    }

    tab.type("Search", "zoo")
    expect tab.is_visible("Nothing here matches that.")
  })
}

test "a card counts its posts, those with a warning, and what's new to the reader"
    with scenarios, test_tabs {
  play(() => {
    Committee { ann, bo, cy, dee, meals, .. } = convene()
    for person in [ann, bo, cy, cy] { person.send(Server.threads.post(meals, "A thought.")) }
    declare(bo, "Clinic")
    tab = ann.open_tab("/")
    expect tab.texts(css(".facts span")) == ["$12,500", "4 posts", "1 with a warning", "3 new"]
    tab.click("Weekend meals")
    tab.click("Applications")
    expect tab.texts(css(".facts span")) == ["$12,500", "4 posts", "1 with a warning"]

    // An edit is news, but isn't a post. A bookmark can't be put past the end, or moved back.
    for count in [99, 1] { ann.send(Server.threads.mark_read(meals, count)) }
    edit_application(dee, meals, it => it.amount = none)
    tab.reload()
    expect tab.texts(css(".facts span")) == ["4 posts", "1 with a warning", "1 new"]
    expect cy.open_tab("/").is_visible("3 new")
  })
}

fn awaiting(person: TestClient) -> List<Text> {
  tab = person.open_tab("/?shelf=awaiting")
  titles = tab.texts(css(".cards h2"))
  expect tab.is_visible("Awaiting your ballot {titles.size}")
  tab.close()
  titles
}

test "a card shows a vote and then its award, and a tab lists those that await your ballot"
    with scenarios, test_tabs {
  play(() => {
    Committee { secretary, ann, bo, cy, dee, meals } = convene()
    (ed, flo) = (joined("Ed"), joined("Flo"))
    _ = open(secretary, "Spring concert", "Choir")
    declare(flo, "Food Bank")
    dee.send(Server.votes.call(meals, 10_000, 7))
    all_vote([ann, bo], meals, :yes)
    all_vote([cy], meals, :no)
    all_vote([dee], meals, :abstain)
    expect awaiting(ed) == ["Weekend meals"]
    for person in [ann, dee, flo, secretary] { expect awaiting(person).is_empty() }
    expect ann.open_tab("/?search=meals").texts(css(".facts span"))
      == ["$12,500", "Vote under way: $10,000", "0 posts", "1 new"]

    all_vote([ed], meals, :yes)
    expect awaiting(ed).is_empty()
    end_vote(dee, meals)
    tab = ann.open_tab("/?shelf=closed")
    expect tab.texts(css(".facts span")) == ["$12,500", "Award: $10,000"]
    expect tab.texts(css(".outcome")) == ["Recommended"]
  })
}
